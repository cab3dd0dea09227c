// Tries every character in the first plane of Unicode, and names the first that is wrong.
fn first_that(is_wrong: fn(Char) -> Bool) -> Text? {
  code =
    try List.filled_by(0x1_0000, at => at).first_where(at => Char.of(at) is some(c) and is_wrong(c))
  "U+{code.hex(4)}"
}

fn is_unseen(c: Char) -> Bool { "{c}".is_blank() or unicode.is_default_ignorable(c) }

fn is_read(c: Char) -> Bool {
  (unicode.is_letter(c) or unicode.is_digit(c)) and not is_unseen(c)
}

fn makes_a_new_code(c: Char) -> Bool { code_key(tidy("MAT{c}140")) != code_key("MAT140") }

fn makes_a_new_name(c: Char) -> Bool {
  name_key(tidy("{c} Harbor{c} {c}College {c}")) != name_key("Harbor College")
}

test "a letter or a digit makes a code new, and a space, a dash or an invisible character doesn't" {
  expect first_that(c => is_read(c) and not makes_a_new_code(c)) is none
  expect first_that(c => is_unseen(c) and makes_a_new_code(c)) is none
  expect first_that(c => unicode.category(c).label == "Pd" and makes_a_new_code(c)) is none
}

test "a letter or a digit makes a name new, and a spare space or an invisible character doesn't" {
  expect first_that(c => is_read(c) and not makes_a_new_name(c)) is none
  expect first_that(c => is_unseen(c) and makes_a_new_name(c)) is none
}

// Makes texts that look the same be the same. Text that's copied from a web page or a PDF brings
// other spaces and dashes than a keyboard's, and characters that don't show.
//
// The keys are in unique indexes, so if they change, saved rows may clash at the next start.
import unicode

// Removes spare spaces, and makes the rest plain ones.
pub fn tidy(text: Str) -> Text { unicode.words(unicode.trim(text)).join(" ") }

// Each letter stays one letter, so a code that fitted its limit still does.
pub fn capitals(text: Str) -> Text {
  var upper = ""
  for c in text.chars { upper.push_char(unicode.upper_char(c)) }
  upper
}

pub fn name_key(name: Str) -> Text {
  unicode.name_key(tidy(without(name, unicode.is_default_ignorable)))
}

// "MATH 101", "math101" and "Math-101" are all one code.
pub fn code_key(code: Str) -> Text { name_key(without(code, is_separator)) }

fn is_separator(c: Char) -> Bool {
  minus_sign = '\u{2212}'
  c.is_space() or unicode.category(c) is :dash_punctuation or c == minus_sign
}

fn without(text: Str, is_unwanted: fn(Char) -> Bool) -> Text {
  unicode.split_where(text, is_unwanted).join("")
}

expect tidy(" Harbor \u{a0} College\n") == "Harbor College"

expect code_key("MATH 101") == code_key("Math-101")
  and code_key("MATH 101") != code_key("MATH 101L")

import ../../share/entries { CourseCode, CourseDetails }

fn course(code: CourseCode) -> Course {
  Course {
    id: 1,
    provider_id: 1,
    provider: "",
    details: CourseDetails { code, title: "x", credits: 3 },
  }
}

// Whether a list and a table each find it.
fn finds(courses: [Course], search: Str) -> (Bool, Bool) {
  searched = text_search.fold(spellings(code_keys(courses), respelled_words(search)))
  (
    not filter([1], [Findable("", courses)], search).is_empty(),
    Query { search }.search_words().all(word => searched.contains(word)),
  )
}

test "whichever character of Unicode's first plane is typed in a code, the saved code is found" {
  set_time_limit(2m)
  missed = List.filled_by(0x1_0000, at => at).filter(at => {
    typed = "A{Char.of(at) else return false}1"
    saved = spelling.capitals(spelling.tidy(typed))
    key = spelling.code_key(typed)
    [saved, key].any(
      code => spelling.code_key(code) == key and finds([course(code)], typed) != (true, true)
    )
  })

  expect missed.map(at => at.hex(4)).join(" ") == ""
}

test "a word isn't found across two codes, or in a code that only has its parts" {
  courses = [course("MAT 140"), course("MATH 101")]
  expect finds(courses, "mat–140\u{a0}math–101") == (true, true)
  expect finds(courses, each("140MATH", "140–MATH", "MATH140", "MATH–140")) == (false, false)
}

// Makes texts that look the same be the same.
import unicode

// Removes spare spaces, including the non-breaking ones that come with text from a web page.
pub fn tidy(text: Str) -> Text {
  unicode.trim(text).replace("\u{a0}", " ").words().list().join(" ")
}

pub fn name_key(name: Str) -> Text { unicode.name_key(name) }

// "MATH 101", "math101" and "Math-101" are all one code.
pub fn code_key(code: Str) -> Text { unicode.name_key(code).replace(" ", "").replace("-", "") }

expect tidy(" Harbor \u{a0} College\n") == "Harbor College"

expect code_key("MATH 101") == code_key("Math-101")
  and code_key("MATH 101") != code_key("MATH 101L")

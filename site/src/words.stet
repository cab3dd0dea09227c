// The words that the page shows for the server's values.
import ../../share/conditions { Conditions }
import ../../share/lifecycle { Act, Correction, Status }
import ../../src/courses { Course }
import ../../src/roles { Role }
import ../../src/rulings { Equivalence }

pub table role(of: Role) -> Str {
  :visitor   => "Visitor"
  :adviser   => "Adviser"
  :registrar => "Registrar"
}

pub table status(of: Status) -> Str {
  :waiting   => "Waiting"
  :sent_back => "Sent back"
  :approved  => "Approved"
  :withdrawn => "Withdrawn"
  :retired   => "Retired"
}

pub table act(of: Act) -> Str {
  :step(:propose)   => "Proposed"
  :step(:revise)    => "Revised"
  :step(:withdraw)  => "Withdrawn"
  :step(:approve)   => "Approved"
  :step(:send_back) => "Sent back"
  :step(:end)       => "Ended"
  :step(:retire)    => "Retired"
  :correction(_)    => "Course corrected"
}

// Returns a line for each thing that the correction changed.
pub fn changes(correction: Correction) -> List<Text> {
  Correction { was, now, .. } = correction
  var lines = List<Text>()
  if was.code != now.code { lines.push("Code: from {was.code} to {now.code}") }
  if was.title != now.title { lines.push("Title: from “{was.title}” to “{now.title}”") }
  if was.credits != now.credits { lines.push("Credits: from {was.credits} to {now.credits}") }
  lines
}

pub fn credits(count: Int) -> Text { count.with_noun("credit", "credits") }

pub fn codes(courses: [Course], separator: Str) -> Text {
  courses.map(course => "{course.details.code}").join(separator)
}

// Returns the home course, and then any lab.
pub fn home_courses(equivalence: Equivalence) -> List<Course> {
  if equivalence.lab is some(lab) { [equivalence.home, lab] } else { [equivalence.home] }
}

pub fn all_courses(equivalence: Equivalence) -> List<Course> {
  equivalence.outside + home_courses(equivalence)
}

pub fn home_codes(equivalence: Equivalence, separator: Str = " + ") -> Text {
  codes(home_courses(equivalence), separator)
}

pub fn home_titles(equivalence: Equivalence) -> Text {
  home_courses(equivalence).map(course => "{course.details.title}").join(" + ")
}

pub fn home_credits(equivalence: Equivalence) -> Int {
  home_courses(equivalence).sum(course => course.details.credits)
}

// Colleges can share a code, so if a ruling mixes them, each code is followed by its own.
pub fn outside_code(equivalence: Equivalence, course: Course) -> Text {
  is_mixed = equivalence.outside.any(other => other.provider_id != course.provider_id)
  if is_mixed { "{course.details.code} ({course.provider})" } else { "{course.details.code}" }
}

pub fn outside_codes(equivalence: Equivalence) -> Text {
  equivalence.outside.map(course => outside_code(equivalence, course)).join(" + ")
}

// As in "MAT 140 + MAT 141 → MATH 101" or "CHM 151 → CHEM 101 + CHEM 101L".
pub fn formula(equivalence: Equivalence) -> Text {
  "{outside_codes(equivalence)} → {home_codes(equivalence)}"
}

pub fn colleges(equivalence: Equivalence) -> Text {
  Set.of(equivalence.outside.map(course => course.provider)).keys().join(" and ")
}

// As in "C or better, 2018 to 2023". It's empty if there are none.
pub fn conditions(of: Conditions) -> Text {
  var parts = List<Text>()
  if of.minimum is some(minimum) { parts.push("{minimum.label} or better") }
  match (of.first_year, of.last_year) {
    (some(first), some(last)) => parts.push("{first} to {last}")
    (some(first), none) => parts.push("from {first}")
    (none, some(last)) => parts.push("until {last}")
    (none, none) => {}
  }

  parts.join(", ")
}

// Follows the text with the conditions in brackets, if there are any.
pub fn with_conditions(text: Str, of: Conditions) -> Text {
  if of == Conditions {} { text } else { "{text} ({conditions(of)})" }
}

// Rulings for different years can have one formula, so this is for where that would stand alone.
pub fn ruling(equivalence: Equivalence) -> Text {
  with_conditions(formula(equivalence), equivalence.conditions)
}

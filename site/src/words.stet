// The words that the page shows for the server's values.
import ../../share/lifecycle { Status, Step }
import ../../src/courses { Course }
import ../../src/roles { Role }
import ../../src/rulings { Equivalence }

pub table role(of: Role) -> Str {
  :visitor   => "Visitor"
  :adviser   => "Adviser"
  :registrar => "Registrar"
}

pub table status(of: Status) -> Str {
  :waiting   => "Waiting"
  :sent_back => "Sent back"
  :approved  => "Approved"
  :withdrawn => "Withdrawn"
  :retired   => "Retired"
}

pub table step_taken(step: Step) -> Str {
  :propose   => "Proposed"
  :revise    => "Revised"
  :withdraw  => "Withdrawn"
  :approve   => "Approved"
  :send_back => "Sent back"
  :retire    => "Retired"
}

pub fn credits(count: Int) -> Text { count.with_noun("credit", "credits") }

pub fn codes(courses: [Course], separator: Str) -> Text {
  courses.map(course => "{course.details.code}").join(separator)
}

// As in "MAT 140 + MAT 141 → MATH 101".
pub fn formula(equivalence: Equivalence) -> Text {
  "{codes(equivalence.outside, " + ")} → {equivalence.home.details.code}"
}

pub fn colleges(equivalence: Equivalence) -> Text {
  Set.of(equivalence.outside.map(course => course.provider)).keys().join(" and ")
}

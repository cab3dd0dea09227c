// What people enter in forms. A form shows the message that follows each `where`, and the server
// tests it again.
import fields
import ./conditions { Conditions, Mark }

pub type Name = Text
  where not it.is_blank() and it.char_count() <= 100, "Enter a name of up to 100 characters."

// A provider teaches courses. It's either one of our departments or an outside college.
pub type ProviderKind = department | college

pub type CourseCode = Text
  where not it.is_blank() and it.char_count() <= 16,
    "Enter a code of up to 16 characters, such as MATH 101."

pub type CourseTitle = Text
  where not it.is_blank() and it.char_count() <= 120, "Enter a title of up to 120 characters."

pub type Credits = Int where 0 <= it <= 30, "Enter a whole number of credits from 0 to 30."

pub data CourseDetails { code: CourseCode, title: CourseTitle, credits: Credits }

pub CourseDetails is fields.Fields

pub const max_outside_courses = 4

pub type OutsideIds = List<Int>
  where 1 <= it.size <= max_outside_courses, "Choose from one to four outside courses."

pub type Remark = Text where it.char_count() <= 1_000, "Keep this to 1,000 characters."

pub type Reason = Text
  where not it.is_blank() and it.char_count() <= 1_000, "Give a reason, in up to 1,000 characters."

// The lab is one more course of the home course's department, which comes with it.
pub data Proposal {
  outside_ids: OutsideIds,
  home_id: Int,
  rationale: Remark = "",
  conditions: Conditions = Conditions {},
  lab_id: Int? = none,
} where lab_id != home_id, "The lab can't be the home course itself."

// No transcript is this long, and it limits the work that a stranger's call can ask for.
pub const max_taken = 100

pub type TakenIds = List<Int> where it.size <= max_taken, "You can tick up to 100 courses."

// Her grades and years, by course id. A ticked course that isn't here has both blank.
pub type Marks = Map<Int, Mark> where it.size <= max_taken, "You can tick up to 100 courses."

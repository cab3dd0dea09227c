// The grades and years that a ruling asks for, and whether a visitor's meet them.

// From best to worst. P and F are last, since neither reaches any minimum.
pub table Grade | label: Str {
  a_plus        | "A+"
  a             | "A"
  a_minus       | "A−"
  b_plus        | "B+"
  b             | "B"
  b_minus       | "B−"
  c_plus        | "C+"
  c             | "C"
  c_minus       | "C−"
  d_plus        | "D+"
  d             | "D"
  d_minus       | "D−"
  p             | "P"
  f             | "F"
}

pub fn Grade.reaches(self, minimum: Grade) -> Bool { Int(self) <= Int(minimum) }

pub type Minimum = Grade where it is not :p | :f, "Choose a minimum from A+ to D−."

pub const min_year = 1950
pub const max_year = 2100

pub type Year = Int where min_year <= it <= max_year, "Enter a year from 1950 to 2100."

// How a visitor did in a course, and when. She may leave either blank.
pub data Mark { grade: Grade? = none, year: Year? = none }

pub data Conditions { minimum: Minimum? = none, first_year: Year? = none, last_year: Year? = none }
  where (first_year else min_year) <= (last_year else max_year),
    "The first year can't be after the last."

pub fn Conditions.earliest(self) -> Year { @first_year else min_year }

pub fn Conditions.latest(self) -> Year { @last_year else max_year }

pub fn Conditions.has_years(self) -> Bool { @first_year is not none or @last_year is not none }

// A blank meets any condition.
pub fn Conditions.accepts(self, mark: Mark) -> Bool {
  if mark.year is some(year) and not (@earliest() <= year <= @latest()) { return false }
  grade = mark.grade else return true
  if @minimum is some(minimum) { grade.reaches(minimum) } else { grade is not :f }
}

// Returns the conditions that a mark meets only because it leaves something blank.
pub fn Conditions.assumed_of(self, mark: Mark) -> Conditions {
  minimum = if mark.grade is none { @minimum } else { none }
  if mark.year is none { Conditions { ..self, minimum } } else { Conditions { minimum } }
}

pub fn Conditions.lowest_grade(self) -> Grade { @minimum else Grade.p }

// Returns the first year from this one that's allowed, or none if the last has passed.
pub fn Conditions.next_year(self, this_year: Int) -> Year? {
  if this_year > @latest() { return none }
  max(this_year, @earliest())
}

pub fn Conditions.shares_a_year_with(self, other: Conditions) -> Bool {
  @earliest() <= other.latest() and other.earliest() <= @latest()
}

pub fn Conditions.has_higher_minimum_than(self, other: Conditions) -> Bool {
  own = @minimum else return false
  not (other.minimum else return true).reaches(own)
}

// Returns the labels of the grades that are accepted.
fn accepted_grades(minimum: Minimum?) -> Text {
  Grade.all
    .filter(grade => Conditions { minimum }.accepts(Mark { grade }))
    .map(grade => "{grade.label}")
    .join(" ")
}

test "a grade has to reach the minimum, P counts only where there's none, and F never" {
  expect accepted_grades(:a_plus) == "A+"
  expect accepted_grades(:c) == "A+ A A− B+ B B− C+ C"
  expect accepted_grades(:d_minus) == "A+ A A− B+ B B− C+ C C− D+ D D−"
  expect accepted_grades(none) == "A+ A A− B+ B B− C+ C C− D+ D D− P"
}

const some_years: List<Year> = [1950, 2017, 2018, 2023, 2024, 2100]

fn accepted_years(first_year: Year?, last_year: Year?) -> List<Year> {
  some_years.filter(year => Conditions { first_year, last_year }.accepts(Mark { year }))
}

test "a year has to be within the ruling's, ends included" {
  expect accepted_years(2018, 2023) == [2018, 2023]
  expect accepted_years(2018, 2018) == [2018]
  expect accepted_years(2023, none) == [2023, 2024, 2100]
  expect accepted_years(none, 2017) == [1950, 2017]
  expect accepted_years(none, none) == some_years
}

test "a blank meets any condition" (conditions: Conditions) { expect conditions.accepts(Mark {}) }

test "two rulings share a year just when both accept a course from it" (
  one: Conditions,
  other: Conditions,
) {
  marks = List.filled_by(151, at => Mark { year: Year.of(1950 + at) })
  expect one.shares_a_year_with(other)
    == marks.any(mark => one.accepts(mark) and other.accepts(mark))
}

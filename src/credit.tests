fn rule(outside: [Int], home: Int) -> Terms { Terms { outside, home, conditions: Conditions {} } }

fn with_lab(outside: [Int], home: Int, lab: Int?) -> Terms { Terms { ..rule(outside, home), lab } }

fn ticks(ids: [Int]) -> Transcript { Map.of(ids, id => (id, Mark {})) }

test "two courses together count as one, and neither does alone" {
  book = [rule([1, 2], 100)]
  expect apply(book, ticks([2, 1])) == [0]
  expect apply(book, ticks([each(1, 2)])).is_empty()
}

test "the higher of two rulings gets the course that both need" {
  (pair, single) = (rule([1, 2], 100), rule([1], 101))
  expect apply([pair, single], ticks([1, 2])) == [0]
  expect apply([single, pair], ticks([1, 2])) == [0]
  expect apply([pair, single], ticks([1])) == [1]
}

test "a ruling that's passed over spends nothing" {
  book = [rule([1], 100), rule([2], 100), rule([2], 101)]
  expect apply(book, ticks([1, 2])) == [0, 2]
}

test "a ruling that doesn't accept one of its courses spends nothing" {
  strict = Terms { outside: [1, 2], home: 100, conditions: Conditions { minimum: :b } }
  var taken = ticks([1, 2])
  taken[2] = Mark { grade: :b_minus }
  expect apply([strict, rule([1], 101), rule([2], 102)], taken) == [1, 2]
  expect strict.only_missing(taken) == 2
}

test "an empty book or transcript earns nothing" {
  expect apply([], ticks([1])).is_empty()
  expect apply([rule([1], 100)], ticks([])).is_empty()
}

expect unused([rule([1, 2], 100)], [3, 2, 1, 4]) == [3, 4]
expect rule([1, 2, 3], 100).only_missing(ticks([1, 3])) == 2
expect rule([1, 2, 3], 100).only_missing(ticks([1])) is none
expect rule([1], 100).only_missing(ticks([1])) is none

// There are so few courses that most generated rulings compete.
type FewCourses = Int where 0 <= it < 6

type Drawn = (FewCourses, FewCourses?, FewCourses, FewCourses?)

fn book_of(drawn: [Drawn]) -> List<Terms> {
  drawn.map(((first, second, home, lab)) => match second {
    some(other) => with_lab([first, other], home, lab)
    none => with_lab([first], home, lab)
  })
}

test "it agrees with a clerk who crosses courses off a transcript" (
  drawn: List<Drawn>,
  ticked: List<FewCourses>,
) {
  book = book_of(drawn)
  taken = ticked.map(id => Int(id))

  var transcript = copy taken, awarded = List<Int>(), expected = List<Size>()
  for at, terms in book {
    if awarded.has(terms.home) or terms.outside.any(id => not transcript.has(id)) { continue }
    transcript.retain(id => not terms.outside.has(id))
    awarded.push(terms.home)
    if terms.lab is some(lab) { awarded.push(lab) }
    expected.push(at)
  }

  expect apply(book, ticks(taken)) == expected
  expect unused(expected.map(at => book[at]), taken) == transcript
}

test "a ruling is outranked just when its own courses don't earn it" (drawn: List<Drawn>) {
  book = book_of(drawn)
  for at, terms in book {
    applied = apply(book, ticks(terms.outside))
    match terms.outranked_by(book[..at]) {
      some(winner) => { expect applied.has(winner) and not applied.has(at) }
      none => { expect applied.has(at) }
    }
  }
}

fn is_outranked(lower: Conditions, by: Conditions, higher_courses: [Int] = [2, 1]) -> Bool {
  higher = Terms { outside: higher_courses, home: 101, conditions: by }
  Terms { outside: [1, 2], home: 100, conditions: lower }.outranked_by([higher]) is not none
}

test "the warning ignores other years, and a higher minimum for the same courses" {
  (any_grade, b, c) = (Conditions {}, Conditions { minimum: :b }, Conditions { minimum: :c })
  expect not is_outranked(c, b) and not is_outranked(any_grade, Conditions { minimum: :d_minus })
  expect is_outranked(b, b) and is_outranked(b, c) and is_outranked(b, any_grade)
  expect is_outranked(c, b, higher_courses: [1])

  until_2023 = Conditions { last_year: 2023 }
  expect not is_outranked(Conditions { first_year: 2024 }, until_2023, higher_courses: [1])
  expect is_outranked(Conditions { first_year: 2023 }, until_2023)
}

test "a lab keeps out a lower ruling that has it as its home course, but not as its lab" {
  expect apply([with_lab([1], 100, 101), rule([2], 101)], ticks([1, 2])) == [0]
  expect apply([rule([2], 101), with_lab([1], 100, 101)], ticks([1, 2])) == [0, 1]
  expect apply([with_lab([1], 100, 101), with_lab([2], 102, 101)], ticks([1, 2])) == [0, 1]
}

test "two rulings compete if either's lab is the other's home course or lab" {
  one = with_lab([1], 100, 101)
  for other in [rule([2], 101), with_lab([2], 102, 101), with_lab([2], 102, 100)] {
    expect one.competes_with(other) and other.competes_with(one)
    expect other.outranked_by([one]) is none and one.outranked_by([other]) is none
  }

  expect not one.competes_with(with_lab([2], 102, 103))
  expect not rule([1], 100).competes_with(rule([2], 102))
}

fn rule(outside: [Int], home: Int) -> Terms { Terms { outside, home } }

test "two courses together count as one, and neither does alone" {
  book = [rule([1, 2], 100)]
  expect apply(book, Set.of([2, 1])) == [0]
  expect apply(book, Set.of([each(1, 2)])).is_empty()
}

test "the higher of two rulings gets the course that both need" {
  (pair, single) = (rule([1, 2], 100), rule([1], 101))
  expect apply([pair, single], Set.of([1, 2])) == [0]
  expect apply([single, pair], Set.of([1, 2])) == [0]
  expect apply([pair, single], Set.of([1])) == [1]
}

test "a ruling that's passed over spends nothing" {
  book = [rule([1], 100), rule([2], 100), rule([2], 101)]
  expect apply(book, Set.of([1, 2])) == [0, 2]
}

test "an empty book or transcript earns nothing" {
  expect apply([], Set.of([1])).is_empty()
  expect apply([rule([1], 100)], Set<Int>()).is_empty()
}

expect unused([rule([1, 2], 100)], [3, 2, 1, 4]) == [3, 4]
expect rule([1, 2, 3], 100).only_missing(Set.of([1, 3])) == 2
expect rule([1, 2, 3], 100).only_missing(Set.of([1])) is none
expect rule([1], 100).only_missing(Set.of([1])) is none

// There are so few courses that most generated rulings compete.
type FewCourses = Int where 0 <= it < 6

test "it agrees with a clerk who crosses courses off a transcript" (
  drawn: List<(FewCourses, FewCourses?, FewCourses)>,
  ticked: List<FewCourses>,
) {
  book = drawn.map(((first, second, home)) => match second {
    some(other) => rule([first, other], home)
    none => rule([first], home)
  })

  taken = ticked.map(id => Int(id))

  var transcript = copy taken, awarded = List<Int>(), expected = List<Size>()
  for at, terms in book {
    if awarded.has(terms.home) or terms.outside.any(id => not transcript.has(id)) { continue }
    transcript.retain(id => not terms.outside.has(id))
    awarded.push(terms.home)
    expected.push(at)
  }

  expect apply(book, Set.of(taken)) == expected
  expect unused(expected.map(at => book[at]), taken) == transcript
}

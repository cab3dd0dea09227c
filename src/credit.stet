// How rulings are applied to the courses that someone has taken.
//
// A book is a list of rulings' terms with the highest priority first, and a ruling is known here by
// its position in that list. Courses are known by their ids.
import ../share/conditions { Conditions, Mark }

// The outside courses, taken together, count as the home course and any lab if each meets the
// conditions.
pub data Terms { outside: List<Int>, home: Int, lab: Int? = none, conditions: Conditions }

// The courses that she has ticked, each with her grade and year.
pub type Transcript = Map<Int, Mark>

// Whether she has taken the course, with a grade and a year that meet the conditions.
pub fn Terms.accepts(self, taken: Transcript, course_id: Int) -> Bool {
  taken.get(course_id) is some(mark) and @conditions.accepts(mark)
}

pub fn Terms.is_met_by(self, taken: Transcript) -> Bool {
  // `apply` and its claims both call this, so only this claim would notice a mistake in it.
  claim result == every id in @outside { @accepts(taken, id) }

  @outside.all(id => @accepts(taken, id))
}

fn Terms.gives(self, course_id: Int) -> Bool { @home == course_id or @lab == course_id }

// Whether this ruling, once it has applied, keeps a lower one from applying. Giving only the lower
// one's lab doesn't, or she'd lose a lecture by having its lab.
pub fn Terms.excludes(self, lower: Terms) -> Bool {
  claim result
    == (@home == lower.home or @lab == lower.home or any id in @outside { lower.outside.has(id) })

  @gives(lower.home) or @outside.any(id => lower.outside.has(id))
}

// Whether there's a course that both rulings name.
pub fn Terms.competes_with(self, other: Terms) -> Bool {
  claim result
    == (@home == other.home
      or @lab == other.home
      or other.lab == @home
      or (@lab is not none and @lab == other.lab)
      or any id in @outside { other.outside.has(id) })

  @excludes(other) or (other.lab is some(lab) and @gives(lab))
}

// Returns the positions of the rulings that apply, in the book's order.
pub fn apply(book: [Terms], taken: Transcript) -> List<Size> {
  claim every at in result { at < book.size }
  claim every later in 0..result.size {
    every earlier in 0..later { result[earlier] < result[later] }
  }

  // A ruling applies just when it accepts its courses, and none that applies before it excludes it.
  claim every at in 0..book.size {
    result.has(at)
      == (book[at].is_met_by(taken)
        and every winner in result { winner >= at or not book[winner].excludes(book[at]) })
  }

  // Nothing is awarded for a course that she hasn't taken, or that its ruling doesn't accept.
  claim every at in result {
    every id in book[at].outside {
      taken.get(id) is some(mark) and book[at].conditions.accepts(mark)
    }
  }

  // No outside course is spent twice, and no ruling applies whose home course is already awarded.
  claim every later in 0..result.size {
    every earlier in 0..later {
      book[result[earlier]].home != book[result[later]].home
        and book[result[earlier]].lab != book[result[later]].home
        and every id in book[result[earlier]].outside { not book[result[later]].outside.has(id) }
    }
  }

  var applied = List<Size>()
  for at, terms in book {
    if terms.is_met_by(taken) and not applied.any(winner => book[winner].excludes(terms)) {
      applied.push(at)
    }
  }

  applied
}

// Returns the courses that none of the applied rulings spends.
pub fn unused(applied: [Terms], taken: [Int]) -> List<Int> {
  claim every id: Int {
    result.has(id) == (taken.has(id) and every terms in applied { not terms.outside.has(id) })
  }

  taken.filter(id => not applied.any(terms => terms.outside.has(id)))
}

// Returns the course that she lacks for this ruling, if she lacks exactly one. She also lacks one
// that it doesn't accept.
pub fn Terms.only_missing(self, taken: Transcript) -> Int? {
  claim every missing: Int {
    (result == missing)
      == (@outside.has(missing)
        and not @accepts(taken, missing)
        and every id in @outside { id == missing or @accepts(taken, id) })
  }

  first = try @outside.first_where(id => not @accepts(taken, id))
  if @outside.all(id => id == first or @accepts(taken, id)) { first } else { none }
}

// Whether a better grade in this course, in the same year, is all that she needs for this ruling.
pub fn Terms.lacks_only_a_grade(self, taken: Transcript, course_id: Int) -> Bool {
  // Each forecast asks this of the whole book, so the cheapest test comes first.
  @outside.has(course_id)
    and @only_missing(taken) == course_id
    and taken.get(course_id) is some(mark)
    and @conditions.accepts(Mark { ..mark, grade: :a_plus })
}

// Returns the position of the higher ruling that keeps this one from someone who has taken exactly
// its courses. That usually means that the order is wrong, as when a pair is below one of its
// halves.
pub fn Terms.outranked_by(self, higher: [Terms]) -> Size? {
  higher.find_where(other => other.outranks(self))
}

// A ruling that asks for a better grade in the same courses is meant to come first.
fn Terms.outranks(self, lower: Terms) -> Bool {
  if not @outside.all(id => lower.outside.has(id)) { return false }
  has_same_courses = lower.outside.all(id => @outside.has(id))
  @conditions.shares_a_year_with(lower.conditions)
    and not (has_same_courses and @conditions.has_higher_minimum_than(lower.conditions))
}

// What a visitor's reply has to say, in terms of the saved rows. The claims in book.stet,
// evaluation.stet and near_misses.stet hold the code to it. None of this is ever run, and it calls
// none of the code that it judges, so that one slip can't change both.
import ../../share/conditions { Conditions, Grade, Mark }
import ../../share/entries { Marks, Proposal }
import ../book { Numbered }
import ../courses { Course }
import ../credit { Transcript }
import ../evaluation { Assumption, PassedOver, Received, Unused, WhyUnused }
import ../near_misses { NearMiss }
import ../state { State }

// ## What's shown is what's saved

pub spec fn shows_course(db: State, shown: Course) -> Bool {
  db.courses.row(shown.id) is some(saved)
    and shown.provider_id == saved.provider_id
    and shown.details == saved.details
    and if db.providers.row(saved.provider_id) is some(provider) { shown.provider == provider.name }
}

pub spec fn approved(db: State, ruling_id: Text) -> Proposal? {
  saved = try db.rulings.row(ruling_id)
  if saved.status is :approved { saved.proposal } else { none }
}

// It's an approved ruling, with just the courses and conditions that were saved in it.
pub spec fn shows_ruling(db: State, shown: Numbered) -> Bool {
  approved(db, shown.id) is some(saved)
    and shown.equivalence.outside.map(course => course.id) == saved.outside_ids
    and shown.equivalence.home.id == saved.home_id
    and shown.equivalence.lab?.id == saved.lab_id
    and shown.equivalence.conditions == saved.conditions
    and shows_course(db, shown.equivalence.home)
    and if shown.equivalence.lab is some(lab) { shows_course(db, lab) }
    and every course in shown.equivalence.outside { shows_course(db, course) }
}

// They're in the registrar's order, so none comes twice.
pub spec fn are_in_order(db: State, shown: [Numbered]) -> Bool {
  every later in 0..shown.size {
    every earlier in 0..later { db.is_above(shown[earlier].id, shown[later].id) }
  }
}

pub spec fn lists(shown: [Numbered], ruling_id: Text) -> Bool {
  any ruling in shown { ruling.id == ruling_id }
}

// ## Grades and years

// In tenths of a grade point. P and F have none.
spec fn points(grade: Grade) -> Int? {
  match grade {
    :a_plus => 43
    :a => 40
    :a_minus => 37
    :b_plus => 33
    :b => 30
    :b_minus => 27
    :c_plus => 23
    :c => 20
    :c_minus => 17
    :d_plus => 13
    :d => 10
    :d_minus => 7
    :p | :f => none
  }
}

pub spec fn allows(asked: Conditions, mark: Mark) -> Bool {
  mark.grade != :f
    and if mark.grade is some(grade) and asked.minimum is some(minimum) {
      points(grade) is some(earned) and points(minimum) is some(needed) and earned >= needed
    }
    and if mark.year is some(year) and asked.first_year is some(first) { year >= first }
    and if mark.year is some(year) and asked.last_year is some(last) { year <= last }
}

// She has ticked the course, with a grade and a year that the ruling allows.
pub spec fn accepts(db: State, taken: Transcript, ruling_id: Text, course_id: Int) -> Bool {
  approved(db, ruling_id) is some(saved)
    and taken.get(course_id) is some(mark)
    and allows(saved.conditions, mark)
}

// ## Awards

pub spec fn is_complete(db: State, taken: Transcript, ruling_id: Text) -> Bool {
  approved(db, ruling_id) is some(saved)
    and every id in saved.outside_ids { accepts(db, taken, ruling_id, id) }
}

// The one gives the other's home course, perhaps as its lab, or spends one of its outside courses.
pub spec fn excludes(db: State, one_id: Text, other_id: Text) -> Bool {
  approved(db, one_id) is some(one)
    and approved(db, other_id) is some(other)
    and (one.home_id == other.home_id
      or one.lab_id == other.home_id
      or any id in one.outside_ids { other.outside_ids.has(id) })
}

pub spec fn blocks(db: State, winner_id: Text, loser_id: Text) -> Bool {
  db.is_above(winner_id, loser_id) and excludes(db, winner_id, loser_id)
}

// A ruling is awarded just when it accepts all of its courses, and no award above it has spent one
// of them or given its home course.
pub spec fn are_awards(db: State, taken: Transcript, awards: [Numbered]) -> Bool {
  are_in_order(db, awards)
    and every award in awards { shows_ruling(db, award) }
    and every id: Text {
      lists(awards, id)
        == (is_complete(db, taken, id) and every award in awards { not blocks(db, award.id, id) })
    }
}

// No outside course is spent twice, and no award is for a home course that a higher one gives.
pub spec fn are_all_apart(awards: [Numbered]) -> Bool {
  every later in 0..awards.size {
    every earlier in 0..later { are_apart(awards[earlier], awards[later]) }
  }
}

spec fn are_apart(one: Numbered, other: Numbered) -> Bool {
  one.equivalence.home.id != other.equivalence.home.id
    and one.equivalence.lab?.id != other.equivalence.home.id
    and every spent in one.equivalence.outside {
      every course in other.equivalence.outside { course.id != spent.id }
    }
}

// Its ruling is approved, and she has ticked each of its courses with a grade and a year that it
// allows.
pub spec fn is_earned(db: State, award: Numbered, taken_ids: [Int], marks: Marks) -> Bool {
  db.rulings.row(award.id) is some(saved)
    and saved.status is :approved
    and saved.proposal.home_id == award.equivalence.home.id
    and saved.proposal.lab_id == award.equivalence.lab?.id
    and every id in saved.proposal.outside_ids {
      taken_ids.has(id) and allows(saved.proposal.conditions, marks.get(id) else Mark {})
    }
}

// ## What she receives

pub spec fn gives(awards: [Numbered], course_id: Int) -> Bool {
  any award in awards {
    award.equivalence.home.id == course_id or award.equivalence.lab?.id == course_id
  }
}

// Each award brings its home course, and then its lab unless a higher award has given that.
pub spec fn received(awards: [Numbered]) -> List<Received> {
  range_list(0, awards.size).flat_map(at => brought_by(awards, at))
}

pub spec fn brought_by(awards: [Numbered], at: Int) -> List<Received> {
  award = awards.get(at) else return []
  home = Received { course: award.equivalence.home, ruling_number: award.number }
  lab = award.equivalence.lab else return [home]
  if gives(awards[..at], lab.id) { [home] } else { [home, Received { ..home, course: lab }] }
}

// They're just the awards' home courses and labs, once each, as the catalog has them.
pub spec fn are_once_each(db: State, awards: [Numbered], given: [Received]) -> Bool {
  given.all_distinct(it => it.course.id)
    and every it in given { shows_course(db, it.course) }
    and every id: Int { given.any(it => it.course.id == id) == gives(awards, id) }
}

pub spec fn total(db: State, awards: [Numbered]) -> Int {
  received(awards).sum(it => db.courses.row(it.course.id)?.details.credits else 0)
}

// ## What's assumed

// Each spent course has just those of its ruling's conditions for which she left a blank.
pub spec fn are_assumptions(marks: Marks, awards: [Numbered], assumptions: [Assumption]) -> Bool {
  every it: Assumption {
    assumptions.has(it) == any award in awards { is_assumed_by(marks, award, it) }
  }
}

pub spec fn is_assumed_by(marks: Marks, award: Numbered, assumption: Assumption) -> Bool {
  (asked, assumed) = (award.equivalence.conditions, assumption.conditions)
  has_grade = marks.get(assumption.course_id)?.grade is not none
  has_year = marks.get(assumption.course_id)?.year is not none
  award.equivalence.outside.any(course => course.id == assumption.course_id)
    and assumed != Conditions {}
    and assumed.minimum == (if has_grade { none } else { asked.minimum })
    and assumed.first_year == (if has_year { none } else { asked.first_year })
    and assumed.last_year == (if has_year { none } else { asked.last_year })
}

// ## Unused courses

pub spec fn names(db: State, ruling_id: Text, course_id: Int) -> Bool {
  approved(db, ruling_id) is some(saved) and saved.outside_ids.has(course_id)
}

// They're just the courses that she has taken and no award spends, once each.
pub spec fn are_unused(db: State, taken: Transcript, awards: [Numbered], unused: [Unused]) -> Bool {
  unused.all_distinct(left => left.course.id)
    and every left in unused { shows_course(db, left.course) }
    and every id: Int {
      lists_unused(unused, id)
        == (taken.has(id) and every award in awards { not names(db, award.id, id) })
    }
}

pub spec fn is_reason(db: State, taken: Transcript, course_id: Int, why: WhyUnused) -> Bool {
  is_named = any id: Text { names(db, id, course_id) }
  is_accepted = any id: Text {
    names(db, id, course_id) and accepts(db, taken, id, course_id)
  }

  completes_one = any id: Text { names(db, id, course_id) and is_complete(db, taken, id) }
  is_failed = taken.get(course_id)?.grade == :f
  match why {
    :failed => is_failed
    :no_ruling => not is_failed and not is_named
    :not_accepted(naming) =>
      not is_failed and is_named and not is_accepted and are_naming(db, course_id, naming)
    :passed_over => completes_one
    :needs_partner => is_accepted and not completes_one
  }
}

pub spec fn are_naming(db: State, course_id: Int, naming: [Numbered]) -> Bool {
  are_in_order(db, naming)
    and every ruling in naming { shows_ruling(db, ruling) }
    and every id: Text { lists(naming, id) == names(db, id, course_id) }
}

// If her unused courses complete a ruling, she's already given its home course.
pub spec fn wastes_no_credit(
  db: State,
  taken: Transcript,
  awards: [Numbered],
  unused: [Unused],
) -> Bool {
  every id: Text {
    if is_left_over(db, taken, unused, id) and approved(db, id) is some(saved) {
      gives(awards, saved.home_id)
    }
  }
}

spec fn is_left_over(db: State, taken: Transcript, unused: [Unused], ruling_id: Text) -> Bool {
  approved(db, ruling_id) is some(saved) and every id in saved.outside_ids {
    lists_unused(unused, id) and accepts(db, taken, ruling_id, id)
  }
}

spec fn lists_unused(unused: [Unused], course_id: Int) -> Bool {
  any left in unused { left.course.id == course_id }
}

// ## Rulings that were passed over

// They're just the rulings that she has completed and isn't awarded, once each, and each with an
// award that blocked it.
pub spec fn are_passed_over(
  db: State,
  taken: Transcript,
  awards: [Numbered],
  passed: [PassedOver],
) -> Bool {
  passed.all_distinct(it => it.ruling.id)
    and passed.all(it => is_explained(db, awards, it))
    and every id: Text {
      passed.any(it => it.ruling.id == id) == is_passed_over(db, taken, awards, id)
    }
}

pub spec fn is_passed_over(
  db: State,
  taken: Transcript,
  awards: [Numbered],
  ruling_id: Text,
) -> Bool {
  is_complete(db, taken, ruling_id) and not lists(awards, ruling_id)
}

pub spec fn is_explained(db: State, awards: [Numbered], passed: PassedOver) -> Bool {
  shows_ruling(db, passed.ruling)
    and awards.has(passed.winner)
    and blocks(db, passed.winner.id, passed.ruling.id)
}

// ## Near misses

// This course is all that she lacks for the ruling, its last year hasn't passed, and she isn't
// given its home course.
pub spec fn misses_by(
  db: State,
  taken: Transcript,
  this_year: Int,
  awards: [Numbered],
  ruling_id: Text,
  course_id: Int,
) -> Bool {
  approved(db, ruling_id) is some(saved)
    and this_year <= (saved.conditions.last_year else 2100)
    and not gives(awards, saved.home_id)
    and saved.outside_ids.has(course_id)
    and every id in saved.outside_ids { accepts(db, taken, ruling_id, id) == (id != course_id) }
}

pub spec fn is_begun(db: State, taken: Transcript, ruling_id: Text) -> Bool {
  approved(db, ruling_id) is some(saved) and any id in saved.outside_ids { taken.has(id) }
}

pub spec fn is_begun_miss(
  db: State,
  taken: Transcript,
  this_year: Int,
  awards: [Numbered],
  ruling_id: Text,
) -> Bool {
  is_begun(db, taken, ruling_id)
    and any id: Int { misses_by(db, taken, this_year, awards, ruling_id, id) }
}

pub spec fn is_single_miss(
  db: State,
  taken: Transcript,
  this_year: Int,
  awards: [Numbered],
  ruling_id: Text,
) -> Bool {
  not is_begun(db, taken, ruling_id) and any id: Int {
    misses_by(db, taken, this_year, awards, ruling_id, id) and is_at_her_college(db, taken, id)
  }
}

pub spec fn is_at_her_college(db: State, taken: Transcript, course_id: Int) -> Bool {
  any id, _ in taken {
    db.courses.row(id)?.provider_id == db.courses.row(course_id)?.provider_id
  }
}

pub spec fn are_single_misses(
  db: State,
  taken: Transcript,
  this_year: Int,
  awards: [Numbered],
  single: [Numbered],
) -> Bool {
  are_in_order(db, single)
    and every ruling in single { shows_ruling(db, ruling) }
    and every id: Text {
      lists(single, id) == is_single_miss(db, taken, this_year, awards, id)
    }
}

pub spec fn are_begun_misses(
  db: State,
  taken: Transcript,
  this_year: Int,
  awards: [Numbered],
  begun: [NearMiss],
) -> Bool {
  begun.all_distinct(miss => miss.ruling.id)
    and every miss in begun { shows_miss(db, taken, this_year, awards, miss) }
    and every id: Text {
      (any miss in begun { miss.ruling.id == id })
        == is_begun_miss(db, taken, this_year, awards, id)
    }
}

// It names the course that she lacks, and says what she'd really be awarded if she took that now.
pub spec fn shows_miss(
  db: State,
  taken: Transcript,
  this_year: Int,
  awards: [Numbered],
  miss: NearMiss,
) -> Bool {
  opaque

  shows_ruling(db, miss.ruling)
    and shows_course(db, miss.missing)
    and misses_by(db, taken, this_year, awards, miss.ruling.id, miss.missing.id)
    and miss.is_retake == taken.has(miss.missing.id)
    and any later: Prospect { is_forecast(db, taken, this_year, awards, miss, later) }
}

// What she'd have taken and been awarded, after one more course.
pub data Prospect { taken: Transcript, awards: List<Numbered> }

// It says what the lowest grade that its ruling accepts would bring, and warns just when a better
// one would complete another ruling.
pub spec fn is_forecast(
  db: State,
  taken: Transcript,
  this_year: Int,
  awards: [Numbered],
  miss: NearMiss,
  later: Prospect,
) -> Bool {
  minimum = miss.ruling.equivalence.conditions.minimum
  follows(db, taken, this_year, miss, later)
    and later.taken.get(miss.missing.id) is some(afresh)
    and afresh.grade is some(grade)
    and (if minimum is some(lowest) { grade == lowest } else { grade is :p })
    and foretells(db, awards, miss, later.awards)
    and miss.depends_on_grade
      == any id: Text { needs_better_grade(db, later.taken, id, miss.missing.id) }
}

// She takes the course afresh, in the first year from this one that the ruling allows, and earns a
// grade that it accepts.
pub spec fn follows(
  db: State,
  taken: Transcript,
  this_year: Int,
  miss: NearMiss,
  later: Prospect,
) -> Bool {
  first_year = miss.ruling.equivalence.conditions.first_year else 1950
  are_awards(db, later.taken, later.awards)
    and later.taken.get(miss.missing.id) is some(afresh)
    and afresh.grade is not none
    and allows(miss.ruling.equivalence.conditions, afresh)
    and afresh.year is some(year)
    and year == max(this_year, first_year)
    and every id: Int {
      id == miss.missing.id or later.taken.get(id) == taken.get(id)
    }
}

// The ruling accepts all of its courses but this one, and would accept that too with another grade.
pub spec fn needs_better_grade(
  db: State,
  taken: Transcript,
  ruling_id: Text,
  course_id: Int,
) -> Bool {
  approved(db, ruling_id) is some(saved)
    and saved.outside_ids.has(course_id)
    and every id in saved.outside_ids { accepts(db, taken, ruling_id, id) == (id != course_id) }
    and taken.get(course_id) is some(mark)
    and any grade: Grade { allows(saved.conditions, Mark { ..mark, grade }) }
}

pub spec fn foretells(db: State, awards: [Numbered], miss: NearMiss, later: [Numbered]) -> Bool {
  lost = received(awards).filter(it => not gives(later, it.course.id))
  miss.would_earn_home == gives(later, miss.ruling.equivalence.home.id)
    and miss.would_gain_lab
      == (miss.ruling.equivalence.lab is some(lab)
        and gives(later, lab.id)
        and not gives(awards, lab.id))
    and miss.would_lose == lost.map(it => it.course)
    and miss.credit_change == total(db, later) - total(db, awards)
}

// Those that would earn their home course come first, with the largest gain at the top.
pub spec fn are_best_first(begun: [NearMiss]) -> Bool {
  every at in 1..begun.size {
    if begun[at - 1].would_earn_home == begun[at].would_earn_home {
      begun[at - 1].credit_change >= begun[at].credit_change
    } else {
      begun[at - 1].would_earn_home
    }
  }
}

// What a visitor would receive for the courses that she has ticked.
import time
import extra/text_order
import server/backend { Now }
import ../share/conditions { Conditions, Mark }
import ../share/entries { Marks, TakenIds }
import ./access { BookEntry }
import ./book { Numbered }
import ./courses { Course }
import ./credit { Terms, Transcript }
import ./near_misses { NearMisses }
import ./proofs/lemmas
import ./proofs/promises
import ./state { State }

// A home course or a lab that she's given, and the first award that gives it.
pub data Received { course: Course, ruling_number: Int }

// An award spends this course, and she hasn't said whether it meets these conditions.
pub data Assumption { course_id: Int, conditions: Conditions }

// The first that fits is given. `not_accepted` has each ruling that names the course.
pub type WhyUnused = failed | no_ruling | not_accepted(List<Numbered>) | passed_over | needs_partner

pub data Unused { course: Course, why: WhyUnused }

// She has all of this ruling's courses, but `winner` came first.
pub data PassedOver { ruling: Numbered, winner: Numbered }

pub data Evaluation {
  taken_count: Int,
  awards: List<Numbered>,
  received: List<Received>,
  assumptions: List<Assumption>,
  credits: Int,
  unused: List<Unused>,
  passed_over: List<PassedOver>,
  near_misses: NearMisses,
}

export query check(
  db: State,
  now: Now,
  taken_ids: TakenIds,
  marks: Marks = Map(),
) -> Evaluation by anyone {
  // These are about the reply itself, so they cover the code on both sides of credit.apply. Some
  // hold only for a sound order, and rules.stet proves that the order always is.
  spec is_sound = db.has_sound_order()
  spec ticked = transcript(db, taken_ids, marks)
  spec year = time.date(now).year

  // The main claims are SPEC.md's. No outside course is spent twice, no home course is awarded
  // twice, and the awards are just what the approved rulings give her, taken in order.
  claim succeeds and promises.are_all_apart(result.awards)
  claim succeeds and promises.are_once_each(db, result.awards, result.received)
  claim succeeds
    and every award in result.awards { promises.is_earned(db, award, taken_ids, marks) }
  claim succeeds and if is_sound { promises.are_awards(db, ticked, result.awards) }

  // The rest fill in the reply, starting with how the awards are shown and added up.
  claim succeeds and every award in result.awards { promises.shows_ruling(db, award) }
  claim succeeds and promises.are_assumptions(marks, result.awards, result.assumptions)
  claim succeeds and result.received == promises.received(result.awards)
  claim succeeds and result.credits == result.received.sum(it => it.course.details.credits)
  claim succeeds and result.credits == promises.total(db, result.awards)
  claim succeeds and result.taken_count == ticked.size

  // What's left unused or passed over.
  claim succeeds and promises.are_unused(db, ticked, result.awards, result.unused)
  claim succeeds
    and if is_sound {
      promises.wastes_no_credit(db, ticked, result.awards, result.unused)
        and every left in result.unused { promises.is_reason(db, ticked, left.course.id, left.why) }
        and promises.are_passed_over(db, ticked, result.awards, result.passed_over)
    }

  // The near misses.
  claim succeeds and promises.are_best_first(result.near_misses.begun)
  claim succeeds
    and if is_sound {
      promises.are_begun_misses(db, ticked, year, result.awards, result.near_misses.begun)
        and promises.are_single_misses(db, ticked, year, result.awards, result.near_misses.single)
    }

  taken = transcript(db, taken_ids, marks)
  entries = access.book(db)
  awarded = awards(db, entries, taken)
  given = received(awarded)
  proof lemmas.nothing_is_received_twice(db, awarded, awarded.size)
  left_over = unused(db, entries, taken, awarded)
  proof lemmas.no_credit_is_wasted(db, taken, awarded, left_over)
  Evaluation {
    taken_count: taken.size,
    awards: awarded,
    received: given,
    assumptions: assumptions(marks, awarded),
    credits: total_credits(given),
    unused: left_over,
    passed_over: passed_over(db, entries, taken, awarded),
    near_misses: near_misses.find(db, entries, taken, time.date(now).year, awarded),
  }
}

// An old link or a saved list may have a course that has since been removed.
pub fn transcript(db: State, ids: [Int], marks: Marks) -> Transcript {
  // The claims on `check` call this too, so only these claims would notice a mistake in it.
  claim every id: Int {
    result.has(id)
      == (ids.has(id)
        and db.courses.row(id) is some(course)
        and db.providers.row(course.provider_id)?.kind == :college)
  }

  claim every id, mark in result { mark == (marks.get(id) else Mark {}) }

  Map.of(ids.filter(id => db.is_outside_course(id)), id => (id, marks.get(id) else Mark {}))
}

pub fn awards(db: State, entries: [BookEntry], taken: Transcript) -> List<Numbered> {
  proved require access.is_book(db, entries)

  claim promises.are_all_apart(result)
  claim every award in result { promises.shows_ruling(db, award) }
  claim every award in result { promises.is_complete(db, taken, award.id) }
  claim if db.has_sound_order() { promises.are_awards(db, taken, result) }

  credit.apply(entries.map(entry => entry.terms), taken).map(at => book.numbered(db, entries, at))
}

fn assumptions(marks: Marks, awarded: [Numbered]) -> List<Assumption> {
  claim promises.are_assumptions(marks, awarded, result)

  awarded.flat_map(award => award.equivalence.outside.filter_map(course => {
    conditions = award.equivalence.conditions.assumed_of(marks.get(course.id) else Mark {})
    if conditions == Conditions {} { none } else { Assumption { course_id: course.id, conditions } }
  }))
}

// Returns each award's home course, followed by its lab unless she has that already.
pub fn received(awarded: [Numbered]) -> List<Received> {
  claim result == promises.received(awarded)

  var given = List<Received>()
  for at, award in awarded {
    invariant given == range_list(0, at).flat_map(done => promises.brought_by(awarded, done))

    given.push(Received { course: award.equivalence.home, ruling_number: award.number })
    if award.equivalence.lab is some(lab) and not gives(awarded[..at], lab.id) {
      given.push(Received { course: lab, ruling_number: award.number })
    }
  }

  given
}

pub fn gives(awarded: [Numbered], course_id: Int) -> Bool {
  awarded.any(
    award => award.equivalence.home.id == course_id or award.equivalence.lab?.id == course_id
  )
}

pub fn total_credits(given: [Received]) -> Int { given.sum(it => it.course.details.credits) }

fn unused(db: State, entries: [BookEntry], taken: Transcript, awarded: [Numbered]) -> List<Unused> {
  proved require access.is_book(db, entries)
  proved require every award in awarded { promises.shows_ruling(db, award) }

  claim promises.are_unused(db, taken, awarded, result)
  claim if db.has_sound_order() {
    every left in result { promises.is_reason(db, taken, left.course.id, left.why) }
  }

  ids = credit.unused(awarded.map(award => terms_of(award)), taken.keys())
  prove ids.all_distinct(id => id)
  prove every id: Int {
    ids.has(id)
      == (taken.has(id) and every award in awarded { not promises.names(db, award.id, id) })
  }

  found =
    ids.map(id => Unused { course: courses.shown(db, id), why: why_unused(db, entries, taken, id) })
  prove promises.are_unused(db, taken, awarded, found)
  prove if db.has_sound_order() {
    every left in found { promises.is_reason(db, taken, left.course.id, left.why) }
  }

  sorted_by_code(found)
}

fn sorted_by_code(take found: List<Unused>) -> List<Unused> {
  claim is_permutation(result, old found)

  text_order.sort_by(edit found, it => it.course.details.code)
  found
}

fn why_unused(db: State, entries: [BookEntry], taken: Transcript, course_id: Int) -> WhyUnused {
  proved require access.is_book(db, entries)

  claim if db.has_sound_order() { promises.is_reason(db, taken, course_id, result) }

  if taken.get(course_id)?.grade == :f { return :failed }
  naming = positions_naming(entries, course_id)
  if naming.is_empty() { return :no_ruling }
  if not naming.any(at => entries[at].terms.accepts(taken, course_id)) {
    return :not_accepted(naming.map(at => book.numbered(db, entries, at)))
  }

  if naming.any(at => entries[at].terms.is_met_by(taken)) { :passed_over } else { :needs_partner }
}

fn positions_naming(entries: [BookEntry], course_id: Int) -> List<Size> {
  claim every at in result {
    at < entries.size and entries[at].terms.outside.has(course_id)
  }

  claim every at, entry in entries {
    if entry.terms.outside.has(course_id) { result.has(at) }
  }

  claim every later in 0..result.size {
    every earlier in 0..later { result[earlier] < result[later] }
  }

  var found = List<Size>()
  for at, entry in entries {
    if entry.terms.outside.has(course_id) { found.push(at) }
  }

  found
}

fn passed_over(
  db: State,
  entries: [BookEntry],
  taken: Transcript,
  awarded: [Numbered],
) -> List<PassedOver> {
  proved require access.is_book(db, entries)
  proved require every award in awarded { promises.shows_ruling(db, award) }
  proved require if db.has_sound_order() { promises.are_awards(db, taken, awarded) }

  claim if db.has_sound_order() { promises.are_passed_over(db, taken, awarded, result) }

  var found = List<PassedOver>()
  for at, entry in entries {
    invariant every it in found {
      0 < it.ruling.number <= at and it.ruling.id == entries[it.ruling.number - 1].id
    }

    invariant if db.has_sound_order() { found.all_distinct(it => it.ruling.id) }
    invariant if db.has_sound_order() {
      every it in found {
        promises.is_explained(db, awarded, it)
          and promises.is_passed_over(db, taken, awarded, it.ruling.id)
      }
    }

    invariant every done in 0..at {
      if promises.is_passed_over(db, taken, awarded, entries[done].id) {
        any it in found { it.ruling.id == entries[done].id }
      }
    }

    if not entry.terms.is_met_by(taken) or awarded.any(award => award.id == entry.id) { continue }
    winner = awarded.first_where(award => terms_of(award).excludes(entry.terms))
      else panic("a ruling that she has completed applies, unless an award excludes it")
    prove every award in awarded {
      terms_of(award).excludes(entry.terms) == promises.excludes(db, award.id, entry.id)
    }

    prove promises.is_passed_over(db, taken, awarded, entry.id)
    prove if db.has_sound_order() { promises.blocks(db, winner.id, entry.id) }
    found.push(PassedOver { ruling: book.numbered(db, entries, at), winner })
  }

  found
}

fn terms_of(award: Numbered) -> Terms {
  Terms {
    outside: award.equivalence.outside.map(course => course.id),
    home: award.equivalence.home.id,
    lab: award.equivalence.lab?.id,
    conditions: award.equivalence.conditions,
  }
}

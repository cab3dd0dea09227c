// The rulings that a visitor misses by just one course, for home courses that she doesn't receive.
import ../share/conditions { Mark }
import ./access { BookEntry }
import ./book { Numbered }
import ./courses { Course }
import ./credit { Transcript }
import ./evaluation
import ./proofs/lemmas
import ./proofs/promises
import ./state { State }

// Completing a ruling isn't always a gain. A higher one may spend its courses first, or it may take
// a course from a lower one. So the fields from `would_earn_home` on say what would really happen,
// with the lowest grade that the ruling accepts. She gains the lab only if she hasn't got it now.
// `depends_on_grade` warns that a better grade would complete another ruling.
pub data NearMiss {
  ruling: Numbered,
  missing: Course,
  is_retake: Bool,
  would_earn_home: Bool,
  would_gain_lab: Bool,
  would_lose: List<Course>,
  credit_change: Int,
  depends_on_grade: Bool,
}

// `begun` are the rulings of which she has ticked any course. `single` are those that need only
// one course, which she hasn't taken, at a college where she has taken another. Nothing is
// worked out for those, so a higher ruling may block one.
pub data NearMisses { begun: List<NearMiss> = [], single: List<Numbered> = [] }

pub fn find(
  db: State,
  entries: [BookEntry],
  taken: Transcript,
  this_year: Int,
  awarded: [Numbered],
) -> NearMisses {
  proved require access.is_book(db, entries)
  proved require every award in awarded { promises.shows_ruling(db, award) }

  claim promises.are_best_first(result.begun)
  claim if db.has_sound_order() {
    promises.are_begun_misses(db, taken, this_year, awarded, result.begun)
  }

  claim if db.has_sound_order() {
    promises.are_single_misses(db, taken, this_year, awarded, result.single)
  }

  var begun = begun_misses(db, entries, taken, this_year, awarded)
  begun.sort_by(miss => (not miss.would_earn_home, -miss.credit_change))
  NearMisses { begun, single: single_misses(db, entries, taken, this_year, awarded) }
}

fn begun_misses(
  db: State,
  entries: [BookEntry],
  taken: Transcript,
  this_year: Int,
  awarded: [Numbered],
) -> List<NearMiss> {
  proved require access.is_book(db, entries)
  proved require every award in awarded { promises.shows_ruling(db, award) }

  claim if db.has_sound_order() {
    promises.are_begun_misses(db, taken, this_year, awarded, result)
  }

  var found = List<NearMiss>()
  for at, entry in entries {
    invariant every miss in found {
      0 < miss.ruling.number <= at and miss.ruling.id == entries[miss.ruling.number - 1].id
    }

    invariant every miss in found {
      promises.is_begun_miss(db, taken, this_year, awarded, miss.ruling.id)
    }

    invariant if db.has_sound_order() {
      every miss in found { promises.shows_miss(db, taken, this_year, awarded, miss) }
    }

    invariant if db.has_sound_order() { found.all_distinct(miss => miss.ruling.id) }
    invariant every done in 0..at {
      if promises.is_begun_miss(db, taken, this_year, awarded, entries[done].id) {
        any miss in found { miss.ruling.id == entries[done].id }
      }
    }

    if is_begun(entry, taken)
        and lacked_course(db, entry, taken, this_year, awarded) is some(missing_id) {
      found.push(
        try_taking(
          db,
          entries,
          taken,
          this_year,
          awarded,
          book.numbered(db, entries, at),
          missing_id,
        )
      )
    }
  }

  found
}

fn single_misses(
  db: State,
  entries: [BookEntry],
  taken: Transcript,
  this_year: Int,
  awarded: [Numbered],
) -> List<Numbered> {
  proved require access.is_book(db, entries)

  claim if db.has_sound_order() {
    promises.are_single_misses(db, taken, this_year, awarded, result)
  }

  colleges = colleges_of(db, taken)
  var found = List<Numbered>()
  for at, entry in entries {
    invariant every ruling in found {
      0 < ruling.number <= at and ruling.id == entries[ruling.number - 1].id
    }

    invariant every ruling in found {
      promises.shows_ruling(db, ruling)
        and promises.is_single_miss(db, taken, this_year, awarded, ruling.id)
    }

    invariant if db.has_sound_order() { promises.are_in_order(db, found) }
    invariant every done in 0..at {
      if promises.is_single_miss(db, taken, this_year, awarded, entries[done].id) {
        promises.lists(found, entries[done].id)
      }
    }

    if is_begun(entry, taken) { continue }
    missing_id = lacked_course(db, entry, taken, this_year, awarded) else continue
    if colleges.has(courses.shown(db, missing_id).provider_id) {
      found.push(book.numbered(db, entries, at))
    }
  }

  found
}

fn is_begun(entry: BookEntry, taken: Transcript) -> Bool {
  entry.terms.outside.any(id => taken.has(id))
}

fn colleges_of(db: State, taken: Transcript) -> Set<Int> {
  claim every college: Int {
    result.has(college) == any id, _ in taken { db.courses.row(id)?.provider_id == college }
  }

  Set.of(taken.keys().map(id => courses.shown(db, id).provider_id))
}

// Returns the course that she lacks, if this ruling is a near miss.
fn lacked_course(
  db: State,
  entry: BookEntry,
  taken: Transcript,
  this_year: Int,
  awarded: [Numbered],
) -> Int? {
  proved require access.is_as_saved(db, entry)

  claim every id: Int {
    (result == id) == promises.misses_by(db, taken, this_year, awarded, entry.id, id)
  }

  if entry.terms.conditions.next_year(this_year) is none { return none }
  missing_id = try entry.terms.only_missing(taken)
  if evaluation.gives(awarded, entry.terms.home) { none } else { missing_id }
}

// Works out her awards again, as though she took the missing course afresh, as soon as the ruling
// allows and with the lowest grade that it accepts.
fn try_taking(
  db: State,
  entries: [BookEntry],
  taken: Transcript,
  this_year: Int,
  awarded: [Numbered],
  ruling: Numbered,
  missing_id: Int,
) -> NearMiss {
  proved require access.is_book(db, entries)
  proved require every award in awarded { promises.shows_ruling(db, award) }
  proved require promises.shows_ruling(db, ruling)
  proved require promises.misses_by(db, taken, this_year, awarded, ruling.id, missing_id)

  claim identical(result.ruling, ruling)
  claim if db.has_sound_order() { promises.shows_miss(db, taken, this_year, awarded, result) }

  year = ruling.equivalence.conditions.next_year(this_year)
    else panic("a near miss's last year hasn't passed")
  var more = copy taken
  more[missing_id] = Mark { grade: ruling.equivalence.conditions.lowest_grade(), year }
  with_it = evaluation.awards(db, entries, more)
  (before, after) = (evaluation.received(awarded), evaluation.received(with_it))
  miss = NearMiss {
    ruling,
    missing: courses.shown(db, missing_id),
    is_retake: taken.has(missing_id),
    would_earn_home: evaluation.gives(with_it, ruling.equivalence.home.id),
    would_gain_lab: ruling.equivalence.lab is some(lab)
      and evaluation.gives(with_it, lab.id)
      and not evaluation.gives(awarded, lab.id),
    would_lose: before
      .filter(it => not evaluation.gives(with_it, it.course.id))
      .map(it => it.course),
    credit_change: evaluation.total_credits(after) - evaluation.total_credits(before),
    depends_on_grade: better_grade_completes_one(db, entries, more, missing_id),
  }

  spec later = promises.Prospect { taken: more, awards: with_it }
  prove if db.has_sound_order() { promises.follows(db, taken, this_year, miss, later) }
  proof lemmas.shown_credits_add_up(db, awarded)
  proof lemmas.shown_credits_add_up(db, with_it)
  prove promises.foretells(db, awarded, miss, later.awards)
  prove if db.has_sound_order() {
    promises.is_forecast(db, taken, this_year, awarded, miss, later)
  }

  miss
}

fn better_grade_completes_one(
  db: State,
  entries: [BookEntry],
  taken: Transcript,
  course_id: Int,
) -> Bool {
  proved require access.is_book(db, entries)

  claim if db.has_sound_order() {
    result == any id: Text { promises.needs_better_grade(db, taken, id, course_id) }
  }

  entries.any(entry => entry.terms.lacks_only_a_grade(taken, course_id))
}

// The rulings that a visitor misses by just one course, for home courses that she doesn't receive.
import ./access { BookEntry }
import ./book { Numbered }
import ./courses { Course }
import ./evaluation
import ./state { State }

// Completing a ruling isn't always a gain. A higher one may spend its courses first, or it may take
// a course from a lower one. So the last three fields say what would really happen.
pub data NearMiss {
  ruling: Numbered,
  missing: Course,
  would_earn_home: Bool,
  would_lose: List<Course>,
  credit_change: Int,
}

// `begun` are the rulings for which she has every other course. `single` are those that need only
// one course, which she hasn't taken, at a college where she has taken another.
pub data NearMisses { begun: List<NearMiss> = [], single: List<Numbered> = [] }

pub fn find(db: State, entries: [BookEntry], taken: Set<Int>, awarded: [Numbered]) -> NearMisses {
  proved require access.is_book(db, entries)

  colleges = Set.of(taken.keys().map(id => courses.shown(db, id).provider_id))
  var found = NearMisses {}
  for at, entry in entries {
    missing_id = entry.terms.only_missing(taken) else continue
    if has_home(awarded, entry.terms.home) { continue }
    missing = courses.shown(db, missing_id)
    if entry.terms.outside.size > 1 {
      with_it = evaluation.awards(db, entries, Set.of(taken.keys() + [missing_id]))
      found.begun.push(compare(book.numbered(db, entries, at), missing, awarded, with_it))
    } else if colleges.has(missing.provider_id) {
      found.single.push(book.numbered(db, entries, at))
    }
  }

  found.begun.sort_by(miss => (not miss.would_earn_home, -miss.credit_change))
  found
}

fn compare(
  ruling: Numbered,
  missing: Course,
  awarded: [Numbered],
  with_it: [Numbered],
) -> NearMiss {
  homes = awarded.map(award => award.equivalence.home)
  NearMiss {
    ruling,
    missing,
    would_earn_home: has_home(with_it, ruling.equivalence.home.id),
    would_lose: homes.filter(home => not has_home(with_it, home.id)),
    credit_change: evaluation.total_credits(with_it) - evaluation.total_credits(awarded),
  }
}

fn has_home(awarded: [Numbered], home_id: Int) -> Bool {
  awarded.any(award => award.equivalence.home.id == home_id)
}

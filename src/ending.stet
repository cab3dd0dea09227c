// What ending a ruling does, and a proof that it changes nothing for a visitor who took her courses
// in time. None of this is ever run.
import calls { Seen }
import server/backend { Now, Tx, User }
import ../share/conditions { Year }
import ../share/entries { Marks, Reason, TakenIds }
import ./book { Numbered }
import ./credit { Transcript }
import ./decisions
import ./evaluation
import ./promises
import ./rulings { Ruling }
import ./state { State }

// The ruling has this last year, which is earlier than any that it had. It's still approved, with
// the same courses and other conditions. No other ruling has changed, nor the order or the catalog.
pub spec fn is_ended(before: State, after: State, ruling_id: Text, last_year: Year) -> Bool {
  promises.approved(before, ruling_id) is some(was)
    and promises.approved(after, ruling_id) is some(now)
    and now.outside_ids == was.outside_ids
    and now.home_id == was.home_id
    and now.lab_id == was.lab_id
    and now.conditions.minimum == was.conditions.minimum
    and now.conditions.first_year == was.conditions.first_year
    and now.conditions.last_year == last_year
    and if was.conditions.last_year is some(last) { last_year < last }
    and after.rulings.differs_only_at(before.rulings, ruling_id)
    and identical(after.ranks, before.ranks)
    and identical(after.courses, before.courses)
    and identical(after.providers, before.providers)
}

// She's awarded the same home courses and labs by the same rulings, whichever years she has left
// blank.
pub fn earlier_courses_earn_the_same(
  edit db: State,
  edit tx: Tx,
  user: User,
  seen: Seen<Ruling>,
  last_year: Year,
  reason: Reason,
  now: Now,
  taken_ids: TakenIds,
  marks: Marks,
) -> ProofOnly<Bool> fails nothing {
  proved require db.has_sound_order()
  proved require every id in taken_ids {
    if marks.get(id)?.year is some(year) { year <= last_year }
  }

  claim result

  before = copy db
  first = (evaluation.check(db, now, taken_ids, marks) catch _ { return proof_only(false) }).awards
  decisions.end(user, edit db, edit tx, seen, last_year, reason) catch _ { return proof_only(true) }
  second = (evaluation.check(db, now, taken_ids, marks) catch _ { return proof_only(false) }).awards
  spec taken = evaluation.transcript(before, taken_ids, marks)
  proof ending_keeps_completions(before, db, taken, seen.value.id, last_year)
  proof same_awards(before, db, taken, first, second, first.size + second.size)
  proof_only(are_the_same(first, second))
}

spec fn are_the_same(first: [Numbered], second: [Numbered]) -> Bool {
  first.size == second.size and every at, award in first {
    award.id == second[at].id
      and award.equivalence.home.id == second[at].equivalence.home.id
      and award.equivalence.home.details == second[at].equivalence.home.details
      and award.equivalence.lab?.id == second[at].equivalence.lab?.id
      and award.equivalence.lab?.details == second[at].equivalence.lab?.details
  }
}

// She completes the same rulings in both states, and they block each other alike.
pub spec fn are_alike(one: State, other: State, taken: Transcript) -> Bool {
  identical(one.ranks, other.ranks) and every id: Text {
    promises.is_complete(one, taken, id) == promises.is_complete(other, taken, id)
      and every lower: Text {
        promises.excludes(one, id, lower) == promises.excludes(other, id, lower)
      }
  }
}

proof fn ending_keeps_completions(
  before: State,
  after: State,
  taken: Transcript,
  ruling_id: Text,
  last_year: Year,
) {
  require is_ended(before, after, ruling_id, last_year) and before.has_sound_order()
  require every _, mark in taken {
    if mark.year is some(year) { year <= last_year }
  }

  claim are_alike(before, after, taken) and after.has_sound_order()
}

pub proof fn same_awards(
  one: State,
  other: State,
  taken: Transcript,
  first: [Numbered],
  second: [Numbered],
  count: Int,
) {
  require promises.are_awards(one, taken, first) and promises.are_awards(other, taken, second)
  require are_alike(one, other, taken) and one.has_sound_order()

  claim first.size == second.size or count <= min(first.size, second.size)
  claim every at in 0..count { first.get(at)?.id == second.get(at)?.id }

  if count > 0 { same_awards(one, other, taken, first, second, count - 1) }
}

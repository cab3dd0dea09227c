// A proof that ending a ruling changes nothing for a visitor who took her courses in time. None of
// this is ever run. The mutation is decisions.end.
import calls { Seen }
import server/backend { Now, Tx, User }
import ../../share/conditions { Year }
import ../../share/entries { Marks, Reason, TakenIds }
import ../book { Numbered }
import ../credit { Transcript }
import ../decisions
import ../evaluation
import ../rulings { Ruling }
import ../state { State }
import ./lemmas
import ./promises

// She's awarded the same home courses and labs by the same rulings, whichever years she has left
// blank.
pub fn earlier_courses_earn_the_same(
  edit db: State,
  edit tx: Tx,
  user: User,
  seen: Seen<Ruling>,
  last_year: Year,
  reason: Reason,
  now: Now,
  taken_ids: TakenIds,
  marks: Marks,
) -> ProofOnly<Bool> fails nothing {
  proved require db.has_sound_order()
  proved require every id in taken_ids {
    if marks.get(id)?.year is some(year) { year <= last_year }
  }

  claim result

  before = copy db
  first = (evaluation.check(db, now, taken_ids, marks) catch _ { return proof_only(false) }).awards
  decisions.end(user, edit db, edit tx, seen, last_year, reason) catch _ { return proof_only(true) }
  second = (evaluation.check(db, now, taken_ids, marks) catch _ { return proof_only(false) }).awards
  spec taken = evaluation.transcript(before, taken_ids, marks)
  proof ending_keeps_completions(before, db, taken, seen.value.id, last_year)
  proof lemmas.same_awards(before, db, taken, first, second, first.size + second.size)
  proof_only(are_the_same(first, second))
}

spec fn are_the_same(first: [Numbered], second: [Numbered]) -> Bool {
  first.size == second.size and every at, award in first {
    award.id == second[at].id
      and award.equivalence.home.id == second[at].equivalence.home.id
      and award.equivalence.home.details == second[at].equivalence.home.details
      and award.equivalence.lab?.id == second[at].equivalence.lab?.id
      and award.equivalence.lab?.details == second[at].equivalence.lab?.details
  }
}

proof fn ending_keeps_completions(
  before: State,
  after: State,
  taken: Transcript,
  ruling_id: Text,
  last_year: Year,
) {
  require decisions.is_ended(before, after, ruling_id, last_year) and before.has_sound_order()
  require every _, mark in taken {
    if mark.year is some(year) { year <= last_year }
  }

  claim lemmas.are_alike(before, after, taken) and after.has_sound_order()
}

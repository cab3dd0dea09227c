// What the registrar decides about a ruling. Each decision is refused if the ruling has changed
// since they saw it.
import calls { Seen }
import server/backend { Tx, User }
import ../share/conditions { Year }
import ../share/entries { Reason }
import ./priority
import ./proofs/promises
import ./rulings { Ruling }
import ./state { State }

// The ruling goes just above the one that `above` names, or else last.
export mutation approve(user: User, edit db: State, edit tx: Tx, seen: Seen<Ruling>, above: Text?) {
  // What's approved is the proposal that the registrar was looking at.
  claim if succeeds {
    db.rulings.row(seen.value.id) is some(saved)
      and saved.status is :approved
      and saved.proposal == seen.value.proposal
  }

  claim if succeeds { priority.is_placed(old db, db, seen.value.id, above) }

  rulings.take_step(user, edit db, tx, seen, :approve)
  priority.place(edit db, seen.value.id, above)
}

export mutation send_back(
  user: User,
  edit db: State,
  edit tx: Tx,
  seen: Seen<Ruling>,
  reason: Reason,
) {
  rulings.take_step(user, edit db, tx, seen, :send_back, reason)
}

// The ruling stays in the book, for those who took its courses in or before this year.
export mutation end(
  user: User,
  edit db: State,
  edit tx: Tx,
  seen: Seen<Ruling>,
  last_year: Year,
  reason: Reason,
) {
  claim if succeeds { is_ended(old db, db, seen.value.id, last_year) }

  var saved = rulings.as_seen(user, db, seen, :end)
  if saved.proposal.conditions.first_year is some(first) and last_year < first {
    fail calls.invalid("It can't end before its first year, {first}.", field: "last_year")
  }

  if saved.proposal.conditions.last_year is some(last) and last_year >= last {
    fail calls.invalid("It already ends with {last}, so give an earlier year.", field: "last_year")
  }

  saved.end(last_year, tx, reason)
  db.rulings.put(seen.value.id, saved)
}

export mutation retire(
  user: User,
  edit db: State,
  edit tx: Tx,
  seen: Seen<Ruling>,
  reason: Reason,
) {
  claim if succeeds {
    not db.is_ranked(seen.value.id) and priority.keeps_the_others(old db, db, seen.value.id)
  }

  rulings.take_step(user, edit db, tx, seen, :retire, reason)
  db.ranks.remove(seen.value.id)
}

// The ruling has this last year, which is earlier than any that it had. It's still approved, with
// the same courses and other conditions. No other ruling has changed, nor the order or the catalog.
pub spec fn is_ended(before: State, after: State, ruling_id: Text, last_year: Year) -> Bool {
  promises.approved(before, ruling_id) is some(was)
    and promises.approved(after, ruling_id) is some(now)
    and now.outside_ids == was.outside_ids
    and now.home_id == was.home_id
    and now.lab_id == was.lab_id
    and now.conditions.minimum == was.conditions.minimum
    and now.conditions.first_year == was.conditions.first_year
    and now.conditions.last_year == last_year
    and if was.conditions.last_year is some(last) { last_year < last }
    and after.rulings.differs_only_at(before.rulings, ruling_id)
    and identical(after.ranks, before.ranks)
    and identical(after.courses, before.courses)
    and identical(after.providers, before.providers)
}

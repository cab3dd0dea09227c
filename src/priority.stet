// The order in which the approved rulings are applied.
import calls
import server/backend { User }
import ../share/ordering
import ./access
import ./state { State }

// A move names its neighbor and not a number, so it still means what the registrar meant if someone
// has changed the order meanwhile.
export mutation move(user: User, edit db: State, id: Text, above: Text?) {
  access.check_is_registrar(db, user)
  if db.rulings.get(id)?.status != :approved {
    fail calls.invalid("That ruling isn't in the book now.")
  }

  place(edit db, id, above)
}

pub fn place(edit db: State, id: Text, above: Text?) {
  order = ordering.placed(db.ranked_ids(), id, above)
    else fail calls.invalid("The ruling that you put this above isn't in the book now.")

  for rank, ranked_id in order {
    if db.ranks.get(ranked_id) != rank { db.ranks.put(ranked_id, rank) }
  }
}

// The order in which the approved rulings are applied.
import calls
import server/backend { User }
import ../share/ordering
import ./access
import ./book { Numbered }
import ./state { State }

pub data Ranked { ruling: Numbered, outranked_by: Numbered? }

export query list(user: User, db: State) -> List<Ranked> {
  access.check_is_registrar(db, user)
  entries = access.book(db)
  terms = entries.map(entry => entry.terms)
  List.filled_by(entries.size, at => Ranked {
    ruling: book.numbered(db, entries, at),
    outranked_by: terms[at].outranked_by(terms[..at])
      .map(winner => book.numbered(db, entries, winner)),
  })
}

// How one ruling stands with the book. If it isn't in there it has no number, and is judged as
// though it came last. Its rivals share an outside course or the home course with it.
pub data Placement { number: Int?, rivals: List<Numbered>, outranked_by: Numbered? }

export query placement(user: User, db: State, id: Text) -> Placement {
  terms = access.ruling(db, user, id).terms()
  entries = access.book(db)
  position = entries.find_where(entry => entry.id == id)
  higher = entries[..(position else entries.size)].map(entry => entry.terms)
  var rivals = List<Numbered>()
  for at, entry in entries {
    if entry.id != id and entry.terms.competes_with(terms) {
      rivals.push(book.numbered(db, entries, at))
    }
  }

  Placement {
    number: position.map(at => at + 1),
    rivals,
    outranked_by: terms.outranked_by(higher).map(at => book.numbered(db, entries, at)),
  }
}

// A move names its neighbor and not a number, so it still means what the registrar meant if someone
// has changed the order meanwhile.
export mutation move(user: User, edit db: State, id: Text, above: Text?) {
  access.check_is_registrar(db, user)
  if db.rulings.get(id)?.status != :approved {
    fail calls.invalid("That ruling isn't in the book now.")
  }

  place(edit db, id, above)
}

pub fn place(edit db: State, id: Text, above: Text?) {
  order = ordering.placed(db.ranked_ids(), id, above)
    else fail calls.invalid("The ruling that you put this above isn't in the book now.")

  for rank, ranked_id in order {
    if db.ranks.get(ranked_id) != rank { db.ranks.put(ranked_id, rank) }
  }
}

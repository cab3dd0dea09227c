// The order in which the approved rulings are applied.
import calls
import server/backend { User }
import server/store
import ../share/ordering
import ./access
import ./book { Numbered }
import ./state { State }

pub data Ranked { ruling: Numbered, outranked_by: Numbered? }

export query list(user: User, db: State) -> List<Ranked> {
  access.check_is_registrar(db, user)
  entries = access.book(db)
  terms = entries.map(entry => entry.terms)
  List.filled_by(entries.size, at => Ranked {
    ruling: book.numbered(db, entries, at),
    outranked_by: terms[at].outranked_by(terms[..at])
      .map(winner => book.numbered(db, entries, winner)),
  })
}

// How one ruling stands with the book. If it isn't in there it has no number, and is judged as
// though it came last. Its rivals are the book's other rulings that name any of its courses, labs
// included.
pub data Placement { number: Int?, rivals: List<Numbered>, outranked_by: Numbered? }

export query placement(user: User, db: State, id: Text) -> Placement {
  terms = access.ruling(db, user, id).terms()
  entries = access.book(db)
  position = entries.find_where(entry => entry.id == id)
  higher = entries[..(position else entries.size)].map(entry => entry.terms)
  var rivals = List<Numbered>()
  for at, entry in entries {
    if entry.id != id and entry.terms.competes_with(terms) {
      rivals.push(book.numbered(db, entries, at))
    }
  }

  Placement {
    number: position.map(at => at + 1),
    rivals,
    outranked_by: terms.outranked_by(higher).map(at => book.numbered(db, entries, at)),
  }
}

// A move names its neighbor and not a number, so it still means what the registrar meant if someone
// has changed the order meanwhile.
export mutation move(user: User, edit db: State, id: Text, above: Text?) {
  claim if succeeds { is_placed(old db, db, id, above) }
  claim succeeds
    == (access.post(old db, user) is :registrar
      and (old db).rulings.row(id)?.status == :approved
      and has_place(old db, id, above))

  access.check_is_registrar(db, user)
  if db.rulings.get(id)?.status != :approved {
    fail calls.invalid("That ruling isn't in the book now.")
  }

  place(edit db, id, above)
}

pub fn place(edit db: State, id: Text, above: Text?) {
  claim if succeeds { is_placed(old db, db, id, above) }
  claim if succeeds { db.has_no_ties() }
  claim succeeds == has_place(old db, id, above)

  order = ordering.placed(db.ranked_ids(), id, above)
    else fail calls.invalid("The ruling that you put this above isn't in the book now.")

  renumber(edit db.ranks, order)
}

fn renumber(edit ranks: store.Table<Text, Int>, order: [Text]) {
  proved require order.all_distinct(id => id)

  claim every rank, id in order { ranks.row(id) == rank }
  claim every id: Text { order.has(id) or ranks.row(id) == (old ranks).row(id) }

  for rank, id in order {
    if ranks.get(id) != rank { ranks.put(id, rank) }
  }
}

// A ruling can go last, or above any other that's in the order.
pub spec fn has_place(db: State, id: Text, above: Text?) -> Bool {
  if above is some(next) { next != id and db.is_ranked(next) }
}

// The ruling is just above the one that was named, or else last. No other has come or gone, and
// they keep their order.
pub spec fn is_placed(before: State, after: State, id: Text, above: Text?) -> Bool {
  is_in_place = match above {
    some(next) => after.is_above(id, next) and every other: Text {
      not (after.is_above(id, other) and after.is_above(other, next))
    }
    none => every other: Text {
      if other != id and after.is_ranked(other) { after.is_above(other, id) }
    }
  }

  after.is_ranked(id) and is_in_place and keeps_the_others(before, after, id)
}

pub spec fn keeps_the_others(before: State, after: State, id: Text) -> Bool {
  every one: Text {
    if one != id {
      after.is_ranked(one) == before.is_ranked(one) and every other: Text {
        if other != id and before.is_above(one, other) { after.is_above(one, other) }
      }
    }
  }
}

// The book is the approved rulings, in the registrar's order. Anyone may read it.
import ./access { BookEntry }
import ./rulings { Equivalence }
import ./state { State }

// The ruling that's applied first is number 1.
pub data Numbered { key id: Text, number: Int, equivalence: Equivalence }

export query list(db: State) -> List<Numbered> by anyone {
  entries = access.book(db)
  List.filled_by(entries.size, at => numbered(db, entries, at))
}

pub fn numbered(db: State, entries: [BookEntry], at: Int) -> Numbered {
  Numbered {
    id: entries[at].id,
    number: at + 1,
    equivalence: rulings.equivalence(db, entries[at].terms),
  }
}

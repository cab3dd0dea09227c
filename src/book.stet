// The book is the approved rulings, in the registrar's order. Anyone may read it.
import ./access { BookEntry }
import ./proofs/promises
import ./rulings { Equivalence }
import ./state { State }

// The ruling that's applied first is number 1.
pub data Numbered { key id: Text, number: Int, equivalence: Equivalence }

export query list(db: State) -> List<Numbered> by anyone {
  claim succeeds and every at, ruling in result {
    promises.shows_ruling(db, ruling) and ruling.number == at + 1
  }

  claim succeeds
    and if db.has_sound_order() {
      promises.are_in_order(db, result) and every id: Text {
        promises.lists(result, id) == (promises.approved(db, id) is not none)
      }
    }

  entries = access.book(db)
  List.filled_by(entries.size, at => numbered(db, entries, at))
}

pub fn numbered(db: State, entries: [BookEntry], at: Int) -> Numbered {
  claim result.id == entries[at].id and result.number == at + 1
  claim if access.is_book(db, entries) { promises.shows_ruling(db, result) }

  Numbered {
    id: entries[at].id,
    number: at + 1,
    equivalence: rulings.equivalence(db, entries[at].terms),
  }
}

// The lists of courses that a visitor keeps under her account. Only the ticks, grades and years
// are saved, so a list's result always goes by today's book.
import calls
import server/backend { Tx, User }
import server/private_rows { Private }
import ../share/conditions { Mark }
import ../share/entries { Marks, Name, TakenIds }
import ./access { BookEntry }
import ./courses { Course }
import ./evaluation
import ./state { SavedListRow, State }

const max_lists = 20

pub data SavedList {
  key id: Text,
  name: Text,
  taken_ids: List<Int>,
  marks: Map<Int, Mark>,
  received: List<Course>,
  credits: Int,
}

export query mine(user: User, db: State) -> List<SavedList> {
  with_results(db, access.book(db), access.own_lists(db, user))
}

fn with_results(db: State, entries: [BookEntry], lists: [(Text, SavedListRow)]) -> List<SavedList> {
  proved require access.is_book(db, entries)

  lists.map(((id, saved)) => {
    taken = evaluation.transcript(db, saved.taken_ids, saved.marks)
    given = evaluation.received(evaluation.awards(db, entries, taken))
    SavedList {
      id,
      name: saved.name,
      taken_ids: taken.keys(),
      marks: taken,
      received: given.map(it => it.course),
      credits: evaluation.total_credits(given),
    }
  })
}

export mutation save(
  user: User,
  edit db: State,
  edit tx: Tx,
  taken_ids: TakenIds,
  name: Name,
  marks: Marks = Map(),
) {
  if db.saved_lists.count_under(user.id) >= max_lists {
    fail calls.invalid("You can keep up to {max_lists} lists. Delete one to make room.")
  }

  db.saved_lists.insert((user.id, tx.new_id()), Private(user.id, SavedListRow {
    name,
    taken_ids,
    marks,
  }))
}

// A list is never edited, so its id is enough to say what she saw.
export mutation delete(user: User, edit db: State, id: Text) {
  access.check_owns_list(db, user, id)
  db.saved_lists.remove((user.id, id))
}

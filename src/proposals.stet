// What an adviser does to their department's rulings.
import calls { Edit, Seen }
import server/backend { Tx, User }
import ../share/entries { Proposal }
import ./access
import ./courses { Course }
import ./rulings { Ruling }
import ./state { RulingRow, State }

// The courses that an adviser's proposal can name.
pub data Choices { home: List<Course>, outside: List<Course> }

export query choices(user: User, db: State) -> Choices {
  Choices {
    home: courses.taught_by(db, access.own_department(db, user)),
    outside: courses.of_kind(db, :college),
  }
}

export mutation propose(user: User, edit db: State, edit tx: Tx, proposal: Proposal) -> Text {
  access.check_may_propose(db, user, proposal)
  id = tx.new_id()
  check_courses(db, id, proposal)
  var ruling = RulingRow { proposal, status: :waiting, history: [] }
  ruling.record(:propose, tx)
  db.rulings.insert(id, ruling)
  id
}

// This also puts a ruling that was sent back before the registrar again.
export mutation revise(
  user: User,
  edit db: State,
  edit tx: Tx,
  id: Text,
  change: Edit<Proposal>,
) -> Proposal {
  var ruling = access.ruling_for_step(db, user, id, :revise)
  proposal = change.over(ruling.proposal)
  access.check_may_propose(db, user, proposal)
  check_courses(db, id, proposal)
  ruling.proposal = proposal
  ruling.record(:revise, tx)
  db.rulings.put(id, ruling)
  proposal
}

export mutation withdraw(user: User, edit db: State, edit tx: Tx, seen: Seen<Ruling>) {
  rulings.take_step(user, edit db, tx, seen, :withdraw)
}

fn check_courses(db: State, ruling_id: Str, proposal: Proposal) {
  if not proposal.outside_ids.all(id => db.is_outside_course(id)) {
    fail calls.invalid(
      "One of those isn't an outside course in the catalog. It may have been removed."
    )
  }

  if Set.of(proposal.outside_ids).size < proposal.outside_ids.size {
    fail calls.invalid("A ruling can name each outside course only once.")
  }

  if proposal.lab_id is some(lab_id)
      and db.courses.get(lab_id)?.provider_id != db.department_of(proposal) {
    fail calls.invalid(
      "The lab has to be one of the department's courses. It may have been removed."
    )
  }

  if db.twin_of(ruling_id, proposal) is some(twin) {
    place = if twin.status is :approved { "in the book" } else { "waiting for the registrar" }
    has_years = proposal.conditions.has_years() or twin.proposal.conditions.has_years()
    years = if has_years { " for some of those years" } else { "" }
    fail calls.invalid("That ruling is already {place}{years}.")
  }
}

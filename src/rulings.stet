// The record of rulings, as advisers and the registrar see it.
import calls { Seen }
import server/backend { Tx, User }
import ../share/conditions { Conditions, Year }
import ../share/entries { Proposal }
import ../share/lifecycle { Act, Status, Step }
import ./access
import ./account
import ./courses { Course }
import ./credit { Terms }
import ./state { RulingRow, State }

// The outside courses, taken together, count as the home course and any lab if each meets the
// conditions.
pub data Equivalence { outside: List<Course>, home: Course, lab: Course?, conditions: Conditions }

// All that a decision depends on. The page passes this back, and the decision is refused if any of
// it has changed. `revision` goes up with each line of history, so it notices a change that was
// changed back.
pub data Ruling {
  key id: Text,
  revision: Int,
  status: Status,
  proposal: Proposal,
  equivalence: Equivalence,
}

pub data Event { act: Act, name: Text, at: Moment, remark: Text, last_year: Year? }

// `updated` is the time of the last step.
pub data Summary { ruling: Ruling, proposer: Text, updated: Moment }

// `steps` are those that this user may take now.
pub data Detail { ruling: Ruling, history: List<Event>, steps: List<Step> }

export query list(user: User, db: State) -> List<Summary> {
  access.all_rulings(db, user).map(((id, saved)) => Summary {
    ruling: shown(db, id, saved),
    proposer: account.name_of(db, saved.history[0].user_id),
    updated: saved.history.last_where(event => event.act is :step(_))?.at
      else panic("a history begins with its proposal"),
  })
}

export query waiting_count(user: User, db: State) -> Int {
  access.all_rulings(db, user).count(((_, saved)) => saved.status is :waiting)
}

export query detail(user: User, db: State, id: Text) -> Detail {
  saved = access.ruling(db, user, id)
  Detail {
    ruling: shown(db, id, saved),
    history: saved.history.map(event => Event {
      act: event.act,
      name: account.name_of(db, event.user_id),
      at: event.at,
      remark: event.remark,
      last_year: event.last_year,
    }),
    steps: Step.all.filter(
      step => access.step_refusal(db, access.post(db, user), saved, step) is none
    ),
  }
}

// Saves a step if the user may take it, and the ruling is still as they saw it.
pub fn take_step(
  user: User,
  edit db: State,
  tx: Tx,
  seen: Seen<Ruling>,
  step: Step,
  remark: Str = "",
) {
  var saved = as_seen(user, db, seen, step)
  saved.record(step, tx, remark)
  db.rulings.put(seen.value.id, saved)
}

// Returns the saved ruling, unless the user may not take this step or it has changed.
pub fn as_seen(user: User, db: State, seen: Seen<Ruling>, step: Step) -> RulingRow {
  saved = access.ruling_for_step(db, user, seen.value.id, step)
  seen.check_unchanged(shown(db, seen.value.id, saved))
  saved
}

pub fn shown(db: State, id: Str, saved: RulingRow) -> Ruling {
  Ruling {
    id,
    revision: saved.history.size,
    status: saved.status,
    proposal: saved.proposal,
    equivalence: equivalence(db, saved.terms()),
  }
}

pub fn equivalence(db: State, terms: Terms) -> Equivalence {
  Equivalence {
    outside: terms.outside.map(id => courses.shown(db, id)),
    home: courses.shown(db, terms.home),
    lab: terms.lab.map(id => courses.shown(db, id)),
    conditions: terms.conditions,
  }
}

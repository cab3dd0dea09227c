// These tests break each rule in rules.stet on purpose. The mutations never do, so nothing else
// would notice if a rule were weakened or removed. They have the same sections as the rules.
import ../share/conditions { Conditions }

const math = 1
const biology = 2
const harbor = 3
const calculus = 10
const genetics = 11
const calculus_lab = 12
const harbor_calculus = 20
const harbor_algebra = 21

// Mia advises for mathematics, and Ben for biology. Val was an adviser and has been demoted, but
// her row was left behind.
fn sample_state() -> State {
  var sample = State {}
  sample.providers.insert(math, ProviderRow { kind: :department, name: "Mathematics" })
  sample.providers.insert(biology, ProviderRow { kind: :department, name: "Biology" })
  sample.providers.insert(harbor, ProviderRow { kind: :college, name: "Harbor" })
  sample.advisers.insert("mia", math)
  sample.advisers.insert("ben", biology)
  sample.advisers.insert("val", math)
  sample.courses.insert(calculus, course(math, "MATH 1"))
  sample.courses.insert(harbor_calculus, course(harbor, "MAT 1"))
  sample.courses.insert(genetics, course(biology, "BIOL 1"))
  sample.courses.insert(harbor_algebra, course(harbor, "MAT 2"))
  sample.courses.insert(calculus_lab, course(math, "MATH 1L"))
  sample.rulings.insert("waiting", proposed([harbor_calculus], calculus, lab_id: calculus_lab))
  sample.rulings.insert("approved", proposed([harbor_algebra], calculus))
  force(edit sample, "approved", :approve)
  sample.saved_lists.insert(("val", "1"), list_of("val"))
  sample
}

fn list_of(owner: Str) -> Private<SavedListRow> {
  Private(owner, SavedListRow { name: "Mine", taken_ids: [] })
}

fn proposed(outside_ids: entries.OutsideIds, home_id: Int, lab_id: Int? = none) -> RulingRow {
  first = HistoryLine { act: :step(:propose), user_id: "mia", at: Moment.epoch() }
  RulingRow {
    proposal: Proposal { outside_ids, home_id, lab_id },
    status: :waiting,
    history: [first],
  }
}

// Takes a step without any of a mutation's checks.
fn force(edit db: State, id: Str, step: Step, proposal: Proposal? = none) {
  _ = db.rulings.update(id, ruling => {
    if proposal is some(changed) { ruling.proposal = changed }
    ruling.record(step, saved_state.fake_tx("someone", Moment.epoch()))
  })

  if step is :approve { db.ranks.put(id, db.ranks.size()) } else { db.ranks.remove(id) }
}

fn course(provider_id: Int, code: entries.CourseCode) -> CourseRow {
  CourseRow { provider_id, details: CourseDetails { code, title: "A course", credits: 3 } }
}

const cast: List<(Text, Role)> = [
  ("registrar", :registrar), ("mia", :adviser), ("ben", :adviser), ("val", :visitor),
]

// Returns the names of everyone whom the rules let make this edit.
fn who_may(make_edit: fn(edit State)) -> Text { who_may_sign((db, _) => make_edit(edit db)) }

// The same, for an edit that says who made it.
fn who_may_sign(make_edit: fn(edit State, saved_state.Tx)) -> Text {
  before = sample_state()
  var allowed = List<Text>()
  for (name, role) in cast {
    var tx = saved_state.fake_tx(name, Moment.epoch(), role.rank()), after = copy before
    make_edit(edit after, tx)
    saved_state.run_rules(before, after, edit tx)
    if tx.broken_rule is none { allowed.push(name) }
  }

  allowed.join(" ")
}

// ## People

test "only a registrar names someone else, or gives an adviser their department" {
  expect who_may(db => db.names.put("val", "Val")) == "registrar val"
  expect who_may(db => db.advisers.put("ben", math)) == "registrar"
  expect who_may(db => db.advisers.remove("ben")) == "registrar"
}

data Invitation { sender_id: Text, guest_id: Text }

// Ann, a registrar, has invited a guest. Returns whether the rules let Rae, another, make this
// edit.
fn allows(make_edit: fn(edit State, edit saved_state.Tx, Invitation)) -> Bool {
  var tx = saved_state.fake_tx("", Moment.epoch(), Role.registrar.rank()), before = State {}
  saved_state.act_as(edit tx, add_member(edit tx, "rae", :registrar))
  sent = Invitation {
    sender_id: add_member(edit tx, "ann", :registrar),
    guest_id: add_member(edit tx, "guest", :visitor),
  }

  before.inviters.put(sent.guest_id, sent.sender_id)
  var after = copy before
  make_edit(edit after, edit tx, sent)
  saved_state.run_rules(before, after, edit tx)
  tx.broken_rule is none
}

fn add_member(edit tx: saved_state.Tx, name: Str, role: Role) -> Text {
  id = members.add_account(edit tx, "{name}@example.com", members.no_password(), database).id
  members.set_role(edit tx, id, role.rank(), members.allowed_by_app(), database)
  id
}

test "only a registrar sends or ends an invitation, and sends it as themselves" {
  expect allows((db, tx, sent) => db.inviters.put(sent.guest_id, tx.user_id))
  expect not allows((db, _, sent) => db.inviters.put("another", sent.sender_id))
  expect who_may(db => db.inviters.put("guest", "mia")) == ""
}

test "a registrar isn't disabled or demoted unless their invitations are withdrawn" {
  (is_demotion, is_forgotten, is_withdrawn) =
    (each(true, false), each(true, false), each(true, false))
  is_allowed = allows((db, tx, sent) => {
    permission = members.allowed_by_app()
    if is_demotion {
      members.set_role(edit tx, sent.sender_id, Role.adviser.rank(), permission, database)
    } else {
      members.disable(edit tx, sent.sender_id, permission, database)
    }

    if is_forgotten { db.inviters.remove(sent.guest_id) }
    if is_withdrawn {
      members.withdraw_invitation(edit tx, sent.guest_id, permission, database)
    }
  })

  expect is_allowed == (is_forgotten and is_withdrawn)
}

// ## The catalog

test "only a registrar changes a provider, though an adviser may add a college" {
  expect who_may(db => db.providers.put(9, ProviderRow { kind: :college, name: "New" }))
    == "registrar mia ben"
  expect who_may(db => db.providers.put(9, ProviderRow { kind: :department, name: "New" }))
    == "registrar"
  expect who_may(db => db.providers.put(harbor, ProviderRow { kind: :college, name: "New" }))
    == "registrar"
  expect who_may(db => db.providers.put(harbor, ProviderRow { kind: :department, name: "Harbor" }))
    == ""
}

test "an adviser changes no other department's course, and no course moves" {
  expect who_may(db => db.courses.put(99, course(math, "NEW 1"))) == "registrar mia"
  expect who_may(db => db.courses.put(99, course(harbor, "NEW 1"))) == "registrar mia ben"
  expect who_may(db => db.courses.put(calculus, course(biology, "MATH 1"))) == ""
}

test "each course and adviser has a provider that exists" {
  expect who_may(db => db.courses.put(99, course(98, "NEW 1"))) == ""
  expect who_may(db => db.advisers.put("mia", harbor)) == ""
  expect who_may(db => db.providers.remove(each(harbor, biology))) == ""
}

// Changes a course's code without any of a mutation's checks, and returns what it did.
fn recode(edit db: State, course_id: Int) -> Correction {
  saved = db.courses.get(course_id) else panic("the sample has the course")
  recoded = course(saved.provider_id, "NEW 1")
  db.courses.put(course_id, recoded)
  provider = db.provider_name(saved.provider_id)
  Correction { course_id, provider, was: saved.details, now: recoded.details }
}

fn correct(edit db: State, tx: saved_state.Tx, course_id: Int) {
  correction = recode(edit db, course_id)
  db.record_correction(correction, tx)
}

fn add_line(edit db: State, tx: saved_state.Tx, ruling_id: Str, act: Act) {
  line = HistoryLine { act, user_id: tx.user_id, at: tx.now }
  _ = db.rulings.update(ruling_id, ruling => ruling.history.push(line))
}

test "a course that a ruling names stays, and only a registrar corrects it" {
  expect who_may_sign((db, tx) => correct(edit db, tx, calculus)) == "registrar"
  expect who_may_sign((db, tx) => correct(edit db, tx, harbor_calculus)) == "registrar"
  expect who_may_sign((db, tx) => correct(edit db, tx, calculus_lab)) == "registrar"
  expect who_may(db => db.courses.remove(each(calculus, calculus_lab, harbor_calculus))) == ""
  expect who_may(db => db.courses.remove(genetics)) == "registrar ben"
}

test "a course that a ruling names never changes without a line in that ruling's history" {
  expect who_may(db => {
    _ = recode(edit db, each(calculus, calculus_lab, harbor_calculus))
  }) == ""

  expect who_may(db => { _ = recode(edit db, genetics) }) == "registrar ben"

  // Both rulings name this course, and only one is told.
  expect who_may_sign((db, tx) => {
    correction = recode(edit db, calculus)
    add_line(edit db, tx, each("waiting", "approved"), :correction(correction))
  }) == ""

  expect who_may_sign((db, tx) => {
    correction = recode(edit db, calculus)
    db.record_correction(Correction { ..correction, was: correction.now }, tx)
  }) == ""

  expect who_may(db => correct(edit db, saved_state.fake_tx("nobody", Moment.epoch()), calculus))
    == ""
}

test "a history gains only the corrections that were made to its ruling's courses" {
  expect who_may_sign((db, tx) => {
    var elsewhere = copy db
    db.record_correction(recode(edit elsewhere, calculus), tx)
  }) == ""

  expect who_may_sign((db, tx) => {
    correction = recode(edit db, genetics)
    add_line(edit db, tx, "waiting", :correction(correction))
  }) == ""
}

test "a correction is no cover for another change to an approved ruling" {
  expect who_may_sign((db, tx) => {
    correct(edit db, tx, calculus)
    match each(0..3) {
      0 => add_line(edit db, tx, "approved", :step(:approve))
      1 => _ = db.rulings.update("approved", ruling => { ruling.proposal.rationale = "Better" })
      else => {
        _ = db.rulings.update("approved", ruling => { ruling.status = :waiting })
        db.ranks.remove("approved")
      }
    }
  }) == ""
}

// ## Rulings

test "only the department's adviser writes a ruling, which then waits for approval" {
  expect who_may(db => db.rulings.put("new", proposed([harbor_calculus], genetics))) == "ben"
  born_approved = RulingRow { ..proposed([harbor_calculus], genetics), status: :approved }
  expect who_may(db => db.rulings.put("new", born_approved)) == ""

  pair = Proposal { outside_ids: [harbor_calculus, harbor_algebra], home_id: calculus }
  expect who_may(db => force(edit db, "waiting", :revise, pair)) == "mia"
  expect who_may(db => force(edit db, "waiting", :approve, pair)) == ""
  expect who_may(db => force(edit db, "waiting", :revise, Proposal { ..pair, home_id: genetics }))
    == ""
}

test "a ruling is never deleted, and its history only grows" {
  expect who_may(db => db.rulings.remove("waiting")) == ""
  expect who_may(db => {
    force(edit db, "waiting", :revise)
    _ = db.rulings.update("waiting", ruling => { ruling.history[0].user_id = "ben" })
  }) == ""
}

test "a ruling's outside courses are a college's" {
  expect who_may(db => db.rulings.put("new", proposed([each(99, calculus)], genetics))) == ""
}

test "a ruling's lab is a course of its home course's department" {
  lab_id = each(calculus_lab, genetics, harbor_algebra, 99)
  pair = proposed([harbor_calculus, harbor_algebra], calculus, lab_id)
  expect who_may(db => db.rulings.put("new", pair))
    == if lab_id == calculus_lab { "mia" } else { "" }
}

test "a ruling names each outside course once" {
  twice = proposed([harbor_calculus, harbor_algebra, harbor_calculus], genetics)
  expect who_may(db => db.rulings.put("new", twice)) == ""
}

test "no two waiting or approved rulings have the same courses and a year in common" {
  expect who_may(
    db => db.rulings.put("new", proposed([each(harbor_calculus, harbor_algebra)], calculus))
  ) == ""

  first_year: Year = each(2023, 2024)
  allowed = who_may(db => {
    var earlier = proposed([harbor_calculus], genetics), later = copy earlier
    earlier.proposal.conditions = Conditions { last_year: 2023 }
    later.proposal.conditions = Conditions { minimum: :b, first_year }
    db.rulings.put("earlier", earlier)
    db.rulings.put("later", later)
  })

  expect allowed == if first_year == 2024 { "ben" } else { "" }
}

// These ids would be mistaken for each other if a key ran them together.
const lookalikes: List<entries.OutsideIds> = [
  [1],
  [12],
  [1, 2],
  [2, 1],
  [1, 12],
  [11, 2],
  [2, 1, 11],
]

test "two proposals have one key just when they name the same courses" {
  proposals =
    lookalikes.flat_map(outside_ids => [3, 23].map(home_id => Proposal { outside_ids, home_id }))
  for one in proposals {
    for other in proposals {
      are_twins =
        one.home_id == other.home_id and Set.of(one.outside_ids) == Set.of(other.outside_ids)
      expect (courses_key(one) == courses_key(other)) == are_twins
    }
  }
}

test "only a registrar decides on a ruling, and an approved one can only be ended or retired" {
  expect who_may(db => force(edit db, "waiting", each(:approve, :send_back))) == "registrar"
  expect who_may(db => force(edit db, "waiting", :withdraw)) == "mia"
  expect who_may(db => force(edit db, "approved", :retire)) == "registrar"
  expect who_may(db => force(edit db, "approved", each(:revise, :withdraw, :send_back))) == ""
}

fn end(edit db: State, tx: saved_state.Tx, id: Str, year: Year, reason: Str = "Changed") {
  _ = db.rulings.update(id, ruling => ruling.end(year, tx, reason))
}

test "only a registrar ends a ruling, which has to be approved, and for a reason" {
  expect who_may_sign((db, tx) => end(edit db, tx, "approved", 2023)) == "registrar"
  expect who_may_sign((db, tx) => end(edit db, tx, "approved", 2023, reason: " ")) == ""
  expect who_may_sign((db, tx) => {
    force(edit db, "waiting", :approve)
    end(edit db, tx, "waiting", 2023)
  }) == ""

  expect who_may(db => force(edit db, "approved", :end)) == ""
}

test "ending is no cover for another change to an approved ruling" {
  expect who_may_sign((db, tx) => {
    end(edit db, tx, "approved", 2023)
    _ = db.rulings.update("approved", ruling => match each(0..7) {
      0 => ruling.proposal.conditions.minimum = :a
      1 => ruling.proposal.conditions.first_year = 2020
      2 => ruling.proposal.conditions.last_year = 2022
      3 => ruling.proposal.outside_ids = [harbor_algebra, harbor_calculus]
      4 => ruling.proposal.rationale = "Better"
      5 => ruling.proposal.lab_id = calculus_lab
      else => ruling.history[2].act = :step(:approve)
    })
  }) == ""
}

test "an ended ruling can only be ended earlier" {
  var tx = saved_state.fake_tx("registrar", Moment.epoch(), Role.registrar.rank())
  var before = sample_state()
  end(edit before, tx, "approved", 2023)
  var after = copy before
  year: Year = each(2022, 2023, 2024)
  end(edit after, tx, "approved", year)
  saved_state.run_rules(before, after, edit tx)
  expect (tx.broken_rule is none) == (year == 2022)
}

// ## The order

test "only a registrar changes the order, which has just the approved rulings" {
  expect who_may(db => db.ranks.put("approved", 7)) == "registrar"
  expect who_may(db => db.ranks.put("waiting", 7)) == ""
  expect who_may(db => db.ranks.remove("approved")) == ""
}

test "no two rulings share a rank, though two can swap theirs" {
  expect who_may(db => {
    force(edit db, "waiting", :approve)
    db.ranks.put("waiting", 0)
  }) == ""

  expect who_may(db => {
    force(edit db, "waiting", :approve)
    db.ranks.put("waiting", 0)
    db.ranks.put("approved", 1)
  }) == "registrar"
}

// ## Saved lists

test "only its owner saves or deletes a list" {
  expect who_may(db => db.saved_lists.put(("val", "2"), list_of("val"))) == "val"
  expect who_may(db => db.saved_lists.remove(("val", "1"))) == "val"
}

import calls { Edit, Seen }
import json
import server/access_test { Customer }
import server/scenarios { Reply, TestClient, anonymous }
import server/two_worlds
import ../share/conditions { Conditions, Grade, Mark }
import ../share/entries { Reason, Remark }
import ./courses
import ./decisions
import ./fixtures/accounts { id_of, invited, joined, promotion, signed_in }
import ./fixtures/campus { Campus, add_course }
import ./main { play }
import ./people { Appointment }
import ./priority
import ./proposals
import ./providers
import ./rulings
import ./saved_lists

// This fails if a user can see or change what's another's, or use what's above their role. It finds
// each export by itself.
test "each route keeps users apart" with scenarios {
  set_time_limit(5m)
  access_test.run(play, set_up_users, [
    :shared("/_calls/account/join"),
    :shared("/_calls/reset/*"),
    :shared("/_calls/providers/directory"),
    :shared("/_calls/courses/list"),
    :shared("/_calls/courses/offering"),
    :shared("/_calls/book/list"),
    :shared("/_calls/evaluation/check"),
  ])
}

// ## Secrets
// The test above lets a `:shared` route send anything. Each of these plays a scene twice, changing
// only a secret, and fails if any route then sends an outsider something different.

test "only a registrar can tell what someone's email address is" with scenarios {
  set_time_limit(5m)
  two_worlds.run(play, worlds => {
    (campus, val) = (Campus(), joined("val"))
    (registrar, visitor) = (campus.registrar, Appointment { role: :visitor })
    approved = campus.ruling(campus.enact([campus.a], campus.math_1))
    _ = worlds.secretly_either(
      owner: registrar,
      outsiders: [campus.mia, val, anonymous()],
      () => registrar.post_call(Server.people.invite("Ann", "ann@example.com", visitor)),
      () => registrar.post_call(Server.people.invite("Ann", "amy@example.com", visitor)),
    )
    pry([campus.mia, val, anonymous()], approved)
  })
}

test "a visitor can't tell that a ruling has been proposed" with scenarios {
  set_time_limit(5m)
  two_worlds.run(play, worlds => {
    (campus, val) = (Campus(), joined("val"))
    approved = campus.ruling(campus.enact([campus.a], campus.math_1))
    val.send(Server.saved_lists.save([campus.a, campus.b], "Mine"))
    proposing =
      Server.proposals.propose(Proposal { outside_ids: [campus.b], home_id: campus.math_2 })
    proposed = worlds.secretly(
      owner: campus.mia,
      outsiders: [val, anonymous()],
      () => campus.mia.post_call(proposing),
    )
    pry([val, anonymous()], rulings.Ruling { ..approved, id: json.decode<Text>(proposed.body) })
  })
}

test "a visitor can't tell who revised a ruling, why, or what was said of it" with scenarios {
  set_time_limit(5m)
  two_worlds.run(play, worlds => {
    (campus, val) = (Campus(), joined("val"))
    campus.enact([campus.a], campus.math_1)
    val.send(Server.saved_lists.save([campus.a, campus.b], "Mine"))
    (noor, _) = invited("noor", :adviser, campus.math)
    waiting = campus.ruling(campus.propose([campus.b], campus.math_2))
    _ = worlds.secretly_either(
      owner: campus.mia,
      outsiders: [val, anonymous()],
      () => debate(campus, waiting, noor, "Too thin", "It has a lab"),
      () => debate(campus, waiting, campus.mia, "Where is the syllabus?", "Same book"),
    )
    pry([val, anonymous()], waiting)
  })
}

// The registrar sends a ruling back, an adviser revises it, and it's approved.
fn debate(
  campus: Campus,
  waiting: rulings.Ruling,
  adviser: TestClient,
  reason: Reason,
  rationale: Remark,
) -> Reply {
  campus.registrar.send(Server.decisions.send_back(Seen.of(waiting), reason))
  revision = Edit.of(waiting.proposal, Proposal { ..waiting.proposal, rationale })
  _ = adviser.send(Server.proposals.revise(waiting.id, revision))
  campus.registrar.post_call(Server.decisions.approve(Seen.of(campus.ruling(waiting.id)), none))
}

test "nobody else can tell that a visitor has saved a list" with scenarios {
  set_time_limit(5m)
  two_worlds.run(play, worlds => {
    (campus, val) = (Campus(), joined("val"))
    campus.enact([campus.a], campus.math_1)
    approved = campus.ruling(campus.enact([campus.b], campus.math_2))
    saving = Server.saved_lists.save([campus.a, campus.b, campus.c], "Mine")
    _ = worlds.secretly(
      owner: val,
      outsiders: [campus.registrar, anonymous()],
      () => val.post_call(saving),
    )
    pry([campus.registrar, anonymous()], approved)
  })
}

// Has each outsider send the writes that two_worlds can't make up, about this ruling and each
// outside course.
fn pry(outsiders: [TestClient], ruling: rulings.Ruling) {
  outside = anonymous().send(Server.courses.list(:college))
  for outsider in outsiders {
    _ = outsider.post_call(Server.decisions.send_back(Seen.of(ruling), "No"))
    _ = outsider.post_call(Server.decisions.end(Seen.of(ruling), 2023, "No"))
    _ = outsider.post_call(Server.decisions.retire(Seen.of(ruling), "No"))
    _ = outsider.post_call(Server.proposals.withdraw(Seen.of(ruling)))
    _ = outsider.post_call(
      Server.proposals.revise(ruling.id, Edit.of(ruling.proposal, ruling.proposal))
    )
    for course in outside {
      _ = outsider.post_call(
        Server.courses.correct(course.id, Edit.of(course.details, course.details))
      )
      _ = outsider.post_call(Server.courses.remove(Seen.of(course)))
    }
  }
}

// ## The access test's people

// These list what a role may use after `except`, so that a route that's added later is refused too.
const not_for_visitors: List<Text> = [
  "/_calls/courses/* except /_calls/courses/list /_calls/courses/offering",
  "/_calls/providers/* except /_calls/providers/directory",
  "/_calls/decisions/*",
  "/_calls/people/*",
  "/_calls/priority/*",
  "/_calls/proposals/*",
  "/_calls/rulings/*",
]

const not_for_advisers = """
  /_calls/decisions/* /_calls/people/* /_calls/priority/* /_calls/providers/*
  except /_calls/priority/placement /_calls/providers/directory /_calls/providers/add
  """

// This is called for each of two visitors, on one server.
fn set_up_users(name: Str) -> Customer {
  (visitor, signed_out, registrar) = (joined(name), joined("old-{name}"), signed_in("registrar"))
  expect signed_out.post("/_calls/sign_out", "").status() == 204
  marks = Map.of(Grade.all, grade => (Int(grade), Mark { grade, year: 2020 }))
  visitor.send(Server.saved_lists.save(marks.keys(), "{name}'s courses", marks: marks))
  (leaver, leaver_id) = invited("left-{name}", :registrar)

  // The catalog is public, so its names leave out `name`, which the test would take for a leak.
  department = registrar.send(Server.providers.add(:department, "Studies {name.size}"))
  college = registrar.send(Server.providers.add(:college, "College {name.size}"))
  ((adviser, _), (_, new_id)) =
    (invited("adviser-{name}", :adviser, department), invited("new-{name}"))
  registrar.send(Server.people.invite("Nobody", "no-{name}@example.com", Appointment {
    role: :visitor,
  }))

  unanswered_id = id_of(registrar, "no-{name}")

  // The calls that work only once come last, or the test can't have the lower roles try them first.
  take_each_step(registrar, adviser, department, college)
  _ = registrar.send(Server.people.set_role(new_id, promotion(department)))
  registrar.send(Server.people.withdraw(unanswered_id))
  Customer {
    people: [visitor],
    staff: [copy registrar, copy adviser],
    staff_only: not_for_visitors,
    refused: [(signed_out, "/_calls/account/profile"), (adviser, not_for_advisers)],
    leavers: [(leaver, registrar.new_call(Server.people.set_disabled(leaver_id, true)))],
  }
}

// Sends the calls that the test can't make up by itself, so that it can copy them.
fn take_each_step(registrar: TestClient, adviser: TestClient, department: Int, college: Int) {
  home_id = add_course(adviser, department, "H 1", "Home", 3)
  lab_id = add_course(adviser, department, "H 1L", "Lab", 1)
  _ = adviser.send(Server.courses.add_pasted(college, "A,a,3\nB,b,3\nC,c,3\nD,d,3\nE,e,3\nF,f,3"))
  outside = adviser.send(Server.courses.offering(college)).courses.map(listed => listed.course)
  adviser.send(Server.courses.remove(Seen.of(outside[0])))
  conditions = Conditions { minimum: :c, first_year: 2018, last_year: 2030 }
  seen = outside[1..].map(course => {
    proposal = Proposal { outside_ids: [course.id], home_id, conditions, lab_id }
    id = adviser.send(Server.proposals.propose(proposal))
    Seen.of(adviser.send(Server.rulings.detail(id)).ruling)
  })

  adviser.send(Server.proposals.withdraw(seen[1]))
  registrar.send(Server.decisions.send_back(seen[2], "No"))
  registrar.send(Server.decisions.approve(seen[3], none))
  registrar.send(Server.decisions.approve(seen[4], seen[3].value.id))
  registrar.send(Server.priority.move(seen[3].value.id, seen[4].value.id))
  ended = registrar.send(Server.rulings.detail(seen[3].value.id)).ruling
  registrar.send(Server.decisions.end(Seen.of(ended), 2023, "Changed"))
  approved = registrar.send(Server.rulings.detail(seen[4].value.id)).ruling
  registrar.send(Server.decisions.retire(Seen.of(approved), "Outdated"))
}

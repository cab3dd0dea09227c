// Which proposals the server takes, and from whom. proposal_form.tests has the form.
import tasks
import server/scenarios { anonymous }
import ../share/conditions { Conditions }
import ./fixtures/accounts { id_of, invited, joined }
import ./fixtures/campus { Campus, add_course, book_ids }
import ./main { play }
import ./people { Appointment }
import ./providers

with scenarios

const not_yours = "Only an adviser of the home course's department can do that."

test "only the department's own adviser proposes, revises or withdraws a ruling" {
  play(() => {
    campus = Campus()
    saved = campus.ruling(campus.propose([campus.a], campus.math_1))
    another = Proposal { outside_ids: [campus.b], home_id: campus.math_1 }
    for person in [campus.add_biologist(), joined("val"), campus.registrar] {
      expect person.send(Server.proposals.propose(another)) fails e and e.message == not_yours
      revising = Server.proposals.revise(saved.id, Edit.of(saved.proposal, another))
      expect person.send(revising) fails e and e.kind is :forbidden
      expect person.send(Server.proposals.withdraw(Seen.of(saved))) fails e and e.kind is :forbidden
    }

    expect anonymous().send(Server.proposals.propose(another)) fails e and e.kind is :signed_out
    expect campus.ruling(saved.id) == saved
  })
}

test "an adviser can't revise a ruling into another department's, or keep their old one" {
  play(() => {
    campus = Campus()
    art = campus.registrar.send(Server.providers.add(:department, "Art"))
    drawing = add_course(campus.registrar, art, "ART 1", "Drawing", 3)
    saved = campus.ruling(campus.propose([campus.a], campus.math_1))
    revising = Server.proposals.revise(saved.id, Edit.of(saved.proposal, Proposal {
      ..saved.proposal,
      home_id: drawing,
    }))

    expect campus.mia.send(revising) fails e and e.message == not_yours

    move = Edit.of(
      Appointment { role: :adviser, department_id: campus.math },
      Appointment { role: :adviser, department_id: art },
    )
    _ = campus.registrar.send(Server.people.set_role(id_of(campus.registrar, "mia"), move))
    expect campus.mia.send(revising) fails e and e.message == not_yours
    expect campus.propose([campus.b], campus.math_1) fails e and e.message == not_yours
    campus.propose([campus.b], drawing)
  })
}

test "a proposal names outside courses that exist, once each" {
  play(() => {
    campus = Campus()
    for wrong in [999, campus.math_2, campus.harbor] {
      expect campus.propose([campus.a, wrong], campus.math_1) fails e
        and e.message.contains("isn't an outside course")
    }

    expect campus.propose([campus.a, campus.a], campus.math_1) fails e
      and e.message == "A ruling can name each outside course only once."
    expect campus.propose([campus.a], campus.b) fails e and e.message == not_yours
    expect campus.propose([campus.a], 999) fails e
      and e.message == "That home course is no longer in the catalog."
  })
}

test "the server refuses years out of order or range, and a minimum of P or F" {
  play(() => {
    campus = Campus()
    for (conditions, status) in [
      (`{"first_year":2024,"last_year":2023}`, 400),
      (`{"first_year":1949}`, 400),
      (`{"last_year":2101}`, 400),
      (`{"minimum":"p"}`, 400),
      (`{"minimum":"f"}`, 400),
      (`{"minimum":"d_minus","first_year":1950,"last_year":2100}`, 200),
    ] {
      courses = "\"outside_ids\":[{campus.a}],\"home_id\":{campus.math_1}"
      body = "\{\"proposal\":\{{courses},\"conditions\":{conditions}}}"
      mia = campus.mia.with_header("idempotency-key", "call-{conditions.size}-{status}")
      expect mia.post("/_calls/proposals/propose", body).status() == status
    }
  })
}

test "a lab is any other course of the home course's department" {
  play(() => {
    campus = Campus()
    lab = campus.add_lab()
    biology = campus.registrar.send(Server.providers.add(:department, "Biology"))
    biol_101l = add_course(campus.registrar, biology, "BIOL 101L", "Dissection", 1)
    read = campus.ruling(campus.propose([campus.b], lab, lab_id: campus.math_2))
    refusal = "The lab has to be one of the department's courses. It may have been removed."
    for lab_id in [biol_101l, campus.b, 999] {
      expect campus.propose([campus.a], campus.math_1, lab_id: lab_id) fails e
        and e.message == refusal
      revision = Edit.of(read.proposal, Proposal { ..read.proposal, lab_id })
      expect campus.mia.send(Server.proposals.revise(read.id, revision)) fails e
        and e.message == refusal
    }

    courses = "\"outside_ids\":[{campus.a}],\"home_id\":{campus.math_1},\"lab_id\":{campus.math_1}"
    mia = campus.mia.with_header("idempotency-key", "its-own-lab")
    reply = mia.post("/_calls/proposals/propose", "\{\"proposal\":\{{courses}}}")
    expect reply.status() == 400 and reply.body.contains("The lab can't be the home course itself.")
    expect campus.mia.send(Server.rulings.list()).map(it => it.ruling) == [read]
  })
}

test "if a lab is proposed and removed at once, just one of those is done" {
  play(() => {
    campus = Campus()
    lab = campus.add_lab()
    proposal = Proposal { outside_ids: [campus.a], home_id: campus.math_1, lab_id: lab }
    seen = Seen.of(campus.course(lab))
    simulate(only: [], () => {
      statuses = tasks.map_index(2, i => match i {
        0 => campus.mia.post_call(Server.proposals.propose(proposal)).status()
        else => campus.registrar.post_call(Server.courses.remove(seen)).status()
      })

      expect statuses.sorted() == [200, 400]
      labs = campus.mia.send(Server.rulings.list()).filter_map(it => it.ruling.equivalence.lab)
      expect labs.map(course => course.id).has(lab) == (statuses[0] == 200)
    })
  })
}

// ## Proposing the same courses twice

test "when two advisers propose the same ruling at once, one is saved" {
  play(() => {
    campus = Campus()
    advisers = [campus.mia, invited("max", :adviser, campus.math).0]
    twins = [
      Proposal { outside_ids: [campus.a, campus.b], home_id: campus.math_2 },
      Proposal { outside_ids: [campus.b, campus.a], home_id: campus.math_2 },
    ]
    simulate(only: [], () => {
      replies = tasks.map_index(2, i => advisers[i].post_call(Server.proposals.propose(twins[i])))
      expect replies.count(reply => reply.contains("already waiting for the registrar")) == 1
    })

    expect campus.mia.send(Server.rulings.list()).size == 1
  })
}

test "the same courses can be in several rulings, if their years don't overlap" {
  play(() => {
    campus = Campus()
    campus.enact([campus.a], campus.math_1, Conditions { last_year: 2019 })
    campus.propose([campus.a], campus.math_1, Conditions { first_year: 2024 })
    between = campus.ruling(campus.propose([campus.a], campus.math_1, Conditions {
      first_year: 2020,
      last_year: 2023,
    }))

    for (conditions, place) in [
      (Conditions { minimum: :a, first_year: 2019, last_year: 2019 }, "in the book"),
      (Conditions { first_year: 2024, last_year: 2024 }, "waiting for the registrar"),
    ] {
      refusal = "That ruling is already {place} for some of those years."
      expect campus.propose([campus.a], campus.math_1, conditions) fails e and e.message == refusal
      revision = Edit.of(between.proposal, Proposal { ..between.proposal, conditions })
      expect campus.mia.send(Server.proposals.revise(between.id, revision)) fails e
        and e.message == refusal
    }
  })
}

test "a lab doesn't make a ruling's courses different from another's" {
  play(() => {
    campus = Campus()
    lab = campus.add_lab()
    first = campus.enact([campus.a], campus.math_1, lab_id: each(none, some(campus.math_2)))
    from_2024 = Conditions { first_year: 2024 }
    expect campus.enact([campus.a], campus.math_1, from_2024, lab_id: lab) fails e
      and e.message == "That ruling is already in the book for some of those years."

    campus.end(first, 2023)
    second = campus.enact([campus.a], campus.math_1, from_2024, lab_id: lab)
    expect book_ids() == [first, second]
  })
}

test "when three rulings are proposed at once, no two that are saved share a year" {
  play(() => {
    campus = Campus()
    crossing = [
      Conditions { last_year: 2020 },
      Conditions { first_year: 2020, last_year: 2024 },
      Conditions { first_year: 2024 },
    ].map(conditions => Proposal { outside_ids: [campus.a], home_id: campus.math_1, conditions })
    simulate(only: [], () => {
      statuses = tasks.map_index(
        3,
        i => campus.mia.post_call(Server.proposals.propose(crossing[i])).status(),
      )
      expect statuses == [200, 400, 200] or statuses == [400, 200, 400]
    })
  })
}

test "a withdrawn ruling stays on record, and can be proposed afresh" {
  play(() => {
    campus = Campus()
    saved = campus.ruling(campus.propose([campus.a], campus.math_1))
    campus.mia.send(Server.proposals.withdraw(Seen.of(saved)))
    revising = Server.proposals.revise(saved.id, Edit.of(saved.proposal, saved.proposal))
    expect campus.mia.send(revising) fails e and e.message == "This ruling has been withdrawn."

    campus.propose([campus.a], campus.math_1)
    expect campus.mia.send(Server.rulings.list()).map(it => it.ruling.status)
      == [:withdrawn, :waiting]
  })
}

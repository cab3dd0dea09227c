import tasks
import server/scenarios { anonymous }
import ../share/conditions { Conditions }
import ./fixtures/accounts { id_of, invited, joined }
import ./fixtures/campus { Campus, add_course }
import ./main { play }
import ./people { Appointment }
import ./providers

with scenarios

const not_yours = "Only an adviser of the home course's department can do that."

test "only the department's own adviser proposes, revises or withdraws a ruling" {
  play(() => {
    campus = Campus()
    saved = campus.ruling(campus.propose([campus.a], campus.math_1))
    another = Proposal { outside_ids: [campus.b], home_id: campus.math_1 }
    for person in [campus.add_biologist(), joined("val"), campus.registrar] {
      expect person.send(Server.proposals.propose(another)) fails e and e.message == not_yours
      revising = Server.proposals.revise(saved.id, Edit.of(saved.proposal, another))
      expect person.send(revising) fails e and e.kind is :forbidden
      expect person.send(Server.proposals.withdraw(Seen.of(saved))) fails e and e.kind is :forbidden
    }

    expect anonymous().send(Server.proposals.propose(another)) fails e and e.kind is :signed_out
    expect campus.ruling(saved.id) == saved
  })
}

test "an adviser can't revise a ruling into another department's, or keep their old one" {
  play(() => {
    campus = Campus()
    art = campus.registrar.send(Server.providers.add(:department, "Art"))
    drawing = add_course(campus.registrar, art, "ART 1", "Drawing", 3)
    saved = campus.ruling(campus.propose([campus.a], campus.math_1))
    revising = Server.proposals.revise(saved.id, Edit.of(saved.proposal, Proposal {
      ..saved.proposal,
      home_id: drawing,
    }))

    expect campus.mia.send(revising) fails e and e.message == not_yours

    move = Edit.of(
      Appointment { role: :adviser, department_id: campus.math },
      Appointment { role: :adviser, department_id: art },
    )
    _ = campus.registrar.send(Server.people.set_role(id_of(campus.registrar, "mia"), move))
    expect campus.mia.send(revising) fails e and e.message == not_yours
    expect campus.propose([campus.b], campus.math_1) fails e and e.message == not_yours
    campus.propose([campus.b], drawing)
  })
}

test "a proposal names outside courses that exist, once each" {
  play(() => {
    campus = Campus()
    for wrong in [999, campus.math_2, campus.harbor] {
      expect campus.propose([campus.a, wrong], campus.math_1) fails e
        and e.message.contains("isn't an outside course")
    }

    expect campus.propose([campus.a, campus.a], campus.math_1) fails e
      and e.message == "A ruling can name each outside course only once."
    expect campus.propose([campus.a], campus.b) fails e and e.message == not_yours
    expect campus.propose([campus.a], 999) fails e
      and e.message == "That home course is no longer in the catalog."
  })
}

test "when two advisers propose the same ruling at once, one is saved" {
  play(() => {
    campus = Campus()
    advisers = [campus.mia, invited("max", :adviser, campus.math).0]
    twins = [
      Proposal { outside_ids: [campus.a, campus.b], home_id: campus.math_2 },
      Proposal { outside_ids: [campus.b, campus.a], home_id: campus.math_2 },
    ]
    simulate(only: [], () => {
      replies = tasks.map_index(2, i => advisers[i].post_call(Server.proposals.propose(twins[i])))
      expect replies.count(reply => reply.contains("already waiting for the registrar")) == 1
    })

    expect campus.mia.send(Server.rulings.list()).size == 1
  })
}

test "the same courses can be in several rulings, if their years don't overlap" {
  play(() => {
    campus = Campus()
    campus.enact([campus.a], campus.math_1, Conditions { last_year: 2019 })
    campus.propose([campus.a], campus.math_1, Conditions { first_year: 2024 })
    between = campus.ruling(campus.propose([campus.a], campus.math_1, Conditions {
      first_year: 2020,
      last_year: 2023,
    }))

    for (conditions, place) in [
      (Conditions { minimum: :a, first_year: 2019, last_year: 2019 }, "in the book"),
      (Conditions { first_year: 2024, last_year: 2024 }, "waiting for the registrar"),
    ] {
      refusal = "That ruling is already {place} for some of those years."
      expect campus.propose([campus.a], campus.math_1, conditions) fails e and e.message == refusal
      revision = Edit.of(between.proposal, Proposal { ..between.proposal, conditions })
      expect campus.mia.send(Server.proposals.revise(between.id, revision)) fails e
        and e.message == refusal
    }
  })
}

test "when three rulings are proposed at once, no two that are saved share a year" {
  play(() => {
    campus = Campus()
    crossing = [
      Conditions { last_year: 2020 },
      Conditions { first_year: 2020, last_year: 2024 },
      Conditions { first_year: 2024 },
    ].map(conditions => Proposal { outside_ids: [campus.a], home_id: campus.math_1, conditions })
    simulate(only: [], () => {
      statuses = tasks.map_index(
        3,
        i => campus.mia.post_call(Server.proposals.propose(crossing[i])).status(),
      )
      expect statuses == [200, 400, 200] or statuses == [400, 200, 400]
    })
  })
}

test "a withdrawn ruling stays on record, and can be proposed afresh" {
  play(() => {
    campus = Campus()
    saved = campus.ruling(campus.propose([campus.a], campus.math_1))
    campus.mia.send(Server.proposals.withdraw(Seen.of(saved)))
    revising = Server.proposals.revise(saved.id, Edit.of(saved.proposal, saved.proposal))
    expect campus.mia.send(revising) fails e and e.message == "This ruling has been withdrawn."

    campus.propose([campus.a], campus.math_1)
    expect campus.mia.send(Server.rulings.list()).map(it => it.ruling.status)
      == [:withdrawn, :waiting]
  })
}

test "once a ruling names a course, only the registrar corrects it, and nobody removes it" {
  play(() => {
    campus = Campus()
    named = campus.ruling(campus.propose([campus.a], campus.math_1)).equivalence
    for course in [named.home, named.outside[0]] {
      expect not campus.mia.send(Server.courses.offering(course.provider_id)).courses[0].may_change
      correcting = Server.courses.correct(course.id, Edit.of(course.details, course.details))
      expect campus.mia.send(correcting) fails e and e.message.contains("only the registrar")
      _ = campus.registrar.send(correcting)
      expect campus.registrar.send(Server.courses.remove(Seen.of(course))) fails e
        and e.message == "A ruling names this course, so it has to stay in the catalog."
    }
  })
}

// Approving, sending back and retiring a ruling. ending.tests has ending one, and priority.tests
// where an approved one goes.
import calls { Edit }
import tasks
import test_tabs { css }
import server/scenarios { becomes_true, wait }
import ../share/entries { OutsideIds, Proposal }
import ./fixtures/accounts { joined }
import ./fixtures/campus { Campus, book_ids, c_from_2018_to_2023 }
import ./fixtures/tabs { has_none }
import ./main { play }
import ./proposals

with scenarios, test_tabs

test "the registrar sees proposals arrive, and approves one and sends another back" {
  play(() => {
    campus = Campus()
    tab = campus.registrar.open_tab("/rulings")
    (good, bad) =
      (campus.propose([campus.a], campus.math_1), campus.propose([campus.b], campus.math_2))
    expect becomes_true(5s, () => tab.texts(css("nav .count")) == ["2"])
    wait(1s)
    tab.click("HC A → MATH 1")
    expect tab.is_visible("No other ruling in the book names any of these courses.")
    tab.set_network(each(:ok, :lost_reply(1)))
    tab.click("Approve")
    wait(45s)
    expect book_ids() == [good] and tab.texts(css("nav .count")) == ["1"]

    tab.click("HC B → MATH 2")
    tab.click("Send back")
    tab.type("Your reason", " ")
    tab.click("Send it back")
    expect tab.is_visible("Give a reason, in up to 1,000 characters.")
    tab.type("Your reason", "It has no integrals.")
    tab.click("Send it back")
    expect campus.ruling(bad).status is :sent_back and has_none(tab, "nav .count")
  })
}

test "the registrar retires a ruling, and the reason goes on record" {
  play(() => {
    campus = Campus()
    tab = campus.registrar.open_tab("/rulings/{campus.enact([campus.a], campus.math_1)}")
    tab.click("Retire")
    tab.type("Your reason", "The syllabus has changed.")
    tab.click("Retire it")
    tab.click("Retired (1)")
    tab.click("HC A → MATH 1")
    expect book_ids().is_empty() and tab.is_visible("The syllabus has changed.")
  })
}

test "only the registrar decides, or changes the order" {
  play(() => {
    campus = Campus()
    waiting = Seen.of(campus.ruling(campus.propose([campus.a], campus.math_1)))
    approved = Seen.of(campus.ruling(campus.enact([campus.b], campus.math_2)))
    for person in [campus.mia, joined("val")] {
      expect person.send(Server.decisions.approve(waiting, none)) fails e and e.kind is :forbidden
      expect person.send(Server.decisions.send_back(waiting, "No")) fails e and e.kind is :forbidden
      expect person.send(Server.decisions.retire(approved, "No")) fails e and e.kind is :forbidden
      expect person.send(Server.priority.move(approved.value.id, none)) fails e
        and e.kind is :forbidden
    }
  })
}

test "an approved ruling can't be revised, withdrawn or decided again, but can be retired" {
  play(() => {
    campus = Campus()
    ruling = campus.ruling(campus.enact([campus.a], campus.math_1))
    (seen, refusal) = (Seen.of(ruling), "This ruling has already been approved.")
    revising = Server.proposals.revise(ruling.id, Edit.of(ruling.proposal, ruling.proposal))
    expect campus.mia.send(revising) fails e and e.message == refusal
    expect campus.mia.send(Server.proposals.withdraw(seen)) fails e and e.message == refusal
    expect campus.registrar.send(Server.decisions.approve(seen, none)) fails e
      and e.message == refusal
    expect campus.registrar.send(Server.decisions.send_back(seen, "No")) fails e
      and e.message == refusal
    expect campus.propose([campus.a], campus.math_1) fails e
      and e.message == "That ruling is already in the book."

    campus.registrar.send(Server.decisions.retire(seen, "The syllabus has changed."))
    expect book_ids().is_empty()
    expect campus.registrar.send(
      Server.decisions.approve(Seen.of(campus.ruling(ruling.id)), none)
    ) fails e and e.message == "This ruling has been retired."
  })
}

test "if an approval and a withdrawal cross, just one of them is made" {
  play(() => {
    campus = Campus()
    seen = Seen.of(campus.ruling(campus.propose([campus.a], campus.math_1)))
    simulate(only: [], () => {
      replies = tasks.map_index(2, i => match i {
        0 => campus.registrar.post_call(Server.decisions.approve(seen, none))
        else => campus.mia.post_call(Server.proposals.withdraw(seen))
      })

      expect replies.map(reply => reply.status()).sorted() == [200, 403]
      expect book_ids().has(seen.value.id) == (replies[0].status() == 200)
    })
  })
}

test "an approval is made once, even if the server crashes or its disk fails" {
  play(() => {
    campus = Campus()
    id = campus.propose([campus.a], campus.math_1)
    approving = Server.decisions.approve(Seen.of(campus.ruling(id)), none)
    same_call = campus.registrar.with_header("idempotency-key", "the-approval")
    _ = simulate(() => same_call.post_call(approving))
    same_call.send(approving)
    expect book_ids() == [id] and campus.ruling(id).revision == 2
  })
}

// ## A ruling that has changed since the registrar saw it

test "a ruling isn't approved if it was revised after the registrar read it" {
  play(() => {
    campus = Campus()
    read = campus.ruling(campus.propose([campus.a, campus.b], campus.math_2))
    easier = Proposal { outside_ids: [campus.a], home_id: campus.math_2 }
    campus.revise(read.id, easier)
    expect campus.registrar.send(Server.decisions.approve(Seen.of(read), none)) fails e
      and e.message.contains("changed since you saw it")
    expect book_ids().is_empty()
  })
}

test "a ruling isn't approved from a screen that showed another minimum, or no lab" {
  play(() => {
    campus = Campus()
    read = campus.ruling(campus.propose([campus.a], campus.math_1, c_from_2018_to_2023))
    var revised = copy read.proposal
    is_lab_added = each(false, true)
    if is_lab_added { revised.lab_id = campus.add_lab() } else { revised.conditions.minimum = :d }
    tab = campus.registrar.open_tab("/rulings/{read.id}")
    campus.revise(read.id, revised)
    expect campus.registrar.send(Server.decisions.approve(Seen.of(read), none)) fails e
      and e.message.contains("changed since you saw it")

    wait(each(0s, 3s))
    tab.click("Approve")
    expect tab.has_text(css("body"), "has changed since") and book_ids().is_empty()
    expect tab.texts(css(".conditions"))
      == ["{if is_lab_added { "C" } else { "D" }} or better, 2018 to 2023"]
  })
}

test "Approve is stopped once if the ruling changes under the registrar's eyes" {
  play(() => {
    campus = Campus()
    ruling = campus.ruling(campus.propose([campus.a, campus.b], campus.math_2))
    tab = campus.registrar.open_tab("/rulings/{ruling.id}")
    easier = Proposal { outside_ids: [campus.a], home_id: campus.math_2 }
    campus.revise(ruling.id, easier)
    wait(3s)
    tab.click("Approve")
    expect tab.has_text(css("body"), "has changed since") and book_ids().is_empty()
    tab.click("Approve")
    expect book_ids() == [ruling.id]
  })
}

test "Approve is also stopped if the revision makes the ruling outranked" {
  play(() => {
    campus = Campus()
    first = campus.enact([campus.a], campus.math_1)
    ruling = campus.ruling(campus.propose([campus.b, campus.c], campus.math_2))
    tab = campus.registrar.open_tab("/rulings/{ruling.id}")
    easier = Proposal { outside_ids: [campus.a], home_id: campus.math_2 }
    campus.revise(ruling.id, easier)
    wait(3s)
    tab.click(css("main header button.primary"))
    expect book_ids() == [first] and tab.has_text(css("body"), "has changed since")
  })
}

// This finds the buttons by itself, so it covers one that's added or renamed later.
test "whatever a ruling is revised to, no button decides on it at the first press" {
  set_time_limit(5m)
  play(() => {
    campus = Campus()
    campus.enact([campus.a], campus.math_1)
    campus.enact([campus.b], campus.math_3)

    // These are outranked by the first ruling, by the second, and by neither.
    choices: List<OutsideIds> = [[campus.a, campus.c], [campus.b, campus.c], [campus.c]]
    read = campus.ruling(campus.propose(choices[each(0..3)], campus.math_2))
    tab = campus.registrar.open_tab("/rulings/{read.id}")
    revised = Proposal { ..read.proposal, outside_ids: choices[each(0..3)] }
    campus.revise(read.id, revised)
    wait(3s)

    labels = tab.texts(css("main header button"))
    tab.click(labels[each(0..labels.size)])
    if tab.is_visible("Your reason") {
      tab.type("Your reason", "No")
      tab.click(css("dialog button.primary"))
    }

    expect campus.ruling(read.id).status is :waiting
    expect tab.has_text(css("body"), "has changed since")
  })
}

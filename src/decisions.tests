import calls { Edit }
import tasks
import server/scenarios { kill, start }
import ../share/entries { Proposal }
import ./fixtures/accounts { joined }
import ./fixtures/campus { Campus, book_ids }
import ./main { play }
import ./proposals

with scenarios

test "only the registrar decides, or changes the order" {
  play(() => {
    campus = Campus()
    waiting = Seen.of(campus.ruling(campus.propose([campus.a], campus.math_1)))
    approved = Seen.of(campus.ruling(campus.enact([campus.b], campus.math_2)))
    for person in [campus.mia, joined("val")] {
      expect person.send(Server.decisions.approve(waiting, none)) fails e and e.kind is :forbidden
      expect person.send(Server.decisions.send_back(waiting, "No")) fails e and e.kind is :forbidden
      expect person.send(Server.decisions.retire(approved, "No")) fails e and e.kind is :forbidden
      expect person.send(Server.priority.move(approved.value.id, none)) fails e
        and e.kind is :forbidden
    }
  })
}

test "a ruling isn't approved if it was revised after the registrar read it" {
  play(() => {
    campus = Campus()
    read = campus.ruling(campus.propose([campus.a, campus.b], campus.math_2))
    easier = Proposal { outside_ids: [campus.a], home_id: campus.math_2 }
    campus.revise(read.id, easier)
    expect campus.registrar.send(Server.decisions.approve(Seen.of(read), none)) fails e
      and e.message.contains("changed since you saw it")
    expect book_ids().is_empty()
  })
}

test "an approved ruling can't be revised, withdrawn or decided again, but can be retired" {
  play(() => {
    campus = Campus()
    ruling = campus.ruling(campus.enact([campus.a], campus.math_1))
    (seen, refusal) = (Seen.of(ruling), "This ruling has already been approved.")
    revising = Server.proposals.revise(ruling.id, Edit.of(ruling.proposal, ruling.proposal))
    expect campus.mia.send(revising) fails e and e.message == refusal
    expect campus.mia.send(Server.proposals.withdraw(seen)) fails e and e.message == refusal
    expect campus.registrar.send(Server.decisions.approve(seen, none)) fails e
      and e.message == refusal
    expect campus.registrar.send(Server.decisions.send_back(seen, "No")) fails e
      and e.message == refusal
    expect campus.propose([campus.a], campus.math_1) fails e
      and e.message == "That ruling is already in the book."

    campus.registrar.send(Server.decisions.retire(seen, "The syllabus has changed."))
    expect book_ids().is_empty()
    expect campus.registrar.send(
      Server.decisions.approve(Seen.of(campus.ruling(ruling.id)), none)
    ) fails e and e.message == "This ruling has been retired."
  })
}

test "if an approval and a withdrawal cross, just one of them is made" {
  play(() => {
    campus = Campus()
    seen = Seen.of(campus.ruling(campus.propose([campus.a], campus.math_1)))
    simulate(only: [], () => {
      replies = tasks.map_index(2, i => match i {
        0 => campus.registrar.post_call(Server.decisions.approve(seen, none))
        else => campus.mia.post_call(Server.proposals.withdraw(seen))
      })

      expect replies.map(reply => reply.status()).sorted() == [200, 403]
      expect book_ids().has(seen.value.id) == (replies[0].status() == 200)
    })
  })
}

test "if an approval, a move and a retirement cross, the order shows those that were made" {
  play(() => {
    campus = Campus()
    top = campus.enact([campus.a], campus.math_1)
    middle = campus.enact([campus.b], campus.math_2)
    moved = campus.enact([campus.c], campus.math_3)
    added = campus.propose([campus.a, campus.b], campus.math_3)
    crossing = [
      Server.decisions.approve(Seen.of(campus.ruling(added)), top),
      Server.priority.move(moved, middle),
      Server.decisions.retire(Seen.of(campus.ruling(top)), "Outdated"),
    ]
    simulate(only: [], () => {
      statuses = tasks.map_index(3, i => campus.registrar.post_call(crossing[i]).status())
      if statuses[0] == 200 {
        expect statuses == [200, 200, 200] and book_ids() == [added, moved, middle]
      } else {
        expect statuses == [400, 200, 200] and book_ids() == [moved, middle]
      }
    })
  })
}

test "an approval is made once, even if the server crashes or its disk fails" {
  play(() => {
    campus = Campus()
    id = campus.propose([campus.a], campus.math_1)
    approving = Server.decisions.approve(Seen.of(campus.ruling(id)), none)
    same_call = campus.registrar.with_header("idempotency-key", "the-approval")
    _ = simulate(() => same_call.post_call(approving))
    same_call.send(approving)
    expect book_ids() == [id] and campus.ruling(id).revision == 2
  })
}

test "a ruling goes where it's put, and stays there through a restart" {
  play(() => {
    campus = Campus()
    (first, second) =
      (campus.enact([campus.a], campus.math_1), campus.enact([campus.b], campus.math_2))
    third = campus.propose([campus.c], campus.math_3)
    campus.registrar.send(Server.decisions.approve(Seen.of(campus.ruling(third)), second))
    expect book_ids() == [first, third, second]

    campus.registrar.send(Server.priority.move(first, none))
    kill()
    start([])
    expect book_ids() == [third, second, first]
  })
}

test "a move or an approval is refused if its neighbor has left the book" {
  play(() => {
    campus = Campus()
    (kept, gone) =
      (campus.enact([campus.a], campus.math_1), campus.enact([campus.b], campus.math_2))
    waiting = campus.ruling(campus.propose([campus.c], campus.math_3))
    campus.retire(gone)
    for call in [
      Server.priority.move(kept, gone),
      Server.priority.move(gone, kept),
      Server.priority.move(waiting.id, kept),
      Server.decisions.approve(Seen.of(waiting), gone),
    ] {
      expect campus.registrar.send(call) fails e and e.message.contains("isn't in the book now.")
    }

    expect book_ids() == [kept] and campus.ruling(waiting.id) == waiting
  })
}

// The registrar's order, and the warning that a ruling is outranked.
import calls { Seen }
import tasks
import test_tabs { css }
import server/scenarios { becomes_true, kill, start, wait }
import ./decisions
import ./fixtures/campus { Campus, book_ids }
import ./fixtures/tabs { has_none, received, ticking }
import ./main { play }

with scenarios, test_tabs

test "a ruling goes where it's put, and stays there through a restart" {
  play(() => {
    campus = Campus()
    (first, second) =
      (campus.enact([campus.a], campus.math_1), campus.enact([campus.b], campus.math_2))
    third = campus.propose([campus.c], campus.math_3)
    campus.registrar.send(Server.decisions.approve(Seen.of(campus.ruling(third)), second))
    expect book_ids() == [first, third, second]

    campus.registrar.send(Server.priority.move(first, none))
    kill()
    start([])
    expect book_ids() == [third, second, first]
  })
}

test "a move or an approval is refused if its neighbor has left the book" {
  play(() => {
    campus = Campus()
    (kept, gone) =
      (campus.enact([campus.a], campus.math_1), campus.enact([campus.b], campus.math_2))
    waiting = campus.ruling(campus.propose([campus.c], campus.math_3))
    campus.retire(gone)
    for call in [
      Server.priority.move(kept, gone),
      Server.priority.move(gone, kept),
      Server.priority.move(waiting.id, kept),
      Server.decisions.approve(Seen.of(waiting), gone),
    ] {
      expect campus.registrar.send(call) fails e and e.message.contains("isn't in the book now.")
    }

    expect book_ids() == [kept] and campus.ruling(waiting.id) == waiting
  })
}

test "if an approval, a move and a retirement cross, the order shows those that were made" {
  play(() => {
    campus = Campus()
    top = campus.enact([campus.a], campus.math_1)
    middle = campus.enact([campus.b], campus.math_2)
    moved = campus.enact([campus.c], campus.math_3)
    added = campus.propose([campus.a, campus.b], campus.math_3)
    crossing = [
      Server.decisions.approve(Seen.of(campus.ruling(added)), top),
      Server.priority.move(moved, middle),
      Server.decisions.retire(Seen.of(campus.ruling(top)), "Outdated"),
    ]
    simulate(only: [], () => {
      statuses = tasks.map_index(3, i => campus.registrar.post_call(crossing[i]).status())
      if statuses[0] == 200 {
        expect statuses == [200, 200, 200] and book_ids() == [added, moved, middle]
      } else {
        expect statuses == [400, 200, 200] and book_ids() == [moved, middle]
      }
    })
  })
}

// ## Placing a ruling as it's approved

test "a pair can be approved above the ruling that would take one of its halves" {
  play(() => {
    campus = Campus()
    unrelated = campus.enact([campus.c], campus.math_3)
    half = campus.enact([campus.a], campus.math_1)
    same_home = campus.enact([campus.c], campus.math_2)
    pair = campus.propose([campus.a, campus.b], campus.math_2)
    tab = campus.registrar.open_tab("/rulings/{pair}")
    expect tab.texts(css("#rivals .formula")) == ["HC A → MATH 1", "HC C → MATH 2"]
    expect tab.has_text(
      css(".alert"),
      "below ruling 2, someone with just these courses gets MATH 1",
    )
    if each(true, false) {
      tab.click("Put it above ruling 2")
      tab.click("Approve")
      expect book_ids() == [unrelated, half, same_home, pair]
      return
    }

    expect tab.is_checked("Put it above ruling 2")
    tab.click("Approve")
    expect book_ids() == [unrelated, pair, half, same_home]
    tab.visit("/rulings/{pair}")
    expect tab.texts(css("#rivals .rank")) == ["3", "4"] and has_none(tab, ".alert")
    expect tab.has_text(css("hgroup"), "Ruling 2 in the book")
  })
}

test "a ruling isn't put above one that came to outrank it while the screen was open" {
  play(() => {
    campus = Campus()
    pair = campus.propose([campus.a, campus.b], campus.math_2)
    tab = campus.registrar.open_tab("/rulings/{pair}")
    half = campus.enact([campus.a], campus.math_1)
    wait(3s)
    expect not tab.is_checked("Put it above ruling 1")
    is_ticked = each(true, false)
    if is_ticked { tab.click("Put it above ruling 1") }
    tab.click("Approve")
    expect book_ids() == if is_ticked { [pair, half] } else { [half, pair] }
  })
}

test "sharing a lab makes rulings compete, but only their outside courses bring a warning" {
  play(() => {
    campus = Campus()
    lab = campus.add_lab()
    campus.enact([campus.a], campus.math_1, lab_id: lab)
    sharing = campus.enact([campus.b], campus.math_2, lab_id: lab)
    tab = campus.registrar.open_tab("/rulings/{sharing}")
    expect tab.texts(css("#rivals .formula")) == ["HC A → MATH 1 + MATH 1L"]
      and has_none(tab, ".alert")

    tab.visit("/rulings/{campus.enact([campus.a], campus.math_2)}")
    expect tab.has_text(css(".alert"), "gets MATH 1 and MATH 1L by that ruling instead.")
    tab.visit("/priority")
    expect tab.texts(css(".outranked .warning"))
      == ["Someone with just these courses gets MATH 1 and MATH 1L by ruling 1 instead."]
  })
}

// ## The Priority screen

test "the registrar mends an outranked pair, and a visitor's open result follows" {
  play(() => {
    campus = Campus()
    campus.enact([campus.c], campus.math_3)
    campus.enact([campus.a], campus.math_1)
    campus.enact([campus.a, campus.b], campus.math_2)
    visitor = ticking([campus.a, campus.b])
    expect received(visitor) == ["MATH 1"]

    tab = campus.registrar.open_tab("/priority")
    tab.click("Only the outranked (1)")
    expect tab.texts(css(".formula")) == ["HC A + HC B → MATH 2"]
    tab.click("Put 3 above 2")
    tab.click("Only the outranked (0)")
    expect tab.texts(css(".formula")) == ["HC C → MATH 3", "HC A + HC B → MATH 2", "HC A → MATH 1"]
    expect tab.texts(css(".rank")) == ["1", "2", "3"]
    expect becomes_true(5s, () => received(visitor) == ["MATH 2"])
    expect campus.mia.open_tab("/priority").is_visible("Only the registrar can do that.")
  })
}

test "a ruling that's moved down a narrowed list passes no more rulings than it has to" {
  play(() => {
    campus = Campus()
    (first, second) =
      (campus.enact([campus.a], campus.math_3), campus.enact([campus.b], campus.math_3))
    hidden = campus.enact([campus.c], campus.math_1)
    tab = campus.registrar.open_tab("/priority")
    tab.type("Find a ruling", "statistics")
    tab.press_in(css(".order > li:first-child > button"), "enter")
    tab.press("arrowdown")
    tab.press("enter")
    expect book_ids() == [second, first, hidden]
  })
}

test "a ruling that's dropped in the middle of a narrowed list stays above a hidden rival" {
  play(() => {
    campus = Campus()
    (first, second) =
      (campus.enact([campus.a], campus.math_3), campus.enact([campus.b], campus.math_3))
    hidden_rival = campus.enact([campus.a], campus.math_1)
    third = campus.enact([campus.c], campus.math_3)
    tab = campus.registrar.open_tab("/priority")
    tab.type("Find a ruling", "statistics")
    tab.press_in(css(".order > li:first-child > button"), "enter")
    tab.press("arrowdown")
    tab.press("enter")
    expect book_ids() == [second, first, hidden_rival, third]
  })
}

test "a move shows at once, and goes back if it can't be saved" {
  play(() => {
    campus = Campus()
    campus.enact([campus.a], campus.math_1)
    campus.enact([campus.b], campus.math_2)
    tab = campus.registrar.open_tab("/priority")
    tab.set_network(:offline)
    (row, command) = each(("HC B → MATH 2", "Put first"), ("HC A → MATH 1", "Put last"))
    tab.click("More for {row}")
    tab.click(command)
    expect tab.texts(css(".formula")) == ["HC B → MATH 2", "HC A → MATH 1"]
    wait(1m)
    expect tab.texts(css(".formula")) == ["HC A → MATH 1", "HC B → MATH 2"]
    expect tab.has_text(css("body"), "The server can't be reached")
  })
}

test "a ruling past the first 200 is found by a search, and can be put first" {
  set_time_limit(5m)
  play(() => {
    campus = Campus()
    ids = campus.add_extras(201).map(id => campus.enact([id], campus.math_1))
    tab = campus.registrar.open_tab("/priority")
    expect tab.count(css(".ranked")) == 200
    expect tab.is_visible("These are the first 200 of 201. Search to find the rest.")
    tab.type("Find a ruling", "Z 201")
    expect tab.texts(css(".rank, .formula")) == ["201", "Z 201 → MATH 1"]
    tab.click("More for Z 201 → MATH 1")
    tab.click("Put first")
    expect tab.texts(css(".rank, .formula")) == ["1", "Z 201 → MATH 1"]
    expect book_ids() == [ids[200]] + ids[..200]
  })
}

// Scenes on the registrar's screens.
import test_tabs { css }
import server/scenarios { becomes_true, wait }
import ../share/entries { OutsideIds, Proposal }
import ./fixtures/campus { Campus, book_ids }
import ./fixtures/tabs { has_none, received, ticking }
import ./main { play }

with scenarios, test_tabs

test "the registrar sees proposals arrive, and approves one and sends another back" {
  play(() => {
    campus = Campus()
    tab = campus.registrar.open_tab("/rulings")
    (good, bad) =
      (campus.propose([campus.a], campus.math_1), campus.propose([campus.b], campus.math_2))
    expect becomes_true(5s, () => tab.texts(css("nav .count")) == ["2"])
    wait(1s)
    tab.click("HC A → MATH 1")
    expect tab.is_visible("No other ruling in the book names any of these courses.")
    tab.set_network(each(:ok, :lost_reply(1)))
    tab.click("Approve")
    wait(45s)
    expect book_ids() == [good] and tab.texts(css("nav .count")) == ["1"]

    tab.click("HC B → MATH 2")
    tab.click("Send back")
    tab.type("Your reason", " ")
    tab.click("Send it back")
    expect tab.is_visible("Give a reason, in up to 1,000 characters.")
    tab.type("Your reason", "It has no integrals.")
    tab.click("Send it back")
    expect campus.ruling(bad).status is :sent_back and has_none(tab, "nav .count")
  })
}

test "the registrar retires a ruling, and the reason goes on record" {
  play(() => {
    campus = Campus()
    tab = campus.registrar.open_tab("/rulings/{campus.enact([campus.a], campus.math_1)}")
    tab.click("Retire")
    tab.type("Your reason", "The syllabus has changed.")
    tab.click("Retire it")
    tab.click("Retired (1)")
    tab.click("HC A → MATH 1")
    expect book_ids().is_empty() and tab.is_visible("The syllabus has changed.")
  })
}

test "a pair can be approved above the ruling that would take one of its halves" {
  play(() => {
    campus = Campus()
    unrelated = campus.enact([campus.c], campus.math_3)
    half = campus.enact([campus.a], campus.math_1)
    same_home = campus.enact([campus.c], campus.math_2)
    pair = campus.propose([campus.a, campus.b], campus.math_2)
    tab = campus.registrar.open_tab("/rulings/{pair}")
    expect tab.texts(css("#rivals .formula")) == ["HC A → MATH 1", "HC C → MATH 2"]
    expect tab.has_text(
      css(".alert"),
      "below ruling 2, someone with just these courses gets MATH 1",
    )
    if each(true, false) {
      tab.click("Put it above ruling 2")
      tab.click("Approve")
      expect book_ids() == [unrelated, half, same_home, pair]
      return
    }

    expect tab.is_checked("Put it above ruling 2")
    tab.click("Approve")
    expect book_ids() == [unrelated, pair, half, same_home]
    tab.visit("/rulings/{pair}")
    expect tab.texts(css("#rivals .rank")) == ["3", "4"] and has_none(tab, ".alert")
    expect tab.has_text(css("hgroup"), "Ruling 2 in the book")
  })
}

test "a ruling isn't put above one that came to outrank it while the screen was open" {
  play(() => {
    campus = Campus()
    pair = campus.propose([campus.a, campus.b], campus.math_2)
    tab = campus.registrar.open_tab("/rulings/{pair}")
    half = campus.enact([campus.a], campus.math_1)
    wait(3s)
    expect not tab.is_checked("Put it above ruling 1")
    is_ticked = each(true, false)
    if is_ticked { tab.click("Put it above ruling 1") }
    tab.click("Approve")
    expect book_ids() == if is_ticked { [pair, half] } else { [half, pair] }
  })
}

test "Approve is stopped once if the ruling changes under the registrar's eyes" {
  play(() => {
    campus = Campus()
    ruling = campus.ruling(campus.propose([campus.a, campus.b], campus.math_2))
    tab = campus.registrar.open_tab("/rulings/{ruling.id}")
    easier = Proposal { outside_ids: [campus.a], home_id: campus.math_2 }
    campus.revise(ruling.id, easier)
    wait(3s)
    tab.click("Approve")
    expect tab.has_text(css("body"), "has changed since") and book_ids().is_empty()
    tab.click("Approve")
    expect book_ids() == [ruling.id]
  })
}

test "Approve is also stopped if the revision makes the ruling outranked" {
  play(() => {
    campus = Campus()
    first = campus.enact([campus.a], campus.math_1)
    ruling = campus.ruling(campus.propose([campus.b, campus.c], campus.math_2))
    tab = campus.registrar.open_tab("/rulings/{ruling.id}")
    easier = Proposal { outside_ids: [campus.a], home_id: campus.math_2 }
    campus.revise(ruling.id, easier)
    wait(3s)
    tab.click(css("main header button.primary"))
    expect book_ids() == [first] and tab.has_text(css("body"), "has changed since")
  })
}

// This finds the buttons by itself, so it covers one that's added or renamed later.
test "whatever a ruling is revised to, no button decides on it at the first press" {
  set_time_limit(5m)
  play(() => {
    campus = Campus()
    campus.enact([campus.a], campus.math_1)
    campus.enact([campus.b], campus.math_3)

    // These are outranked by the first ruling, by the second, and by neither.
    choices: List<OutsideIds> = [[campus.a, campus.c], [campus.b, campus.c], [campus.c]]
    read = campus.ruling(campus.propose(choices[each(0..3)], campus.math_2))
    tab = campus.registrar.open_tab("/rulings/{read.id}")
    revised = Proposal { ..read.proposal, outside_ids: choices[each(0..3)] }
    campus.revise(read.id, revised)
    wait(3s)

    labels = tab.texts(css("main header button"))
    tab.click(labels[each(0..labels.size)])
    if tab.is_visible("Your reason") {
      tab.type("Your reason", "No")
      tab.click(css("dialog button.primary"))
    }

    expect campus.ruling(read.id).status is :waiting
    expect tab.has_text(css("body"), "has changed since")
  })
}

// ## The order

test "the registrar mends an outranked pair, and a visitor's open result follows" {
  play(() => {
    campus = Campus()
    campus.enact([campus.c], campus.math_3)
    campus.enact([campus.a], campus.math_1)
    campus.enact([campus.a, campus.b], campus.math_2)
    visitor = ticking([campus.a, campus.b])
    expect received(visitor) == ["MATH 1"]

    tab = campus.registrar.open_tab("/priority")
    tab.click("Only the outranked (1)")
    expect tab.texts(css(".formula")) == ["HC A + HC B → MATH 2"]
    tab.click("Put 3 above 2")
    tab.click("Only the outranked (0)")
    expect tab.texts(css(".formula")) == ["HC C → MATH 3", "HC A + HC B → MATH 2", "HC A → MATH 1"]
    expect tab.texts(css(".rank")) == ["1", "2", "3"]
    expect becomes_true(5s, () => received(visitor) == ["MATH 2"])
    expect campus.mia.open_tab("/priority").is_visible("Only the registrar can do that.")
  })
}

test "a ruling that's moved down a narrowed list passes no more rulings than it has to" {
  play(() => {
    campus = Campus()
    (first, second) =
      (campus.enact([campus.a], campus.math_3), campus.enact([campus.b], campus.math_3))
    hidden = campus.enact([campus.c], campus.math_1)
    tab = campus.registrar.open_tab("/priority")
    tab.type("Find a ruling", "statistics")
    tab.press_in(css(".order > li:first-child > button"), "enter")
    tab.press("arrowdown")
    tab.press("enter")
    expect book_ids() == [second, first, hidden]
  })
}

test "a ruling that's dropped in the middle of a narrowed list stays above a hidden rival" {
  play(() => {
    campus = Campus()
    (first, second) =
      (campus.enact([campus.a], campus.math_3), campus.enact([campus.b], campus.math_3))
    hidden_rival = campus.enact([campus.a], campus.math_1)
    third = campus.enact([campus.c], campus.math_3)
    tab = campus.registrar.open_tab("/priority")
    tab.type("Find a ruling", "statistics")
    tab.press_in(css(".order > li:first-child > button"), "enter")
    tab.press("arrowdown")
    tab.press("enter")
    expect book_ids() == [second, first, hidden_rival, third]
  })
}

test "a move shows at once, and goes back if it can't be saved" {
  play(() => {
    campus = Campus()
    campus.enact([campus.a], campus.math_1)
    campus.enact([campus.b], campus.math_2)
    tab = campus.registrar.open_tab("/priority")
    tab.set_network(:offline)
    (row, command) = each(("HC B → MATH 2", "Put first"), ("HC A → MATH 1", "Put last"))
    tab.click("More for {row}")
    tab.click(command)
    expect tab.texts(css(".formula")) == ["HC B → MATH 2", "HC A → MATH 1"]
    wait(1m)
    expect tab.texts(css(".formula")) == ["HC A → MATH 1", "HC B → MATH 2"]
    expect tab.has_text(css("body"), "The server can't be reached")
  })
}

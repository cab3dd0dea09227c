// Ending an approved ruling at a last year.
import calls { Seen }
import tasks
import test_tabs { css, open_tab }
import server/scenarios { wait }
import ../share/conditions { Conditions }
import ./decisions
import ./fixtures/accounts { joined }
import ./fixtures/campus { Campus, book_ids, c_from_2018_to_2023 }
import ./fixtures/tabs { assumed, give, has_none, link_to, received, ticking, totals, why_unused }
import ./main { play }

with scenarios, test_tabs

test "a ruling is ended, and another takes over its courses from the next year" {
  set_time_limit(2m)
  play(() => {
    campus = Campus()
    first = campus.enact([campus.a], campus.math_3)
    successor = Conditions { minimum: :b, first_year: 2024 }
    refusal = "That ruling is already in the book for some of those years."
    expect campus.propose([campus.a], campus.math_3, successor) fails e and e.message == refusal

    tab = campus.registrar.open_tab("/rulings/{first}")
    tab.click("End")
    tab.type("Last year", "2023")
    tab.type("Your reason", "The syllabus has changed.")
    tab.click("End it")
    tab.visit("/rulings/{first}")
    expect tab.is_visible("Approved") and tab.has_text(css("hgroup"), "Ruling 1 in the book")
    expect tab.texts(css(".history li:last-child :is(b, p)"))
      == ["Ended by Registrar", "Last year: 2023", "The syllabus has changed."]

    visitor = open_tab("/book", browser: "visitor")
    expect visitor.texts(css(".conditions")) == ["until 2023"]
    expect not visitor.screen().contains("syllabus")

    overlapping = Conditions { ..successor, first_year: 2023 }
    expect campus.propose([campus.a], campus.math_3, overlapping) fails e and e.message == refusal
    second = campus.propose([campus.a], campus.math_3, successor)
    tab.visit("/rulings/{second}")
    expect has_none(tab, ".alert")
    tab.click("Approve")
    expect book_ids() == [first, second]

    visitor.visit(link_to([campus.a]))
    for (grade, year, number) in [("C", "2023", 1), ("B", "2024", 2), ("", "", 1)] {
      give(visitor, "HC A", grade, year)
      expect received(visitor) == ["MATH 3"]
      expect visitor.texts(css("#awards li > small")) == ["Ruling {number} · Mathematics"]
    }

    expect assumed(visitor) == ["Assumes HC A: until 2023."]
    expect visitor.texts(css("#passed-over .conditions")) == ["B or better, from 2024"]
    give(visitor, "HC A", "C", "2024")
    expect received(visitor).is_empty()
    expect why_unused(visitor)
      == ["Ruling 1 requires: until 2023. Ruling 2 requires: B or better, from 2024."]
  })
}

test "a ruling with a lab takes over from one that was ended" {
  play(() => {
    campus = Campus()
    lab = campus.add_lab()
    first = campus.enact([campus.a], campus.math_1)
    campus.end(first, 2023)
    campus.enact([campus.a], campus.math_1, Conditions { first_year: 2024 }, lab_id: lab)
    tab = ticking([campus.a])
    give(tab, "HC A", "", "2023")
    expect totals(tab) == ["3", "1", "1 of 1"]
    give(tab, "HC A", "", "2024")
    expect totals(tab) == ["4", "2", "1 of 1"]
  })
}

test "a ruling ends from its first year to before its last, for a reason, and keeps its place" {
  play(() => {
    campus = Campus()
    id = campus.enact([campus.a], campus.math_1, c_from_2018_to_2023)
    lower = campus.enact([campus.b], campus.math_2)
    before = campus.ruling(id)
    tab = campus.registrar.open_tab("/rulings/{id}")
    tab.click("End")
    for (year, reason, refusal) in [
      ("2017", "Changed", "It can't end before its first year, 2018."),
      ("2023", "Changed", "It already ends with 2023, so give an earlier year."),
      ("2025", "Changed", "It already ends with 2023, so give an earlier year."),
      ("1949", "Changed", "Enter a year from 1950 to 2100."),
      ("2018", " ", "Give a reason, in up to 1,000 characters."),
    ] {
      tab.type("Last year", year)
      tab.type("Your reason", reason)
      tab.click("End it")
      expect tab.is_visible(refusal) and campus.ruling(id) == before
    }

    campus.end(id, 2018)
    expect campus.ruling(id).proposal.conditions
      == Conditions { ..c_from_2018_to_2023, last_year: 2018 }
    expect book_ids() == [id, lower]
  })
}

test "only a registrar ends a ruling, and only an approved one" {
  play(() => {
    campus = Campus()
    id = campus.enact([campus.a], campus.math_1)
    ending = Server.decisions.end(Seen.of(campus.ruling(id)), 2023, "Changed")
    expect each(campus.mia, joined("val")).send(ending) fails e and e.kind is :forbidden
    expect not campus.mia.open_tab("/rulings/{id}").is_visible("End")

    campus.retire(id)
    expect campus.end(id, 2023) fails e and e.message == "This ruling has been retired."
    expect campus.end(campus.propose([campus.a], campus.math_1), 2023) fails e
      and e.message == "This ruling is still waiting for the registrar."
  })
}

test "a ruling isn't ended from a screen that another ending has outdated" {
  play(() => {
    campus = Campus()
    id = campus.enact([campus.a], campus.math_1)
    tab = campus.registrar.open_tab("/rulings/{id}")
    tab.click("End")
    tab.type("Last year", "2020")
    tab.type("Your reason", "Changed")
    campus.end(id, 2025)
    wait(each(0s, 3s))
    tab.click("End it")
    expect tab.has_text(css("body"), "has changed since")
    expect campus.ruling(id).proposal.conditions.last_year == 2025
  })
}

test "if two endings and a retirement cross, just one of them is made" {
  play(() => {
    campus = Campus()
    id = campus.enact([campus.a], campus.math_1)
    seen = Seen.of(campus.ruling(id))
    crossing = [
      Server.decisions.end(seen, 2020, "One"),
      Server.decisions.end(seen, 2023, "Other"),
      Server.decisions.retire(seen, "Outdated"),
    ]
    simulate(only: [], () => {
      are_made = tasks.map_index(3, i => campus.registrar.post_call(crossing[i]).status() == 200)
      expect are_made.count(it => it) == 1 and campus.ruling(id).revision == 3
      last_year = campus.ruling(id).proposal.conditions.last_year
      expect are_made == [last_year == 2020, last_year == 2023, book_ids().is_empty()]
    })
  })
}

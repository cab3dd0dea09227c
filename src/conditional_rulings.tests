// How a ruling's minimum grade and years are proposed, approved and shown.
import calls { Seen }
import test_tabs { css }
import server/scenarios { wait }
import ../share/conditions { Conditions }
import ../share/entries { Proposal }
import ./decisions
import ./fixtures/campus { Campus, book_ids, c_from_2018_to_2023 }
import ./fixtures/tabs { download_book, link_to }
import ./main { play }
import ./rulings

with scenarios, test_tabs

test "an adviser proposes conditions, is told of a mistake, and later revises them" {
  play(() => {
    campus = Campus()
    tab = campus.mia.open_tab("/propose")
    tab.type("Outside courses", "Limits")
    tab.click("HC A Limits (Harbor College)")
    tab.type("Home course", "MATH 1 Precalculus")
    expect tab.texts(css(".condition-fields option")).join(" ")
      == "None A+ A A− B+ B B− C+ C C− D+ D D−"

    tab.type("Minimum grade", "C")
    tab.type("Last year", "2023")
    for (first_year, refusal) in [
      ("1949", "Enter a year from 1950 to 2100."),
      ("2024", "The first year can't be after the last."),
    ] {
      tab.type("First year", first_year)
      tab.click("Send to the registrar")
      expect tab.is_visible(refusal)
    }

    tab.type("First year", "2018")
    expect tab.texts(css(".preview .conditions")) == ["C or better, 2018 to 2023"]
    tab.click("Send to the registrar")
    expect campus.mia.send(Server.rulings.list()).map(it => it.ruling.proposal.conditions)
      == [c_from_2018_to_2023]

    tab.click("Revise")
    expect tab.value("First year") == "2018"
    tab.type("Minimum grade", "None")
    tab.type("Last year", "")
    tab.click("Send to the registrar")
    expect tab.texts(css(".conditions")) == ["from 2018"]
  })
}

test "the server refuses years out of order or range, and a minimum of P or F" {
  play(() => {
    campus = Campus()
    for (conditions, status) in [
      (`{"first_year":2024,"last_year":2023}`, 400),
      (`{"first_year":1949}`, 400),
      (`{"last_year":2101}`, 400),
      (`{"minimum":"p"}`, 400),
      (`{"minimum":"f"}`, 400),
      (`{"minimum":"d_minus","first_year":1950,"last_year":2100}`, 200),
    ] {
      courses = "\"outside_ids\":[{campus.a}],\"home_id\":{campus.math_1}"
      body = "\{\"proposal\":\{{courses},\"conditions\":{conditions}}}"
      mia = campus.mia.with_header("idempotency-key", "call-{conditions.size}-{status}")
      expect mia.post("/_calls/proposals/propose", body).status() == status
    }
  })
}

test "a ruling isn't approved from a screen that showed another minimum" {
  play(() => {
    campus = Campus()
    read = campus.ruling(campus.propose([campus.a], campus.math_1, c_from_2018_to_2023))
    tab = campus.registrar.open_tab("/rulings/{read.id}")
    easier = Proposal {
      ..read.proposal,
      conditions: Conditions { ..c_from_2018_to_2023, minimum: :d },
    }

    campus.revise(read.id, easier)
    expect campus.registrar.send(Server.decisions.approve(Seen.of(read), none)) fails e
      and e.message.contains("changed since you saw it")

    wait(3s)
    tab.click("Approve")
    expect tab.has_text(css("body"), "has changed since") and book_ids().is_empty()
    expect tab.texts(css(".conditions")) == ["D or better, 2018 to 2023"]
  })
}

test "the conditions are shown wherever the ruling is" {
  set_time_limit(2m)
  play(() => {
    (conditions, shown) = each(
      (c_from_2018_to_2023, "C or better, 2018 to 2023"),
      (Conditions { minimum: :b_minus }, "B− or better"),
      (Conditions { first_year: 2020 }, "from 2020"),
      (Conditions { last_year: 2030 }, "until 2030"),
    )
    campus = Campus()
    rival = campus.enact([campus.b], campus.math_1)
    id = campus.enact([campus.a], campus.math_1, conditions)
    tab = campus.registrar.open_tab("/book")
    rows = download_book(tab)
    expect rows[0].ends_with(",credits,conditions") and rows[2].ends_with(",3,{shown}")

    for address in [
      "/book",
      "/priority",
      "/rulings?status=approved",
      "/rulings/{id}",
      "/rulings/{rival}",
      link_to([campus.a]),
      link_to([campus.a, campus.b]),
    ] {
      tab.visit(address)
      expect tab.texts(css(".conditions")) == [shown]
    }
  })
}

// Every screen that shows a ruling shows the whole of it.
import test_tabs { css }
import server/scenarios
import ../share/conditions { Conditions }
import ../share/entries { OutsideIds }
import ./fixtures/campus { Campus, add_course, c_from_2018_to_2023 }
import ./fixtures/tabs { download_book, forecasts, link_to, ticking }
import ./main { play }

with scenarios, test_tabs

// ## Conditions

test "the conditions are shown wherever the ruling is" {
  set_time_limit(2m)
  play(() => {
    (conditions, shown) = each(
      (c_from_2018_to_2023, "C or better, 2018 to 2023"),
      (Conditions { minimum: :b_minus }, "B− or better"),
      (Conditions { first_year: 2020 }, "from 2020"),
      (Conditions { last_year: 2030 }, "until 2030"),
    )
    campus = Campus()
    rival = campus.enact([campus.b], campus.math_1)
    id = campus.enact([campus.a], campus.math_1, conditions)
    tab = campus.registrar.open_tab("/book")
    rows = download_book(tab)
    expect rows[0].ends_with(",credits,conditions") and rows[2].ends_with(",3,{shown}")

    for address in [
      "/book",
      "/priority",
      "/rulings?status=approved",
      "/rulings/{id}",
      "/rulings/{rival}",
      link_to([campus.a]),
      link_to([campus.a, campus.b]),
    ] {
      tab.visit(address)
      expect tab.texts(css(".conditions")) == [shown]
    }
  })
}

// ## Labs

const formula = "HC A → MATH 1 + MATH 1L"

test "a result shows the lab of a ruling that's passed over, or that she hasn't begun" {
  play(() => {
    campus = Campus()
    lab = campus.add_lab()
    campus.enact([campus.a, campus.b], campus.math_2)
    campus.enact([campus.a], campus.math_1, lab_id: lab)
    tab = ticking([campus.b])
    tab.click("Rulings for a single course that you haven't taken (1)")
    expect tab.texts(css("details .formula")) == [formula]
    tab.click("HC A Limits")
    expect tab.texts(css("#passed-over .formula")) == [formula]
  })
}

test "the lab is shown on a phone too" {
  set_time_limit(2m)
  play(() => {
    campus = Campus()
    lab = campus.add_lab()
    id = campus.enact([campus.a], campus.math_1, lab_id: lab)
    tab = campus.registrar.open_tab("/")
    tab.resize(390, 800)
    for (address, shown) in [
      (link_to([campus.a]), "MATH 1L"),
      ("/book", "MATH 1 + MATH 1L"),
      ("/priority", formula),
      ("/rulings?status=approved", formula),
      ("/rulings/{id}", "MATH 1L"),
    ] {
      tab.visit(address)
      expect tab.is_visible(shown)
    }
  })
}

// ## Colleges
// Two colleges can use one code, so a screen has to say whose course it means.

table Listed | code: Str | college: Str {
  harbor_a   | "HC A"    | "Harbor College"
  valley_a   | "HC A"    | "Valley College"
  harbor_c   | "HC C"    | "Harbor College"
  valley_c   | "HC C"    | "Valley College"
}

test "whichever colleges a ruling draws on, every screen says whose each course is" (
  first: Listed,
  others: List<Listed>,
  is_blocked: Bool,
) {
  set_time_limit(5m)
  play(() => {
    campus = Campus()
    valley = campus.add_valley()
    listed_ids = [
      campus.a,
      add_course(campus.mia, valley, "HC A", "Sampling", 3),
      campus.c,
      add_course(campus.mia, valley, "HC C", "Surveys", 3),
    ]
    named = Set.of([first] + others).keys()
    outside_ids = OutsideIds.of(named.map(it => listed_ids[Int(it)])) else panic("there are four")
    rival = campus.enact([campus.b], campus.math_3)
    if is_blocked { campus.enact([outside_ids[0]], campus.math_1) }
    id = campus.enact(outside_ids, campus.math_3)

    is_mixed = named.any(it => it.college != first.college)
    taken =
      named.map(it => if is_mixed { "{it.code} ({it.college})" } else { "{it.code}" }).join(" + ")
    line: Text = "{taken} → MATH 3"
    tab = campus.registrar.open_tab("/book")
    expect tab.texts(css("tbody tr:last-child .code")) == [taken, "MATH 3"]
    expect download_book(tab).last()?.contains(",{taken},") == true
    for (address, selector) in [
      ("/priority", ".formula"),
      ("/rulings?status=approved", "tbody a"),
      ("/rulings/{id}", "h1"),
      ("/rulings/{rival}", "#rivals .formula"),
      (link_to([campus.b] + outside_ids), "#passed-over .formula"),
    ] {
      tab.visit(address)
      expect tab.texts(css(selector)).has(line)
    }

    if named.size == 1 { return }
    missing = named[named.size - 1]
    tab.visit(link_to(outside_ids[..outside_ids.size - 1]))
    expect forecasts(tab)[0]
      == if is_blocked {
        "Even with {missing.code} at {missing.college}, a higher ruling would spend one of these courses first."
      } else {
        "Take {missing.code} at {missing.college} to receive MATH 3."
      }
  })
}

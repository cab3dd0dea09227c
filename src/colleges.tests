// Two colleges can use one code, so a screen has to say whose course it means.
import test_tabs { css }
import server/scenarios
import ../share/entries { OutsideIds }
import ./fixtures/campus { Campus, add_course }
import ./fixtures/tabs { download_book, forecasts, link_to }
import ./main { play }

with scenarios, test_tabs

table Listed | code: Str | college: Str {
  harbor_a   | "HC A"    | "Harbor College"
  valley_a   | "HC A"    | "Valley College"
  harbor_c   | "HC C"    | "Harbor College"
  valley_c   | "HC C"    | "Valley College"
}

test "whichever colleges a ruling draws on, every screen says whose each course is" (
  first: Listed,
  others: List<Listed>,
  is_blocked: Bool,
) {
  set_time_limit(5m)
  play(() => {
    campus = Campus()
    valley = campus.add_valley()
    listed_ids = [
      campus.a,
      add_course(campus.mia, valley, "HC A", "Sampling", 3),
      campus.c,
      add_course(campus.mia, valley, "HC C", "Surveys", 3),
    ]
    named = Set.of([first] + others).keys()
    outside_ids = OutsideIds.of(named.map(it => listed_ids[Int(it)])) else panic("there are four")
    rival = campus.enact([campus.b], campus.math_3)
    if is_blocked { campus.enact([outside_ids[0]], campus.math_1) }
    id = campus.enact(outside_ids, campus.math_3)

    is_mixed = named.any(it => it.college != first.college)
    taken =
      named.map(it => if is_mixed { "{it.code} ({it.college})" } else { "{it.code}" }).join(" + ")
    line: Text = "{taken} → MATH 3"
    tab = campus.registrar.open_tab("/book")
    expect tab.texts(css("tbody tr:last-child .code")) == [taken, "MATH 3"]
    expect download_book(tab).last()?.contains(",{taken},") == true
    for (address, selector) in [
      ("/priority", ".formula"),
      ("/rulings?status=approved", "tbody a"),
      ("/rulings/{id}", "h1"),
      ("/rulings/{rival}", "#rivals .formula"),
      (link_to([campus.b] + outside_ids), "#passed-over .formula"),
    ] {
      tab.visit(address)
      expect tab.texts(css(selector)).has(line)
    }

    if named.size == 1 { return }
    missing = named[named.size - 1]
    tab.visit(link_to(outside_ids[..outside_ids.size - 1]))
    expect forecasts(tab)[0]
      == if is_blocked {
        "Even with {missing.code} at {missing.college}, a higher ruling would spend one of these courses first."
      } else {
        "Take {missing.code} at {missing.college} to receive MATH 3."
      }
  })
}

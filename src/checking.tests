// Scenes on the first screen. Each figure and list is compared with one worked out by hand.
import test_tabs { BrowserTab, css, open_tab }
import server/scenarios { becomes_true }
import ./fixtures/accounts { signed_in }
import ./fixtures/campus { Campus, add_course }
import ./fixtures/tabs {
  forecasts, link_to, received, ticking, totals, why_passed_over, why_unused,
}
import ./main { play }

with scenarios, test_tabs

test "a new server says that its book is empty" {
  play(() => {
    expect open_tab("/").has_text(css("main"), "The book has no outside courses yet.")
    expect signed_in("registrar").open_tab("/").is_visible("Fill the catalog.")
  })
}

test "the bar's link leads back to the first screen" {
  play(() => {
    tab = open_tab("/book")
    tab.click("Check")
    expect tab.address() == "/"
  })
}

test "a visitor ticks half of a pair, is told what's missing, and then completes it" {
  play(() => {
    campus = Campus()
    campus.enact([campus.a, campus.b], campus.math_2)
    campus.enact([campus.c], campus.math_3)
    _ = add_course(campus.mia, campus.harbor, "HC D", "Pottery", 2)
    tab = open_tab("/")
    tab.click("HC D Pottery")
    tab.click("HC A Limits")
    expect totals(tab) == ["0", "0", "0 of 2"]
    expect tab.texts(css("#unused .code")) == ["HC A", "HC D"]
    expect why_unused(tab)
      == ["It counts only together with other courses.", "No approved ruling covers it."]
    expect forecasts(tab) == ["Take HC B at Harbor College to receive MATH 2.", "+5 credits"]
    expect tab.texts(css(".missing .code")) == ["HC B"]
    tab.click("Rulings for a single course that you haven't taken (1)")
    expect tab.texts(css("details .formula")) == ["HC C → MATH 3"]

    tab.click("HC C Chance")
    tab.click("HC B Derivatives")
    expect totals(tab) == ["9", "2", "3 of 4"]
    expect tab.texts(css("#awards .code")) == ["HC A", "HC B", "MATH 2", "HC C", "MATH 3"]
    expect tab.texts(css("#awards li > small"))
      == ["Ruling 1 · Mathematics", "Ruling 2 · Mathematics"]
    expect tab.texts(css("#awards .home small")) == ["5 credits", "4 credits"]
    expect tab.texts(css("#unused .code")) == ["HC D"] and not tab.is_visible("One course away")

    tab.click("HC A Limits")
    expect totals(tab) == ["4", "1", "1 of 3"]
  })
}

test "the result says why each ruling was passed over" {
  play(() => {
    campus = Campus()
    campus.enact([campus.c], campus.math_3)
    campus.enact([campus.a], campus.math_1)
    campus.enact([campus.a, campus.b], campus.math_2)
    campus.enact([campus.b], campus.math_1)
    tab = ticking([campus.a, campus.b, campus.c])
    expect totals(tab) == ["7", "2", "2 of 3"]
    expect tab.texts(css("#passed-over .formula")) == ["HC A + HC B → MATH 2", "HC B → MATH 1"]
    expect why_passed_over(tab)
      == ["Ruling 2 already spends HC A.", "Ruling 2 already gives you MATH 1."]
    expect why_unused(tab) == ["Its ruling was passed over for a higher one."]
  })
}

test "a near miss promises only what taking the course would really bring" {
  play(() => {
    campus = Campus()
    campus.enact([campus.a, campus.b], campus.math_1)
    campus.enact([campus.a], campus.math_2)
    campus.enact([campus.a, campus.c], campus.math_3)
    expect forecasts(ticking([campus.a])) == [
      "Take HC B at Harbor College to receive MATH 1. You would no longer receive MATH 2.",
      "−2 credits",
      "Even with HC C at Harbor College, a higher ruling would spend one of these courses first.",
      "Same total",
    ]
  })
}

test "a one-course near miss isn't promised, since a higher ruling may spend its course" {
  play(() => {
    campus = Campus()
    campus.enact([campus.b], campus.math_1)
    campus.enact([campus.b], campus.math_2)
    tab = ticking([campus.a])
    tab.click("Rulings for a single course that you haven't taken (2)")
    expect tab.texts(css("details .formula")) == ["HC B → MATH 1", "HC B → MATH 2"]
    expect tab.has_text(css("details"), "A higher ruling may spend the course first.")
    tab.click("HC B Derivatives")
    expect received(tab) == ["MATH 1"]
  })
}

test "the near miss that would bring the most credit comes first" {
  play(() => {
    campus = Campus()
    campus.enact([campus.a, campus.b], campus.math_1)
    campus.enact([campus.a, campus.c], campus.math_2)
    expect ticking([campus.a]).texts(css(".outlook .badge")) == ["+5 credits", "+3 credits"]
  })
}

test "ticks last through a search and a reload, and go with a copied link" {
  play(() => {
    campus = Campus()
    campus.enact([campus.a], campus.math_1)
    tab = open_tab("/")
    tab.click("HC A Limits")
    tab.type("Find a course", "harbor deriv")
    expect tab.texts(css(".choices label")) == ["HC B Derivatives"]
    tab.click("HC B Derivatives")
    tab.reload()
    tab.click("Ticked (2)")
    expect tab.texts(css(".choices label")) == ["HC A Limits", "HC B Derivatives"]

    tab.click("Copy link")
    link = tab.copied() else ""
    expect link.starts_with("http") and link.ends_with(link_to([campus.a, campus.b]))
    tab.click("Untick all")
    expect tab.is_visible("Your result will appear here") and not tab.is_checked("HC A Limits")
  })
}

test "a course is found by its code, however the transcript spaces or hyphenates it" {
  play(() => {
    campus = Campus()
    _ = add_course(campus.mia, campus.harbor, each("MAT 140", "MAT-140", "MAT140"), "Series", 3)
    tab = open_tab("/")
    for typed in ["mat 140", "mat-140", "mat140"] {
      tab.type("Find a course", typed)
      expect tab.texts(css(".choices label span")) == ["Series"]
    }
  })
}

test "an open result follows the registrar's decisions" {
  play(() => {
    campus = Campus()
    id = campus.propose([campus.a], campus.math_1)
    tab = ticking([campus.a])
    expect totals(tab) == ["0", "0", "0 of 1"]
    campus.approve(id)
    expect becomes_true(5s, () => totals(tab) == ["3", "1", "1 of 1"])
    campus.retire(id)
    expect becomes_true(5s, () => totals(tab) == ["0", "0", "0 of 1"])
  })
}

test "a long catalog is drawn in batches, and ticking stops at a hundred courses" {
  play(() => {
    campus = Campus()
    tab = ticking(campus.add_extras(210)[..99])
    expect tab.count(css(".choices label")) == 200
    tab.click("Show more")
    tab.click("Z 210 Extra")
    expect totals(tab) == ["0", "0", "0 of 100"]
    expect tab.is_disabled("HC A Limits") and tab.is_enabled("Z 210 Extra")
  })
}

test "a course past an address's limit doesn't show as ticked, since it isn't counted" {
  play(() => {
    campus = Campus()
    campus.enact([campus.a], campus.math_1)
    tab = ticking(List.filled(100, campus.b) + [campus.a])
    expect totals(tab) == ["0", "0", "0 of 1"] and not tab.is_checked("HC A Limits")
  })
}

test "whatever is in the address, the ticked courses are just those that are spent or unused" {
  set_time_limit(5m)
  play(() => {
    campus = Campus()
    campus.enact([campus.a], campus.math_1)
    filler = [campus.b, campus.math_1, 999][each(0..3)]
    ids = List.filled(each(0, 98, 99, 100), filler) + [campus.a, campus.c]
    tab = ticking(ids)
    expect ticked_codes(tab) == counted_codes(tab)
    tab.click("HC B Derivatives")
    expect ticked_codes(tab) == counted_codes(tab)
  })
}

fn ticked_codes(tab: BrowserTab) -> List<Text> { tab.texts(css(".choices input:checked + .code")) }

fn counted_codes(tab: BrowserTab) -> List<Text> {
  tab.texts(css("#awards .outside .code, #unused .code")).sorted()
}

// The first screen's ticks, grades and years, and the address that keeps them.
import test_tabs { BrowserTab, css, open_tab }
import server/scenarios
import ../share/conditions { Conditions }
import ./fixtures/accounts { signed_in }
import ./fixtures/campus { Campus, c_from_2018_to_2023 }
import ./fixtures/tabs { give, given, link_to, received, ticking, totals }
import ./main { play }

with scenarios, test_tabs

test "a new server says that its book is empty" {
  play(() => {
    expect open_tab("/").has_text(css("main"), "The book has no outside courses yet.")
    expect signed_in("registrar").open_tab("/").is_visible("Fill the catalog.")
  })
}

test "the bar's link leads back to the first screen" {
  play(() => {
    tab = open_tab("/book")
    tab.click("Check")
    expect tab.address() == "/"
  })
}

// ## Ticks

test "ticks last through a search and a reload, and go with a copied link" {
  play(() => {
    campus = Campus()
    campus.enact([campus.a], campus.math_1)
    tab = open_tab("/")
    tab.click("HC A Limits")
    tab.type("Find a course", "harbor deriv")
    expect tab.texts(css(".choices label")) == ["HC B Derivatives"]
    tab.click("HC B Derivatives")
    tab.reload()
    tab.click("Ticked (2)")
    expect tab.texts(css(".choices label")) == ["HC A Limits", "HC B Derivatives"]

    tab.click("Copy link")
    link = tab.copied() else ""
    expect link.starts_with("http") and link.ends_with(link_to([campus.a, campus.b]))
    tab.click("Untick all")
    expect tab.is_visible("Your result will appear here") and not tab.is_checked("HC A Limits")
  })
}

test "a long catalog is drawn in batches, and ticking stops at a hundred courses" {
  play(() => {
    campus = Campus()
    tab = ticking(campus.add_extras(210)[..99])
    expect tab.count(css(".choices label")) == 200
    tab.click("Show more")
    tab.click("Z 210 Extra")
    expect totals(tab) == ["0", "0", "0 of 100"]
    expect tab.is_disabled("HC A Limits") and tab.is_enabled("Z 210 Extra")
  })
}

test "a course past an address's limit doesn't show as ticked, since it isn't counted" {
  play(() => {
    campus = Campus()
    campus.enact([campus.a], campus.math_1)
    tab = ticking(List.filled(100, campus.b) + [campus.a])
    expect totals(tab) == ["0", "0", "0 of 1"] and not tab.is_checked("HC A Limits")
  })
}

test "whatever is in the address, the ticked courses are just those that are spent or unused" {
  set_time_limit(5m)
  play(() => {
    campus = Campus()
    campus.enact([campus.a], campus.math_1)
    filler = [campus.b, campus.math_1, 999][each(0..3)]
    ids = List.filled(each(0, 98, 99, 100), filler) + [campus.a, campus.c]
    tab = ticking(ids)
    expect ticked_codes(tab) == counted_codes(tab)
    tab.click("HC B Derivatives")
    expect ticked_codes(tab) == counted_codes(tab)
  })
}

fn ticked_codes(tab: BrowserTab) -> List<Text> { tab.texts(css(".choices input:checked + .code")) }

fn counted_codes(tab: BrowserTab) -> List<Text> {
  tab.texts(css("#awards .outside .code, #unused .code")).sorted()
}

// ## Grades and years

test "a grade and a year last through a reload, follow the address, and go with their tick" {
  play(() => {
    id = Campus().a
    tab = ticking([id])
    give(tab, "HC A", "C+", "2020")
    expect tab.address() == "/?taken={id}&grade={id}.c_plus&year={id}.2020"
    tab.reload()
    expect given(tab, "HC A") == ["c_plus", "2020"]

    tab.type("Year of HC A at Harbor College", "202")
    expect given(tab, "HC A") == ["c_plus", "202"]
      and tab.address() == "/?taken={id}&grade={id}.c_plus"
    tab.visit("/?taken={id}&year={id}.1999")
    expect given(tab, "HC A") == ["", "1999"]

    tab.click(each("HC A Limits", "Untick all"))
    expect tab.address() == "/"
    tab.click("HC A Limits")
    expect given(tab, "HC A") == ["", ""]
  })
}

test "a year is typed a key at a time on a phone, and comes back with Back" {
  play(() => {
    campus = Campus()
    campus.enact([campus.a], campus.math_3, c_from_2018_to_2023)
    tab = ticking([campus.a])
    tab.resize(390, 800)
    tab.click("Year of HC A at Harbor College")
    for digit in ["2", "0", "2", "4"] { tab.press(digit) }
    expect received(tab).is_empty()
    tab.click(each("Check", "The book"))
    tab.back()
    expect given(tab, "HC A") == ["", "2024"] and received(tab).is_empty()
  })
}

test "a hundred courses' grades and years fit in an address" {
  set_time_limit(2m)
  play(() => {
    campus = Campus()
    ids = campus.add_extras(100)
    campus.enact([ids[99]], campus.math_1, Conditions { minimum: :c })
    tab = open_tab("/?{ids.map(id => "taken={id}&grade={id}.c_minus&year={id}.2020").join("&")}")
    expect totals(tab) == ["0", "0", "0 of 100"]
    tab.type("Grade in Z 100 at Harbor College", "C")
    expect totals(tab) == ["3", "1", "1 of 100"]
  })
}

test "a value in the address that isn't valid counts as blank" {
  play(() => {
    campus = Campus()
    id = campus.a
    campus.enact([id], campus.math_3, c_from_2018_to_2023)
    tab = open_tab("/")
    for wrong in [
      "{id}.e",
      "{id}.1949",
      "{id}.2101",
      "{id}.2010x",
      "{id}.",
      "{id}",
      "",
      "1{id}.f",
      "%FF",
    ] {
      tab.visit("/?taken={id}&grade={wrong}&year={wrong}")
      expect given(tab, "HC A") == ["", ""] and received(tab) == ["MATH 3"]
    }

    tab.visit("/?taken={id}&grade={id}.d&year={id}.99999999999999999999")
    expect given(tab, "HC A") == ["d", ""] and received(tab).is_empty()
  })
}

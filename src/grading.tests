// Scenes in which a visitor gives grades and years, with the words that she then reads.
import test_tabs { css, open_tab }
import server/scenarios
import ../share/conditions { Conditions }
import ./fixtures/campus { Campus, add_course, c_from_2018_to_2023 }
import ./fixtures/tabs {
  assumed, forecasts, give, given, has_none, received, ticking, totals, why_unused,
}
import ./main { play }

with scenarios, test_tabs

test "a ruling accepts only its grades and years" {
  play(() => {
    campus = Campus()
    campus.enact([campus.a], campus.math_3, c_from_2018_to_2023)
    tab = open_tab("/")
    tab.click("HC A Limits")
    for (grade, year) in [("C", "2018"), ("A", "2023")] {
      give(tab, "HC A", grade, year)
      expect received(tab) == ["MATH 3"] and assumed(tab).is_empty()
    }

    for (grade, year, conditions) in [
      ("", "", "C or better, 2018 to 2023"),
      ("B", "", "2018 to 2023"),
      ("", "2020", "C or better"),
    ] {
      give(tab, "HC A", grade, year)
      expect received(tab) == ["MATH 3"] and assumed(tab) == ["Assumes HC A: {conditions}."]
    }

    for (grade, year) in [("C−", "2020"), ("P", "2020"), ("A", "2017"), ("A", "2024")] {
      give(tab, "HC A", grade, year)
      expect received(tab).is_empty() and has_none(tab, "#near-misses, #passed-over")
      expect why_unused(tab) == ["Ruling 1 requires: C or better, 2018 to 2023."]
    }
  })
}

test "with no conditions, every grade but F earns credit" {
  play(() => {
    campus = Campus()
    campus.enact([campus.a], campus.math_1)
    tab = ticking([campus.a])
    for grade in ["D−", "P", ""] {
      give(tab, "HC A", grade, "")
      expect received(tab) == ["MATH 1"] and assumed(tab).is_empty()
    }

    give(tab, "HC A", "F", "")
    expect received(tab).is_empty() and why_unused(tab) == ["A failed course earns no credit."]
    expect forecasts(tab) == ["Retake HC A at Harbor College to receive MATH 1.", "+3 credits"]
  })
}

test "a better grade earns a better course, and only the wrong order has a warning" {
  play(() => {
    campus = Campus()
    campus.enact([campus.a], campus.math_3, Conditions { minimum: :b })
    campus.enact([campus.a], campus.math_1)
    tab = ticking([campus.a])
    give(tab, "HC A", "B", "")
    expect received(tab) == ["MATH 3"]
    expect tab.texts(css("#passed-over .formula")) == ["HC A → MATH 1"]
    give(tab, "HC A", "B−", "")
    expect received(tab) == ["MATH 1"] and has_none(tab, "#passed-over")
    expect forecasts(tab) == [
      "Retake HC A at Harbor College (B or better) to receive MATH 3. You would no longer receive MATH 1.",
      "+1 credit",
    ]

    order = campus.registrar.open_tab("/priority")
    expect has_none(order, ".outranked")
    order.click("More for HC A → MATH 3 (B or better)")
    order.click("Put last")
    expect order.texts(css(".outranked button")) == ["Put 2 above 1"]
  })
}

test "each course of a pair has to meet the conditions" {
  play(() => {
    campus = Campus()
    conditions = Conditions { minimum: :c, first_year: 2020 }
    campus.enact([campus.a, campus.b], campus.math_2, conditions)
    tab = ticking([campus.a, campus.b])
    give(tab, "HC A", "A", "2021")
    give(tab, "HC B", "D", "2022")
    required: Text = "Ruling 1 requires: C or better, from 2020."
    expect received(tab).is_empty()
    expect why_unused(tab) == ["It counts only together with other courses.", required]
    expect forecasts(tab)
      == ["Retake HC B at Harbor College (C or better, from 2020) to receive MATH 2.", "+5 credits"]

    give(tab, "HC A", "A", "2019")
    expect why_unused(tab) == [required, required] and has_none(tab, "#near-misses")
  })
}

test "an award says what it assumed of each course, and whose if it mixes colleges" {
  play(() => {
    campus = Campus()
    vc_1 = add_course(campus.mia, campus.add_valley(), "VC 1", "Sampling", 3)
    campus.enact([campus.a, campus.b, vc_1], campus.math_2, c_from_2018_to_2023)
    campus.enact([campus.c], campus.math_1, Conditions { last_year: 2023 })
    tab = ticking([campus.a, campus.b, vc_1, campus.c])
    give(tab, "HC A", "A", "")
    give(tab, "HC B", "A", "2020")
    expect tab.texts(css("#awards li:first-child .assumed")) == [
      "Assumes HC A (Harbor College): 2018 to 2023.",
      "Assumes VC 1 (Valley College): C or better, 2018 to 2023.",
    ]
    expect tab.texts(css("#awards li:last-child .assumed")) == ["Assumes HC C: until 2023."]
  })
}

test "a ruling whose years are over isn't a near miss, and doesn't block one" {
  play(() => {
    campus = Campus()
    campus.enact([campus.b], campus.math_1, Conditions { last_year: 2023 })
    campus.enact([campus.a, campus.b], campus.math_2)
    tab = ticking([campus.a])
    expect forecasts(tab) == ["Take HC B at Harbor College to receive MATH 2.", "+5 credits"]
    expect has_none(tab, "#near-misses details")
  })
}

test "a near miss gives its conditions, whether or not a higher ruling blocks it" {
  play(() => {
    campus = Campus()
    campus.enact([campus.a, campus.b], campus.math_1, Conditions { minimum: :b })
    b_from_2030 = Conditions { minimum: :b, first_year: 2030 }
    campus.enact([campus.a, campus.b], campus.math_2, b_from_2030)
    expect forecasts(ticking([campus.a])) == [
      "Take HC B at Harbor College (B or better) to receive MATH 1.",
      "+3 credits",
      "Even with HC B at Harbor College (B or better, from 2030), a higher ruling would spend one of these courses first.",
      "+3 credits",
    ]
  })
}

// ## The address

test "a grade and a year last through a reload, follow the address, and go with their tick" {
  play(() => {
    id = Campus().a
    tab = ticking([id])
    give(tab, "HC A", "C+", "2020")
    expect tab.address() == "/?taken={id}&grade={id}.c_plus&year={id}.2020"
    tab.reload()
    expect given(tab, "HC A") == ["c_plus", "2020"]

    tab.type("Year of HC A at Harbor College", "202")
    expect given(tab, "HC A") == ["c_plus", "202"]
      and tab.address() == "/?taken={id}&grade={id}.c_plus"
    tab.visit("/?taken={id}&year={id}.1999")
    expect given(tab, "HC A") == ["", "1999"]

    tab.click(each("HC A Limits", "Untick all"))
    expect tab.address() == "/"
    tab.click("HC A Limits")
    expect given(tab, "HC A") == ["", ""]
  })
}

test "a year is typed a key at a time on a phone, and comes back with Back" {
  play(() => {
    campus = Campus()
    campus.enact([campus.a], campus.math_3, c_from_2018_to_2023)
    tab = ticking([campus.a])
    tab.resize(390, 800)
    tab.click("Year of HC A at Harbor College")
    for digit in ["2", "0", "2", "4"] { tab.press(digit) }
    expect received(tab).is_empty()
    tab.click(each("Check", "The book"))
    tab.back()
    expect given(tab, "HC A") == ["", "2024"] and received(tab).is_empty()
  })
}

test "a hundred courses' grades and years fit in an address" {
  set_time_limit(2m)
  play(() => {
    campus = Campus()
    ids = campus.add_extras(100)
    campus.enact([ids[99]], campus.math_1, Conditions { minimum: :c })
    tab = open_tab("/?{ids.map(id => "taken={id}&grade={id}.c_minus&year={id}.2020").join("&")}")
    expect totals(tab) == ["0", "0", "0 of 100"]
    tab.type("Grade in Z 100 at Harbor College", "C")
    expect totals(tab) == ["3", "1", "1 of 100"]
  })
}

test "a value in the address that isn't valid counts as blank" {
  play(() => {
    campus = Campus()
    id = campus.a
    campus.enact([id], campus.math_3, c_from_2018_to_2023)
    tab = open_tab("/")
    for wrong in [
      "{id}.e",
      "{id}.1949",
      "{id}.2101",
      "{id}.2010x",
      "{id}.",
      "{id}",
      "",
      "1{id}.f",
      "%FF",
    ] {
      tab.visit("/?taken={id}&grade={wrong}&year={wrong}")
      expect given(tab, "HC A") == ["", ""] and received(tab) == ["MATH 3"]
    }

    tab.visit("/?taken={id}&grade={id}.d&year={id}.99999999999999999999")
    expect given(tab, "HC A") == ["d", ""] and received(tab).is_empty()
  })
}

// A visitor's result, as she reads it. Each figure and list was worked out by hand.
// near_misses.tests has the part that's headed "One course away".
import test_tabs { css, open_tab }
import server/scenarios { becomes_true, kill, start }
import ../share/conditions { Conditions }
import ./fixtures/accounts { joined }
import ./fixtures/campus { Campus, add_course, c_from_2018_to_2023 }
import ./fixtures/tabs {
  assumed, forecasts, give, has_none, received, ticking, totals, why_passed_over, why_unused,
}
import ./main { play }
import ./saved_lists

with scenarios, test_tabs

test "a visitor ticks half of a pair, is told what's missing, and then completes it" {
  play(() => {
    campus = Campus()
    campus.enact([campus.a, campus.b], campus.math_2)
    campus.enact([campus.c], campus.math_3)
    _ = add_course(campus.mia, campus.harbor, "HC D", "Pottery", 2)
    tab = open_tab("/")
    tab.click("HC D Pottery")
    tab.click("HC A Limits")
    expect totals(tab) == ["0", "0", "0 of 2"]
    expect tab.texts(css("#unused .code")) == ["HC A", "HC D"]
    expect why_unused(tab)
      == ["It counts only together with other courses.", "No approved ruling covers it."]
    expect forecasts(tab) == ["Take HC B at Harbor College to receive MATH 2.", "+5 credits"]
    expect tab.texts(css(".missing .code")) == ["HC B"]
    tab.click("Rulings for a single course that you haven't taken (1)")
    expect tab.texts(css("details .formula")) == ["HC C → MATH 3"]

    tab.click("HC C Chance")
    tab.click("HC B Derivatives")
    expect totals(tab) == ["9", "2", "3 of 4"]
    expect tab.texts(css("#awards .code")) == ["HC A", "HC B", "MATH 2", "HC C", "MATH 3"]
    expect tab.texts(css("#awards li > small"))
      == ["Ruling 1 · Mathematics", "Ruling 2 · Mathematics"]
    expect tab.texts(css("#awards .home small")) == ["5 credits", "4 credits"]
    expect tab.texts(css("#unused .code")) == ["HC D"] and not tab.is_visible("One course away")

    tab.click("HC A Limits")
    expect totals(tab) == ["4", "1", "1 of 3"]
  })
}

test "the result says why each ruling was passed over" {
  play(() => {
    campus = Campus()
    campus.enact([campus.c], campus.math_3)
    campus.enact([campus.a], campus.math_1)
    campus.enact([campus.a, campus.b], campus.math_2)
    campus.enact([campus.b], campus.math_1)
    tab = ticking([campus.a, campus.b, campus.c])
    expect totals(tab) == ["7", "2", "2 of 3"]
    expect tab.texts(css("#passed-over .formula")) == ["HC A + HC B → MATH 2", "HC B → MATH 1"]
    expect why_passed_over(tab)
      == ["Ruling 2 already spends HC A.", "Ruling 2 already gives you MATH 1."]
    expect why_unused(tab) == ["Its ruling was passed over for a higher one."]
  })
}

test "an open result follows the registrar's decisions" {
  play(() => {
    campus = Campus()
    id = campus.propose([campus.a], campus.math_1)
    tab = ticking([campus.a])
    expect totals(tab) == ["0", "0", "0 of 1"]
    campus.approve(id)
    expect becomes_true(5s, () => totals(tab) == ["3", "1", "1 of 1"])
    campus.retire(id)
    expect becomes_true(5s, () => totals(tab) == ["0", "0", "0 of 1"])
  })
}

// ## Grades and years

test "a ruling accepts only its grades and years" {
  play(() => {
    campus = Campus()
    campus.enact([campus.a], campus.math_3, c_from_2018_to_2023)
    tab = open_tab("/")
    tab.click("HC A Limits")
    for (grade, year) in [("C", "2018"), ("A", "2023")] {
      give(tab, "HC A", grade, year)
      expect received(tab) == ["MATH 3"] and assumed(tab).is_empty()
    }

    for (grade, year, conditions) in [
      ("", "", "C or better, 2018 to 2023"),
      ("B", "", "2018 to 2023"),
      ("", "2020", "C or better"),
    ] {
      give(tab, "HC A", grade, year)
      expect received(tab) == ["MATH 3"] and assumed(tab) == ["Assumes HC A: {conditions}."]
    }

    for (grade, year) in [("C−", "2020"), ("P", "2020"), ("A", "2017"), ("A", "2024")] {
      give(tab, "HC A", grade, year)
      expect received(tab).is_empty() and has_none(tab, "#near-misses, #passed-over")
      expect why_unused(tab) == ["Ruling 1 requires: C or better, 2018 to 2023."]
    }
  })
}

test "with no conditions, every grade but F earns credit" {
  play(() => {
    campus = Campus()
    campus.enact([campus.a], campus.math_1)
    tab = ticking([campus.a])
    for grade in ["D−", "P", ""] {
      give(tab, "HC A", grade, "")
      expect received(tab) == ["MATH 1"] and assumed(tab).is_empty()
    }

    give(tab, "HC A", "F", "")
    expect received(tab).is_empty() and why_unused(tab) == ["A failed course earns no credit."]
    expect forecasts(tab) == ["Retake HC A at Harbor College to receive MATH 1.", "+3 credits"]
  })
}

test "a better grade earns a better course, and only the wrong order has a warning" {
  play(() => {
    campus = Campus()
    campus.enact([campus.a], campus.math_3, Conditions { minimum: :b })
    campus.enact([campus.a], campus.math_1)
    tab = ticking([campus.a])
    give(tab, "HC A", "B", "")
    expect received(tab) == ["MATH 3"]
    expect tab.texts(css("#passed-over .formula")) == ["HC A → MATH 1"]
    give(tab, "HC A", "B−", "")
    expect received(tab) == ["MATH 1"] and has_none(tab, "#passed-over")
    expect forecasts(tab) == [
      "Retake HC A at Harbor College (B or better) to receive MATH 3. You would no longer receive MATH 1.",
      "+1 credit",
    ]

    order = campus.registrar.open_tab("/priority")
    expect has_none(order, ".outranked")
    order.click("More for HC A → MATH 3 (B or better)")
    order.click("Put last")
    expect order.texts(css(".outranked button")) == ["Put 2 above 1"]
  })
}

test "each course of a pair has to meet the conditions" {
  play(() => {
    campus = Campus()
    conditions = Conditions { minimum: :c, first_year: 2020 }
    campus.enact([campus.a, campus.b], campus.math_2, conditions)
    tab = ticking([campus.a, campus.b])
    give(tab, "HC A", "A", "2021")
    give(tab, "HC B", "D", "2022")
    required: Text = "Ruling 1 requires: C or better, from 2020."
    expect received(tab).is_empty()
    expect why_unused(tab) == ["It counts only together with other courses.", required]
    expect forecasts(tab)
      == ["Retake HC B at Harbor College (C or better, from 2020) to receive MATH 2.", "+5 credits"]

    give(tab, "HC A", "A", "2019")
    expect why_unused(tab) == [required, required] and has_none(tab, "#near-misses")
  })
}

test "an award says what it assumed of each course, and whose if it mixes colleges" {
  play(() => {
    campus = Campus()
    vc_1 = add_course(campus.mia, campus.add_valley(), "VC 1", "Sampling", 3)
    campus.enact([campus.a, campus.b, vc_1], campus.math_2, c_from_2018_to_2023)
    campus.enact([campus.c], campus.math_1, Conditions { last_year: 2023 })
    tab = ticking([campus.a, campus.b, vc_1, campus.c])
    give(tab, "HC A", "A", "")
    give(tab, "HC B", "A", "2020")
    expect tab.texts(css("#awards li:first-child .assumed")) == [
      "Assumes HC A (Harbor College): 2018 to 2023.",
      "Assumes VC 1 (Valley College): C or better, 2018 to 2023.",
    ]
    expect tab.texts(css("#awards li:last-child .assumed")) == ["Assumes HC C: until 2023."]
  })
}

// ## Labs

test "once it's approved, a lab comes with its home course, also in a saved list" {
  play(() => {
    (campus, val) = (Campus(), joined("val"))
    lab = campus.add_lab()
    id = campus.propose([campus.a], campus.math_1, lab_id: lab)
    val.send(Server.saved_lists.save([campus.a], "So far"))
    expect totals(ticking([campus.a])) == ["0", "0", "0 of 1"]

    campus.approve(id)
    if each(false, true) {
      kill()
      start([])
    }

    tab = val.open_tab("/saved")
    expect tab.is_visible("4 credits from 1 ticked course")
    expect tab.texts(css("article .badge")) == ["MATH 1", "MATH 1L"]
    tab.click("Open So far")
    expect received(tab) == ["MATH 1", "MATH 1L"] and totals(tab) == ["4", "2", "1 of 1"]
  })
}

test "a lab has its ruling's conditions" {
  play(() => {
    campus = Campus()
    lab = campus.add_lab()
    campus.enact([campus.a], campus.math_1, Conditions { minimum: :c }, lab_id: lab)
    tab = ticking([campus.a])
    give(tab, "HC A", "C", "")
    expect received(tab) == ["MATH 1", "MATH 1L"]
    give(tab, "HC A", "D", "")
    expect totals(tab) == ["0", "0", "0 of 1"]
    expect forecasts(tab) == [
      "Retake HC A at Harbor College (C or better) to receive MATH 1 and MATH 1L.",
      "+4 credits",
    ]
  })
}

test "a lab that she already receives counts once, and she still gets its home course" {
  play(() => {
    (campus, val) = (Campus(), joined("val"))
    lab = campus.add_lab()
    is_lab_of_both = each(false, true)
    if is_lab_of_both {
      campus.enact([campus.b], campus.math_2, lab_id: lab)
    } else {
      campus.enact([campus.b], lab)
    }

    campus.enact([campus.a], campus.math_1, lab_id: lab)
    (codes, credits): (List<Text>, Int) = if is_lab_of_both {
      (["MATH 2", "MATH 1L", "MATH 1"], 9)
    } else {
      (["MATH 1L", "MATH 1"], 4)
    }

    tab = ticking([campus.a, campus.b])
    expect received(tab) == codes and totals(tab) == ["{credits}", "{codes.size}", "2 of 2"]
    expect tab.texts(css("#awards .why"))
      == ["Ruling 1 already gives you the lab, MATH 1L, so it counts once."]

    val.send(Server.saved_lists.save([campus.a, campus.b], "So far"))
    saved = val.send(Server.saved_lists.mine())[0]
    expect saved.received.map(course => "{course.details.code}") == codes
    expect saved.credits == credits
  })
}

test "a ruling that's passed over doesn't give its lab" {
  play(() => {
    campus = Campus()
    lab = campus.add_lab()
    campus.enact([campus.b], campus.math_1)
    campus.enact([campus.a], campus.math_1, lab_id: lab)
    tab = ticking([campus.a, campus.b])
    expect received(tab) == ["MATH 1"] and totals(tab) == ["3", "1", "1 of 2"]
  })
}

// What a visitor receives by a ruling that has a lab. Each figure was worked out by hand.
import calls { Edit }
import test_tabs { css }
import server/scenarios { kill, start }
import ../share/conditions { Conditions }
import ../share/entries { CourseDetails }
import ./courses
import ./fixtures/accounts { joined }
import ./fixtures/campus { Campus }
import ./fixtures/tabs { forecasts, give, received, ticking, totals, why_passed_over, why_unused }
import ./main { play }
import ./saved_lists

with scenarios, test_tabs

test "once it's approved, a lab comes with its home course, also in a saved list" {
  play(() => {
    (campus, val) = (Campus(), joined("val"))
    lab = campus.add_lab()
    id = campus.propose([campus.a], campus.math_1, lab_id: lab)
    val.send(Server.saved_lists.save([campus.a], "So far"))
    expect totals(ticking([campus.a])) == ["0", "0", "0 of 1"]

    campus.approve(id)
    if each(false, true) {
      kill()
      start([])
    }

    tab = val.open_tab("/saved")
    expect tab.is_visible("4 credits from 1 ticked course")
    expect tab.texts(css("article .badge")) == ["MATH 1", "MATH 1L"]
    tab.click("Open So far")
    expect received(tab) == ["MATH 1", "MATH 1L"] and totals(tab) == ["4", "2", "1 of 1"]
  })
}

test "a lab has its ruling's conditions" {
  play(() => {
    campus = Campus()
    lab = campus.add_lab()
    campus.enact([campus.a], campus.math_1, Conditions { minimum: :c }, lab_id: lab)
    tab = ticking([campus.a])
    give(tab, "HC A", "C", "")
    expect received(tab) == ["MATH 1", "MATH 1L"]
    give(tab, "HC A", "D", "")
    expect totals(tab) == ["0", "0", "0 of 1"]
    expect forecasts(tab) == [
      "Retake HC A at Harbor College (C or better) to receive MATH 1 and MATH 1L.",
      "+4 credits",
    ]
  })
}

test "a lab is lost with its home course" {
  play(() => {
    campus = Campus()
    lab = campus.add_lab()
    campus.enact([campus.a, campus.b], campus.math_2)
    campus.enact([campus.a], campus.math_1, lab_id: lab)
    tab = ticking([campus.a])
    expect totals(tab) == ["4", "2", "1 of 1"]
    expect forecasts(tab) == [
      "Take HC B at Harbor College to receive MATH 2. You would no longer receive MATH 1 or MATH 1L.",
      "+1 credit",
    ]

    tab.click("HC B Derivatives")
    expect received(tab) == ["MATH 2"] and totals(tab) == ["5", "1", "2 of 2"]
    expect why_passed_over(tab) == ["Ruling 1 already spends HC A."]
  })
}

test "a ruling with a lab takes over from one that was ended" {
  play(() => {
    campus = Campus()
    lab = campus.add_lab()
    first = campus.enact([campus.a], campus.math_1)
    campus.end(first, 2023)
    campus.enact([campus.a], campus.math_1, Conditions { first_year: 2024 }, lab_id: lab)
    tab = ticking([campus.a])
    give(tab, "HC A", "", "2023")
    expect totals(tab) == ["3", "1", "1 of 1"]
    give(tab, "HC A", "", "2024")
    expect totals(tab) == ["4", "2", "1 of 1"]
  })
}

test "a result follows a correction to the lab's credits" {
  play(() => {
    campus = Campus()
    lab = campus.add_lab()
    campus.enact([campus.a], campus.math_1, lab_id: lab)
    details = campus.course(lab).details
    change = Edit.of(details, CourseDetails { ..details, credits: 2 })
    _ = campus.registrar.send(Server.courses.correct(lab, change))
    expect totals(ticking([campus.a])) == ["5", "2", "1 of 1"]
  })
}

// ## A course that two rulings give

test "a lab that she already receives counts once, and she still gets its home course" {
  play(() => {
    (campus, val) = (Campus(), joined("val"))
    lab = campus.add_lab()
    is_lab_of_both = each(false, true)
    if is_lab_of_both {
      campus.enact([campus.b], campus.math_2, lab_id: lab)
    } else {
      campus.enact([campus.b], lab)
    }

    campus.enact([campus.a], campus.math_1, lab_id: lab)
    (codes, credits): (List<Text>, Int) = if is_lab_of_both {
      (["MATH 2", "MATH 1L", "MATH 1"], 9)
    } else {
      (["MATH 1L", "MATH 1"], 4)
    }

    tab = ticking([campus.a, campus.b])
    expect received(tab) == codes and totals(tab) == ["{credits}", "{codes.size}", "2 of 2"]
    expect tab.texts(css("#awards .why"))
      == ["Ruling 1 already gives you the lab, MATH 1L, so it counts once."]

    val.send(Server.saved_lists.save([campus.a, campus.b], "So far"))
    saved = val.send(Server.saved_lists.mine())[0]
    expect saved.received.map(course => "{course.details.code}") == codes
    expect saved.credits == credits
  })
}

test "a ruling whose home course she receives as a lab is passed over, and isn't a near miss" {
  play(() => {
    campus = Campus()
    lab = campus.add_lab()
    campus.enact([campus.a], campus.math_1, lab_id: lab)
    campus.enact([campus.b], lab)
    tab = ticking([campus.a])
    expect not tab.is_visible("One course away")
    tab.click("HC B Derivatives")
    expect totals(tab) == ["4", "2", "1 of 2"]
    expect why_passed_over(tab) == ["Ruling 1 already gives you MATH 1L."]
    expect why_unused(tab) == ["Its ruling was passed over for a higher one."]
  })
}

test "a ruling that's passed over doesn't give its lab" {
  play(() => {
    campus = Campus()
    lab = campus.add_lab()
    campus.enact([campus.b], campus.math_1)
    campus.enact([campus.a], campus.math_1, lab_id: lab)
    tab = ticking([campus.a, campus.b])
    expect received(tab) == ["MATH 1"] and totals(tab) == ["3", "1", "1 of 2"]
  })
}

test "a near miss neither promises nor takes away a lab that she has either way" {
  play(() => {
    campus = Campus()
    lab = campus.add_lab()
    campus.enact([campus.a, campus.b], campus.math_1, lab_id: lab)
    campus.enact([campus.b], lab)
    expect forecasts(ticking([campus.b]))
      == ["Take HC A at Harbor College to receive MATH 1.", "+3 credits"]
  })
}

test "a near miss doesn't promise its lab if a higher ruling would give the home course alone" {
  play(() => {
    campus = Campus()
    lab = campus.add_lab()
    campus.enact([campus.b], campus.math_1)
    campus.enact([campus.a, campus.b], campus.math_1, lab_id: lab)
    expect forecasts(ticking([campus.a]))
      == ["Take HC B at Harbor College to receive MATH 1.", "+3 credits"]
  })
}

test "a near miss would earn its home course even if that came as a higher ruling's lab" {
  play(() => {
    campus = Campus()
    lab = campus.add_lab()
    campus.enact([campus.b], campus.math_1, lab_id: lab)
    campus.enact([campus.a, campus.b], lab)
    expect forecasts(ticking([campus.a]))
      == ["Take HC B at Harbor College to receive MATH 1L.", "+4 credits"]
  })
}

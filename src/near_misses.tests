// Which rulings a visitor is told that she nearly has, and what one more course would bring her.
import test_tabs { css }
import server/scenarios { day, move_clock }
import ../share/conditions { Conditions, Year }
import ./fixtures/campus { Campus, add_course, result_for, result_with }
import ./fixtures/tabs {
  forecasts, give, grade_note, has_none, received, ticking, totals, why_passed_over, why_unused,
}
import ./main { play }
import ./providers

with scenarios, test_tabs

// ## Which rulings are near misses

test "a near miss lacks just one course, for a home course that she doesn't receive" {
  play(() => {
    campus = Campus()
    pine = campus.mia.send(Server.providers.add(:college, "Pine College"))
    campus.enact([add_course(campus.mia, pine, "PC 1", "Elsewhere", 3)], campus.math_3)
    campus.enact([campus.a, campus.b, campus.c], campus.math_3)
    pair = campus.enact([campus.a, campus.b], campus.math_2)
    campus.enact([campus.a], campus.math_1)
    campus.enact([campus.a, campus.c], campus.math_1)
    single = campus.enact([campus.c], campus.math_3)

    misses = result_for([campus.a]).near_misses
    expect misses.begun.map(miss => (miss.ruling.id, miss.missing.id)) == [(pair, campus.b)]
    expect misses.single.map(ruling => ruling.id) == [single]
    expect misses.begun[0].would_lose.map(course => course.id) == [campus.math_1]
    expect misses.begun[0].would_earn_home and misses.begun[0].credit_change == 2
    expect result_for([]).near_misses == NearMisses {}
  })
}

test "a ruling stops being a near miss when its last year ends in UTC" {
  play(() => {
    campus = Campus()
    campus.enact([campus.a, campus.b], campus.math_2, Conditions { last_year: 2027 })
    campus.enact([campus.c], campus.math_3, Conditions { last_year: 2027 })

    // A scene starts just after 09:00 on March 1.
    move_clock(day * 305 + 14h + 50m)
    misses = result_for([campus.a]).near_misses
    expect misses.begun.size == 1 and misses.single.size == 1
    move_clock(10m)
    expect result_for([campus.a]).near_misses == NearMisses {}
  })
}

test "a ruling whose years are over isn't a near miss, and doesn't block one" {
  play(() => {
    campus = Campus()
    campus.enact([campus.b], campus.math_1, Conditions { last_year: 2023 })
    campus.enact([campus.a, campus.b], campus.math_2)
    tab = ticking([campus.a])
    expect forecasts(tab) == ["Take HC B at Harbor College to receive MATH 2.", "+5 credits"]
    expect has_none(tab, "#near-misses details")
  })
}

test "a one-course near miss isn't promised, since a higher ruling may spend its course" {
  play(() => {
    campus = Campus()
    campus.enact([campus.b], campus.math_1)
    campus.enact([campus.b], campus.math_2)
    tab = ticking([campus.a])
    tab.click("Rulings for a single course that you haven't taken (2)")
    expect tab.texts(css("details .formula")) == ["HC B → MATH 1", "HC B → MATH 2"]
    expect tab.has_text(css("details"), "A higher ruling may spend the course first.")
    tab.click("HC B Derivatives")
    expect received(tab) == ["MATH 1"]
  })
}

test "the near miss that would bring the most credit comes first" {
  play(() => {
    campus = Campus()
    campus.enact([campus.a, campus.b], campus.math_1)
    campus.enact([campus.a, campus.c], campus.math_2)
    expect ticking([campus.a]).texts(css(".outlook .badge")) == ["+5 credits", "+3 credits"]
  })
}

// ## What a forecast says

test "a near miss promises only what taking the course would really bring" {
  play(() => {
    campus = Campus()
    campus.enact([campus.a, campus.b], campus.math_1)
    campus.enact([campus.a], campus.math_2)
    campus.enact([campus.a, campus.c], campus.math_3)
    expect forecasts(ticking([campus.a])) == [
      "Take HC B at Harbor College to receive MATH 1. You would no longer receive MATH 2.",
      "−2 credits",
      "Even with HC C at Harbor College, a higher ruling would spend one of these courses first.",
      "Same total",
    ]
  })
}

test "a blocked near miss says what she'd lose, and that comes true" {
  play(() => {
    campus = Campus()
    campus.enact([campus.a, campus.b], campus.math_1)
    campus.enact([campus.a], campus.math_2)
    campus.enact([campus.a, campus.b], campus.math_3)
    tab = ticking([campus.a])
    expect totals(tab) == ["5", "1", "1 of 1"]
    expect forecasts(tab)[2..] == [
      "Even with HC B at Harbor College, a higher ruling would spend one of these courses first. You would no longer receive MATH 2.",
      "−2 credits",
    ]

    tab.click("HC B Derivatives")
    expect totals(tab) == ["3", "1", "2 of 2"]
    expect tab.texts(css("#passed-over .formula")) == ["HC A → MATH 2", "HC A + HC B → MATH 3"]
    expect why_passed_over(tab)
      == ["Ruling 1 already spends HC A.", "Ruling 1 already spends HC A and HC B."]
  })
}

test "a near miss gives its conditions, whether or not a higher ruling blocks it" {
  play(() => {
    campus = Campus()
    campus.enact([campus.a, campus.b], campus.math_1, Conditions { minimum: :b })
    b_from_2030 = Conditions { minimum: :b, first_year: 2030 }
    campus.enact([campus.a, campus.b], campus.math_2, b_from_2030)
    expect forecasts(ticking([campus.a])) == [
      "Take HC B at Harbor College (B or better) to receive MATH 1.",
      "+3 credits",
      "Even with HC B at Harbor College (B or better, from 2030), a higher ruling would spend one of these courses first.",
      "+3 credits",
    ]
  })
}

test "a near miss and a mixed ruling say which college's course they mean" {
  play(() => {
    campus = Campus()
    valley = campus.add_valley()
    valley_a = add_course(campus.mia, valley, "HC A", "Sampling", 3)
    campus.enact([campus.c, valley_a], campus.math_3)
    expect forecasts(ticking([campus.a, campus.c]))
      == ["Take HC A at Valley College to receive MATH 3.", "+4 credits"]
    expect campus.registrar.open_tab("/priority").texts(css(".formula"))
      == ["HC C (Harbor College) + HC A (Valley College) → MATH 3"]
  })
}

test "a blocked near miss names the college too, but a ruling from one college doesn't" {
  play(() => {
    campus = Campus()
    campus.enact([campus.a], campus.math_1)
    campus.enact([campus.a, campus.b], campus.math_2)
    expect forecasts(ticking([campus.a]))[0]
      == "Even with HC B at Harbor College, a higher ruling would spend one of these courses first."
    expect campus.registrar.open_tab("/priority").texts(css(".formula"))
      == ["HC A → MATH 1", "HC A + HC B → MATH 2"]
  })
}

// ## The year and the grade that it assumes

test "a forecast takes the course afresh, in the first year that its ruling allows" {
  play(() => {
    campus = Campus()
    campus.enact([campus.a], campus.math_1, Conditions { last_year: 2029 })
    later = campus.enact([campus.a], campus.math_2, Conditions { first_year: 2030 })
    sooner = campus.enact([campus.a], campus.math_3, Conditions { minimum: :a })
    misses = result_with([(campus.a, Mark { grade: :c, year: 2020 })]).near_misses.begun
    expect misses.map(it => (it.ruling.id, it.is_retake, it.would_earn_home, it.credit_change))
      == [(later, true, true, 2), (sooner, true, false, 0)]
    expect misses[0].would_lose.map(course => course.id) == [campus.math_1]
  })
}

test "a ruling with a lower minimum isn't said to be blocked by one with a higher" {
  play(() => {
    campus = Campus()
    campus.enact([campus.b, campus.c], campus.math_2, Conditions { minimum: :b })
    campus.enact([campus.b, campus.c], campus.math_1, Conditions { minimum: :c })
    tab = ticking([campus.b])
    expect forecasts(tab) == [
      "Take HC C at Harbor College (B or better) to receive MATH 2.",
      "+5 credits",
      "Take HC C at Harbor College (C or better) to receive MATH 1.",
      "+3 credits",
      grade_note,
    ]

    tab.type("Grade in HC B at Harbor College", "C")
    expect forecasts(tab)
      == ["Take HC C at Harbor College (C or better) to receive MATH 1.", "+3 credits"]
  })
}

test "a ruling with no minimum isn't promised what only a top grade would bring" {
  play(() => {
    campus = Campus()
    campus.enact([campus.a, campus.c], campus.math_2, Conditions { minimum: :a })
    campus.enact([campus.c], campus.math_1)
    campus.enact([campus.b, campus.c], campus.math_2)
    expect forecasts(ticking([campus.a, campus.b])) == [
      "Take HC C at Harbor College (A or better) to receive MATH 2.",
      "+5 credits",
      "Even with HC C at Harbor College, a higher ruling would spend one of these courses first.",
      "+3 credits",
      grade_note,
    ]
  })
}

test "any letter grade is better than a P, but it counts only in the forecast's year" {
  play(() => {
    campus = Campus()
    first_year = Year(each(2027, 2028))
    campus.enact([campus.c], campus.math_1, Conditions { minimum: :d_minus, first_year })
    campus.enact([campus.b, campus.c], campus.math_2)
    found = forecasts(ticking([campus.b]))
    expect found[..2] == ["Take HC C at Harbor College to receive MATH 2.", "+5 credits"]
    expect found[2..] == if first_year == 2027 { [grade_note] } else { [] }
  })
}

// ## Labs

test "a retake's forecast counts its lab, and has the note if a better grade would matter" {
  play(() => {
    campus = Campus()
    campus.enact([campus.a], campus.math_2, Conditions { minimum: :a })
    campus.enact([campus.a], campus.math_1, Conditions { minimum: :c }, lab_id: campus.math_3)
    tab = ticking([campus.a])
    give(tab, "HC A", "D", "")
    expect forecasts(tab) == [
      "Retake HC A at Harbor College (C or better) to receive MATH 1 and MATH 3.",
      "+7 credits",
      grade_note,
      "Retake HC A at Harbor College (A or better) to receive MATH 2.",
      "+5 credits",
    ]
  })
}

test "a lab is lost with its home course" {
  play(() => {
    campus = Campus()
    lab = campus.add_lab()
    campus.enact([campus.a, campus.b], campus.math_2)
    campus.enact([campus.a], campus.math_1, lab_id: lab)
    tab = ticking([campus.a])
    expect totals(tab) == ["4", "2", "1 of 1"]
    expect forecasts(tab) == [
      "Take HC B at Harbor College to receive MATH 2. You would no longer receive MATH 1 or MATH 1L.",
      "+1 credit",
    ]

    tab.click("HC B Derivatives")
    expect received(tab) == ["MATH 2"] and totals(tab) == ["5", "1", "2 of 2"]
    expect why_passed_over(tab) == ["Ruling 1 already spends HC A."]
  })
}

test "a ruling whose home course she receives as a lab is passed over, and isn't a near miss" {
  play(() => {
    campus = Campus()
    lab = campus.add_lab()
    campus.enact([campus.a], campus.math_1, lab_id: lab)
    campus.enact([campus.b], lab)
    tab = ticking([campus.a])
    expect not tab.is_visible("One course away")
    tab.click("HC B Derivatives")
    expect totals(tab) == ["4", "2", "1 of 2"]
    expect why_passed_over(tab) == ["Ruling 1 already gives you MATH 1L."]
    expect why_unused(tab) == ["Its ruling was passed over for a higher one."]
  })
}

test "a near miss neither promises nor takes away a lab that she has either way" {
  play(() => {
    campus = Campus()
    lab = campus.add_lab()
    campus.enact([campus.a, campus.b], campus.math_1, lab_id: lab)
    campus.enact([campus.b], lab)
    expect forecasts(ticking([campus.b]))
      == ["Take HC A at Harbor College to receive MATH 1.", "+3 credits"]
  })
}

test "a near miss doesn't promise its lab if a higher ruling would give the home course alone" {
  play(() => {
    campus = Campus()
    lab = campus.add_lab()
    campus.enact([campus.b], campus.math_1)
    campus.enact([campus.a, campus.b], campus.math_1, lab_id: lab)
    expect forecasts(ticking([campus.a]))
      == ["Take HC B at Harbor College to receive MATH 1.", "+3 credits"]
  })
}

test "a near miss would earn its home course even if that came as a higher ruling's lab" {
  play(() => {
    campus = Campus()
    lab = campus.add_lab()
    campus.enact([campus.b], campus.math_1, lab_id: lab)
    campus.enact([campus.a, campus.b], lab)
    expect forecasts(ticking([campus.a]))
      == ["Take HC B at Harbor College to receive MATH 1L.", "+4 credits"]
  })
}

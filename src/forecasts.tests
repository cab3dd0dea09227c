// What a near miss says that one more course would bring, when its grade isn't known yet.
import test_tabs
import server/scenarios
import ../share/conditions { Conditions, Year }
import ./fixtures/campus { Campus }
import ./fixtures/tabs { forecasts, grade_note, ticking }
import ./main { play }

with scenarios, test_tabs

test "a ruling with a lower minimum isn't said to be blocked by one with a higher" {
  play(() => {
    campus = Campus()
    campus.enact([campus.b, campus.c], campus.math_2, Conditions { minimum: :b })
    campus.enact([campus.b, campus.c], campus.math_1, Conditions { minimum: :c })
    tab = ticking([campus.b])
    expect forecasts(tab) == [
      "Take HC C at Harbor College (B or better) to receive MATH 2.",
      "+5 credits",
      "Take HC C at Harbor College (C or better) to receive MATH 1.",
      "+3 credits",
      grade_note,
    ]

    tab.type("Grade in HC B at Harbor College", "C")
    expect forecasts(tab)
      == ["Take HC C at Harbor College (C or better) to receive MATH 1.", "+3 credits"]
  })
}

test "a ruling with no minimum isn't promised what only a top grade would bring" {
  play(() => {
    campus = Campus()
    campus.enact([campus.a, campus.c], campus.math_2, Conditions { minimum: :a })
    campus.enact([campus.c], campus.math_1)
    campus.enact([campus.b, campus.c], campus.math_2)
    expect forecasts(ticking([campus.a, campus.b])) == [
      "Take HC C at Harbor College (A or better) to receive MATH 2.",
      "+5 credits",
      "Even with HC C at Harbor College, a higher ruling would spend one of these courses first.",
      "+3 credits",
      grade_note,
    ]
  })
}

test "any letter grade is better than a P, but it counts only in the forecast's year" {
  play(() => {
    campus = Campus()
    first_year = Year(each(2027, 2028))
    campus.enact([campus.c], campus.math_1, Conditions { minimum: :d_minus, first_year })
    campus.enact([campus.b, campus.c], campus.math_2)
    found = forecasts(ticking([campus.b]))
    expect found[..2] == ["Take HC C at Harbor College to receive MATH 2.", "+5 credits"]
    expect found[2..] == if first_year == 2027 { [grade_note] } else { [] }
  })
}

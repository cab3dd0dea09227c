// What a near miss says that one more course would bring, when its grade isn't known yet.
import test_tabs
import server/scenarios
import ../share/conditions { Conditions, Year }
import ./fixtures/campus { Harbor }
import ./fixtures/tabs { forecasts, grade_note, ticking }
import ./main { play }

with scenarios, test_tabs

test "a ruling with a lower minimum isn't said to be blocked by one with a higher" {
  play(() => {
    Harbor { campus, mat_141, mat_142, .. } = Harbor()
    campus.enact([mat_141, mat_142], campus.math_2, Conditions { minimum: :b })
    campus.enact([mat_141, mat_142], campus.math_1, Conditions { minimum: :c })
    tab = ticking([mat_141])
    expect forecasts(tab) == [
      "Take MAT 142 at Harbor College (B or better) to receive MATH 2.",
      "+5 credits",
      "Take MAT 142 at Harbor College (C or better) to receive MATH 1.",
      "+3 credits",
      grade_note,
    ]

    tab.type("Grade in MAT 141 at Harbor College", "C")
    expect forecasts(tab)
      == ["Take MAT 142 at Harbor College (C or better) to receive MATH 1.", "+3 credits"]
  })
}

test "a ruling with no minimum isn't promised what only a top grade would bring" {
  play(() => {
    Harbor { campus, mat_140, mat_141, mat_142, .. } = Harbor()
    campus.enact([mat_140, mat_142], campus.math_2, Conditions { minimum: :a })
    campus.enact([mat_142], campus.math_1)
    campus.enact([mat_141, mat_142], campus.math_2)
    expect forecasts(ticking([mat_140, mat_141])) == [
      "Take MAT 142 at Harbor College (A or better) to receive MATH 2.",
      "+5 credits",
      "Even with MAT 142 at Harbor College, a higher ruling would spend one of these courses first.",
      "+3 credits",
      grade_note,
    ]
  })
}

test "any letter grade is better than a P, but it counts only in the forecast's year" {
  play(() => {
    Harbor { campus, mat_141, mat_142, .. } = Harbor()
    first_year = Year(each(2027, 2028))
    campus.enact([mat_142], campus.math_1, Conditions { minimum: :d_minus, first_year })
    campus.enact([mat_141, mat_142], campus.math_2)
    found = forecasts(ticking([mat_141]))
    expect found[..2] == ["Take MAT 142 at Harbor College to receive MATH 2.", "+5 credits"]
    expect found[2..] == if first_year == 2027 { [grade_note] } else { [] }
  })
}

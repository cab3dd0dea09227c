// Two colleges can use one code, so a screen has to say whose course it means.
import test_tabs { css, open_tab }
import server/scenarios
import ./campus { Campus, add_course }
import ./main { play }
import ./providers

with scenarios, test_tabs

test "a near miss and a mixed ruling say which college's course they mean" {
  play(() => {
    campus = Campus()
    valley = campus.registrar.send(Server.providers.add(:college, "Valley Community College"))
    valley_a = add_course(campus.mia, valley, "HC A", "Sampling", 3)
    campus.enact([campus.c, valley_a], campus.math_3)
    expect open_tab("/?taken={campus.a}&taken={campus.c}").texts(css(".outlook span"))
      == ["Take HC A at Valley Community College to receive MATH 3.", "+4 credits"]
    expect campus.registrar.open_tab("/priority").texts(css(".formula"))
      == ["HC C (Harbor College) + HC A (Valley Community College) → MATH 3"]
  })
}

test "a blocked near miss names the college too, but a ruling from one college doesn't" {
  play(() => {
    campus = Campus()
    campus.enact([campus.a], campus.math_1)
    campus.enact([campus.a, campus.b], campus.math_2)
    expect open_tab("/?taken={campus.a}").texts(css(".outlook span"))[0]
      == "Even with HC B at Harbor College, a higher ruling would spend one of these courses first."
    expect campus.registrar.open_tab("/priority").texts(css(".formula"))
      == ["HC A → MATH 1", "HC A + HC B → MATH 2"]
  })
}

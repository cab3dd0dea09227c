// The staff's list of every ruling.
import test_tabs { css, open_tab }
import server/scenarios { wait }
import ./fixtures/accounts { joined }
import ./fixtures/campus { Campus }
import ./fixtures/tabs { has_none }
import ./main { play }

with scenarios, test_tabs

test "another department's adviser reads the rulings but has no buttons, and a visitor sees none" {
  play(() => {
    campus = Campus()
    campus.enact([campus.c], campus.math_3)
    campus.propose([campus.a], campus.math_1)
    wait(1m)
    campus.propose([campus.b], campus.math_2)
    tab = campus.add_biologist().open_tab("/rulings")
    expect tab.texts(css("[role=tab]"))
      == ["Waiting (2)", "Sent back (0)", "Approved (1)", "Withdrawn (0)", "Retired (0)"]
    expect tab.texts(css("tbody a")) == ["HC B → MATH 2", "HC A → MATH 1"]
    expect tab.texts(css("tbody td"))[1..4] == ["Harbor College", "Mathematics", "mia"]
    tab.click("HC A → MATH 1")
    expect has_none(tab, "main button, main .button")

    expect joined("val")
      .open_tab("/rulings")
      .is_visible("This is only for advisers and the registrar.")
    expect campus.registrar.open_tab("/propose")
      .is_visible("Only a department's adviser can propose a ruling.")
    expect open_tab("/rulings").is_visible("Sign in")
  })
}

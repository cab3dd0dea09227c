// Scenes in which an adviser leaves text in "Outside courses" that she hasn't picked from the list.
import test_tabs { BrowserTab, css }
import server/scenarios
import ./campus { Harbor }
import ./main { play }
import ./rulings

with scenarios, test_tabs

const field = "Outside courses"
const send = "Send to the registrar"
const message = "Pick this course from the list, or clear the text."

fn enter(tab: BrowserTab, text: Str) {
  tab.type(field, text)
  tab.press_in(field, "enter")
}

fn saved_outside_ids(harbor: Harbor) -> List<List<Int>> {
  harbor.campus.mia.send(Server.rulings.list())
    .map(it => it.ruling.equivalence.outside.map(course => course.id))
}

test "a mistyped second course stops a proposal, and the form keeps everything" {
  play(() => {
    harbor = Harbor()
    tab = harbor.campus.mia.open_tab("/propose")
    tab.type("Home course", "MATH 104 Analysis")
    enter(tab, "MAT 141")
    enter(tab, "MAT 1422")
    expect saved_outside_ids(harbor).is_empty() and tab.is_visible(message)
    tab.click(send)
    expect saved_outside_ids(harbor).is_empty() and tab.is_visible(message)
    expect tab.value(field) == "MAT 1422" and tab.attribute(field, "aria-invalid") == "true"
    expect tab.texts(css(".preview .code")) == ["MAT 141", "MATH 104"]

    enter(tab, "MAT 142")
    expect not tab.is_visible(message)
    tab.click(send)
    expect tab.texts(css("h1")) == ["MAT 141 + MAT 142 → MATH 104"] and tab.is_visible("Waiting")
    expect saved_outside_ids(harbor) == [[harbor.mat_141, harbor.mat_142]]
  })
}

test "a course that isn't picked stops a revision until its text is cleared" {
  play(() => {
    harbor = Harbor()
    id = harbor.campus.propose([harbor.mat_141], harbor.math_104)
    tab = harbor.campus.mia.open_tab("/rulings/{id}/revise")
    tab.type(field, "MAT 142")
    tab.type("Reasons", "It takes both.")
    tab.click(send)
    expect harbor.campus.mia.send(Server.rulings.detail(id)).history.size == 1
    expect tab.is_visible(message) and tab.value(field) == "MAT 142"

    tab.type(field, each("", "  ", "\u{a0}"))
    tab.click(send)
    expect tab.texts(css("h1")) == ["MAT 141 → MATH 104"] and tab.is_visible("It takes both.")
    expect tab.texts(css(".history b")) == ["Proposed by mia", "Revised by mia"]
  })
}

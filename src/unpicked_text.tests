// Scenes in which an adviser leaves text in "Outside courses" that she hasn't picked from the list.
import test_tabs { BrowserTab, css }
import server/scenarios
import ./fixtures/campus { Campus }
import ./main { play }
import ./rulings

with scenarios, test_tabs

const field = "Outside courses"
const send = "Send to the registrar"
const message = "Pick this course from the list, or clear the text."

fn enter(tab: BrowserTab, text: Str) {
  tab.type(field, text)
  tab.press_in(field, "enter")
}

fn saved_outside_ids(campus: Campus) -> List<List<Int>> {
  campus.mia.send(Server.rulings.list())
    .map(it => it.ruling.equivalence.outside.map(course => course.id))
}

test "a mistyped second course stops a proposal, and the form keeps everything" {
  play(() => {
    campus = Campus()
    (_, mat_141, mat_142) = campus.add_mat_courses()
    tab = campus.mia.open_tab("/propose")
    tab.type("Home course", "MATH 2 Calculus")
    enter(tab, "MAT 141")
    enter(tab, "MAT 1422")
    expect saved_outside_ids(campus).is_empty() and tab.is_visible(message)
    tab.click(send)
    expect saved_outside_ids(campus).is_empty() and tab.is_visible(message)
    expect tab.value(field) == "MAT 1422" and tab.attribute(field, "aria-invalid") == "true"
    expect tab.texts(css(".preview .code")) == ["MAT 141", "MATH 2"]

    enter(tab, "MAT 142")
    expect not tab.is_visible(message)
    tab.click(send)
    expect tab.texts(css("h1")) == ["MAT 141 + MAT 142 → MATH 2"] and tab.is_visible("Waiting")
    expect saved_outside_ids(campus) == [[mat_141, mat_142]]
  })
}

test "a course that isn't picked stops a revision until its text is cleared" {
  play(() => {
    campus = Campus()
    (_, mat_141, _) = campus.add_mat_courses()
    id = campus.propose([mat_141], campus.math_2)
    tab = campus.mia.open_tab("/rulings/{id}/revise")
    tab.type(field, "MAT 142")
    tab.type("Reasons", "It takes both.")
    tab.click(send)
    expect campus.mia.send(Server.rulings.detail(id)).history.size == 1
    expect tab.is_visible(message) and tab.value(field) == "MAT 142"

    tab.type(field, each("", "  ", "\u{a0}"))
    tab.click(send)
    expect tab.texts(css("h1")) == ["MAT 141 → MATH 2"] and tab.is_visible("It takes both.")
    expect tab.texts(css(".history b")) == ["Proposed by mia", "Revised by mia"]
  })
}

// ## Whatever she does in the field

table Typed   | text: Str {
  one_course  | "MAT 141"
  another     | "series"
  several     | "MAT"
  chosen      | "MAT 140"
  no_course   | "MAT 1422"
  only_a_dash | "-"
  spaces      | " "
  cleared     | ""
}

table Key {
  enter
  escape
  tab
  backspace
  arrowdown
}

type Touch = typing(Typed) | pasting(Typed) | pressing(Key) | removing_a_course | writing_reasons

type Touches = List<Touch> where it.size <= 6

const remove_button = "[aria-label^='Remove: ']"

// Returns the courses that are shown as chosen, as a ruling's heading would have them.
fn chosen(tab: BrowserTab) -> Text { tab.texts(css(".preview .outside .code")).join(" + ") }

test "the form sends all that the field shows, or else sends nothing and keeps it" (
  is_revising: Bool,
  touches: Touches,
) {
  set_time_limit(5m)
  play(() => {
    campus = Campus()
    (mat_140, _, _) = campus.add_mat_courses()
    id = campus.propose([mat_140], campus.math_1)
    before = campus.mia.send(Server.rulings.list())
    tab = campus.mia.open_tab(if is_revising { "/rulings/{id}/revise" } else { "/propose" })
    if not is_revising { enter(tab, "MAT 140") }
    tab.type("Home course", "MATH 2 Calculus")

    var courses = chosen(tab), text = ""
    for touch in touches {
      match touch {
        :typing(typed) => tab.type(field, typed.text)
        :pasting(typed) => tab.paste(field, typed.text)
        :pressing(key) => tab.press_in(field, key.name)
        :removing_a_course => if tab.count(css(remove_button)) == 1 {
          tab.click(css(remove_button))
        }
        :writing_reasons => tab.type("Reasons", "Alike")
      }

      if not tab.is_visible(send) { break }  // Enter has sent it.
      is_edit = touch is :typing(_) | :pasting(_) | :pressing(:backspace)
      is_pick = chosen(tab).size > courses.size
      if not (is_edit or is_pick) { expect tab.value(field) == text }
      (courses, text) = (chosen(tab), tab.value(field))
    }

    if tab.is_visible(send) { tab.click(send) }
    if text.is_blank() and not courses.is_empty() {
      expect tab.texts(css("h1")) == ["{courses} → MATH 2"]
    } else {
      expect campus.mia.send(Server.rulings.list()) == before
      expect (chosen(tab), tab.value(field)) == (courses, text)
      expect tab.is_visible(message) == not text.is_blank()
    }
  })
}

// The form on which an adviser proposes or revises a ruling. proposals.tests has the server's side.
import calls { Seen }
import test_tabs { BrowserTab, css }
import server/scenarios { wait }
import ./courses
import ./fixtures/campus { Campus, add_course, c_from_2018_to_2023 }
import ./fixtures/tabs { choose, has_none }
import ./main { play }
import ./providers
import ./rulings

with scenarios, test_tabs

const field = "Outside courses"
const send = "Send to the registrar"
const pick_or_clear = "Pick this course from the list, or clear the text."

test "an adviser proposes two courses for one, and it's saved once whatever the network does" {
  play(() => {
    campus = Campus()
    tab = campus.mia.open_tab("/rulings")
    tab.click("Propose a ruling")
    choose(tab, "HC A", "Limits")
    choose(tab, "HC B", "Derivatives")
    tab.type("Home course", "MATH 2 Calculus")
    tab.type("Reasons", "They use our textbook.")
    expect tab.texts(css(".preview .code")) == ["HC A", "HC B", "MATH 2"]

    tab.set_network(each(:ok, :lost_request(1), :lost_reply(1)))
    tab.click(send)
    wait(45s)
    expect tab.texts(css("h1")) == ["HC A + HC B → MATH 2"]
    expect tab.is_visible("That's 30 credits outside for 5 here.")
    expect tab.is_visible("They use our textbook.") and tab.is_visible("Waiting")
    expect campus.mia.send(Server.rulings.list()).size == 1
  })
}

test "the form offers only the department's own courses, and explains a mistake" {
  play(() => {
    campus = Campus()
    art = campus.registrar.send(Server.providers.add(:department, "Art"))
    _ = add_course(campus.registrar, art, "ART 1", "Drawing", 3)
    campus.enact([campus.a], campus.math_1)
    tab = campus.mia.open_tab("/propose")
    expect tab.texts(css("select[required] option"))
      == ["Choose one", "MATH 1 Precalculus", "MATH 2 Calculus", "MATH 3 Statistics"]

    tab.type("Home course", "MATH 1 Precalculus")
    tab.click(send)
    expect tab.has_text(css("form"), "Choose from one to four outside courses.")
    choose(tab, "HC A", "Limits")
    tab.click(send)
    expect tab.is_visible("That ruling is already in the book.")
  })
}

test "a chosen course that leaves the catalog stays in the form until the adviser takes it out" {
  play(() => {
    campus = Campus()
    tab = campus.mia.open_tab("/propose")
    choose(tab, "HC A", "Limits")
    choose(tab, "HC B", "Derivatives")
    tab.type("Home course", "MATH 2 Calculus")
    derivatives = campus.mia.send(Server.courses.list(:college))[1]
    campus.registrar.send(Server.courses.remove(Seen.of(derivatives)))
    wait(3s)
    tab.click(send)
    expect tab.has_text(css("form"), "It may have been removed.")
    expect has_none(tab, ".preview")

    tab.click("Remove: A course that has left the catalog")
    tab.click(send)
    expect tab.texts(css("h1")) == ["HC A → MATH 2"]
  })
}

test "whichever course leaves the catalog, the form saves just the ruling that it previews" {
  play(() => {
    campus = Campus()
    tab = campus.mia.open_tab("/propose")
    choose(tab, "HC A", "Limits")
    choose(tab, "HC B", "Derivatives")
    tab.type("Home course", "MATH 2 Calculus")
    listed = campus.mia.send(Server.courses.list(each(:college, :department)))
    campus.registrar.send(Server.courses.remove(Seen.of(listed[each(0..listed.size)])))
    wait(3s)

    previewed = tab.texts(css(".preview .code"))
    tab.click(send)
    saved = campus.mia.send(Server.rulings.list()).map(it => it.ruling.equivalence)
    expect saved.flat_map(it => it.outside + [it.home]).map(it => "{it.details.code}") == previewed
  })
}

// ## Revising

test "an adviser revises a ruling that was sent back, and then withdraws it" {
  play(() => {
    campus = Campus()
    id = campus.propose([campus.a], campus.math_2)
    campus.send_back(id, "It's only half.")
    tab = campus.mia.open_tab("/rulings")
    tab.click("Sent back (1)")

    // who proposed it, and not who took the last step
    expect tab.texts(css("tbody td"))[3] == "mia"
    tab.click("HC A → MATH 2")
    tab.click("Revise")
    expect tab.is_visible("Registrar sent this back: It's only half.")
    choose(tab, "HC B", "Derivatives")
    tab.click(send)
    expect tab.texts(css("h1")) == ["HC A + HC B → MATH 2"] and tab.is_visible("Waiting")

    tab.click("Withdraw")
    tab.click("Withdraw it")
    expect tab.texts(css(".history b"))
      == ["Proposed by mia", "Sent back by Registrar", "Revised by mia", "Withdrawn by mia"]
    expect not tab.is_visible("Revise")
  })
}

test "a revision is refused if the ruling was approved while it was being typed" {
  play(() => {
    campus = Campus()
    id = campus.propose([campus.a], campus.math_1)
    tab = campus.mia.open_tab("/rulings/{id}/revise")
    tab.type("Home course", "MATH 2 Calculus")
    campus.approve(id)
    wait(2s)
    tab.click(send)
    expect tab.is_visible("This ruling has already been approved.")
    expect campus.ruling(id).proposal.home_id == campus.math_1
  })
}

// ## Conditions

test "an adviser proposes conditions, is told of a mistake, and later revises them" {
  play(() => {
    campus = Campus()
    tab = campus.mia.open_tab("/propose")
    choose(tab, "HC A", "Limits")
    tab.type("Home course", "MATH 1 Precalculus")
    expect tab.texts(css(".condition-fields option")).join(" ")
      == "None A+ A A− B+ B B− C+ C C− D+ D D−"

    tab.type("Minimum grade", "C")
    tab.type("Last year", "2023")
    for (first_year, refusal) in [
      ("1949", "Enter a year from 1950 to 2100."),
      ("2024", "The first year can't be after the last."),
    ] {
      tab.type("First year", first_year)
      tab.click(send)
      expect tab.is_visible(refusal)
    }

    tab.type("First year", "2018")
    expect tab.texts(css(".preview .conditions")) == ["C or better, 2018 to 2023"]
    tab.click(send)
    expect campus.mia.send(Server.rulings.list()).map(it => it.ruling.proposal.conditions)
      == [c_from_2018_to_2023]

    tab.click("Revise")
    expect tab.value("First year") == "2018"
    tab.type("Minimum grade", "None")
    tab.type("Last year", "")
    tab.click(send)
    expect tab.texts(css(".conditions")) == ["from 2018"]
  })
}

// ## Labs

fn fill_in_with_lab(campus: Campus) -> BrowserTab {
  tab = campus.mia.open_tab("/propose")
  choose(tab, "HC A", "Limits")
  tab.type("Home course", "MATH 1 Precalculus")
  tab.type("Lab", "MATH 1L Workshop")
  tab
}

test "an adviser proposes a lab, is told of a mistake, and later changes it and takes it out" {
  play(() => {
    campus = Campus()
    _ = campus.add_lab()
    tab = fill_in_with_lab(campus)
    expect tab.texts(css(".preview .code")) == ["HC A", "MATH 1", "MATH 1L"]
    tab.type("Lab", "MATH 1 Precalculus")
    tab.click(send)
    expect tab.is_visible("The lab can't be the home course itself.")
    expect has_none(tab, ".preview")

    tab.type("Lab", "MATH 1L Workshop")
    tab.click(send)
    expect tab.texts(css("h1")) == ["HC A → MATH 1 + MATH 1L"]
    for (choice, homes) in [
      ("MATH 2 Calculus", "MATH 1 + MATH 2"),
      ("None", "MATH 1"),
    ] {
      tab.click("Revise")
      expect tab.value("Lab") != ""
      tab.type("Lab", choice)
      tab.click(send)
      expect tab.texts(css("h1")) == ["HC A → {homes}"]
    }
  })
}

test "a chosen lab that leaves the catalog stays in the form until the adviser takes it out" {
  play(() => {
    campus = Campus()
    lab = campus.add_lab()
    tab = fill_in_with_lab(campus)
    campus.registrar.send(Server.courses.remove(Seen.of(campus.course(lab))))
    wait(3s)
    tab.click(send)
    expect tab.has_text(css("form"), "It may have been removed.")
    expect tab.value("Lab") == "{lab}" and has_none(tab, ".preview")

    tab.type("Lab", "None")
    tab.click(send)
    expect tab.texts(css("h1")) == ["HC A → MATH 1"]
  })
}

// ## Text that she hasn't picked from the list

fn enter(tab: BrowserTab, text: Str) {
  tab.type(field, text)
  tab.press_in(field, "enter")
}

fn saved_outside_ids(campus: Campus) -> List<List<Int>> {
  campus.mia.send(Server.rulings.list())
    .map(it => it.ruling.equivalence.outside.map(course => course.id))
}

test "a mistyped second course stops a proposal, and the form keeps everything" {
  play(() => {
    campus = Campus()
    (_, mat_141, mat_142) = campus.add_mat_courses()
    tab = campus.mia.open_tab("/propose")
    tab.type("Home course", "MATH 2 Calculus")
    enter(tab, "MAT 141")
    enter(tab, "MAT 1422")
    expect saved_outside_ids(campus).is_empty() and tab.is_visible(pick_or_clear)
    tab.click(send)
    expect saved_outside_ids(campus).is_empty() and tab.is_visible(pick_or_clear)
    expect tab.value(field) == "MAT 1422" and tab.attribute(field, "aria-invalid") == "true"
    expect tab.texts(css(".preview .code")) == ["MAT 141", "MATH 2"]

    enter(tab, "MAT 142")
    expect not tab.is_visible(pick_or_clear)
    tab.click(send)
    expect tab.texts(css("h1")) == ["MAT 141 + MAT 142 → MATH 2"] and tab.is_visible("Waiting")
    expect saved_outside_ids(campus) == [[mat_141, mat_142]]
  })
}

test "a course that isn't picked stops a revision until its text is cleared" {
  play(() => {
    campus = Campus()
    (_, mat_141, _) = campus.add_mat_courses()
    id = campus.propose([mat_141], campus.math_2)
    tab = campus.mia.open_tab("/rulings/{id}/revise")
    tab.type(field, "MAT 142")
    tab.type("Reasons", "It takes both.")
    tab.click(send)
    expect campus.mia.send(Server.rulings.detail(id)).history.size == 1
    expect tab.is_visible(pick_or_clear) and tab.value(field) == "MAT 142"

    tab.type(field, each("", "  ", "\u{a0}"))
    tab.click(send)
    expect tab.texts(css("h1")) == ["MAT 141 → MATH 2"] and tab.is_visible("It takes both.")
    expect tab.texts(css(".history b")) == ["Proposed by mia", "Revised by mia"]
  })
}

// ## Whatever she does in "Outside courses"

table Typed   | text: Str {
  one_course  | "MAT 141"
  another     | "series"
  several     | "MAT"
  chosen      | "MAT 140"
  no_course   | "MAT 1422"
  only_a_dash | "-"
  spaces      | " "
  cleared     | ""
}

table Key {
  enter
  escape
  tab
  backspace
  arrowdown
}

type Touch = typing(Typed) | pasting(Typed) | pressing(Key) | removing_a_course | writing_reasons

type Touches = List<Touch> where it.size <= 6

const remove_button = "[aria-label^='Remove: ']"

// Returns the courses that are shown as chosen, as a ruling's heading would have them.
fn chosen(tab: BrowserTab) -> Text { tab.texts(css(".preview .outside .code")).join(" + ") }

test "the form sends all that the field shows, or else sends nothing and keeps it" (
  is_revising: Bool,
  touches: Touches,
) {
  set_time_limit(5m)
  play(() => {
    campus = Campus()
    (mat_140, _, _) = campus.add_mat_courses()
    id = campus.propose([mat_140], campus.math_1)
    before = campus.mia.send(Server.rulings.list())
    tab = campus.mia.open_tab(if is_revising { "/rulings/{id}/revise" } else { "/propose" })
    if not is_revising { enter(tab, "MAT 140") }
    tab.type("Home course", "MATH 2 Calculus")

    var courses = chosen(tab), text = ""
    for touch in touches {
      match touch {
        :typing(typed) => tab.type(field, typed.text)
        :pasting(typed) => tab.paste(field, typed.text)
        :pressing(key) => tab.press_in(field, key.name)
        :removing_a_course => if tab.count(css(remove_button)) == 1 {
          tab.click(css(remove_button))
        }
        :writing_reasons => tab.type("Reasons", "Alike")
      }

      if not tab.is_visible(send) { break }  // Enter has sent it.
      is_edit = touch is :typing(_) | :pasting(_) | :pressing(:backspace)
      is_pick = chosen(tab).size > courses.size
      if not (is_edit or is_pick) { expect tab.value(field) == text }
      (courses, text) = (chosen(tab), tab.value(field))
    }

    if tab.is_visible(send) { tab.click(send) }
    if text.is_blank() and not courses.is_empty() {
      expect tab.texts(css("h1")) == ["{courses} → MATH 2"]
    } else {
      expect campus.mia.send(Server.rulings.list()) == before
      expect (chosen(tab), tab.value(field)) == (courses, text)
      expect tab.is_visible(pick_or_clear) == not text.is_blank()
    }
  })
}

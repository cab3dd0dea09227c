// Scenes on an adviser's screens.
import calls { Seen }
import test_tabs { BrowserTab, css, open_tab }
import server/scenarios { wait }
import ./courses
import ./fixtures/accounts { joined }
import ./fixtures/campus { Campus, add_course }
import ./fixtures/tabs { has_none }
import ./main { play }
import ./providers
import ./rulings

with scenarios, test_tabs

fn choose(tab: BrowserTab, code: Str, title: Str) {
  tab.type("Outside courses", title)
  tab.click("{code} {title} (Harbor College)")
}

test "an adviser proposes two courses for one, and it's saved once whatever the network does" {
  play(() => {
    campus = Campus()
    tab = campus.mia.open_tab("/rulings")
    tab.click("Propose a ruling")
    choose(tab, "HC A", "Limits")
    choose(tab, "HC B", "Derivatives")
    tab.type("Home course", "MATH 2 Calculus")
    tab.type("Reasons", "They use our textbook.")
    expect tab.texts(css(".preview .code")) == ["HC A", "HC B", "MATH 2"]

    tab.set_network(each(:ok, :lost_request(1), :lost_reply(1)))
    tab.click("Send to the registrar")
    wait(45s)
    expect tab.texts(css("h1")) == ["HC A + HC B → MATH 2"]
    expect tab.is_visible("That's 30 credits outside for 5 here.")
    expect tab.is_visible("They use our textbook.") and tab.is_visible("Waiting")
    expect campus.mia.send(Server.rulings.list()).size == 1
  })
}

test "the form offers only the department's own courses, and explains a mistake" {
  play(() => {
    campus = Campus()
    art = campus.registrar.send(Server.providers.add(:department, "Art"))
    _ = add_course(campus.registrar, art, "ART 1", "Drawing", 3)
    campus.enact([campus.a], campus.math_1)
    tab = campus.mia.open_tab("/propose")
    expect tab.texts(css("select[required] option"))
      == ["Choose one", "MATH 1 Precalculus", "MATH 2 Calculus", "MATH 3 Statistics"]

    tab.type("Home course", "MATH 1 Precalculus")
    tab.click("Send to the registrar")
    expect tab.has_text(css("form"), "Choose from one to four outside courses.")
    choose(tab, "HC A", "Limits")
    tab.click("Send to the registrar")
    expect tab.is_visible("That ruling is already in the book.")
  })
}

test "a chosen course that leaves the catalog stays in the form until the adviser takes it out" {
  play(() => {
    campus = Campus()
    tab = campus.mia.open_tab("/propose")
    choose(tab, "HC A", "Limits")
    choose(tab, "HC B", "Derivatives")
    tab.type("Home course", "MATH 2 Calculus")
    derivatives = campus.mia.send(Server.courses.list(:college))[1]
    campus.registrar.send(Server.courses.remove(Seen.of(derivatives)))
    wait(3s)
    tab.click("Send to the registrar")
    expect tab.has_text(css("form"), "It may have been removed.")
    expect has_none(tab, ".preview")

    tab.click("Remove: A course that has left the catalog")
    tab.click("Send to the registrar")
    expect tab.texts(css("h1")) == ["HC A → MATH 2"]
  })
}

test "whichever course leaves the catalog, the form saves just the ruling that it previews" {
  play(() => {
    campus = Campus()
    tab = campus.mia.open_tab("/propose")
    choose(tab, "HC A", "Limits")
    choose(tab, "HC B", "Derivatives")
    tab.type("Home course", "MATH 2 Calculus")
    listed = campus.mia.send(Server.courses.list(each(:college, :department)))
    campus.registrar.send(Server.courses.remove(Seen.of(listed[each(0..listed.size)])))
    wait(3s)

    previewed = tab.texts(css(".preview .code"))
    tab.click("Send to the registrar")
    saved = campus.mia.send(Server.rulings.list()).map(it => it.ruling.equivalence)
    expect saved.flat_map(it => it.outside + [it.home]).map(it => "{it.details.code}") == previewed
  })
}

test "an adviser revises a ruling that was sent back, and then withdraws it" {
  play(() => {
    campus = Campus()
    id = campus.propose([campus.a], campus.math_2)
    campus.send_back(id, "It's only half.")
    tab = campus.mia.open_tab("/rulings")
    tab.click("Sent back (1)")

    // who proposed it, and not who took the last step
    expect tab.texts(css("tbody td"))[3] == "mia"
    tab.click("HC A → MATH 2")
    tab.click("Revise")
    expect tab.is_visible("Registrar sent this back: It's only half.")
    choose(tab, "HC B", "Derivatives")
    tab.click("Send to the registrar")
    expect tab.texts(css("h1")) == ["HC A + HC B → MATH 2"] and tab.is_visible("Waiting")

    tab.click("Withdraw")
    tab.click("Withdraw it")
    expect tab.texts(css(".history b"))
      == ["Proposed by mia", "Sent back by Registrar", "Revised by mia", "Withdrawn by mia"]
    expect not tab.is_visible("Revise")
  })
}

test "a revision is refused if the ruling was approved while it was being typed" {
  play(() => {
    campus = Campus()
    id = campus.propose([campus.a], campus.math_1)
    tab = campus.mia.open_tab("/rulings/{id}/revise")
    tab.type("Home course", "MATH 2 Calculus")
    campus.approve(id)
    wait(2s)
    tab.click("Send to the registrar")
    expect tab.is_visible("This ruling has already been approved.")
    expect campus.ruling(id).proposal.home_id == campus.math_1
  })
}

test "another department's adviser reads the rulings but has no buttons, and a visitor sees none" {
  play(() => {
    campus = Campus()
    campus.enact([campus.c], campus.math_3)
    campus.propose([campus.a], campus.math_1)
    wait(1m)
    campus.propose([campus.b], campus.math_2)
    tab = campus.add_biologist().open_tab("/rulings")
    expect tab.texts(css("[role=tab]"))
      == ["Waiting (2)", "Sent back (0)", "Approved (1)", "Withdrawn (0)", "Retired (0)"]
    expect tab.texts(css("tbody a")) == ["HC B → MATH 2", "HC A → MATH 1"]
    expect tab.texts(css("tbody td"))[1..4] == ["Harbor College", "Mathematics", "mia"]
    tab.click("HC A → MATH 1")
    expect has_none(tab, "main button, main .button")

    expect joined("val")
      .open_tab("/rulings")
      .is_visible("This is only for advisers and the registrar.")
    expect campus.registrar.open_tab("/propose")
      .is_visible("Only a department's adviser can propose a ruling.")
    expect open_tab("/rulings").is_visible("Sign in")
  })
}

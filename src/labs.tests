// How a ruling's lab is proposed, approved and shown.
import calls { Edit, Seen }
import tasks
import test_tabs { BrowserTab, css, open_tab }
import server/scenarios { wait }
import ../share/conditions { Conditions }
import ../share/entries { Proposal }
import ./courses
import ./decisions
import ./fixtures/campus { Campus, add_course, book_ids }
import ./fixtures/tabs { download_book, has_none, link_to, ticking }
import ./main { play }
import ./proposals
import ./providers
import ./rulings

with scenarios, test_tabs

const formula = "HC A → MATH 1 + MATH 1L"

fn fill_in_with_lab(campus: Campus) -> BrowserTab {
  tab = campus.mia.open_tab("/propose")
  tab.type("Outside courses", "Limits")
  tab.click("HC A Limits (Harbor College)")
  tab.type("Home course", "MATH 1 Precalculus")
  tab.type("Lab", "MATH 1L Workshop")
  tab
}

test "an adviser proposes a lab, is told of a mistake, and later changes it and takes it out" {
  play(() => {
    campus = Campus()
    _ = campus.add_lab()
    tab = fill_in_with_lab(campus)
    expect tab.texts(css(".preview .code")) == ["HC A", "MATH 1", "MATH 1L"]
    tab.type("Lab", "MATH 1 Precalculus")
    tab.click("Send to the registrar")
    expect tab.is_visible("The lab can't be the home course itself.")
    expect has_none(tab, ".preview")

    tab.type("Lab", "MATH 1L Workshop")
    tab.click("Send to the registrar")
    expect tab.texts(css("h1")) == [formula]
    for (choice, homes) in [
      ("MATH 2 Calculus", "MATH 1 + MATH 2"),
      ("None", "MATH 1"),
    ] {
      tab.click("Revise")
      expect tab.value("Lab") != ""
      tab.type("Lab", choice)
      tab.click("Send to the registrar")
      expect tab.texts(css("h1")) == ["HC A → {homes}"]
    }
  })
}

test "a chosen lab that leaves the catalog stays in the form until the adviser takes it out" {
  play(() => {
    campus = Campus()
    lab = campus.add_lab()
    tab = fill_in_with_lab(campus)
    campus.registrar.send(Server.courses.remove(Seen.of(campus.course(lab))))
    wait(3s)
    tab.click("Send to the registrar")
    expect tab.has_text(css("form"), "It may have been removed.")
    expect tab.value("Lab") == "{lab}" and has_none(tab, ".preview")

    tab.type("Lab", "None")
    tab.click("Send to the registrar")
    expect tab.texts(css("h1")) == ["HC A → MATH 1"]
  })
}

test "a lab is any other course of the home course's department" {
  play(() => {
    campus = Campus()
    lab = campus.add_lab()
    biology = campus.registrar.send(Server.providers.add(:department, "Biology"))
    biol_101l = add_course(campus.registrar, biology, "BIOL 101L", "Dissection", 1)
    read = campus.ruling(campus.propose([campus.b], lab, lab_id: campus.math_2))
    refusal = "The lab has to be one of the department's courses. It may have been removed."
    for lab_id in [biol_101l, campus.b, 999] {
      expect campus.propose([campus.a], campus.math_1, lab_id: lab_id) fails e
        and e.message == refusal
      revision = Edit.of(read.proposal, Proposal { ..read.proposal, lab_id })
      expect campus.mia.send(Server.proposals.revise(read.id, revision)) fails e
        and e.message == refusal
    }

    courses = "\"outside_ids\":[{campus.a}],\"home_id\":{campus.math_1},\"lab_id\":{campus.math_1}"
    mia = campus.mia.with_header("idempotency-key", "its-own-lab")
    reply = mia.post("/_calls/proposals/propose", "\{\"proposal\":\{{courses}}}")
    expect reply.status() == 400 and reply.body.contains("The lab can't be the home course itself.")
    expect campus.mia.send(Server.rulings.list()).map(it => it.ruling) == [read]
  })
}

test "a ruling isn't approved from a screen that showed no lab" {
  play(() => {
    campus = Campus()
    lab = campus.add_lab()
    read = campus.ruling(campus.propose([campus.a], campus.math_1))
    tab = campus.registrar.open_tab("/rulings/{read.id}")
    with_lab = Proposal { ..read.proposal, lab_id: lab }
    campus.revise(read.id, with_lab)
    expect campus.registrar.send(Server.decisions.approve(Seen.of(read), none)) fails e
      and e.message.contains("changed since you saw it")

    wait(each(0s, 3s))
    tab.click("Approve")
    expect tab.has_text(css("body"), "has changed since") and book_ids().is_empty()
  })
}

test "a lab doesn't make a ruling's courses different from another's" {
  play(() => {
    campus = Campus()
    lab = campus.add_lab()
    first = campus.enact([campus.a], campus.math_1, lab_id: each(none, some(campus.math_2)))
    from_2024 = Conditions { first_year: 2024 }
    expect campus.enact([campus.a], campus.math_1, from_2024, lab_id: lab) fails e
      and e.message == "That ruling is already in the book for some of those years."

    campus.end(first, 2023)
    second = campus.enact([campus.a], campus.math_1, from_2024, lab_id: lab)
    expect book_ids() == [first, second]
  })
}

test "if a lab is proposed and removed at once, just one of those is done" {
  play(() => {
    campus = Campus()
    lab = campus.add_lab()
    proposal = Proposal { outside_ids: [campus.a], home_id: campus.math_1, lab_id: lab }
    seen = Seen.of(campus.course(lab))
    simulate(only: [], () => {
      statuses = tasks.map_index(2, i => match i {
        0 => campus.mia.post_call(Server.proposals.propose(proposal)).status()
        else => campus.registrar.post_call(Server.courses.remove(seen)).status()
      })

      expect statuses.sorted() == [200, 400]
      labs = campus.mia.send(Server.rulings.list()).filter_map(it => it.ruling.equivalence.lab)
      expect labs.map(course => course.id).has(lab) == (statuses[0] == 200)
    })
  })
}

// ## Where it's shown

test "the book and its download have one row for a ruling and its lab" {
  play(() => {
    campus = Campus()
    lab = campus.add_lab()
    campus.enact([campus.a], campus.math_1, lab_id: lab)
    campus.enact([campus.b], campus.math_2)
    tab = open_tab("/book")
    tab.type("Search", each("1L", "workshop"))
    expect tab.texts(css("tbody .code")) == ["HC A", "MATH 1 + MATH 1L"]
    expect tab.texts(css("tbody small")) == ["Limits", "Precalculus + Workshop"]
    expect tab.texts(css("tbody td:last-child")) == ["4"]
    rows = download_book(tab)
    expect rows[0].ends_with(",outside_titles,home_code,home_title,department,credits,conditions")
    expect rows[1..]
      == ["1,Harbor College,HC A,Limits,MATH 1 + MATH 1L,Precalculus + Workshop,Mathematics,4,"]
  })
}

test "a result shows the lab of a ruling that's passed over, or that she hasn't begun" {
  play(() => {
    campus = Campus()
    lab = campus.add_lab()
    campus.enact([campus.a, campus.b], campus.math_2)
    campus.enact([campus.a], campus.math_1, lab_id: lab)
    tab = ticking([campus.b])
    tab.click("Rulings for a single course that you haven't taken (1)")
    expect tab.texts(css("details .formula")) == [formula]
    tab.click("HC A Limits")
    expect tab.texts(css("#passed-over .formula")) == [formula]
  })
}

test "the lab is shown on a phone too" {
  set_time_limit(2m)
  play(() => {
    campus = Campus()
    lab = campus.add_lab()
    id = campus.enact([campus.a], campus.math_1, lab_id: lab)
    tab = campus.registrar.open_tab("/")
    tab.resize(390, 800)
    for (address, shown) in [
      (link_to([campus.a]), "MATH 1L"),
      ("/book", "MATH 1 + MATH 1L"),
      ("/priority", formula),
      ("/rulings?status=approved", formula),
      ("/rulings/{id}", "MATH 1L"),
    ] {
      tab.visit(address)
      expect tab.is_visible(shown)
    }
  })
}

test "sharing a lab makes rulings compete, but only their outside courses bring a warning" {
  play(() => {
    campus = Campus()
    lab = campus.add_lab()
    campus.enact([campus.a], campus.math_1, lab_id: lab)
    sharing = campus.enact([campus.b], campus.math_2, lab_id: lab)
    tab = campus.registrar.open_tab("/rulings/{sharing}")
    expect tab.texts(css("#rivals .formula")) == [formula] and has_none(tab, ".alert")

    tab.visit("/rulings/{campus.enact([campus.a], campus.math_2)}")
    expect tab.has_text(css(".alert"), "gets MATH 1 and MATH 1L by that ruling instead.")
    tab.visit("/priority")
    expect tab.texts(css(".outranked .warning"))
      == ["Someone with just these courses gets MATH 1 and MATH 1L by ruling 1 instead."]
  })
}

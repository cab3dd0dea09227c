// How a ruling's lab is proposed, approved and shown.
import calls { Edit, Seen }
import tasks
import test_tabs { BrowserTab, css, open_tab }
import server/scenarios { wait }
import ../share/conditions { Conditions }
import ../share/entries { CourseDetails, OutsideIds, Proposal }
import ./courses
import ./decisions
import ./fixtures/accounts { invited }
import ./fixtures/campus { Campus, add_course, book_ids }
import ./main { play }
import ./proposals
import ./providers
import ./rulings

with scenarios, test_tabs

const formula = "CHM 151 → CHEM 101 + CHEM 101L"

// Here `campus.mia` is Chemistry's adviser.
pub data Chemistry {
  campus: Campus,
  department: Int,
  chem_101: Int,
  chem_101l: Int,
  chem_110: Int,
  chm_151: Int,
  chm_152: Int,
}

pub fn Chemistry.new() -> Chemistry {
  campus = Campus()
  department = campus.registrar.send(Server.providers.add(:department, "Chemistry"))
  hill = campus.registrar.send(Server.providers.add(:college, "Hill College"))
  (adviser, _) = invited("cho", :adviser, department)
  Chemistry {
    campus: Campus { ..campus, mia: adviser },
    department,
    chem_101: add_course(adviser, department, "CHEM 101", "General Chemistry", 3),
    chem_101l: add_course(adviser, department, "CHEM 101L", "Bench Work", 1),
    chem_110: add_course(adviser, department, "CHEM 110", "Honors Chemistry", 5),
    chm_151: add_course(adviser, hill, "CHM 151", "One", 4),
    chm_152: add_course(adviser, hill, "CHM 152", "Two", 4),
  }
}

// Puts a ruling for CHEM 101 and its lab last in the book, and returns its id.
pub fn Chemistry.enact_with_lab(
  self,
  outside_ids: OutsideIds,
  conditions: Conditions = Conditions {},
) -> ignorable Text {
  @campus.enact(outside_ids, @chem_101, conditions, lab_id: @chem_101l)
}

pub fn Chemistry.lab(self) -> courses.Course {
  @campus.mia.send(Server.courses.offering(@department)).courses[1].course
}

fn Chemistry.fill_in_form(self) -> BrowserTab {
  tab = @campus.mia.open_tab("/propose")
  tab.type("Outside courses", "151")
  tab.click("CHM 151 One (Hill College)")
  tab.type("Home course", "CHEM 101 General Chemistry")
  tab.type("Lab", "CHEM 101L Bench Work")
  tab
}

test "an adviser proposes a lab, is told of a mistake, and later changes it and takes it out" {
  play(() => {
    tab = Chemistry().fill_in_form()
    expect tab.texts(css(".preview .code")) == ["CHM 151", "CHEM 101", "CHEM 101L"]
    tab.type("Lab", "CHEM 101 General Chemistry")
    tab.click("Send to the registrar")
    expect tab.is_visible("The lab can't be the home course itself.")
    expect tab.count(css(".preview")) == 0

    tab.type("Lab", "CHEM 101L Bench Work")
    tab.click("Send to the registrar")
    expect tab.texts(css("h1")) == [formula]
    for (lab, homes) in [
      ("CHEM 110 Honors Chemistry", "CHEM 101 + CHEM 110"),
      ("None", "CHEM 101"),
    ] {
      tab.click("Revise")
      expect tab.value("Lab") != ""
      tab.type("Lab", lab)
      tab.click("Send to the registrar")
      expect tab.texts(css("h1")) == ["CHM 151 → {homes}"]
    }
  })
}

test "a chosen lab that leaves the catalog stays in the form until the adviser takes it out" {
  play(() => {
    chemistry = Chemistry()
    tab = chemistry.fill_in_form()
    chemistry.campus.registrar.send(Server.courses.remove(Seen.of(chemistry.lab())))
    wait(3s)
    tab.click("Send to the registrar")
    expect tab.has_text(css("form"), "It may have been removed.")
    expect tab.value("Lab") == "{chemistry.chem_101l}" and tab.count(css(".preview")) == 0

    tab.type("Lab", "None")
    tab.click("Send to the registrar")
    expect tab.texts(css("h1")) == ["CHM 151 → CHEM 101"]
  })
}

test "a lab is any other course of the home course's department" {
  play(() => {
    Chemistry { campus, chem_101, chem_101l, chem_110, chm_151, chm_152, .. } = Chemistry()
    biology = campus.registrar.send(Server.providers.add(:department, "Biology"))
    biol_101l = add_course(campus.registrar, biology, "BIOL 101L", "Dissection", 1)
    read = campus.ruling(campus.propose([chm_152], chem_101l, lab_id: chem_110))
    refusal = "The lab has to be one of the department's courses. It may have been removed."
    for lab_id in [biol_101l, chm_152, 999] {
      expect campus.propose([chm_151], chem_101, lab_id: lab_id) fails e and e.message == refusal
      revision = Edit.of(read.proposal, Proposal { ..read.proposal, lab_id })
      expect campus.mia.send(Server.proposals.revise(read.id, revision)) fails e
        and e.message == refusal
    }

    courses = "\"outside_ids\":[{chm_151}],\"home_id\":{chem_101},\"lab_id\":{chem_101}"
    mia = campus.mia.with_header("idempotency-key", "its-own-lab")
    reply = mia.post("/_calls/proposals/propose", "\{\"proposal\":\{{courses}}}")
    expect reply.status() == 400 and reply.body.contains("The lab can't be the home course itself.")
    expect campus.mia.send(Server.rulings.list()).map(it => it.ruling) == [read]
  })
}

test "a ruling isn't approved from a screen that showed no lab" {
  play(() => {
    Chemistry { campus, chem_101, chem_101l, chm_151, .. } = Chemistry()
    read = campus.ruling(campus.propose([chm_151], chem_101))
    tab = campus.registrar.open_tab("/rulings/{read.id}")
    with_lab = Proposal { ..read.proposal, lab_id: chem_101l }
    _ = campus.mia.send(Server.proposals.revise(read.id, Edit.of(read.proposal, with_lab)))
    expect campus.registrar.send(Server.decisions.approve(Seen.of(read), none)) fails e
      and e.message.contains("changed since you saw it")

    wait(each(0s, 3s))
    tab.click("Approve")
    expect tab.has_text(css("body"), "has changed since") and book_ids().is_empty()
  })
}

test "a lab doesn't make a ruling's courses different from another's" {
  play(() => {
    chemistry = Chemistry()
    Chemistry { campus, chem_101, chem_110, chm_151, .. } = chemistry
    first = campus.enact([chm_151], chem_101, lab_id: each(none, some(chem_110)))
    from_2024 = Conditions { first_year: 2024 }
    expect chemistry.enact_with_lab([chm_151], from_2024) fails e
      and e.message == "That ruling is already in the book for some of those years."

    campus.registrar.send(Server.decisions.end(Seen.of(campus.ruling(first)), 2023, "Changed"))
    second = chemistry.enact_with_lab([chm_151], from_2024)
    expect book_ids() == [first, second]
  })
}

test "a ruling's lab stays in the catalog, and a correction to it goes in the history" {
  play(() => {
    chemistry = Chemistry()
    campus = chemistry.campus
    id = chemistry.enact_with_lab([chemistry.chm_151])
    lab = chemistry.lab()
    correcting = Server.courses.correct(lab.id, Edit.of(lab.details, CourseDetails {
      ..lab.details,
      credits: 2,
    }))

    expect campus.registrar.send(Server.courses.remove(Seen.of(lab))) fails e
      and e.message == "A ruling names this course, so it has to stay in the catalog."
    expect campus.mia.send(Server.courses.remove(Seen.of(lab))) fails e and e.kind is :forbidden
    expect campus.mia.send(correcting) fails e and e.kind is :forbidden

    _ = campus.registrar.send(correcting)
    expect campus.mia.open_tab("/rulings/{id}").texts(css(".history :is(b, p)")) == [
      "Proposed by cho",
      "Approved by Registrar",
      "Course corrected by Registrar",
      "CHEM 101L (Chemistry)",
      "Credits: from 1 to 2",
    ]
  })
}

test "if a lab is proposed and removed at once, just one of those is done" {
  play(() => {
    chemistry = Chemistry()
    Chemistry { campus, chem_101, chem_101l, chm_151, .. } = chemistry
    proposal = Proposal { outside_ids: [chm_151], home_id: chem_101, lab_id: chem_101l }
    seen = Seen.of(chemistry.lab())
    simulate(only: [], () => {
      statuses = tasks.map_index(2, i => match i {
        0 => campus.mia.post_call(Server.proposals.propose(proposal)).status()
        else => campus.registrar.post_call(Server.courses.remove(seen)).status()
      })

      expect statuses.sorted() == [200, 400]
      labs = campus.mia.send(Server.rulings.list()).filter_map(it => it.ruling.equivalence.lab)
      expect labs.map(lab => lab.id).has(chem_101l) == (statuses[0] == 200)
    })
  })
}

// ## Where it's shown

test "the book and its download have one row for a ruling and its lab" {
  play(() => {
    chemistry = Chemistry()
    chemistry.enact_with_lab([chemistry.chm_151])
    chemistry.campus.enact([chemistry.chm_152], chemistry.chem_110)
    tab = open_tab("/book")
    tab.type("Search", each("101L", "bench"))
    tab.click("Download as CSV")
    expect tab.texts(css("tbody .code")) == ["CHM 151", "CHEM 101 + CHEM 101L"]
    expect tab.texts(css("tbody small")) == ["One", "General Chemistry + Bench Work"]
    expect tab.texts(css("tbody td:last-child")) == ["4"]
    rows = tab.downloads()[0].text().replace("\"", "").lines()
    expect rows[0].ends_with(",outside_titles,home_code,home_title,department,credits,conditions")
    expect rows[1..] == [
      "1,Hill College,CHM 151,One,CHEM 101 + CHEM 101L,General Chemistry + Bench Work,Chemistry,4,",
    ]
  })
}

test "the staff's searches find a ruling by its lab" {
  play(() => {
    chemistry = Chemistry()
    chemistry.enact_with_lab([chemistry.chm_151])
    chemistry.campus.enact([chemistry.chm_152], chemistry.chem_110)
    typed = each("101L", "bench")
    tab = chemistry.campus.registrar.open_tab("/priority")
    tab.type("Find a ruling", typed)
    expect tab.texts(css(".formula")) == [formula]
    expect tab.is_visible("Hill College · General Chemistry + Bench Work")

    tab.visit("/rulings?status=approved")
    tab.type("Search", typed)
    wait(1s)
    expect tab.texts(css("tbody a")) == [formula]
    tab.click(formula)
    expect tab.texts(css("h1")) == [formula]
    expect tab.texts(css(".home .code")) == ["CHEM 101", "CHEM 101L"]
    expect tab.is_visible("That's 4 credits outside for 4 here.")
  })
}

test "a result shows the lab of a ruling that's passed over, or that she hasn't begun" {
  play(() => {
    chemistry = Chemistry()
    Chemistry { campus, chem_110, chm_151, chm_152, .. } = chemistry
    campus.enact([chm_151, chm_152], chem_110)
    chemistry.enact_with_lab([chm_151])
    tab = open_tab("/?taken={chm_152}")
    tab.click("Rulings for a single course that you haven't taken (1)")
    expect tab.texts(css("details .formula")) == [formula]
    tab.click("CHM 151 One")
    expect tab.texts(css("#passed-over .formula")) == [formula]
  })
}

test "the lab is shown on a phone too" {
  set_time_limit(2m)
  play(() => {
    chemistry = Chemistry()
    id = chemistry.enact_with_lab([chemistry.chm_151])
    tab = chemistry.campus.registrar.open_tab("/")
    tab.resize(390, 800)
    for (address, shown) in [
      ("/?taken={chemistry.chm_151}", "CHEM 101L"),
      ("/book", "CHEM 101 + CHEM 101L"),
      ("/priority", formula),
      ("/rulings?status=approved", formula),
      ("/rulings/{id}", "CHEM 101L"),
    ] {
      tab.visit(address)
      expect tab.is_visible(shown)
    }
  })
}

test "sharing a lab makes rulings compete, but only their outside courses bring a warning" {
  play(() => {
    chemistry = Chemistry()
    Chemistry { campus, chem_101l, chem_110, chm_151, chm_152, .. } = chemistry
    chemistry.enact_with_lab([chm_151])
    sharing = campus.enact([chm_152], chem_110, lab_id: chem_101l)
    tab = campus.registrar.open_tab("/rulings/{sharing}")
    expect tab.texts(css("#rivals .formula")) == [formula] and tab.count(css(".alert")) == 0

    tab.visit("/rulings/{campus.enact([chm_151], chem_110)}")
    expect tab.has_text(css(".alert"), "gets CHEM 101 and CHEM 101L by that ruling instead.")
    tab.visit("/priority")
    expect tab.texts(css(".outranked .warning"))
      == ["Someone with just these courses gets CHEM 101 and CHEM 101L by ruling 1 instead."]
  })
}

// What a visitor receives by a ruling that has a lab. Each figure was worked out by hand.
import calls { Edit, Seen }
import test_tabs { BrowserTab, css, open_tab }
import server/scenarios { kill, start }
import ../share/conditions { Conditions }
import ../share/entries { CourseDetails }
import ./courses
import ./decisions
import ./fixtures/accounts { joined }
import ./grading { give, near_misses, received, why_unused }
import ./labs { Chemistry }
import ./main { play }
import ./saved_lists

with scenarios, test_tabs

fn ticking(ids: [Int]) -> BrowserTab { open_tab("/?{ids.map(id => "taken={id}").join("&")}") }

// Returns the credits, the number of courses received, and how many of hers were used. The first
// two have to agree with the courses that she's shown.
fn totals(tab: BrowserTab) -> List<Text> {
  shown = tab.texts(css("#awards .home small")).filter_map(note => note.cut(' ').0.to_int())
  figures = tab.texts(css(".totals dd"))
  expect figures[..2] == ["{shown.sum()}", "{shown.size}"]
  figures
}

test "once it's approved, a lab comes with its home course, also in a saved list" {
  play(() => {
    (Chemistry { campus, chem_101, chem_101l, chm_151, .. }, val) = (Chemistry(), joined("val"))
    id = campus.propose([chm_151], chem_101, lab_id: chem_101l)
    val.send(Server.saved_lists.save([chm_151], "So far"))
    expect totals(ticking([chm_151])) == ["0", "0", "0 of 1"]

    campus.registrar.send(Server.decisions.approve(Seen.of(campus.ruling(id)), none))
    if each(false, true) {
      kill()
      start([])
    }

    tab = val.open_tab("/saved")
    expect tab.is_visible("4 credits from 1 ticked course")
    expect tab.texts(css("article .badge")) == ["CHEM 101", "CHEM 101L"]
    tab.click("Open So far")
    expect received(tab) == ["CHEM 101", "CHEM 101L"] and totals(tab) == ["4", "2", "1 of 1"]
  })
}

test "a lab has its ruling's conditions" {
  play(() => {
    chemistry = Chemistry()
    chemistry.enact_with_lab([chemistry.chm_151], Conditions { minimum: :c })
    tab = ticking([chemistry.chm_151])
    give(tab, "CHM 151", "C", "")
    expect received(tab) == ["CHEM 101", "CHEM 101L"]
    give(tab, "CHM 151", "D", "")
    expect totals(tab) == ["0", "0", "0 of 1"]
    expect near_misses(tab) == [
      "Retake CHM 151 at Hill College (C or better) to receive CHEM 101 and CHEM 101L.",
      "+4 credits",
    ]
  })
}

test "a lab is lost with its home course" {
  play(() => {
    chemistry = Chemistry()
    Chemistry { campus, chem_110, chm_151, chm_152, .. } = chemistry
    campus.enact([chm_151, chm_152], chem_110)
    chemistry.enact_with_lab([chm_151])
    tab = ticking([chm_151])
    expect totals(tab) == ["4", "2", "1 of 1"]
    expect near_misses(tab) == [
      "Take CHM 152 at Hill College to receive CHEM 110. You would no longer receive CHEM 101 or CHEM 101L.",
      "+1 credit",
    ]

    tab.click("CHM 152 Two")
    expect received(tab) == ["CHEM 110"] and totals(tab) == ["5", "1", "2 of 2"]
    expect tab.texts(css("#passed-over .why")) == ["Ruling 1 already spends CHM 151."]
  })
}

test "a ruling with a lab takes over from one that was ended" {
  play(() => {
    chemistry = Chemistry()
    Chemistry { campus, chem_101, chm_151, .. } = chemistry
    first = campus.ruling(campus.enact([chm_151], chem_101))
    campus.registrar.send(Server.decisions.end(Seen.of(first), 2023, "It now has a lab."))
    chemistry.enact_with_lab([chm_151], Conditions { first_year: 2024 })
    tab = ticking([chm_151])
    give(tab, "CHM 151", "", "2023")
    expect totals(tab) == ["3", "1", "1 of 1"]
    give(tab, "CHM 151", "", "2024")
    expect totals(tab) == ["4", "2", "1 of 1"]
  })
}

test "a result follows a correction to the lab's credits" {
  play(() => {
    chemistry = Chemistry()
    chemistry.enact_with_lab([chemistry.chm_151])
    lab = chemistry.lab()
    change = Edit.of(lab.details, CourseDetails { ..lab.details, credits: 2 })
    _ = chemistry.campus.registrar.send(Server.courses.correct(lab.id, change))
    expect totals(ticking([chemistry.chm_151])) == ["5", "2", "1 of 1"]
  })
}

// ## A course that two rulings give

test "a lab that she already receives counts once, and she still gets its home course" {
  play(() => {
    (chemistry, val) = (Chemistry(), joined("val"))
    Chemistry { campus, chem_101l, chem_110, chm_151, chm_152, .. } = chemistry
    is_lab_of_both = each(false, true)
    if is_lab_of_both {
      campus.enact([chm_152], chem_110, lab_id: chem_101l)
    } else {
      campus.enact([chm_152], chem_101l)
    }

    chemistry.enact_with_lab([chm_151])
    (codes, credits): (List<Text>, Int) = if is_lab_of_both {
      (["CHEM 110", "CHEM 101L", "CHEM 101"], 9)
    } else {
      (["CHEM 101L", "CHEM 101"], 4)
    }

    tab = ticking([chm_151, chm_152])
    expect received(tab) == codes and totals(tab) == ["{credits}", "{codes.size}", "2 of 2"]
    expect tab.texts(css("#awards .why"))
      == ["Ruling 1 already gives you the lab, CHEM 101L, so it counts once."]

    val.send(Server.saved_lists.save([chm_151, chm_152], "So far"))
    saved = val.send(Server.saved_lists.mine())[0]
    expect saved.received.map(course => "{course.details.code}") == codes
    expect saved.credits == credits
  })
}

test "a ruling whose home course she receives as a lab is passed over, and isn't a near miss" {
  play(() => {
    chemistry = Chemistry()
    Chemistry { campus, chem_101l, chm_151, chm_152, .. } = chemistry
    chemistry.enact_with_lab([chm_151])
    campus.enact([chm_152], chem_101l)
    tab = ticking([chm_151])
    expect not tab.is_visible("One course away")
    tab.click("CHM 152 Two")
    expect totals(tab) == ["4", "2", "1 of 2"]
    expect tab.texts(css("#passed-over .why")) == ["Ruling 1 already gives you CHEM 101L."]
    expect why_unused(tab) == ["Its ruling was passed over for a higher one."]
  })
}

test "a ruling that's passed over doesn't give its lab" {
  play(() => {
    chemistry = Chemistry()
    chemistry.campus.enact([chemistry.chm_152], chemistry.chem_101)
    chemistry.enact_with_lab([chemistry.chm_151])
    tab = ticking([chemistry.chm_151, chemistry.chm_152])
    expect received(tab) == ["CHEM 101"] and totals(tab) == ["3", "1", "1 of 2"]
  })
}

test "a near miss neither promises nor takes away a lab that she has either way" {
  play(() => {
    chemistry = Chemistry()
    Chemistry { campus, chem_101l, chm_151, chm_152, .. } = chemistry
    chemistry.enact_with_lab([chm_151, chm_152])
    campus.enact([chm_152], chem_101l)
    expect near_misses(ticking([chm_152]))
      == ["Take CHM 151 at Hill College to receive CHEM 101.", "+3 credits"]
  })
}

test "a near miss doesn't promise its lab if a higher ruling would give the home course alone" {
  play(() => {
    chemistry = Chemistry()
    Chemistry { campus, chem_101, chm_151, chm_152, .. } = chemistry
    campus.enact([chm_152], chem_101)
    chemistry.enact_with_lab([chm_151, chm_152])
    expect near_misses(ticking([chm_151]))
      == ["Take CHM 152 at Hill College to receive CHEM 101.", "+3 credits"]
  })
}

test "a near miss would earn its home course even if that came as a higher ruling's lab" {
  play(() => {
    chemistry = Chemistry()
    Chemistry { campus, chem_101l, chm_151, chm_152, .. } = chemistry
    chemistry.enact_with_lab([chm_152])
    campus.enact([chm_151, chm_152], chem_101l)
    expect near_misses(ticking([chm_151]))
      == ["Take CHM 152 at Hill College to receive CHEM 101L.", "+4 credits"]
  })
}

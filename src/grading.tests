// Scenes in which a visitor gives grades and years, with the words that she then reads.
import test_tabs { BrowserTab, css, open_tab }
import server/scenarios
import ../share/conditions { Conditions }
import ./courses
import ./fixtures/campus { Campus, add_course }
import ./main { play }
import ./providers

with scenarios, test_tabs

pub data Hill {
  campus: Campus,
  mat_140: Int,
  mat_141: Int,
  math_100: Int,
  math_101: Int,
  math_102: Int,
}

pub fn Hill.new() -> Hill {
  campus = Campus()
  hill = campus.mia.send(Server.providers.add(:college, "Hill College"))
  Hill {
    campus,
    mat_140: add_course(campus.mia, hill, "MAT 140", "One", 1),
    mat_141: add_course(campus.mia, hill, "MAT 141", "Two", 2),
    math_100: add_course(campus.mia, campus.math, "MATH 100", "Algebra", 3),
    math_101: add_course(campus.mia, campus.math, "MATH 101", "Calculus I", 4),
    math_102: add_course(campus.mia, campus.math, "MATH 102", "Calculus II", 5),
  }
}

pub const c_from_2018_to_2023 = Conditions { minimum: :c, first_year: 2018, last_year: 2023 }

// An empty grade or year leaves that blank.
pub fn give(tab: BrowserTab, code: Str, grade: Str, year: Str) {
  tab.type("Grade in {code} at Hill College", if grade.is_empty() { "Grade" } else { grade })
  tab.type("Year of {code} at Hill College", year)
}

// Returns the option's value and the year that the fields for MAT 140 show.
pub fn given(tab: BrowserTab) -> List<Text> {
  [tab.value("Grade in MAT 140 at Hill College"), tab.value("Year of MAT 140 at Hill College")]
}

pub fn received(tab: BrowserTab) -> List<Text> { tab.texts(css("#awards .home .code")) }

pub fn why_unused(tab: BrowserTab) -> List<Text> { tab.texts(css("#unused .why")) }

pub fn assumed(tab: BrowserTab) -> List<Text> { tab.texts(css(".assumed")) }

pub fn near_misses(tab: BrowserTab) -> List<Text> { tab.texts(css(".outlook span")) }

fn has_none(tab: BrowserTab, selector: Str) -> Bool { tab.count(css(selector)) == 0 }

test "a ruling accepts only its grades and years" {
  play(() => {
    hill = Hill()
    hill.campus.enact([hill.mat_140], hill.math_101, c_from_2018_to_2023)
    tab = open_tab("/")
    tab.click("MAT 140 One")
    for (grade, year) in [("C", "2018"), ("A", "2023")] {
      give(tab, "MAT 140", grade, year)
      expect received(tab) == ["MATH 101"] and assumed(tab).is_empty()
    }

    for (grade, year, conditions) in [
      ("", "", "C or better, 2018 to 2023"),
      ("B", "", "2018 to 2023"),
      ("", "2020", "C or better"),
    ] {
      give(tab, "MAT 140", grade, year)
      expect received(tab) == ["MATH 101"] and assumed(tab) == ["Assumes MAT 140: {conditions}."]
    }

    for (grade, year) in [("C−", "2020"), ("P", "2020"), ("A", "2017"), ("A", "2024")] {
      give(tab, "MAT 140", grade, year)
      expect received(tab).is_empty() and has_none(tab, "#near-misses, #passed-over")
      expect why_unused(tab) == ["Ruling 1 requires: C or better, 2018 to 2023."]
    }
  })
}

test "with no conditions, every grade but F earns credit" {
  play(() => {
    hill = Hill()
    hill.campus.enact([hill.mat_140], hill.math_100)
    tab = open_tab("/?taken={hill.mat_140}")
    for grade in ["D−", "P", ""] {
      give(tab, "MAT 140", grade, "")
      expect received(tab) == ["MATH 100"] and assumed(tab).is_empty()
    }

    give(tab, "MAT 140", "F", "")
    expect received(tab).is_empty() and why_unused(tab) == ["A failed course earns no credit."]
    expect near_misses(tab) == ["Retake MAT 140 at Hill College to receive MATH 100.", "+3 credits"]
  })
}

test "a better grade earns a better course, and only the wrong order has a warning" {
  play(() => {
    hill = Hill()
    hill.campus.enact([hill.mat_140], hill.math_101, Conditions { minimum: :b })
    hill.campus.enact([hill.mat_140], hill.math_100)
    tab = open_tab("/?taken={hill.mat_140}")
    give(tab, "MAT 140", "B", "")
    expect received(tab) == ["MATH 101"]
    expect tab.texts(css("#passed-over .formula")) == ["MAT 140 → MATH 100"]
    give(tab, "MAT 140", "B−", "")
    expect received(tab) == ["MATH 100"] and has_none(tab, "#passed-over")
    expect near_misses(tab) == [
      "Retake MAT 140 at Hill College (B or better) to receive MATH 101. You would no longer receive MATH 100.",
      "+1 credit",
    ]

    order = hill.campus.registrar.open_tab("/priority")
    expect has_none(order, ".outranked")
    order.click("More for MAT 140 → MATH 101 (B or better)")
    order.click("Put last")
    expect order.texts(css(".outranked button")) == ["Put 2 above 1"]
  })
}

test "each course of a pair has to meet the conditions" {
  play(() => {
    hill = Hill()
    conditions = Conditions { minimum: :c, first_year: 2020 }
    hill.campus.enact([hill.mat_140, hill.mat_141], hill.math_102, conditions)
    tab = open_tab("/?taken={hill.mat_140}&taken={hill.mat_141}")
    give(tab, "MAT 140", "A", "2021")
    give(tab, "MAT 141", "D", "2022")
    required: Text = "Ruling 1 requires: C or better, from 2020."
    expect received(tab).is_empty()
    expect why_unused(tab) == ["It counts only together with other courses.", required]
    expect near_misses(tab) == [
      "Retake MAT 141 at Hill College (C or better, from 2020) to receive MATH 102.",
      "+5 credits",
    ]

    give(tab, "MAT 140", "A", "2019")
    expect why_unused(tab) == [required, required] and has_none(tab, "#near-misses")
  })
}

test "an award says what it assumed of each course, and whose if it mixes colleges" {
  play(() => {
    hill = Hill()
    ids = [hill.mat_140, hill.mat_141, hill.campus.a, hill.campus.b]
    hill.campus.enact([ids[0], ids[1], ids[2]], hill.math_102, c_from_2018_to_2023)
    hill.campus.enact([ids[3]], hill.math_100, Conditions { last_year: 2023 })
    tab = open_tab("/?{ids.map(id => "taken={id}").join("&")}")
    give(tab, "MAT 140", "A", "")
    give(tab, "MAT 141", "A", "2020")
    expect tab.texts(css("#awards li:first-child .assumed")) == [
      "Assumes MAT 140 (Hill College): 2018 to 2023.",
      "Assumes HC A (Harbor College): C or better, 2018 to 2023.",
    ]
    expect tab.texts(css("#awards li:last-child .assumed")) == ["Assumes HC B: until 2023."]
  })
}

test "a ruling whose years are over isn't a near miss, and doesn't block one" {
  play(() => {
    hill = Hill()
    hill.campus.enact([hill.mat_141], hill.math_100, Conditions { last_year: 2023 })
    hill.campus.enact([hill.mat_140, hill.mat_141], hill.math_102)
    tab = open_tab("/?taken={hill.mat_140}")
    expect near_misses(tab) == ["Take MAT 141 at Hill College to receive MATH 102.", "+5 credits"]
    expect has_none(tab, "#near-misses details")
  })
}

test "a near miss gives its conditions, whether or not a higher ruling blocks it" {
  play(() => {
    hill = Hill()
    hill.campus.enact([hill.mat_140, hill.mat_141], hill.math_100, Conditions { minimum: :b })
    b_from_2030 = Conditions { minimum: :b, first_year: 2030 }
    hill.campus.enact([hill.mat_140, hill.mat_141], hill.math_102, b_from_2030)
    expect near_misses(open_tab("/?taken={hill.mat_140}")) == [
      "Take MAT 141 at Hill College (B or better) to receive MATH 100.",
      "+3 credits",
      "Even with MAT 141 at Hill College (B or better, from 2030), a higher ruling would spend one of these courses first.",
      "+3 credits",
    ]
  })
}

// ## The address

test "a grade and a year last through a reload, follow the address, and go with their tick" {
  play(() => {
    id = Hill().mat_140
    tab = open_tab("/?taken={id}")
    give(tab, "MAT 140", "C+", "2020")
    expect tab.address() == "/?taken={id}&grade={id}.c_plus&year={id}.2020"
    tab.reload()
    expect given(tab) == ["c_plus", "2020"]

    tab.type("Year of MAT 140 at Hill College", "202")
    expect given(tab) == ["c_plus", "202"] and tab.address() == "/?taken={id}&grade={id}.c_plus"
    tab.visit("/?taken={id}&year={id}.1999")
    expect given(tab) == ["", "1999"]

    tab.click(each("MAT 140 One", "Untick all"))
    expect tab.address() == "/"
    tab.click("MAT 140 One")
    expect given(tab) == ["", ""]
  })
}

test "a year is typed a key at a time on a phone, and comes back with Back" {
  play(() => {
    hill = Hill()
    hill.campus.enact([hill.mat_140], hill.math_101, c_from_2018_to_2023)
    tab = open_tab("/?taken={hill.mat_140}")
    tab.resize(390, 800)
    tab.click("Year of MAT 140 at Hill College")
    for digit in ["2", "0", "2", "4"] { tab.press(digit) }
    expect received(tab).is_empty()
    tab.click(each("Check", "The book"))
    tab.back()
    expect given(tab) == ["", "2024"] and received(tab).is_empty()
  })
}

test "a hundred courses' grades and years fit in an address" {
  set_time_limit(2m)
  play(() => {
    campus = Campus()
    pasted = List.filled_by(100, number => "Z {number},Extra,1").join("\n")
    _ = campus.mia.send(Server.courses.add_pasted(campus.harbor, pasted))
    ids = campus.mia.send(Server.courses.list(:college))[3..].map(course => course.id)
    campus.enact([ids[99]], campus.math_1, Conditions { minimum: :c })
    tab = open_tab("/?{ids.map(id => "taken={id}&grade={id}.c_minus&year={id}.2020").join("&")}")
    expect tab.texts(css(".totals dd")) == ["0", "0", "0 of 100"]
    tab.type("Grade in Z 99 at Harbor College", "C")
    expect tab.texts(css(".totals dd")) == ["3", "1", "1 of 100"]
  })
}

test "a value in the address that isn't valid counts as blank" {
  play(() => {
    hill = Hill()
    id = hill.mat_140
    hill.campus.enact([id], hill.math_101, c_from_2018_to_2023)
    tab = open_tab("/")
    for wrong in [
      "{id}.e",
      "{id}.1949",
      "{id}.2101",
      "{id}.2010x",
      "{id}.",
      "{id}",
      "",
      "1{id}.f",
      "%FF",
    ] {
      tab.visit("/?taken={id}&grade={wrong}&year={wrong}")
      expect given(tab) == ["", ""] and received(tab) == ["MATH 101"]
    }

    tab.visit("/?taken={id}&grade={id}.d&year={id}.99999999999999999999")
    expect given(tab) == ["d", ""] and received(tab).is_empty()
  })
}

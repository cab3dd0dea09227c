// Scenes in which someone searches for a course or a ruling.
import test_tabs { BrowserTab, css, open_tab }
import server/scenarios { wait }
import ../share/conditions { Conditions }
import ../share/entries { CourseCode }
import ./fixtures/campus { Campus, add_course }
import ./fixtures/tabs { download_book }
import ./main { play }

with scenarios, test_tabs

// Each place that has a search. `found` selects one element for each result.
table Place    | field: Str        | found: Str {
  first_screen | "Find a course"   | ".choices .code"
  proposal     | "Outside courses" | "[role=option]"
  catalog      | "Search"          | "tbody .code"
  book         | "Search"          | "tbody td:nth-child(2) .code"
  rulings      | "Search"          | "tbody a"
  priority     | "Find a ruling"   | ".formula"
}

fn Place.open(self, campus: Campus) -> BrowserTab {
  match self {
    :first_screen => campus.mia.open_tab("/")
    :proposal => campus.mia.open_tab("/propose")
    :catalog => campus.mia.open_tab("/catalog/{campus.harbor}")
    :book => campus.mia.open_tab("/book")
    :rulings => campus.mia.open_tab("/rulings?status=approved")
    :priority => campus.registrar.open_tab("/priority")
  }
}

fn Place.search(self, tab: BrowserTab, typed: Str) -> List<Text> {
  tab.type(@field, typed)
  tab.texts(css(@found))
}

// The search has one result, which begins with this code.
fn Place.expect_just(self, tab: BrowserTab, typed: Str, code: Str) {
  expect @search(tab, typed) is [only] and only.starts_with(code)
}

// ## How a code is spelled

test "a code is found with no space, a hyphen, or a PDF's space or dash" {
  play(() => {
    campus = Campus()
    (mat_140, mat_141, _) = campus.add_mat_courses()
    campus.enact([mat_140], campus.math_1)
    campus.enact([mat_141], campus.math_2)
    place = each(Place.all)
    tab = place.open(campus)
    for typed in ["MAT140", "mat-140", "MAT\u{a0}140", "MAT\u{2011}140", "MAT\u{2013}140"] {
      place.expect_just(tab, typed, "MAT 140")
    }

    if place is :book | :rulings | :priority { place.expect_just(tab, "MATH1", "MAT 140") }
  })
}

test "the book's download has just the ruling that such a search found" {
  play(() => {
    campus = Campus()
    (mat_140, mat_141, _) = campus.add_mat_courses()
    campus.enact([mat_140], campus.math_1)
    campus.enact([mat_141], campus.math_2)
    tab = Place.book.open(campus)
    tab.type("Search", each("MAT140", "MAT\u{2013}140"))
    expect download_book(tab) == [
      "number,college,outside_codes,outside_titles,home_code,home_title,department,credits,conditions",
      "1,Harbor College,MAT 140,Functions,MATH 1,Precalculus,Mathematics,3,",
    ]
  })
}

test "a code that was saved with an en dash is found as it's typed" {
  play(() => {
    campus = Campus()
    campus.enact([campus.a], campus.math_1)
    campus.enact([add_course(campus.mia, campus.harbor, "BIO–200", "Cells", 3)], campus.math_2)
    place = each(Place.all)
    tab = place.open(campus)
    for typed in ["BIO200", "BIO 200", "BIO-200"] { place.expect_just(tab, typed, "BIO–200") }
    if place is :first_screen | :book { place.expect_just(tab, "harbor bio200", "BIO–200") }
  })
}

test "a course is found by its code, however the transcript spaces or hyphenates it" {
  play(() => {
    campus = Campus()
    _ = add_course(campus.mia, campus.harbor, each("MAT 140", "MAT-140", "MAT140"), "Series", 3)
    tab = open_tab("/")
    for typed in ["mat 140", "mat-140", "mat140"] {
      tab.type("Find a course", typed)
      expect tab.texts(css(".choices label span")) == ["Series"]
    }
  })
}

// ## What each search looks at

test "the book, Rulings and Priority each search their own parts of a ruling" {
  play(() => {
    campus = Campus()
    campus.enact([campus.a], campus.math_1, Conditions { minimum: :c, first_year: 2018 })
    campus.enact([campus.b], campus.math_2)
    place = each(Place.book, :rulings, :priority)
    tab = place.open(campus)
    (first, both, neither): (List<Text>, List<Text>, List<Text>) = (["HC A"], ["HC A", "HC B"], [])
    for (typed, expected) in [
      ("precalculus", first),
      ("2018", if place is :priority { neither } else { first }),
      ("limits", if place is :book { first } else { neither }),
      ("mia", if place is :rulings { both } else { neither }),
    ] {
      expect place.search(tab, typed).map(found => Text(found.first_bytes(4))).sorted() == expected
      expect tab.is_visible("There are no approved rulings to show.")
        == (place is :priority and expected.is_empty())
    }
  })
}

test "a hyphen stands for a space in a search for a course, but not in one for a ruling" {
  play(() => {
    campus = Campus()
    campus.enact([campus.a], campus.math_1)
    place = each(Place.first_screen, :proposal, :book, :rulings, :priority)
    tab = place.open(campus)
    if place is :first_screen | :proposal {
      place.expect_just(tab, "harbor-limits", "HC A")
    } else {
      place.expect_just(tab, "harbor precalculus", "HC A")
      expect place.search(tab, "harbor-precalculus").is_empty()
    }

    if place is :first_screen {
      expect place.search(tab, "harbor-pottery").is_empty()
      expect tab.is_visible(
        "No course matches. If yours isn't listed, ask its department's adviser here to look at it."
      )
    }
  })
}

test "the staff's searches find a ruling by its lab" {
  play(() => {
    campus = Campus()
    lab = campus.add_lab()
    campus.enact([campus.a], campus.math_1, lab_id: lab)
    campus.enact([campus.b], campus.math_2)
    (typed, formula) = (each("1L", "workshop"), "HC A → MATH 1 + MATH 1L")
    tab = campus.registrar.open_tab("/priority")
    tab.type("Find a ruling", typed)
    expect tab.texts(css(".formula")) == [formula]
    expect tab.is_visible("Harbor College · Precalculus + Workshop")

    tab.visit("/rulings?status=approved")
    tab.type("Search", typed)
    wait(1s)
    expect tab.texts(css("tbody a")) == [formula]
    tab.click(formula)
    expect tab.texts(css("h1")) == [formula]
    expect tab.texts(css(".home .code")) == ["MATH 1", "MATH 1L"]
    expect tab.is_visible("That's 10 credits outside for 4 here.")
  })
}

test "Rulings doesn't search the dates of the last steps, but still sorts by them" {
  play(() => {
    campus = Campus()
    (mat_140, mat_141, mat_142) = campus.add_mat_courses()
    math_202 = add_course(campus.mia, campus.math, "MATH 202", "Topology", 4)
    for (outside, home) in [
      (mat_141, campus.math_2),
      (mat_140, campus.math_1),
      (mat_142, math_202),
    ] {
      campus.enact([outside], home)
      wait(1m)
    }

    tab = Place.rulings.open(campus)
    expect Place.rulings.search(tab, "MATH 202") == ["MAT 142 → MATH 202"]
    expect Place.rulings.search(tab, "2027").is_empty()
    newest_first: List<Text> = ["MAT 142 → MATH 202", "MAT 140 → MATH 1", "MAT 141 → MATH 2"]
    expect Place.rulings.search(tab, "") == newest_first
    tab.click(css("th button", text: "Last step"))
    expect tab.texts(css(Place.rulings.found)) == newest_first.reversed()
  })
}

// A date, an id or any other field that's searched but isn't shown would have one of these.
test "whichever letter or digit is searched for, each row that's listed shows it" {
  play(() => {
    campus = Campus()
    campus.enact([campus.a], campus.math_1)
    campus.enact([campus.b, campus.c], campus.math_2, lab_id: campus.math_3)
    (address, field, rows) = each(
      ("/book", "Search", "tbody tr:has(.code)"),
      ("/rulings?status=approved", "Search", "tbody tr:has(.code)"),
      ("/catalog/{campus.harbor}", "Search", "tbody tr:has(.code)"),
      ("/people", "Search", "tbody tr:has(td + td)"),
      ("/priority", "Find a ruling", ".ranked"),
    )
    tab = campus.registrar.open_tab(address)
    expect tab.count(css(rows)) >= 2
    for typed in "0123456789abcdefghijklmnopqrstuvwxyz".chars {
      tab.type(field, "{typed}")
      for row in tab.texts(css(rows)) { expect row.lower_ascii().contains("{typed}") }
    }
  })
}

// ## Any two spellings of a code

table Gap        | text: Str {
  nothing        | ""
  space          | " "
  hyphen         | "-"
  spaced_hyphen  | " - "
  no_break_space | "\u{a0}"
  wide_space     | "\u{3000}"
  em_dash        | "\u{2014}"
  minus_sign     | "\u{2212}"
  soft_hyphen    | "\u{ad}"
  zero_width     | "\u{200b}"
  direction_mark | "\u{200e}"
}

// These follow a code's first letter. A PDF often has one character for "fi".
table Letters | usual: Str | other: Str {
  plain       | "IO"       | "io"
  accented    | "É"        | "e\u{301}"
  ligature    | "FI"       | "\u{fb01}"
  sharp_s     | "SS"       | "ß"
}

data Spelling { is_usual: Bool, first: Gap, middle: Gap, last: Gap }

fn Spelling.of(self, letters: Letters) -> CourseCode {
  rest = if @is_usual { letters.usual } else { letters.other }
  "Z{@first.text}{rest}{@middle.text}77{@last.text}"
}

type Use = outside | home | lab

test "each search finds a course by any spelling that the catalog takes for its code" (
  letters: Letters,
  saved: Spelling,
  typed: Spelling,
  use: Use,
) {
  set_time_limit(5m)
  play(() => {
    campus = Campus()
    provider = if use is :outside { campus.harbor } else { campus.math }
    id = add_course(campus.mia, provider, saved.of(letters), "Sought", 3)
    expect add_course(campus.mia, provider, typed.of(letters), "Again", 3) fails e
      and e.message.contains("is already listed")

    campus.enact([campus.a], campus.math_1)
    match use {
      :outside => campus.enact([campus.b, id], campus.math_2)
      :home => campus.enact([campus.b], id)
      :lab => campus.enact([campus.b], campus.math_2, lab_id: id)
    }

    for place in Place.all {
      if place is :first_screen | :proposal and use is not :outside { continue }
      tab = place.open(campus)
      if place is :catalog { tab.visit("/catalog/{provider}") }
      tab.paste(place.field, typed.of(letters))
      expect tab.texts(css(place.found)) is [only]
        and only.starts_with(if place is :book | :rulings | :priority { "HC B" } else { "Z" })
      tab.close()
    }
  })
}

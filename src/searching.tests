// Scenes in which someone searches for a course or a ruling.
import test_tabs { BrowserTab, css }
import server/scenarios
import ./campus { Campus, Harbor, add_course }
import ./main { play }

with scenarios, test_tabs

// Each place that has a search. `found` selects one element for each result.
table Place    | field: Str        | found: Str {
  first_screen | "Find a course"   | ".choices .code"
  proposal     | "Outside courses" | "[role=option]"
  catalog      | "Search"          | "tbody .code"
  book         | "Search"          | "tbody td:nth-child(2) .code"
  rulings      | "Search"          | "tbody a"
  priority     | "Find a ruling"   | ".formula"
}

fn Place.open(self, campus: Campus) -> BrowserTab {
  match self {
    :first_screen => campus.mia.open_tab("/")
    :proposal => campus.mia.open_tab("/propose")
    :catalog => campus.mia.open_tab("/catalog/{campus.harbor}")
    :book => campus.mia.open_tab("/book")
    :rulings => campus.mia.open_tab("/rulings?status=approved")
    :priority => campus.registrar.open_tab("/priority")
  }
}

fn Place.search(self, tab: BrowserTab, typed: Str) -> List<Text> {
  tab.type(@field, typed)
  tab.texts(css(@found))
}

// The search has one result, which begins with this code.
fn Place.expect_just(self, tab: BrowserTab, typed: Str, code: Str) {
  expect @search(tab, typed) is [only] and only.starts_with(code)
}

test "a code is found with no space, a hyphen, or a PDF's space or dash" {
  play(() => {
    Harbor { campus, mat_140, mat_141, math_101, math_102, .. } = Harbor()
    campus.enact([mat_140], math_101)
    campus.enact([mat_141], math_102)
    place = each(Place.all)
    tab = place.open(campus)
    for typed in ["MAT140", "mat-140", "MAT\u{a0}140", "MAT\u{2011}140", "MAT\u{2013}140"] {
      place.expect_just(tab, typed, "MAT 140")
    }

    if place is :book | :rulings | :priority { place.expect_just(tab, "MATH101", "MAT 140") }
  })
}

test "the book's download has just the ruling that such a search found" {
  play(() => {
    Harbor { campus, mat_140, mat_141, math_101, math_102, .. } = Harbor()
    campus.enact([mat_140], math_101)
    campus.enact([mat_141], math_102)
    tab = Place.book.open(campus)
    tab.type("Search", each("MAT140", "MAT\u{2013}140"))
    tab.click("Download as CSV")
    expect tab.downloads()[0].text().replace("\"", "").lines() == [
      "number,college,outside_codes,outside_titles,home_code,home_title,department,credits,conditions",
      "1,Harbor College,MAT 140,Functions,MATH 101,Algebra,Mathematics,3,",
    ]
  })
}

test "a code that was saved with an en dash is found as it's typed" {
  play(() => {
    campus = Campus()
    campus.enact([campus.a], campus.math_1)
    campus.enact([add_course(campus.mia, campus.harbor, "BIO–200", "Cells", 3)], campus.math_2)
    place = each(Place.all)
    tab = place.open(campus)
    for typed in ["BIO200", "BIO 200", "BIO-200"] { place.expect_just(tab, typed, "BIO–200") }
    if place is :first_screen | :book { place.expect_just(tab, "harbor bio200", "BIO–200") }
  })
}

// The public book, and its download.
import test_tabs { css, open_tab }
import server/scenarios
import ./fixtures/campus { Campus, add_course }
import ./fixtures/tabs { download_book }
import ./main { play }

with scenarios, test_tabs

test "anyone can read, search and download the approved rulings" {
  play(() => {
    campus = Campus()
    campus.enact([campus.c], campus.math_3)
    campus.propose([campus.a], campus.math_1)
    campus.enact([campus.a, campus.b], campus.math_2)
    tab = open_tab("/book")
    expect tab.texts(css("tbody .code")) == ["HC C", "MATH 3", "HC A + HC B", "MATH 2"]
    expect tab.texts(css("tbody td:first-child")) == ["1", "2"]
    expect tab.texts(css("tbody td:last-child")) == ["4", "5"]

    tab.type("Search", "derivatives")
    expect download_book(tab)[1..]
      == ["2,Harbor College,HC A + HC B,Limits + Derivatives,MATH 2,Calculus,Mathematics,5,"]
  })
}

test "the download has the rows that are listed, as they're sorted and filtered" {
  play(() => {
    campus = Campus()
    vc_1 = add_course(campus.mia, campus.add_valley(), "VC 1", "Sampling", 3)
    campus.enact([campus.a], campus.math_1)
    campus.enact([vc_1], campus.math_3)
    campus.enact([campus.b], campus.math_2)
    tab = open_tab("/book")
    for _ in 0..2 { tab.click(css("th button", text: "Credits")) }
    expect tab.texts(css("tbody td:first-child")) == ["3", "2", "1"]
    tab.click("Filter by College")
    tab.click("Harbor College")
    tab.press("escape")
    expect tab.texts(css("tbody td:first-child")) == ["3", "1"]
    expect download_book(tab) == [
      "number,college,outside_codes,outside_titles,home_code,home_title,department,credits,conditions",
      "3,Harbor College,HC B,Derivatives,MATH 2,Calculus,Mathematics,5,",
      "1,Harbor College,HC A,Limits,MATH 1,Precalculus,Mathematics,3,",
    ]
  })
}

test "the book and its download have one row for a ruling and its lab" {
  play(() => {
    campus = Campus()
    lab = campus.add_lab()
    campus.enact([campus.a], campus.math_1, lab_id: lab)
    campus.enact([campus.b], campus.math_2)
    tab = open_tab("/book")
    tab.type("Search", each("1L", "workshop"))
    expect tab.texts(css("tbody .code")) == ["HC A", "MATH 1 + MATH 1L"]
    expect tab.texts(css("tbody small")) == ["Limits", "Precalculus + Workshop"]
    expect tab.texts(css("tbody td:last-child")) == ["4"]
    rows = download_book(tab)
    expect rows[0].ends_with(",outside_titles,home_code,home_title,department,credits,conditions")
    expect rows[1..]
      == ["1,Harbor College,HC A,Limits,MATH 1 + MATH 1L,Precalculus + Workshop,Mathematics,4,"]
  })
}

import test_tabs { css, open_tab }
import server/scenarios
import ./fixtures/campus { Campus }
import ./fixtures/tabs { download_book }
import ./main { play }

test "anyone can read, search and download the approved rulings" with scenarios, test_tabs {
  play(() => {
    campus = Campus()
    campus.enact([campus.c], campus.math_3)
    campus.propose([campus.a], campus.math_1)
    campus.enact([campus.a, campus.b], campus.math_2)
    tab = open_tab("/book")
    expect tab.texts(css("tbody .code")) == ["HC C", "MATH 3", "HC A + HC B", "MATH 2"]
    expect tab.texts(css("tbody td:first-child")) == ["1", "2"]
    expect tab.texts(css("tbody td:last-child")) == ["4", "5"]

    tab.type("Search", "derivatives")
    expect download_book(tab)[1..]
      == ["2,Harbor College,HC A + HC B,Limits + Derivatives,MATH 2,Calculus,Mathematics,5,"]
  })
}

import calls { Seen }
import test_tabs { css, open_tab }
import server/scenarios { becomes_true, kill, start }
import ./fixtures/accounts { join_by_form, joined }
import ./fixtures/campus { Campus, c_from_2018_to_2023 }
import ./fixtures/tabs { give, given, link_to, received, totals }
import ./main { play }

test "a visitor joins to save her ticks, and her list follows the book" with scenarios, test_tabs {
  play(() => {
    campus = Campus()
    campus.enact([campus.a, campus.b], campus.math_2)
    address = link_to([campus.a, campus.b, campus.c])
    tab = open_tab(address)
    tab.click("Save")
    join_by_form(tab, "val")
    tab.click("Save")
    tab.type("Name of the list", "So far")
    tab.click("Save it")
    campus.enact([campus.c], campus.math_3)

    tab.click("Saved")
    expect tab.is_visible("9 credits from 3 ticked courses")
    expect tab.texts(css("article .badge")) == ["MATH 2", "MATH 3"]
    tab.click("Open So far")
    expect tab.address() == address and tab.is_checked("HC B Derivatives")

    tab.click("Saved")
    tab.click("Delete So far")
    tab.click("Delete it")
    expect tab.has_text(css("main"), "You haven't saved a list yet.")
  })
}

test "a grade and a year go with a copied link and a saved list, through a restart"
    with scenarios, test_tabs {
  play(() => {
    campus = Campus()
    campus.enact([campus.a], campus.math_3, c_from_2018_to_2023)
    tab = open_tab("/")
    tab.click("HC A Limits")
    give(tab, "HC A", "C−", "2020")
    tab.click("Copy link")
    link = (tab.copied() else "").cut_last('/').1 else ""
    tab.click("Save")
    join_by_form(tab, "val")
    tab.click("Save")
    tab.type("Name of the list", "So far")
    tab.click("Save it")
    give(tab, "HC A", "A", "2021")
    kill()
    start([])

    tab.click("Saved")
    expect tab.is_visible("0 credits from 1 ticked course")
    tab.click("Open So far")
    for opened in [tab, open_tab("/{link}", browser: "phone")] {
      expect given(opened, "HC A") == ["c_minus", "2020"] and received(opened).is_empty()
    }
  })
}

test "a course that leaves the catalog drops out of a saved list" with scenarios, test_tabs {
  play(() => {
    (campus, val) = (Campus(), joined("val"))
    campus.enact([campus.a], campus.math_1)
    val.send(Server.saved_lists.save([campus.a, campus.c], "So far"))
    tab = val.open_tab("/saved")
    expect tab.is_visible("3 credits from 2 ticked courses")

    campus.registrar.send(Server.courses.remove(Seen.of(campus.course(campus.c))))
    expect becomes_true(5s, () => tab.is_visible("3 credits from 1 ticked course"))
    tab.click("Open So far")
    expect totals(tab) == ["3", "1", "1 of 1"]
  })
}

test "a visitor keeps up to twenty lists, which even the registrar can't see or delete"
    with scenarios {
  play(() => {
    (campus, val) = (Campus(), joined("val"))
    for _ in 0..20 { val.send(Server.saved_lists.save([campus.a], "A list")) }
    expect val.send(Server.saved_lists.save([], "One more")) fails e
      and e.message == "You can keep up to 20 lists. Delete one to make room."

    id = val.send(Server.saved_lists.mine())[0].id
    expect campus.registrar.send(Server.saved_lists.mine()).is_empty()
    expect campus.registrar.send(Server.saved_lists.delete(id)) fails e and e.kind is :not_found
  })
}

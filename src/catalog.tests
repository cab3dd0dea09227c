// Scenes on the catalog's screens.
import test_tabs { css, open_tab }
import server/scenarios
import ./fixtures/accounts { signed_in }
import ./fixtures/campus { Campus }
import ./fixtures/tabs { cells, has_none }
import ./main { play }

with scenarios, test_tabs

test "the registrar adds, corrects and removes a department and its course" {
  play(() => {
    tab = signed_in("registrar").open_tab("/catalog")
    expect tab.is_visible("There are no departments yet.")
    tab.type("New department", "Histroy")
    tab.click("Add department")
    tab.click("Histroy")
    tab.click("Rename")
    tab.type("Name", "History")
    tab.click("Save")

    tab.click("Add a course")
    tab.type("Course code", "hist 101")
    tab.type("Course title", "The Ancient World")
    tab.type("Number of credits", "31")
    tab.click("Add")
    expect tab.is_visible("Enter a whole number of credits from 0 to 30.")
    tab.type("Number of credits", "3")
    tab.click("Add")
    tab.click("Change HIST 101")
    tab.click("Correct")
    tab.type("Number of credits", "4")
    tab.click("Save")
    expect cells(tab) == ["HIST 101", "The Ancient World", "4"]

    tab.click("Remove department")
    tab.click("Remove it")
    expect tab.has_text(css("body"), "History can't be removed while it has courses or advisers.")
    tab.click("Change HIST 101")
    tab.click("Remove")
    tab.click("Remove it")
    tab.click("Remove department")
    tab.click("Remove it")
    expect tab.is_visible("There are no departments yet.")
  })
}

test "a visitor only reads the catalog, and an adviser can't add a department" {
  play(() => {
    adviser = Campus().mia.open_tab("/catalog")
    expect not adviser.is_visible("Add department")
    adviser.type("New college", "Alder College")
    adviser.click("Add college")
    adviser.click("Alder College")
    expect adviser.is_visible("Add a course") and not adviser.is_visible("Rename")

    tab = open_tab("/catalog")
    expect tab.texts(css("main li a")) == ["Mathematics", "Alder College", "Harbor College"]
    expect tab.texts(css("main li span")) == ["3 courses", "0 courses", "3 courses"]
    expect has_none(tab, "main form")
    tab.click("Mathematics")
    expect tab.texts(css("tbody .code")) == ["MATH 1", "MATH 2", "MATH 3"]
    expect not tab.is_visible("Add a course") and not tab.is_visible("Change MATH 1")
  })
}

// Scenes on the catalog's screens.
import test_tabs { BrowserTab, css, open_tab }
import server/scenarios
import ./courses
import ./fixtures/accounts { signed_in }
import ./fixtures/campus { Campus }
import ./fixtures/tabs { has_none }
import ./main { play }

with scenarios, test_tabs

fn cells(tab: BrowserTab) -> List<Text> {
  tab.texts(css("tbody td")).filter(text => not text.is_empty())
}

test "the registrar adds, corrects and removes a department and its course" {
  play(() => {
    tab = signed_in("registrar").open_tab("/catalog")
    expect tab.is_visible("There are no departments yet.")
    tab.type("New department", "Histroy")
    tab.click("Add department")
    tab.click("Histroy")
    tab.click("Rename")
    tab.type("Name", "History")
    tab.click("Save")

    tab.click("Add a course")
    tab.type("Course code", "hist 101")
    tab.type("Course title", "The Ancient World")
    tab.type("Number of credits", "31")
    tab.click("Add")
    expect tab.is_visible("Enter a whole number of credits from 0 to 30.")
    tab.type("Number of credits", "3")
    tab.click("Add")
    tab.click("Change HIST 101")
    tab.click("Correct")
    tab.type("Number of credits", "4")
    tab.click("Save")
    expect cells(tab) == ["HIST 101", "The Ancient World", "4"]

    tab.click("Remove department")
    tab.click("Remove it")
    expect tab.has_text(css("body"), "History can't be removed while it has courses or advisers.")
    tab.click("Change HIST 101")
    tab.click("Remove")
    tab.click("Remove it")
    tab.click("Remove department")
    tab.click("Remove it")
    expect tab.is_visible("There are no departments yet.")
  })
}

test "a visitor only reads the catalog, and an adviser can't add a department" {
  play(() => {
    adviser = Campus().mia.open_tab("/catalog")
    expect not adviser.is_visible("Add department")
    adviser.type("New college", "Alder College")
    adviser.click("Add college")
    adviser.click("Alder College")
    expect adviser.is_visible("Add a course") and not adviser.is_visible("Rename")

    tab = open_tab("/catalog")
    expect tab.texts(css("main li a")) == ["Mathematics", "Alder College", "Harbor College"]
    expect tab.texts(css("main li span")) == ["3 courses", "0 courses", "3 courses"]
    expect has_none(tab, "main form")
    tab.click("Mathematics")
    expect tab.texts(css("tbody .code")) == ["MATH 1", "MATH 2", "MATH 3"]
    expect not tab.is_visible("Add a course") and not tab.is_visible("Change MATH 1")
  })
}

test "an adviser pastes a college's courses, and either all are added or none" {
  play(() => {
    campus = Campus()
    tab = campus.mia.open_tab("/catalog/{campus.harbor}")
    tab.click("Paste several")
    tab.type("Rows to add", "HC D\tPottery\t2\nhc-a\tAgain\t3")
    tab.click("Add them")
    expect tab.is_visible("HC A is already listed, as Limits.")
    tab.type("Rows to add", "BIO 101\tBiology\t3\nBIO 101L\t\"\t1\nBIO 102\t\"\t4")
    tab.click("Add them")
    expect tab.is_visible("Row 2 has a quotation mark that isn't closed.")
    tab.type("Rows to add", "HC D\tPottery\t2\nHC E\tGlazing\t1")
    tab.click("Add them")
    expect tab.is_visible("Added 2 courses.")
    expect cells(tab)[9..] == ["HC D", "Pottery", "2", "HC E", "Glazing", "1"]

    pasting = Server.courses.add_pasted(campus.math, "MATH 9,Knots,3")
    expect campus.add_biologist().send(pasting) fails e and e.kind is :forbidden
  })
}

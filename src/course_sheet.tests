// Pasting courses from a spreadsheet.
import test_tabs
import server/scenarios
import ./courses
import ./fixtures/campus { Campus }
import ./fixtures/tabs { cells }
import ./main { play }

test "rows are read with tabs or commas, and blank ones are skipped" {
  pasted = each("A 1\tSets, Logic\t3\r\n\r\nA 2\tLab\t0\r\n", "A 1,\"Sets, Logic\",3\nA 2, Lab, 0")
  expect parse(pasted) == [
    CourseDetails { code: "A 1", title: "Sets, Logic", credits: 3 },
    CourseDetails { code: "A 2", title: "Lab", credits: 0 },
  ]
}

test "a mistake is reported with its row" {
  expect parse("A 1,Sets,3\nA 2,Lab") fails e
    and e.message == "Row 2 needs a code, a title and credits, and no more."
  expect parse("A 1,Sets,1.5") fails e
    and e.message == "Row 1 needs a whole number of credits from 0 to 30."
  expect parse(" ,Sets,1") fails e and e.message == "Row 1 needs a code of up to 16 characters."
  expect parse("A 1,\"Sets,3") fails e and e.message.contains("quotation mark")
  expect parse(" \n") fails e and e.message == "Paste at least one row."
  expect parse("A 1,Sets,3\n".repeat(501)) fails e
    and e.message == "Paste up to 500 rows at a time."
}

test "a mistake's row is numbered as in the spreadsheet, counting the blank ones" {
  expect parse("A 1,Sets,3\n\n\nA 2,Lab") fails e and e.message.starts_with("Row 4 needs")
}

test "a title may have quotation marks, which a spreadsheet copies as they are" {
  title = each("The \"Great\" Books", "\"Hamlet\" and After")
  expect parse("A 1\t{title}\t3").map(it => "{it.title}") == [title]
}

test "spaces round a cell and blank rows at the end don't spoil a paste" {
  pasted = each("A 1, \"Sets, Logic\", 3", "A 1\tSets, Logic\t3\u{a0}")
  expect parse(pasted) == [CourseDetails { code: "A 1", title: "Sets, Logic", credits: 3 }]
  expect parse("A 1\tSets\t3\n".repeat(500) + "\t\t\n").size == 500
}

fn unclosed(row: Int) -> Text { "Row {row} has a quotation mark that isn't closed." }

test "a quotation has to close on its own line, so that two rows never become one" {
  dittos = "BIO 101\tBiology\t3\nBIO 101L\t\"\t1\nBIO 102\t\"\t4"
  expect parse(each(dittos, dittos.replace("\t", ","))) fails e and e.message == unclosed(2)
  expect parse("A 1\t\"Hamlet\t3\nA 2\tPipe 2\"\t3") fails e and e.message == unclosed(1)
  expect parse("A 1,\"Sets\nand Logic\",3") fails e and e.message == unclosed(1)
  expect parse("A 1\t\"Hamlet\" and After\t3\nA 2\tPipe 2\"\t3").map(it => "{it.title}")
    == ["\"Hamlet\" and After", "Pipe 2\""]
}

// ## In the dialog

test "an adviser pastes a college's courses, and either all are added or none"
    with scenarios, test_tabs {
  play(() => {
    campus = Campus()
    tab = campus.mia.open_tab("/catalog/{campus.harbor}")
    tab.click("Paste several")
    tab.type("Rows to add", "HC D\tPottery\t2\nhc-a\tAgain\t3")
    tab.click("Add them")
    expect tab.is_visible("HC A is already listed, as Limits.")
    tab.type("Rows to add", "BIO 101\tBiology\t3\nBIO 101L\t\"\t1\nBIO 102\t\"\t4")
    tab.click("Add them")
    expect tab.is_visible("Row 2 has a quotation mark that isn't closed.")
    tab.type("Rows to add", "HC D\tPottery\t2\nHC E\tGlazing\t1")
    tab.click("Add them")
    expect tab.is_visible("Added 2 courses.")
    expect cells(tab)[9..] == ["HC D", "Pottery", "2", "HC E", "Glazing", "1"]

    pasting = Server.courses.add_pasted(campus.math, "MATH 9,Knots,3")
    expect campus.add_biologist().send(pasting) fails e and e.kind is :forbidden
  })
}

test "a row that can't be read is named before any code, and a paste can't repeat its own code"
    with scenarios, test_tabs {
  play(() => {
    campus = Campus()
    tab = campus.mia.open_tab("/catalog/{campus.harbor}")
    tab.click("Paste several")
    for (pasted, refusal) in [
      ("hc-a,Again,3\nHC D,\"Pottery,2", "Row 2 has a quotation mark that isn't closed."),
      ("HC D,Pottery,2\nhc-d,Glazing,1", "HC D is already listed, as Pottery."),
    ] {
      tab.type("Rows to add", pasted)
      tab.click("Add them")
      expect tab.is_visible(refusal)
      expect campus.mia.send(Server.courses.list(:college)).map(course => course.id)
        == [campus.a, campus.b, campus.c]
    }
  })
}

// ## Generated sheets

type Title = plain | with_comma | with_quotation | quotation_first | with_inches

table Title.text(self) -> CourseTitle {
  :plain           => "Sets"
  :with_comma      => "Sets, Logic"
  :with_quotation  => "The \"Great\" Books"
  :quotation_first => "\"Hamlet\" and After"
  :with_inches     => "Welding 2\" Pipe"
}

// Each of these opens a quotation that doesn't close.
table Opening | text: Str {
  ditto       | "\""
  word        | "\"Hamlet"
  doubled     | "\"Pipe 2\"\""
}

type Column = Int where 0 <= it < 3

type Line =
  | blank
  | empty_cells
  | course(Title, Credits)
  | lacks_credits(Title)
  | left_open(Column, Opening)

table Ending | text: Str {
  unix       | "\n"
  windows    | "\r\n"
  old_mac    | "\r"
  doubled    | "\r\r\n"
}

// A spreadsheet copies cells with tabs and no quoting, and saves them with commas and quoting.
type Source = copied | saved | typed

fn written(cells: [Text], source: Source) -> Text {
  if source is :copied { return cells.join("\t") }
  quoted = cells.map(cell => {
    if cell.has(',') or cell.has('"') { "\"{cell.replace("\"", "\"\"")}\"" } else { copy cell }
  })

  quoted.join(if source is :typed { ", " } else { "," })
}

test "a sheet gives just its courses, or else names its first wrong row" (
  lines: List<Line>,
  source: Source,
  ending: Ending,
) {
  pasted = lines
    .map(line => match line {
      :blank => ""
      :empty_cells => written(["", "", ""], source)
      :course(title, credits) => written(["A 1", title.text(), "{credits}"], source)
      :lacks_credits(title) => written(["A 1", title.text()], source)
      :left_open(column, opening) =>
        written(["A 1", "Sets", "3"], source).replace(["A 1", "Sets", "3"][column], opening.text)
    })
    .join(ending.text)

  courses = lines.filter_map(line => {
    :course(title, credits) = line else return none
    some(CourseDetails { code: "A 1", title: title.text(), credits })
  })

  if lines.find_where(line => line is :lacks_credits(_) | :left_open(_, _)) is some(at) {
    start = if lines[at] is :lacks_credits(_) { "Row {at + 1} needs" } else { unclosed(at + 1) }
    expect parse(pasted) fails e and e.message.starts_with(start)
  } else if courses.is_empty() {
    expect parse(pasted) fails e and e.message == "Paste at least one row."
  } else {
    expect parse(pasted) == courses
  }
}

table Scrap | text: Str {
  letter    | "x"
  quote     | "\""
  space     | " "
  comma     | ","
  tab       | "\t"
}

type Scraps = List<Scrap> where 1 <= it.size <= 4

test "whatever its titles hold, a paste keeps each line's code and credits, or is refused" (
  titles: (Scraps, Scraps),
  has_tabs: Bool,
  ending: Ending,
) {
  var pasted = ""
  for at, scraps in [titles.0, titles.1] {
    cells = ["A {at}", scraps.map(scrap => "{scrap.text}").join(""), "{at}"]
    pasted.add(cells.join(if has_tabs { "\t" } else { "," }) + ending.text)
  }

  courses = parse(pasted) catch _ { return }
  expect courses.map(it => "{it.code}: {it.credits}") == ["A 0: 0", "A 1: 1"]
}

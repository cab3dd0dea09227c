// The approved rulings, for anyone to search or download.
import browser
import csv
import fields
import icons { Icon }
import extra/data_table { DataTable, Query }
import ../../src/book { Numbered }
import ./code_search
import ./equivalence { ConditionsLine }
import ./layout { Shell }
import ./words

data Row {
  number: Int,
  college: Text,
  outside_codes: Text,
  outside_titles: Text,
  home_code: Text,
  home_title: Text,
  department: Text,
  credits: Int,
  conditions: Text,
}

Row is fields.Fields
Row is csv.Csv

fn Row.new(ruling: Numbered) -> Row {
  (outside, home) = (ruling.equivalence.outside, ruling.equivalence.home)
  Row {
    number: ruling.number,
    college: words.colleges(ruling.equivalence),
    outside_codes: words.outside_codes(ruling.equivalence),
    outside_titles: outside.map(course => "{course.details.title}").join(" + "),
    home_code: words.home_codes(ruling.equivalence),
    home_title: words.home_titles(ruling.equivalence),
    department: home.provider,
    credits: words.home_credits(ruling.equivalence),
    conditions: words.conditions(ruling.equivalence.conditions),
  }
}

// The spellings are kept apart from the row, which is what's downloaded.
data Listed { row: Row, spellings: Text }

Listed is fields.Fields

view BookScreen() at "/book" in Shell {
  live approved = await Server.book.list()
  var query = Query {}
  live respelled = code_search.respelled_words(@query.search)
  live rows = @approved.map(ruling => Listed {
    row: Row(ruling),
    spellings: code_search.spellings(words.all_courses(ruling.equivalence), @respelled),
  })

  live columns = [
    data_table.column("row.number", "No.", searchable: false),
    data_table.column("row.outside_codes", "Taken", cell_class: "wrap", also_shows: [
      "row.outside_titles", "row.conditions", "spellings",
    ]),
    data_table.column("row.college", "College", filter: true, cell_class: "wrap"),
    data_table.column("row.home_code", "Counts as", cell_class: "wrap", also_shows: [
      "row.home_title",
    ]),
    data_table.column("row.department", "Department", filter: true),
    data_table.column("row.credits", "Credits", searchable: false),
  ]
  live table = data_table.table(
    @rows,
    it => "{it.row.number}",
    @columns,
    @query,
    default_sort: "row.number",
    on.query: @query = value,
  )

  <title>"The book"</title>
  <header>
    <hgroup>
      <h1>"The book"</h1>
      <p>"Every approved ruling. Where two need the same course, the lower number comes first."</p>
    </hgroup>
    <button class="ghost screen-only" on.click={download(@table.matching_rows().map(it => it.row))}>
      <Icon name={icons.download}/>
      "Download as CSV"
    </button>
  </header>
  <DataTable table={@table} label="Approved rulings" empty="No ruling has been approved yet.">
    view cell(listed, field) {
      row = listed.row
      match field {
        "row.outside_codes" => <CodeAndTitle
          code={row.outside_codes}
          title={row.outside_titles}
          conditions={row.conditions}
        />
        "row.home_code" => <CodeAndTitle code={row.home_code} title={row.home_title}/>
        else => "{@table.cell_text(listed, field)}"
      }
    }
  </DataTable>
}

view CodeAndTitle(code: Str, title: Str, conditions: Str = "") {
  <div class="two-lines">
    <b class="code">{code}</b>
    <small>{title}</small>
    <ConditionsLine text={conditions}/>
  </div>
}

fn download(rows: [Row]) {
  var sheet = csv.Writer.for_people(',')
  sheet.write_header<Row>()
  for row in rows { sheet.write_record(row) }

  // Excel needs the mark at the start in order to read letters that aren't ASCII.
  Files.download(File(["\u{feff}{sheet.take_text()}"], "transfer-credit-book.csv"))
}

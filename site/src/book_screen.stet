// The approved rulings, for anyone to search or download.
import browser
import csv
import fields
import icons { Icon }
import extra/data_table { DataTable }
import ../../src/book { Numbered }
import ./code_search
import ./equivalence { Captioned }
import ./layout { Shell }
import ./words

data Row {
  number: Int,
  college: Text,
  outside_codes: Text,
  outside_titles: Text,
  home_code: Text,
  home_title: Text,
  department: Text,
  credits: Int,
  conditions: Text,
}

Row is fields.Fields
Row is csv.Csv

fn Row.new(ruling: Numbered) -> Row {
  (outside, home) = (ruling.equivalence.outside, ruling.equivalence.home)
  Row {
    number: ruling.number,
    college: words.colleges(ruling.equivalence),
    outside_codes: words.outside_codes(ruling.equivalence),
    outside_titles: outside.map(course => "{course.details.title}").join(" + "),
    home_code: words.home_codes(ruling.equivalence),
    home_title: words.home_titles(ruling.equivalence),
    department: home.provider,
    credits: words.home_credits(ruling.equivalence),
    conditions: words.conditions(ruling.equivalence.conditions),
  }
}

view BookScreen() at "/book" in Shell {
  live approved = await Server.book.list()
  live columns = [
    data_table.column("row.number", "No.", searchable: false),
    data_table.column("row.outside_codes", "Taken", cell_class: "wrap", also_shows: [
      "row.outside_titles", "row.conditions", "spellings",
    ]),
    data_table.column("row.college", "College", filter: true, cell_class: "wrap"),
    data_table.column("row.home_code", "Counts as", cell_class: "wrap", also_shows: [
      "row.home_title",
    ]),
    data_table.column("row.department", "Department", filter: true),
    data_table.column("row.credits", "Credits", searchable: false),
  ]
  live listing = code_search.table(
    @approved,
    @columns,
    row_of: Row.new,
    courses_of: ruling => words.all_courses(ruling.equivalence),
    id_of: row => "{row.number}",
    default_sort: "row.number",
  )

  <title>"The book"</title>
  <header>
    <hgroup>
      <h1>"The book"</h1>
      <p>"Every approved ruling. Where two need the same course, the lower number comes first."</p>
    </hgroup>
    <button
      class="ghost screen-only"
      on.click={download(@listing.table.matching_rows().map(it => it.row))}
    >
      <Icon name={icons.download}/>
      "Download as CSV"
    </button>
  </header>
  <DataTable
    table={@listing.table}
    label="Approved rulings"
    empty="No ruling has been approved yet."
  >
    view cell(it, field) {
      row = it.row
      match field {
        "row.outside_codes" => <Captioned caption={row.outside_titles} conditions={row.conditions}>
          <b class="code">{row.outside_codes}</b>
        </Captioned>
        "row.home_code" => <Captioned caption={row.home_title}>
          <b class="code">{row.home_code}</b>
        </Captioned>
        else => "{@listing.table.cell_text(it, field)}"
      }
    }
  </DataTable>
}

fn download(rows: [Row]) {
  var sheet = csv.Writer.for_people(',')
  sheet.write_header<Row>()
  for row in rows { sheet.write_record(row) }

  // Excel needs the mark at the start in order to read letters that aren't ASCII.
  Files.download(File(["\u{feff}{sheet.take_text()}"], "transfer-credit-book.csv"))
}

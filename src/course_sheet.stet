// Reads courses that were pasted from a spreadsheet or a CSV file. Each row has a code, a title and
// a number of credits.
import calls
import csv
import ../share/entries { CourseCode, CourseDetails, CourseTitle, Credits }

const max_rows = 500

// Reading takes many times the text's size in memory. This is more than `max_rows` valid rows need.
const max_bytes = 300_000

pub fn parse(pasted: Str) -> List<CourseDetails> {
  too_long = calls.invalid("Paste up to {max_rows} rows at a time.")
  if pasted.size > max_bytes { fail too_long }
  rows = csv.rows(pasted, if pasted.has('\t') { '\t' } else { ',' }) catch _ {
    fail calls.invalid("That couldn't be read. Look for a quotation mark that's out of place.")
  }

  if rows.size > max_rows { fail too_long }
  var courses = List<CourseDetails>()
  for at, cells in rows {
    if cells.any(cell => not cell.is_blank()) { courses.push(parse_row(cells, at + 1)) }
  }

  if courses.is_empty() { fail calls.invalid("Paste at least one row.") }
  courses
}

fn parse_row(cells: [Text], number: Int) -> CourseDetails {
  [code, title, credits] = cells else fail needs(number, "a code, a title and credits, and no more")
  CourseDetails {
    code: CourseCode.of(code.trim()) else fail needs(number, "a code of up to 16 characters"),
    title: CourseTitle.of(title.trim()) else fail needs(number, "a title of up to 120 characters"),
    credits: parse_credits(credits)
      else fail needs(number, "a whole number of credits from 0 to 30"),
  }
}

fn parse_credits(cell: Str) -> Credits? { Credits.of(try cell.trim().to_int()) }

fn needs(row_number: Int, what: Str) -> calls.CallError {
  calls.invalid("Row {row_number} needs {what}.")
}

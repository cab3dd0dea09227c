// Reads courses that were pasted from a spreadsheet or a CSV file. Each line is one row, with a
// code, a title and a number of credits.
import calls
import csv
import unicode
import ../share/entries { CourseCode, CourseDetails, CourseTitle, Credits }

const max_rows = 500

// Reading takes many times the text's size in memory. This is more than `max_rows` valid rows need.
const max_bytes = 300_000

// A spreadsheet copies a title's own quotation marks as they are, and people type a space after a
// comma.
const as_people_write = csv.Leniency { quotes: :allow_stray, trim_around_quotes: true }

pub fn parse(pasted: Str) -> List<CourseDetails> {
  too_long = calls.invalid("Paste up to {max_rows} rows at a time.")
  if pasted.size > max_bytes { fail too_long }
  separator: csv.Separator = if pasted.has('\t') { '\t' } else { ',' }
  var courses = List<CourseDetails>()
  for at, line in with_plain_breaks(pasted).lines() {
    cells = cells_of(line, separator, at + 1)
    if cells.all(cell => cell.is_blank()) { continue }
    if courses.size == max_rows { fail too_long }
    courses.push(parse_row(cells, at + 1))
  }

  if courses.is_empty() { fail calls.invalid("Paste at least one row.") }
  courses
}

// A file whose Windows line breaks were converted to Windows ones again has "\r\r\n". Counting that
// as two breaks would put a blank row after each line, and a refusal would name the wrong row.
fn with_plain_breaks(text: Str) -> Text {
  text.replace("\r\r\n", "\n").replace("\r\n", "\n").replace("\r", "\n")
}

// CSV lets a quotation run over several lines, so two ditto marks would join their rows. To rule
// that out, the reader is given one line at a time.
fn cells_of(line: Str, separator: csv.Separator, number: Int) -> List<Text> {
  rows = csv.rows(csv.repair(line, separator, as_people_write), separator) catch e {
    if e.kind is :unclosed_quote {
      fail calls.invalid("Row {number} has a quotation mark that isn't closed.")
    }

    fail calls.invalid("That couldn't be read. Look for a quotation mark that's out of place.")
  }

  rows.first() else []
}

fn parse_row(cells: [Text], number: Int) -> CourseDetails {
  [code, title, credits] = cells else fail needs(number, "a code, a title and credits, and no more")
  CourseDetails {
    code: CourseCode.of(unicode.trim(code))
      else fail needs(number, "a code of up to 16 characters"),
    title: CourseTitle.of(unicode.trim(title))
      else fail needs(number, "a title of up to 120 characters"),
    credits: parse_credits(credits)
      else fail needs(number, "a whole number of credits from 0 to 30"),
  }
}

fn parse_credits(cell: Str) -> Credits? { Credits.of(try unicode.trim(cell).to_int()) }

fn needs(row_number: Int, what: Str) -> calls.CallError {
  calls.invalid("Row {row_number} needs {what}.")
}

// Finds a course by any spelling that the catalog takes for its code. Each search that lists
// courses or rulings uses this, so that they all agree with the catalog. What else a search looks
// at is up to its screen.
import fields
import text_search
import unicode
import extra/data_table { Column, Query }
import ../../share/spelling
import ../../src/courses { Course }

// A word of a search. Its `key` is what it would be as part of a code.
data Word { text: Text, key: Text }

fn Word.new(typed: Str) -> Word { Word { text: text_search.fold(typed), key: key(typed) } }

// A key has no spaces, so a word can't match across two of them.
fn code_keys(courses: [Course]) -> Text {
  courses.map(course => key(course.details.code)).join(" ")
}

fn key(code: Str) -> Text { text_search.fold(spelling.code_key(code)) }

// ## In a plain list

// Finds items by their text, or by their courses' codes. Don't make the search a parameter, or
// `findables` is made again at every keystroke.
pub helper index<T: Copy + Owned>(
  items: List<T>,
  text_of: fn(T) -> Text,
  courses_of: fn(T) -> List<Course>,
) {
  live findables = items.map(item => Findable(text_of(item), courses_of(item)))

  // Returns the items that have every word of the search.
  pub fn matching(search: Str) -> List<T> {
    if search.is_empty() { items } else { filter(items, @findables, search) }
  }
}

// Finds courses by their code, title or college. In this search a hyphen counts as a space.
pub helper course_index(catalog: List<Course>) {
  live courses = index(
    catalog,
    text_of: course => "{course.details.title} {course.provider}",
    courses_of: course => [course],
  )

  pub fn matching(search: Str) -> List<Course> { @courses.matching(search.replace("-", " ")) }
}

// What a search can find something by. It's slow to make, so it's kept between keystrokes.
data Findable { text: Text, code_keys: Text }

fn Findable.new(text: Str, courses: [Course]) -> Findable {
  Findable { text: text_search.fold(text), code_keys: code_keys(courses) }
}

// Each item has the Findable at its position.
fn filter<T: Copy + Owned>(items: [T], findables: [Findable], search: Str) -> List<T> {
  wanted = unicode.words(search).map(word => Word(word))
  var found = List<T>()
  for at, it in findables {
    if wanted.all(word => it.text.contains(word.text) or it.code_keys.contains(word.key)) {
      found.push(items[at])
    }
  }

  found
}

// ## In a table

// A data_table does its own searching, and looks for each word just as it's typed. So each row gets
// a field that isn't shown, with its codes' keys, and any of the search's words that are part of
// one in another spelling.
pub data Spelled<Row> { row: Row, spellings: Text }

pub Spelled<Row: fields.Fields> is fields.Fields

// A data_table with a row for each item. Its columns' fields begin with "row.", and the one that
// shows the codes has "spellings" in its `also_shows`.
pub helper table<T: Copy + Owned, Row: fields.Fields + Copy + Owned>(
  items: List<T>,
  columns: List<Column>,
  row_of: fn(T) -> Row,
  courses_of: fn(T) -> List<Course>,
  id_of: fn(Row) -> Text,
  default_sort: Str = "",
) {
  var query = Query {}
  live respelled = respelled_words(@query.search)

  live keyed = items.map(item => (row_of(item), code_keys(courses_of(item))))
  live rows = @keyed.map(((row, keys)) => Spelled { row, spellings: spellings(keys, @respelled) })
  pub live table = data_table.table(
    @rows,
    it => id_of(it.row),
    columns,
    @query,
    default_sort: default_sort,
    on.query: @query = value,
  )
}

fn spellings(keys: Str, respelled: [Word]) -> Text {
  var found = Text(keys)
  for word in respelled.filter(it => keys.contains(it.key)) { found.add(" {word.text}") }
  found
}

// Most searches have none of these, and then a table's rows needn't be made again.
fn respelled_words(search: Str) -> List<Word> {
  // The table ends a word at only some of Unicode's spaces, so this splits the search both ways.
  typed = search.words().list() + unicode.words(search)
  typed.map(word => Word(word)).filter(word => word.key != word.text)
}

// Finds a course by any spelling that the catalog takes for its code. Each search that lists
// courses or rulings uses this, so that they all agree with the catalog.
import text_search
import unicode
import ../../share/spelling
import ../../src/courses { Course }

// A word of a search. Its `key` is what it would be as part of a code.
pub data Word { text: Text, key: Text }

fn Word.new(typed: Str) -> Word { Word { text: text_search.fold(typed), key: key(typed) } }

// A key has no spaces, so a word can't match across two of them.
fn code_keys(courses: [Course]) -> Text {
  courses.map(course => key(course.details.code)).join(" ")
}

fn key(code: Str) -> Text { text_search.fold(spelling.code_key(code)) }

// ## In a plain list

// What a search can find something by. It's slow to make, so keep it between keystrokes.
pub data Entry { text: Text, code_keys: Text }

pub fn Entry.new(text: Str, courses: [Course]) -> Entry {
  Entry { text: text_search.fold(text), code_keys: code_keys(courses) }
}

// Returns the items that have every word of the search. Each has the entry at its position.
pub fn filter<T: Copy + Owned>(items: [T], entries: [Entry], search: Str) -> List<T> {
  wanted = unicode.words(search).map(word => Word(word))
  var found = List<T>()
  for at, entry in entries {
    if wanted.all(word => entry.text.contains(word.text) or entry.code_keys.contains(word.key)) {
      found.push(items[at])
    }
  }

  found
}

// ## In a table

// A data_table does its own searching, and looks for each word just as it's typed. So each row has
// a field that isn't shown, with its codes' keys, and any of the search's words that are part of
// one in another spelling.
pub fn spellings(courses: [Course], respelled: [Word]) -> Text {
  var found = code_keys(courses)
  for word in respelled.filter(it => found.contains(it.key)) { found.add(" {word.text}") }
  found
}

// Most searches have none of these, and then a table's rows needn't be made again.
pub fn respelled_words(search: Str) -> List<Word> {
  // The table ends a word at only some of Unicode's spaces, so this splits the search both ways.
  typed = search.words().list() + unicode.words(search)
  typed.map(word => Word(word)).filter(word => word.key != word.text)
}

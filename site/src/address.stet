// How a visitor's courses are kept in the first screen's address, as in
// /?taken=7&grade=7.c_minus&year=7.2020. A grade goes by its name, since a "+" that loses its
// escape would be read as a space.
import ../../share/conditions { Grade, Mark, Year }
import ../../share/entries { Marks, max_taken, TakenIds }

// Returns the ticks that count. The picker stops at the limit, but an address can be written by
// hand.
pub fn taken_ids(taken: [Int]) -> TakenIds { taken[..min(taken.size, max_taken)] }

// Returns those courses' grades and years. An entry that isn't valid counts as blank.
pub fn marks(taken: [Int], grades: [Text], years: [Text]) -> Marks {
  var found = Map<Int, Mark>()
  for id in taken_ids(taken) {
    mark = Mark { grade: grade_of(grades, id), year: year_of(years, id) }
    if mark != Mark {} { found[id] = mark }
  }

  found
}

fn grade_of(grades: [Text], id: Int) -> Grade? { Grade.from_name(try entry_for(grades, id)) }

fn year_of(years: [Text], id: Int) -> Year? { Year.of(try (try entry_for(years, id)).to_int()) }

fn entry_for(entries: [Text], id: Int) -> Text? {
  prefix = "{id}."
  (try entries.first_where(entry => entry.starts_with(prefix))).strip_prefix(prefix)
}

pub fn grade_entries(of: Map<Int, Mark>) -> List<Text> {
  of.keys().filter_map(id => of[id].grade.map(grade => "{id}.{grade.name}"))
}

pub fn year_entries(of: Map<Int, Mark>) -> List<Text> {
  of.keys().filter_map(id => of[id].year.map(year => "{id}.{year}"))
}

// Who may see and do what. Queries and mutations ask here, and don't test the user themselves.
//
// A function whose name ends in `refusal` returns why someone may not do a thing, or none if they
// may. Queries ask it too, so the page offers only what the server would allow.
import calls
import server/backend { User }
import server/private_rows { Private }
import ../share/entries { Proposal, ProviderKind }
import ../share/lifecycle { Status, Step }
import ./credit { Terms }
import ./roles { Post }
import ./state { CourseRow, RulingRow, SavedListRow, State }

pub fn post(db: State, user: User) -> Post { db.post_of(user.id, user.role) }

pub fn post_or_visitor(db: State, user: User?) -> Post { post(db, user else return :visitor) }

pub fn registrar_refusal(by: Post) -> Str? {
  if by is :registrar { none } else { "Only the registrar can do that." }
}

pub fn check_is_registrar(db: State, user: User) { enforce(registrar_refusal(post(db, user))) }

pub fn enforce(refusal: Str?) {
  if refusal is some(reason) { fail calls.forbidden(reason) }
}

// ## The catalog

pub table new_provider_refusal(post: Post, kind: ProviderKind) -> Str? {
  :registrar  | _           => none
  :adviser(_) | :college    => none
  _           | :department => "Only the registrar can add a department."
  :visitor    | :college    => "Only advisers and the registrar can add a college."
}

pub fn new_course_refusal(db: State, by: Post, provider_id: Int) -> Str? {
  is_outside = db.providers.get(provider_id)?.kind == :college
  match by {
    :registrar => none
    :adviser(own_id) if is_outside or provider_id == own_id => none
    :adviser(_) => "You can only change outside courses and your own department's."
    :visitor => "Only advisers and the registrar can change the catalog."
  }
}

// Correcting a course changes what its rulings say, so an adviser mustn't do that unreviewed.
pub fn course_refusal(db: State, by: Post, provider_id: Int, course_id: Int) -> Str? {
  if by is :adviser(_) and db.is_in_a_ruling(course_id) {
    return "A ruling names this course, so only the registrar can change it."
  }

  new_course_refusal(db, by, provider_id)
}

pub fn course_to_change(db: State, user: User, id: Int) -> CourseRow {
  saved = db.courses.get(id) else fail calls.not_found("That course is no longer in the catalog.")
  enforce(course_refusal(db, post(db, user), saved.provider_id, id))
  saved
}

// ## Rulings

const not_their_department = "Only an adviser of the home course's department can do that."

fn check_is_staff(db: State, user: User) {
  if post(db, user) is :visitor {
    fail calls.forbidden("This is only for advisers and the registrar.")
  }
}

// Returns each ruling with its id, oldest first.
pub fn all_rulings(db: State, user: User) -> List<(Text, RulingRow)> {
  check_is_staff(db, user)
  db.rulings.all().to_list()
}

pub fn ruling(db: State, user: User, id: Str) -> RulingRow {
  check_is_staff(db, user)
  db.rulings.get(id) else fail calls.not_found("There's no such ruling.")
}

pub fn ruling_for_step(db: State, user: User, id: Str, step: Step) -> RulingRow {
  saved = ruling(db, user, id)
  enforce(step_refusal(db, post(db, user), saved, step))
  saved
}

pub fn own_department(db: State, user: User) -> Int {
  :adviser(department_id) =
    post(db, user) else fail calls.forbidden("Only a department's adviser can propose a ruling.")
  department_id
}

pub fn check_may_propose(db: State, user: User, proposal: Proposal) {
  department_id = db.department_of(proposal)
    else fail calls.invalid("That home course is no longer in the catalog.")
  if post(db, user) != :adviser(department_id) { fail calls.forbidden(not_their_department) }
}

pub fn step_refusal(db: State, by: Post, saved: RulingRow, step: Step) -> Str? {
  if step is :approve | :send_back | :retire | :end {
    if by is not :registrar { return "Only the registrar can decide on a ruling." }
  } else if not (by is :adviser(own_id) and db.department_of(saved.proposal) == own_id) {
    return not_their_department
  }

  if step.can_follow(saved.status) { none } else { standing(saved.status) }
}

table standing(status: Status) -> Str {
  :waiting   => "This ruling is still waiting for the registrar."
  :sent_back => "This ruling has been sent back to its department."
  :approved  => "This ruling has already been approved."
  :withdrawn => "This ruling has been withdrawn."
  :retired   => "This ruling has been retired."
}

// ## The book

// All that the public may know of a ruling.
pub data BookEntry { id: Text, rank: Int, terms: Terms }

// Returns the approved rulings in the registrar's order. Every result is worked out from these.
pub fn book(db: State) -> List<BookEntry> {
  claim is_book(db, result)

  var entries = unsorted_book(db)
  entries.sort_by(entry => entry.rank)
  entries
}

fn unsorted_book(db: State) -> List<BookEntry> {
  claim are_as_saved(db, result) and leave_none_out(db, result)
  claim if db.has_no_ties() { result.all_distinct(entry => entry.rank) }

  ranked = db.ranks.all().to_list()
  entries = ranked.filter_map(((id, rank)) => book_entry(db, id, rank))
  prove entries.all_distinct(entry => entry.id)
  entries
}

fn book_entry(db: State, id: Text, rank: Int) -> BookEntry? {
  saved = try db.rulings.get(id)
  if saved.status is :approved { BookEntry { id, rank, terms: saved.terms() } } else { none }
}

// What the code that's handed the book may take for granted.
pub spec fn is_book(db: State, entries: [BookEntry]) -> Bool {
  are_as_saved(db, entries) and leave_none_out(db, entries) and are_by_rank(db, entries)
}

spec fn are_as_saved(db: State, entries: [BookEntry]) -> Bool {
  every entry in entries { is_as_saved(db, entry) }
}

pub spec fn is_as_saved(db: State, entry: BookEntry) -> Bool {
  db.rulings.row(entry.id) is some(saved)
    and saved.status is :approved
    and entry.terms.outside == saved.proposal.outside_ids
    and entry.terms.home == saved.proposal.home_id
    and entry.terms.lab == saved.proposal.lab_id
    and entry.terms.conditions == saved.proposal.conditions
    and db.ranks.row(entry.id) == entry.rank
}

spec fn leave_none_out(db: State, entries: [BookEntry]) -> Bool {
  every id: Text {
    if db.ranks.row(id) is not none and db.rulings.row(id)?.status == :approved {
      any entry in entries { entry.id == id }
    }
  }
}

spec fn are_by_rank(db: State, entries: [BookEntry]) -> Bool {
  every later in 0..entries.size {
    every earlier in 0..later {
      entries[earlier].rank <= entries[later].rank
        and if db.has_no_ties() { entries[earlier].rank != entries[later].rank }
    }
  }
}

// ## Saved lists

// Returns each of the user's lists with its id, newest first.
pub fn own_lists(db: State, user: User) -> List<(Text, SavedListRow)> {
  var lists = List<(Text, SavedListRow)>()
  for row in db.saved_lists.all().under(user.id).reversed() {
    stored = row.value()
    if own(user, stored) is some(list) { lists.push((row.key().1, list)) }
  }

  lists
}

pub fn check_owns_list(db: State, user: User, id: Str) {
  if db.saved_lists.get((user.id, id))?.owner != user.id {
    fail calls.not_found("That list has already been deleted.")
  }
}

// Returns none if the row is someone else's.
pub fn own<T>(user: User, stored: Private<T>) -> read T? {
  from stored

  claim if result is not none { stored.owner == user.id }

  stored.read(private_rows.read_as(user.id))
}

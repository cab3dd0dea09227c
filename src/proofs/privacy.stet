// Proves that a visitor's replies don't depend on anything that's kept from her. Nothing calls this
// code. Each function asks the same thing of two states that differ only in what she may not know,
// and claims that she gets the same reply or the same refusal. Add a case for each new export that
// takes the State and not `Staff`.
import calls { Edit, Seen }
import server/backend { Now, Tx, User }
import ../../share/conditions { Conditions, Year }
import ../../share/entries { CourseDetails, Marks, Name, Proposal, ProviderKind, Reason, TakenIds }
import ../account
import ../book
import ../courses
import ../decisions
import ../evaluation
import ../priority
import ../proposals
import ../providers
import ../roles { Role }
import ../rulings
import ../saved_lists
import ../state { State }
import ../access { BookEntry }

// ## What she may know

// The public may know the catalog, the order and each approved ruling's courses and conditions. So
// the two states may differ in every other ruling, in each ruling's reasons, remarks and history,
// and in names.
pub spec fn look_the_same(one: State, other: State) -> Bool {
  identical(one.providers, other.providers)
    and identical(one.courses, other.courses)
    and identical(one.ranks, other.ranks)
    and every id: Text { public_terms(one, id) == public_terms(other, id) }
}

spec fn public_terms(db: State, ruling_id: Text) -> (List<Int>, Int, Int?, Conditions)? {
  saved = try db.rulings.row(ruling_id)
  if saved.status is not :approved { return none }
  (
    saved.proposal.outside_ids,
    saved.proposal.home_id,
    saved.proposal.lab_id,
    saved.proposal.conditions,
  )
}

// With an account, she may also know her own rows. That others' lists are kept from her is for
// access.own, and isn't proved here.
spec fn look_the_same_to(visitor: User, one: State, other: State) -> Bool {
  visitor.role == Role.visitor.rank()
    and look_the_same(one, other)
    and one.names.row(visitor.id) == other.names.row(visitor.id)
    and one.advisers.row(visitor.id) == other.advisers.row(visitor.id)
    and identical(one.saved_lists, other.saved_lists)
}

type Outcome<T, E> = replied(T) | refused(E)

fn outcome<T, E>(call: fn() -> T fails E) -> Outcome<T, E> {
  :replied(call() catch refusal { return :refused(refusal) })
}

fn agree<T, E>(one: State, other: State, ask: fn(State) -> T fails E) -> ProofOnly<Bool> {
  (first, second) = (outcome(() => ask(one)), outcome(() => ask(other)))
  proof_only(identical(first, second))
}

// ## Queries

pub fn result_keeps_secrets(
  one: State,
  other: State,
  now: Now,
  taken_ids: TakenIds,
  marks: Marks,
) -> ProofOnly<Bool> fails nothing {
  proved require look_the_same(one, other) and one.has_sound_order()
  claim result

  proof books_agree(one, other)
  agree(one, other, db => evaluation.check(db, now, taken_ids, marks))
}

pub fn book_keeps_secrets(one: State, other: State) -> ProofOnly<Bool> fails nothing {
  proved require look_the_same(one, other) and one.has_sound_order()
  claim result

  proof books_agree(one, other)
  agree(one, other, db => book.list(db))
}

pub fn lists_keep_secrets(one: State, other: State, visitor: User) -> ProofOnly<Bool>
    fails nothing {
  proved require look_the_same_to(visitor, one, other) and one.has_sound_order()
  claim result

  proof books_agree(one, other)
  agree(one, other, db => saved_lists.mine(visitor, db))
}

pub type OpenQuery =
  | me
  | directory(ProviderKind)
  | courses(ProviderKind)
  | offering(provider_id: Int)

pub fn open_queries_keep_secrets(
  one: State,
  other: State,
  user: User?,
  asked: OpenQuery,
) -> ProofOnly<Bool> fails nothing {
  proved require look_the_same(one, other)
  proved require if user is some(visitor) { look_the_same_to(visitor, one, other) }
  claim result

  match asked {
    :me => agree(one, other, db => account.me(user, db))
    :directory(kind) => agree(one, other, db => providers.directory(user, db, kind))
    :courses(kind) => agree(one, other, db => courses.list(db, kind))
    :offering(id) => agree(one, other, db => courses.offering(user, db, id))
  }
}

pub type SignedInQuery =
  | profile
  | rulings
  | waiting_count
  | detail(id: Text)
  | order
  | placement(id: Text)
  | choices

pub fn signed_in_queries_keep_secrets(
  one: State,
  other: State,
  visitor: User,
  asked: SignedInQuery,
) -> ProofOnly<Bool> fails nothing {
  proved require look_the_same_to(visitor, one, other)
  claim result

  match asked {
    :profile => agree(one, other, db => account.profile(visitor, db))
    :rulings => agree(one, other, db => rulings.list(visitor, db))
    :waiting_count => agree(one, other, db => rulings.waiting_count(visitor, db))
    :detail(id) => agree(one, other, db => rulings.detail(visitor, db, id))
    :order => agree(one, other, db => priority.list(visitor, db))
    :placement(id) => agree(one, other, db => priority.placement(visitor, db, id))
    :choices => agree(one, other, db => proposals.choices(visitor, db))
  }
}

// ## Mutations of rulings

pub type RulingChange =
  | propose(Proposal)
  | revise(id: Text, change: Edit<Proposal>)
  | withdraw(Seen<rulings.Ruling>)
  | approve(seen: Seen<rulings.Ruling>, above: Text?)
  | send_back(seen: Seen<rulings.Ruling>, reason: Reason)
  | end(seen: Seen<rulings.Ruling>, last_year: Year, reason: Reason)
  | retire(seen: Seen<rulings.Ruling>, reason: Reason)
  | move(id: Text, above: Text?)

fn change_ruling(user: User, edit db: State, edit tx: Tx, sent: RulingChange) {
  match sent {
    :propose(proposal) => _ = proposals.propose(user, edit db, edit tx, proposal)
    :revise(id, change) => _ = proposals.revise(user, edit db, edit tx, id, change)
    :withdraw(seen) => proposals.withdraw(user, edit db, edit tx, seen)
    :approve(seen, above) => decisions.approve(user, edit db, edit tx, seen, above)
    :send_back(seen, reason) => decisions.send_back(user, edit db, edit tx, seen, reason)
    :end(seen, year, reason) => decisions.end(user, edit db, edit tx, seen, year, reason)
    :retire(seen, reason) => decisions.retire(user, edit db, edit tx, seen, reason)
    :move(id, above) => priority.move(user, edit db, id, above)
  }
}

// She's always refused, in words that give nothing away.
pub fn ruling_refusals_keep_secrets(
  edit one: State,
  edit other: State,
  edit tx: Tx,
  visitor: User,
  sent: RulingChange,
) -> ProofOnly<Bool> fails nothing {
  proved require look_the_same_to(visitor, one, other)
  claim result

  first = outcome(() => change_ruling(visitor, edit one, edit tx, sent))
  second = outcome(() => change_ruling(visitor, edit other, edit tx, sent))
  proof_only(first is :refused(_) and identical(first, second))
}

// Until a ruling is approved, nothing that's done to it reaches a row that the public may know.
pub fn deliberation_leaves_no_trace(
  edit db: State,
  edit tx: Tx,
  user: User,
  sent: RulingChange,
) -> ProofOnly<Bool> fails nothing {
  proved require sent is :propose(_) | :revise(_, _) | :withdraw(_) | :send_back(_, _)
  claim result

  before = copy db
  _ = outcome(() => change_ruling(user, edit db, edit tx, sent))
  proof_only(look_the_same(before, db))
}

// The public can tell that a ruling has been retired, but not why.
pub fn reason_for_retiring_leaves_no_trace(
  edit one: State,
  edit other: State,
  edit tx: Tx,
  user: User,
  seen: Seen<rulings.Ruling>,
  reasons: (Reason, Reason),
) -> ProofOnly<Bool> fails nothing {
  proved require identical(one, other)
  claim result

  _ = outcome(() => decisions.retire(user, edit one, edit tx, seen, reasons.0))
  _ = outcome(() => decisions.retire(user, edit other, edit tx, seen, reasons.1))
  proof_only(look_the_same(one, other))
}

// Nor can they tell why one was ended.
pub fn reason_for_ending_leaves_no_trace(
  edit one: State,
  edit other: State,
  edit tx: Tx,
  user: User,
  seen: Seen<rulings.Ruling>,
  last_year: Year,
  reasons: (Reason, Reason),
) -> ProofOnly<Bool> fails nothing {
  proved require identical(one, other)
  claim result

  _ = outcome(() => decisions.end(user, edit one, edit tx, seen, last_year, reasons.0))
  _ = outcome(() => decisions.end(user, edit other, edit tx, seen, last_year, reasons.1))
  proof_only(look_the_same(one, other))
}

// ## Mutations of the catalog

pub type CatalogChange =
  | add_course(provider_id: Int, details: CourseDetails)
  | paste_courses(provider_id: Int, pasted: Text)
  | correct_course(id: Int, change: Edit<CourseDetails>)
  | remove_course(Seen<courses.Course>)
  | add_provider(kind: ProviderKind, name: Name)
  | rename_provider(id: Int, change: Edit<Name>)
  | remove_provider(Seen<providers.Provider>)

fn change_catalog(user: User, edit db: State, edit tx: Tx, sent: CatalogChange) {
  match sent {
    :add_course(id, details) => _ = courses.add(user, edit db, id, details)
    :paste_courses(id, pasted) => _ = courses.add_pasted(user, edit db, id, pasted)
    :correct_course(id, change) => _ = courses.correct(user, edit db, edit tx, id, change)
    :remove_course(seen) => courses.remove(user, edit db, seen)
    :add_provider(kind, name) => _ = providers.add(user, edit db, kind, name)
    :rename_provider(id, change) => _ = providers.rename(user, edit db, id, change)
    :remove_provider(seen) => providers.remove(user, edit db, seen)
  }
}

pub fn catalog_refusals_keep_secrets(
  edit one: State,
  edit other: State,
  edit tx: Tx,
  visitor: User,
  sent: CatalogChange,
) -> ProofOnly<Bool> fails nothing {
  proved require look_the_same_to(visitor, one, other)
  claim result

  first = outcome(() => change_catalog(visitor, edit one, edit tx, sent))
  second = outcome(() => change_catalog(visitor, edit other, edit tx, sent))
  proof_only(first is :refused(_) and identical(first, second))
}

// ## Mutations of her lists

pub type ListChange = save(taken_ids: TakenIds, name: Name, marks: Marks) | delete(id: Text)

fn change_list(user: User, edit db: State, edit tx: Tx, sent: ListChange) {
  match sent {
    :save(taken_ids, name, marks) =>
      saved_lists.save(user, edit db, edit tx, taken_ids, name, marks)
    :delete(id) => saved_lists.delete(user, edit db, id)
  }
}

pub fn list_changes_keep_secrets(
  edit one: State,
  edit other: State,
  edit tx: Tx,
  visitor: User,
  sent: ListChange,
) -> ProofOnly<Bool> fails nothing {
  proved require look_the_same_to(visitor, one, other)
  claim result

  first = outcome(() => change_list(visitor, edit one, edit tx, sent))
  second = outcome(() => change_list(visitor, edit other, edit tx, sent))
  proof_only(identical(first, second))
}

// ## Lemmas

proof fn books_agree(one: State, other: State) {
  require look_the_same(one, other) and one.has_sound_order()

  claim identical(access.book(one), access.book(other))

  same_entries(one, other, access.book(one), access.book(other))
}

proof fn same_entries(one: State, other: State, first: [BookEntry], second: [BookEntry]) {
  require look_the_same(one, other) and one.has_no_ties()
  require access.is_book(one, first) and access.is_book(other, second)

  claim identical(first, second)

  same_members_sorted(first, second, (higher, lower) => higher.rank < lower.rank)
}

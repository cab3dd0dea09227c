// Proves that a visitor's replies don't depend on anything that's kept from her. Nothing calls this
// code. Each function asks the same thing of two states that differ only in what she may not know,
// and claims that she gets the same reply or the same refusal. Add a line for each new export that
// doesn't take `Staff`.
import server/backend { User }
import ../share/entries { ProviderKind, TakenIds }
import ./account
import ./book
import ./courses
import ./evaluation
import ./priority
import ./proposals
import ./providers
import ./roles { Role }
import ./rulings
import ./saved_lists
import ./state { State }
import ./access { BookEntry }

// ## What she may know

// The public may know the catalog, the order and each approved ruling's courses. So the two states
// may differ in every other ruling, in each ruling's reasons, remarks and history, and in names.
pub spec fn look_the_same(one: State, other: State) -> Bool {
  identical(one.providers, other.providers)
    and identical(one.courses, other.courses)
    and identical(one.ranks, other.ranks)
    and every id: Text { public_terms(one, id) == public_terms(other, id) }
}

spec fn public_terms(db: State, ruling_id: Text) -> (List<Int>, Int)? {
  saved = try db.rulings.row(ruling_id)
  if saved.status is not :approved { return none }
  (saved.proposal.outside_ids, saved.proposal.home_id)
}

// With an account, she may also know her own rows. That others' lists are kept from her is for
// access.own, and isn't proved here.
spec fn look_the_same_to(visitor: User, one: State, other: State) -> Bool {
  visitor.role == Role.visitor.rank()
    and look_the_same(one, other)
    and one.names.row(visitor.id) == other.names.row(visitor.id)
    and one.advisers.row(visitor.id) == other.advisers.row(visitor.id)
    and identical(one.saved_lists, other.saved_lists)
}

type Outcome<T, E> = replied(T) | refused(E)

fn outcome<T, E>(call: fn() -> T fails E) -> Outcome<T, E> {
  :replied(call() catch refusal { return :refused(refusal) })
}

fn agree<T, E>(one: State, other: State, ask: fn(State) -> T fails E) -> ProofOnly<Bool> {
  (first, second) = (outcome(() => ask(one)), outcome(() => ask(other)))
  proof_only(identical(first, second))
}

// ## Queries

pub fn result_keeps_secrets(one: State, other: State, taken_ids: TakenIds) -> ProofOnly<Bool>
    fails nothing {
  proved require look_the_same(one, other) and one.has_sound_order()
  claim result

  proof books_agree(one, other)
  agree(one, other, db => evaluation.check(db, taken_ids))
}

pub fn book_keeps_secrets(one: State, other: State) -> ProofOnly<Bool> fails nothing {
  proved require look_the_same(one, other) and one.has_sound_order()
  claim result

  proof books_agree(one, other)
  agree(one, other, db => book.list(db))
}

pub fn lists_keep_secrets(one: State, other: State, visitor: User) -> ProofOnly<Bool>
    fails nothing {
  proved require look_the_same_to(visitor, one, other) and one.has_sound_order()
  claim result

  proof books_agree(one, other)
  agree(one, other, db => saved_lists.mine(visitor, db))
}

pub type OpenQuery =
  | me
  | directory(ProviderKind)
  | courses(ProviderKind)
  | offering(provider_id: Int)

pub fn open_queries_keep_secrets(
  one: State,
  other: State,
  user: User?,
  asked: OpenQuery,
) -> ProofOnly<Bool> fails nothing {
  proved require look_the_same(one, other)
  proved require if user is some(visitor) { look_the_same_to(visitor, one, other) }
  claim result

  match asked {
    :me => agree(one, other, db => account.me(user, db))
    :directory(kind) => agree(one, other, db => providers.directory(user, db, kind))
    :courses(kind) => agree(one, other, db => courses.list(db, kind))
    :offering(id) => agree(one, other, db => courses.offering(user, db, id))
  }
}

pub type SignedInQuery =
  | profile
  | rulings
  | waiting_count
  | detail(id: Text)
  | order
  | placement(id: Text)
  | choices

pub fn signed_in_queries_keep_secrets(
  one: State,
  other: State,
  visitor: User,
  asked: SignedInQuery,
) -> ProofOnly<Bool> fails nothing {
  proved require look_the_same_to(visitor, one, other)
  claim result

  match asked {
    :profile => agree(one, other, db => account.profile(visitor, db))
    :rulings => agree(one, other, db => rulings.list(visitor, db))
    :waiting_count => agree(one, other, db => rulings.waiting_count(visitor, db))
    :detail(id) => agree(one, other, db => rulings.detail(visitor, db, id))
    :order => agree(one, other, db => priority.list(visitor, db))
    :placement(id) => agree(one, other, db => priority.placement(visitor, db, id))
    :choices => agree(one, other, db => proposals.choices(visitor, db))
  }
}

proof fn books_agree(one: State, other: State) {
  require look_the_same(one, other) and one.has_sound_order()

  claim identical(access.book(one), access.book(other))

  same_entries(one, other, access.book(one), access.book(other))
}

proof fn same_entries(one: State, other: State, first: [BookEntry], second: [BookEntry]) {
  require look_the_same(one, other) and one.has_no_ties()
  require access.is_book(one, first) and access.is_book(other, second)

  claim identical(first, second)

  prove every entry in first {
    any twin in second { twin.id == entry.id }
  }

  prove every entry in second {
    any twin in first { twin.id == entry.id }
  }

  prove every entry in first {
    every twin in second {
      if twin.id == entry.id { identical(entry, twin) }
    }
  }

  same_members_sorted(first, second, (higher, lower) => higher.rank < lower.rank)
}

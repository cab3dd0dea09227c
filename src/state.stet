// What the server saves. Rows are held in memory, and each change is synced to a log on disk before
// the reply is sent. rules.stet says how they may change.
//
// A table's rows have a type whose name ends in Row. The name without that, such as Course or
// Ruling, is what the page is sent.
part rules
part ruling_rows

import server/members
import server/private_rows { Private }
import server/saved_state
import server/store
import ../share/conditions { Year }
import ../share/entries { CourseDetails, Marks, Name, Proposal, ProviderKind, TakenIds }
import ../share/lifecycle { Act, Correction, Status, Step }
import ../share/spelling
import ./credit { Terms }
import ./roles { Post, Role }

pub data ProviderRow { kind: ProviderKind, name: Name }

pub data ProviderIndexes { name: store.Index<Text> }

pub ProviderIndexes is store.Indexes<Int, ProviderRow> {
  fn add_keys(edit self, _id: Int, provider: ProviderRow) {
    @name.add_unique(spelling.name_key(provider.name))
  }
}

pub data CourseRow { provider_id: Int, details: CourseDetails }

pub data CourseIndexes { provider: store.Index<Int>, code: store.Index<(Int, Text)> }

pub CourseIndexes is store.Indexes<Int, CourseRow> {
  fn add_keys(edit self, _id: Int, course: CourseRow) {
    @provider.add(course.provider_id)
    @code.add_unique((course.provider_id, spelling.code_key(course.details.code)))
  }
}

pub data SavedListRow { name: Name, taken_ids: TakenIds, marks: Marks = Map() }

pub type State {
  // By user id. Show these to others, and not email addresses.
  pub names: store.Table<Text, Name> = store.Table(),
  pub advisers: store.Table<Text, Int> = store.Table(),  // each one's department, by user id
  // Who last invited each person, by user id, for as long as that sender stays a registrar.
  pub inviters: store.Table<Text, Text> = store.Table(),
  pub providers: store.Table<Int, ProviderRow, store.InMemory, ProviderIndexes> = store.Table(),
  pub courses: store.Table<Int, CourseRow, store.InMemory, CourseIndexes> = store.Table(),
  pub rulings: store.Table<Text, RulingRow, store.InMemory, RulingIndexes> = store.Table(),
  pub ranks: store.Table<Text, Int> = store.Table(),  // of the approved rulings, lowest first
  // By user and id.
  pub saved_lists: store.Table<(Text, Text), Private<SavedListRow>> = store.Table(),
  last_catalog_id: Int = 0,
}

// The catalog is public, so its ids can be short numbers, which suit a link.
pub fn State.new_catalog_id(edit self) -> Int {
  @last_catalog_id += 1
  @last_catalog_id
}

pub fn State.post_of(self, user_id: Str, rank: Int) -> Post {
  // The rules and the mutations both call this, so only these claims would notice a mistake in it.
  claim (result is :registrar) == (rank >= Role.registrar.rank())
  claim if result is :adviser(department_id) {
    rank >= Role.adviser.rank() and @advisers.get(user_id) == department_id
  }

  match (roles.with_rank(rank), @advisers.get(user_id)) {
    (:registrar, _) => :registrar
    (:adviser, some(department_id)) => :adviser(department_id)
    else => :visitor
  }
}

pub fn State.provider_name(self, id: Int?) -> Text {
  @providers.get(id else return "")?.name else ""
}

pub fn State.is_provider_in_use(self, id: Int) -> Bool {
  @courses.count_by(it => it.provider, id) > 0 or @advisers.all().values().has(id)
}

pub State is store.Tables

pub const database = saved_state.Database<State>.new()

// Users sign in with an email address that they've shown is theirs. Their session is in a cookie.
pub const store_options: saved_state.Options = saved_state.Options {
  members: members.Options {
    token_transport: :cookie,
    names: :confirmed_emails,
    top_role: Role.registrar.rank(),  // so that a registrar who leaves can be removed by another
  },
}

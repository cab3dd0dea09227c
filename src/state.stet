// What the server saves, and the rules that it follows. Rows are held in memory, and each change is
// synced to a log on disk before the reply is sent.
import unicode
import server/members
import server/saved_state
import server/store
import ../share/entries { Name, ProviderKind }
import ./roles { Role }

pub data Provider { kind: ProviderKind, name: Name }

pub data ProviderIndexes { name: store.Index<Text> }

pub ProviderIndexes is store.Indexes<Int, Provider> {
  fn add_keys(edit self, _id: Int, provider: Provider) {
    @name.add_unique(unicode.name_key(provider.name))
  }
}

pub type State {
  // By user id. Show these to others, and not email addresses.
  pub names: store.Table<Text, Name> = store.Table(),
  pub providers: store.Table<Int, Provider, store.InMemory, ProviderIndexes> = store.Table(),
  last_catalog_id: Int = 0,
}

// The catalog is public, so its ids can be short numbers, which suit a link.
pub fn State.new_catalog_id(edit self) -> Int {
  @last_catalog_id += 1
  @last_catalog_id
}

pub State is store.Tables

pub const database = saved_state.Database<State>.new()

// Users sign in with an email address that they've shown is theirs. Their session is in a cookie.
pub const store_options: saved_state.Options = saved_state.Options {
  members: members.Options {
    token_transport: :cookie,
    names: :confirmed_emails,
    // So that an admin who leaves can be removed by another. Any admin can then demote or disable
    // the rest, so say that in your README.
    top_role: Role.admin.rank(),
  },
}

pub State is saved_state.Stored {
  keeps_members = true
  keeps_jobs = true
  staff_role = Role.staff.rank()  // The lowest rank for an export that takes `Staff`.

  // This runs after every change, whichever mutation, job or sign-up made it. If a rule is broken,
  // nothing is saved. To add a rule, copy one of these, and test it in state.tests.
  fn rules(before: State, after: State, edit tx: saved_state.Tx) {
    // A new table won't compile until it's listed here. Give it a rule, or write `name: _`.
    State { names, providers, last_catalog_id: _ } = after

    only_own_name = names.all_changes(before.names, (member_id, _, _) => member_id == tx.user_id)
    tx.guard_rule(
      "only staff can set someone else's name",
      only_own_name or tx.role >= Role.staff.rank(),
    )

    same_providers = providers.all_changes(before.providers, (_, _, _) => false)
    tx.guard_rule("only an admin changes providers", same_providers or tx.role >= Role.admin.rank())
  }
}

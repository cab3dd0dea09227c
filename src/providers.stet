// Our departments, and the outside colleges.
import calls { Edit, Seen }
import extra/text_order
import server/backend { User }
import ../share/entries { Name, ProviderKind }
import ../share/spelling
import ./access
import ./state { ProviderRow, State }

pub data Provider { key id: Int, kind: ProviderKind, name: Name }

pub data Entry { provider: Provider, course_count: Int }
pub data Directory { entries: List<Entry>, may_add: Bool }

export query directory(user: User?, db: State, kind: ProviderKind) -> Directory by anyone {
  Directory {
    entries: of_kind(db, kind).map(provider => Entry {
      provider,
      course_count: db.courses.count_by(it => it.provider, provider.id),
    }),
    may_add: access.new_provider_refusal(access.post_or_visitor(db, user), kind) is none,
  }
}

export mutation add(user: User, edit db: State, kind: ProviderKind, name: Name) -> Int {
  access.enforce(access.new_provider_refusal(access.post(db, user), kind))
  id = db.new_catalog_id()
  db.providers.insert(id, ProviderRow { kind, name: unused_name(db, id, name) })
  id
}

export mutation rename(user: User, edit db: State, id: Int, change: Edit<Name>) -> Name {
  access.check_is_registrar(db, user)
  saved = find(db, id)
  name = unused_name(db, id, change.over(saved.name))
  db.providers.put(id, ProviderRow { kind: saved.kind, name })
  name
}

export mutation remove(user: User, edit db: State, seen: Seen<Provider>) {
  access.check_is_registrar(db, user)
  saved = find(db, seen.value.id)
  seen.check_unchanged(saved)
  if db.is_provider_in_use(saved.id) {
    fail calls.invalid("{saved.name} can't be removed while it has courses or advisers.")
  }

  db.providers.remove(saved.id)
}

pub fn of_kind(db: State, kind: ProviderKind) -> List<Provider> {
  var found = db.providers.all().map(row => shown(row.key(), row.value()))
  found.retain(provider => provider.kind == kind)
  text_order.sort_by(edit found, provider => provider.name)
  found
}

pub fn find(db: State, id: Int) -> Provider {
  saved = db.providers.get(id)
    else fail calls.not_found("That department or college isn't in the catalog.")
  shown(id, saved)
}

fn shown(id: Int, saved: ProviderRow) -> Provider {
  Provider { id, kind: saved.kind, name: saved.name }
}

// Returns the name as it should be saved, and refuses one that another provider has.
fn unused_name(db: State, id: Int, typed: Name) -> Name {
  name = Name.of(spelling.tidy(typed)) else fail calls.invalid("Enter a name.")
  holder = db.providers.find(it => it.name, spelling.name_key(name))
  if holder is some((other_id, other)) and other_id != id {
    fail calls.invalid("{other.name} is already in the catalog.")
  }

  name
}

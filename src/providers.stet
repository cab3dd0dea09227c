// Our departments, and the outside colleges.
import calls
import unicode
import extra/text_order
import server/backend { User }
import ../share/entries { Name, ProviderKind }
import ./access
import ./state { State }

pub data Provider { key id: Int, kind: ProviderKind, name: Name }

export query list(db: State) -> List<Provider> by anyone {
  var found = db.providers.all().map(row => shown(row.key(), row.value()))
  text_order.sort_by(edit found, provider => provider.name)
  found
}

export mutation add(user: User, edit db: State, kind: ProviderKind, name: Name) -> Int {
  access.enforce(access.new_provider_refusal(access.post(db, user), kind))
  id = db.new_catalog_id()
  db.providers.insert(id, state.Provider { kind, name: unused_name(db, id, name) })
  id
}

fn shown(id: Int, saved: state.Provider) -> Provider {
  Provider { id, kind: saved.kind, name: saved.name }
}

// Returns the name as it should be saved, and refuses one that another provider has.
fn unused_name(db: State, id: Int, typed: Name) -> Name {
  name = Name.of(tidy(typed)) else fail calls.invalid("Enter a name.", field: "name")
  if db.providers.find(it => it.name, unicode.name_key(name)) is some((other_id, other))
      and other_id != id {
    fail calls.invalid("{other.name} is already in the catalog.", field: "name")
  }

  name
}

// Removes spare spaces, so that two texts that look the same are the same.
pub fn tidy(text: Str) -> Text { unicode.trim(text).words().list().join(" ") }

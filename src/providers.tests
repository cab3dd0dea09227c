import server/scenarios { anonymous }
import ./fixtures/accounts { invited, signed_in }
import ./main { play }

test "providers are listed by name, and no name is used twice" with scenarios {
  play(() => {
    registrar = signed_in("registrar")
    _ = registrar.send(Server.providers.add(:college, "Pine College"))
    _ = registrar.send(Server.providers.add(:college, " Harbor  College "))
    expect registrar.send(Server.providers.add(:college, "harbor college")) fails e
      and e.message == "Harbor College is already in the catalog."

    listed = anonymous().send(Server.providers.directory(:college)).entries
    expect listed.map(entry => "{entry.provider.name}") == ["Harbor College", "Pine College"]
  })
}

test "a name that's copied from a web page isn't taken for a new college" with scenarios {
  play(() => {
    registrar = signed_in("registrar")
    _ = registrar.send(Server.providers.add(:college, "Harbor College"))
    copied: Name = each("Harbor\u{2009}College", "Har\u{ad}bor College", "Harbor College \u{200e}")
    expect registrar.send(Server.providers.add(:college, copied)) fails e
      and e.message == "Harbor College is already in the catalog."
  })
}

test "only the registrar renames or removes a provider, and not one that's in use" with scenarios {
  play(() => {
    registrar = signed_in("registrar")
    id = registrar.send(Server.providers.add(:department, "Maths"))
    (mia, _) = invited("mia", :adviser, id)
    renaming = Server.providers.rename(id, Edit.of("Maths", "Mathematics"))
    expect mia.send(renaming) fails e and e.message == "Only the registrar can do that."
    expect registrar.send(renaming) == "Mathematics"

    removing =
      Server.providers.remove(Seen.of(Provider { id, kind: :department, name: "Mathematics" }))
    expect mia.send(removing) fails e and e.kind is :forbidden
    expect registrar.send(removing) fails e
      and e.message == "Mathematics can't be removed while it has courses or advisers."
  })
}

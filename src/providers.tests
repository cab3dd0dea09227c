import server/scenarios { anonymous }
import ./account { signed_in }
import ./main { play }

test "providers are listed by name, and no name is used twice" with scenarios {
  play(() => {
    registrar = signed_in("registrar")
    _ = registrar.send(Server.providers.add(:department, "Mathematics"))
    _ = registrar.send(Server.providers.add(:college, " Harbor  College "))
    expect registrar.send(Server.providers.add(:college, "harbor college")) fails e
      and e.message == "Harbor College is already in the catalog."

    names = anonymous().send(Server.providers.list()).map(provider => "{provider.name}")
    expect names == ["Harbor College", "Mathematics"]
  })
}

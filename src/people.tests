import tasks
import test_tabs { css }
import server/scenarios { anonymous, checkpoint }
import ./fixtures/accounts {
  id_of, invited, joined, mailed_code, promotion, reappointment, signed_in,
}
import ./main { play }
import ./providers
import ./reset

test "the registrar invites an adviser, moves them, demotes them and disables them"
    with scenarios, test_tabs {
  play(() => {
    registrar = signed_in("registrar")
    for name in ["Biology", "History"] {
      _ = registrar.send(Server.providers.add(:department, name))
    }

    (office, since) = (registrar.open_tab("/people"), checkpoint())
    office.click("Invite someone")
    office.type("Their name", "ann")
    office.type("Their email", "ann@example.com")
    office.click("Invite")
    expect office.has_text(css("dialog"), "Choose the adviser's department.")
    office.type("Their department", "History")
    office.click("Invite")
    anonymous().send(Server.reset.set_password(mailed_code("ann", since), "a-password"))
    ann = signed_in("ann")
    expect ann.send(Server.account.profile()).department == "History"

    office.click("Change ann@example.com")
    office.click("Change role")
    office.type("Their department", "Biology")
    office.click("Save")
    expect office.texts(css("tbody tr:first-child td"))[..4]
      == ["ann", "ann@example.com", "Adviser", "Biology"]

    office.click("Change ann@example.com")
    office.click("Change role")
    office.type("Their role", "Visitor")
    office.click("Save")
    me = ann.send(Server.account.profile())
    expect me.role is :visitor and me.department_id is none

    office.click("Change ann@example.com")
    office.click("Disable")
    expect ann.send(Server.account.profile()) fails e and e.kind is :signed_out
  })
}

test "an adviser can't see the accounts, or change their own department" with scenarios {
  play(() => {
    biology = signed_in("registrar").send(Server.providers.add(:department, "Biology"))
    (ann, id) = invited("ann", :adviser, biology)
    expect ann.send(Server.people.list()) fails e and e.kind is :forbidden
    expect ann.send(Server.people.set_role(id, promotion(biology))) fails e and e.kind is :forbidden
    expect ann.send(Server.people.set_disabled(id, true)) fails e and e.kind is :forbidden
    inviting = Server.people.invite("cy", "cy@example.com", Appointment { role: :visitor })
    expect ann.send(inviting) fails e and e.kind is :forbidden
  })
}

test "only a registrar changes anyone's role, whichever role is asked for" with scenarios {
  play(() => {
    registrar = signed_in("registrar")
    biology = registrar.send(Server.providers.add(:department, "Biology"))
    history = registrar.send(Server.providers.add(:department, "History"))
    (visitor, (adviser, _)) = (joined("val"), invited("ann", :adviser, biology))

    // Dee is still signed in from when she was a registrar.
    (demoted, demoted_id) = invited("dee", :registrar)
    _ = registrar.send(Server.people.set_role(demoted_id, reappointment(:visitor)))

    everyone = registrar.send(Server.people.list())
    for person in everyone {
      held = Appointment { role: person.role, department_id: person.department_id }
      for role in Role.all {
        wanted = Appointment { role, department_id: history }
        appointing = Server.people.set_role(person.id, Edit.of(held, wanted))
        expect anonymous().send(appointing) fails e and e.kind is :signed_out
        for caller in [visitor, adviser, demoted] {
          expect caller.send(appointing) fails e and e.kind is :forbidden
        }
      }
    }

    expect everyone.size == 4 and registrar.send(Server.people.list()) == everyone
  })
}

test "a registrar can't demote themselves" with scenarios {
  play(() => {
    registrar = signed_in("registrar")
    resigning = Server.people.set_role(id_of(registrar, "registrar"), reappointment(:visitor))
    expect registrar.send(resigning) fails e and e.kind is :forbidden
    expect registrar.send(Server.account.profile()).role is :registrar
  })
}

test "if two registrars demote each other at once, one is left" with scenarios {
  play(() => {
    ((ann, ann_id), first) = (invited("ann", :registrar), signed_in("registrar"))
    (registrars, other_ids) = ([ann, first], [id_of(first, "registrar"), ann_id])
    simulate(only: [], () => {
      replies = tasks.map_index(2, i => {
        registrars[i].post_call(Server.people.set_role(other_ids[i], reappointment(:visitor)))
      })

      expect replies.map(reply => reply.status()).sorted() == [200, 403]
    })

    expect registrars.count(it => it.send(Server.account.profile()).role is :registrar) == 1
  })
}

test "nobody advises for an outside college" with scenarios {
  play(() => {
    (registrar, (_, id)) = (signed_in("registrar"), invited("ann"))
    college = registrar.send(Server.providers.add(:college, "Harbor College"))
    expect registrar.send(Server.people.set_role(id, promotion(college))) fails e
      and e.message.contains("Choose the adviser's department.")
  })
}

test "a registrar can disable another, even the first, but not themselves" with scenarios {
  play(() => {
    ((ann, ann_id), first) = (invited("ann", :registrar), signed_in("registrar"))
    ann.send(Server.people.set_disabled(id_of(ann, "registrar"), true))
    expect first.send(Server.people.list()) fails e and e.kind is :signed_out
    expect ann.send(Server.people.set_disabled(ann_id, true)) fails e and e.kind is :forbidden
  })
}

// What becomes of an invitation when its sender is disabled, or stops being a registrar.
import calls { Edit }
import test_tabs { css }
import server/scenarios { TestClient, anonymous, checkpoint, wait }
import ./account { mailed_code, signed_in }
import ./main { play }
import ./people { Appointment, invited }
import ./providers
import ./reset
import ./roles { Role }

with scenarios

// Returns the code in the link that's mailed.
fn invite(sender: TestClient, name: Str, role: Role, department_id: Int? = none) -> Text {
  since = checkpoint()
  sender.send(Server.people.invite(name, "{name}@example.com", Appointment { role, department_id }))
  mailed_code(name, since)
}

// Returns false if the link is refused.
fn accept(code: Str) -> Bool {
  status = anonymous().post_call(Server.reset.set_password(code, "a-password")).status()
  expect status is 200 | 403
  status == 200
}

// Asks for a password link, and returns its code if one comes.
fn ask_for_link(name: Str) -> Text? {
  wait(11m)  // An address is sent at most one every ten minutes.
  since = checkpoint()
  anonymous().send(Server.reset.send_link("{name}@example.com"))
  wait(20s)
  if since.outgoing_calls("MAIL {name}@example.com").is_empty() { return none }
  mailed_code(name, since)
}

fn role_of(name: Str) -> Role { signed_in(name).send(Server.account.profile()).role }

fn reappointment(role: Role, department_id: Int? = none) -> Edit<Appointment> {
  Edit.of(Appointment { role: :registrar }, Appointment { role, department_id })
}

test "a registrar who is disabled can't get back in by a spare address" with test_tabs {
  play(() => {
    (rae, (ann, ann_id)) = (signed_in("registrar"), invited("ann", :registrar))
    link = invite(ann, "spare", :registrar)
    office = rae.open_tab("/people")
    expect office.is_visible("spare@example.com")
    office.click("Change ann@example.com")
    office.click("Disable")
    expect not accept(link)
    expect ask_for_link("spare") is none
    expect office.texts(css("tbody td:nth-child(2)"))
      == ["ann@example.com", "registrar@example.com"]

    rae.send(Server.people.set_disabled(ann_id, false))
    expect not accept(link)
    expect accept(invite(rae, "spare", :visitor)) and role_of("spare") is :visitor
  })
}

test "a demotion ends just the open invitations that the registrar was the last to send" {
  play(() => {
    (rae, (ann, ann_id)) = (signed_in("registrar"), invited("ann", :registrar))
    biology = rae.send(Server.providers.add(:department, "Biology"))
    expect accept(invite(ann, "bo", :adviser, biology))
    (_, for_di) = (invite(ann, "cy", :visitor), invite(ann, "di", :visitor))
    for_cy = invite(rae, "cy", :visitor)
    _ = rae.send(Server.people.set_role(ann_id, reappointment(:adviser, biology)))

    bo = signed_in("bo").send(Server.account.profile())
    expect bo.name == "bo" and bo.role is :adviser and bo.department == "Biology"
    expect accept(for_cy)
    expect not accept(for_di)
  })
}

test "saving a registrar's role unchanged ends none of their invitations" {
  play(() => {
    (ann, ann_id) = invited("ann", :registrar)
    link = invite(ann, "ed", :visitor)
    _ = signed_in("registrar").send(Server.people.set_role(ann_id, reappointment(:registrar)))
    expect accept(link)
  })
}

// What becomes of an invitation when its sender is disabled, or stops being a registrar.
import calls { Edit, Seen }
import tasks
import test_tabs { css }
import server/scenarios { TestClient, anonymous, checkpoint, kill, start, wait }
import ./account
import ./fixtures/accounts { id_of, invited, joined, mailed_code, reappointment, signed_in }
import ./main { play }
import ./people { Appointment }
import ./providers { Provider }
import ./reset
import ./roles { Role }

with scenarios

// Returns the code in the link that's mailed.
fn invite(sender: TestClient, name: Str, role: Role, department_id: Int? = none) -> Text {
  since = checkpoint()
  sender.send(Server.people.invite(name, "{name}@example.com", Appointment { role, department_id }))
  mailed_code(name, since)
}

// Returns false if the link is refused.
fn accept(code: Str) -> Bool {
  anonymous().send(Server.reset.set_password(code, "a-password")) catch e {
    expect e.message == "This link has been used or has expired."
    return false
  }

  true
}

// Asks for a password link, and returns its code if one comes.
fn ask_for_link(name: Str) -> Text? {
  wait(11m)  // An address is sent at most one every ten minutes.
  since = checkpoint()
  anonymous().send(Server.reset.send_link("{name}@example.com"))
  wait(20s)
  if since.outgoing_calls("MAIL {name}@example.com").is_empty() { return none }
  mailed_code(name, since)
}

fn role_of(name: Str) -> Role { signed_in(name).send(Server.account.profile()).role }

test "a registrar who is disabled can't get back in by a spare address" with test_tabs {
  play(() => {
    (rae, (ann, ann_id)) = (signed_in("registrar"), invited("ann", :registrar))
    link = invite(ann, "spare", :registrar)
    office = rae.open_tab("/people")
    expect office.is_visible("spare@example.com")
    office.click("Change ann@example.com")
    office.click("Disable")
    expect not accept(link)
    expect ask_for_link("spare") is none
    expect office.texts(css("tbody td:nth-child(2)"))
      == ["ann@example.com", "registrar@example.com"]

    rae.send(Server.people.set_disabled(ann_id, false))
    expect not accept(link)
    expect accept(invite(rae, "spare", :visitor)) and role_of("spare") is :visitor
  })
}

test "a demotion ends just the open invitations that the registrar was the last to send" {
  play(() => {
    (rae, (ann, ann_id)) = (signed_in("registrar"), invited("ann", :registrar))
    biology = rae.send(Server.providers.add(:department, "Biology"))
    expect accept(invite(ann, "bo", :adviser, biology))
    (_, for_di) = (invite(ann, "cy", :visitor), invite(ann, "di", :visitor))
    for_cy = invite(rae, "cy", :visitor)
    _ = rae.send(Server.people.set_role(ann_id, reappointment(:adviser, biology)))

    bo = signed_in("bo").send(Server.account.profile())
    expect bo.name == "bo" and bo.role is :adviser and bo.department == "Biology"
    expect accept(for_cy)
    expect not accept(for_di)
  })
}

test "saving a registrar's role unchanged ends none of their invitations" {
  play(() => {
    (ann, ann_id) = invited("ann", :registrar)
    link = invite(ann, "ed", :visitor)
    _ = signed_in("registrar").send(Server.people.set_role(ann_id, reappointment(:registrar)))
    expect accept(link)
  })
}

test "a former registrar's invitee is withdrawn even if disabled, and frees their department" {
  play(() => {
    (rae, (ann, ann_id)) = (signed_in("registrar"), invited("ann", :registrar))
    art = rae.send(Server.providers.add(:department, "Art"))
    _ = invite(ann, "bo", :adviser, art)
    rae.send(Server.people.set_disabled(id_of(rae, "bo"), true))
    rae.send(Server.people.set_disabled(ann_id, true))
    rae.send(Server.providers.remove(Seen.of(Provider { id: art, kind: :department, name: "Art" })))
    expect joined("bo").send(Server.account.profile()).role is :visitor
  })
}

test "a link that the invitee asked for ends with the invitation, and never revives" {
  play(() => {
    (rae, (ann, ann_id)) = (signed_in("registrar"), invited("ann", :registrar))
    _ = invite(ann, "spare", :registrar)
    link = ask_for_link("spare") else panic("an invitee can ask for another link")
    _ = rae.send(Server.people.set_role(ann_id, reappointment(:visitor)))
    promotion = Edit.of(Appointment { role: :visitor }, Appointment { role: :registrar })
    _ = rae.send(Server.people.set_role(ann_id, promotion))
    expect not accept(link) and ask_for_link("spare") is none
  })
}

test "if a registrar is removed as she invites and her guest accepts, no invitation is left open" {
  play(() => {
    (rae, (ann, ann_id)) = (signed_in("registrar"), invited("ann", :registrar))
    (link, is_demotion) = (invite(ann, "bo", :registrar), each(true, false))
    inviting = Server.people.invite("cy", "cy@example.com", Appointment { role: :registrar })
    simulate(only: [], () => {
      replies = tasks.map_index(3, i => match i {
        0 if is_demotion => rae.post_call(Server.people.set_role(ann_id, reappointment(:visitor)))
        0 => rae.post_call(Server.people.set_disabled(ann_id, true))
        1 => anonymous().post_call(Server.reset.set_password(link, "a-password"))
        else => ann.post_call(inviting)
      })

      everyone = rae.send(Server.people.list())
      expect replies[0].status() == 200 and not everyone.any(person => person.is_invited)
      expect everyone.any(person => person.name == "bo") == (replies[1].status() == 200)
    })
  })
}

// ## Histories
// The office's model is written from NOTES.md. Ann and Bo start as registrars. The first registrar
// always stays one, and acts for anyone who can't.

type Guest = ann | bo | cy | di
type Actor = registrar | ann | bo

type Action =
  | invite(by: Actor, guest: Guest, role: Role)
  | accept(Guest)
  | withdraw(Guest)
  | set_role(guest: Guest, role: Role)
  | set_disabled(guest: Guest, is_disabled: Bool)
  | restart

type History = List<Action> where it.size <= 10

// `sender` is none once they've accepted. `link` is the only one that should let them in.
data Card { role: Role, is_disabled: Bool = false, sender: Text? = none, link: Text? = none }

type Office {
  rae: TestClient,
  department_id: Int,
  cards: Map<Text, Card> = Map(),   // by name
  mailed: List<(Text, Text)> = [],  // every link, with the name that it was for
}

test "whatever registrars do, a link works only if its sender has been one ever since" (
  first: (Role, Role),
  history: History,
) {
  set_time_limit(5m)
  play(() => {
    rae = signed_in("registrar")
    var office = Office { rae, department_id: rae.send(Server.providers.add(:department, "Art")) }
    opening: List<Action> = [
      :invite(:registrar, :ann, :registrar),
      :accept(:ann),
      :invite(:ann, :bo, :registrar),
      :accept(:bo),
      :invite(:ann, :cy, first.0),
      :invite(:bo, :di, first.1),
    ]
    for action in opening + history {
      office.act(action)
      office.compare()
    }

    for guest in Guest.all { office.try_links(guest.name) }
    office.compare()
  })
}

fn Office.act(edit self, action: Action) {
  match action {
    :invite(by, guest, role) => @invite(by.name, guest.name, role)
    :accept(guest) => @try_links(guest.name)
    :withdraw(guest) => if @cards.get(guest.name)?.sender is not none {
      @rae.send(Server.people.withdraw(id_of(@rae, guest.name)))
      _ = @cards.swap_remove(guest.name)
    }
    :set_role(guest, role) => if edit @cards.get(guest.name) is some(card) {
      change = Edit.of(appointment(card.role, @department_id), appointment(role, @department_id))
      _ = @rae.send(Server.people.set_role(id_of(@rae, guest.name), change))
      card.role = role
    }
    :set_disabled(guest, is_disabled) => if edit @cards.get(guest.name) is some(card) {
      @rae.send(Server.people.set_disabled(id_of(@rae, guest.name), is_disabled))
      card.is_disabled = is_disabled
      if is_disabled { card.link = none }
    }
    :restart => {
      kill()
      start([])
    }
  }

  former = Guest.all.filter(guest => not @is_registrar(guest.name))
  @cards.retain((_, card) => not former.any(guest => card.sender == guest.name))
}

fn appointment(role: Role, department_id: Int) -> Appointment {
  Appointment { role, department_id: if role is :adviser { department_id } else { none } }
}

fn Office.is_registrar(self, name: Str) -> Bool {
  @cards.get(name) is some(card)
    and card.role is :registrar
    and card.sender is none
    and not card.is_disabled
}

fn Office.invite(edit self, by: Str, name: Str, role: Role) {
  if @cards.get(name) is some(card) and (card.sender is none or card.is_disabled) { return }
  sender: Text = if @is_registrar(by) { by } else { "registrar" }
  link = invite(signed_in(sender), name, role, @department_id)
  @mailed.push((name, link))
  @cards[name] = Card { role, sender, link }
}

// Tries each link that they've ever been sent.
fn Office.try_links(edit self, name: Str) {
  for (to, link) in @mailed {
    if to != name { continue }
    is_good = @cards.get(name)?.link == link
    expect accept(link) == is_good
    if is_good and edit @cards.get(name) is some(card) { card = Card { role: card.role } }
  }
}

fn Office.compare(self) {
  listed = @rae.send(Server.people.list()).filter(person => person.may_change)
  expect listed.map(it => (it.name, it.role, it.is_invited, it.is_disabled)).sorted_by(it => it.0)
    == @cards
      .map((name, card) => (name, card.role, card.sender is not none, card.is_disabled))
      .sorted_by(it => it.0)
}

// What a registrar does to other people's accounts. Registrars can demote or disable each other,
// but nobody can change their own account, so one is always left.
//
// Nothing here sets a password or an address, since whoever can do that can sign in as anyone, and
// read what's private to them. People choose their own passwords, by a link that's mailed to them.
import calls { Edit }
import fields
import server/backend { After, Staff, Tx }
import server/members
import server/password_reset
import ../share/entries { Name }
import ./account
import ./account_mail
import ./roles
import ./roles { Role }
import ./state { database, State }

// If the role went to whoever joined first, a stranger could take over a new server. If no
// registrar can sign in, a new ADMIN_EMAIL adds another, who can then disable the old ones.
pub fn add_first_registrar() {
  members.add_admin_from_env_with(
    "ADMIN_EMAIL",
    "ADMIN_PASSWORD",
    database,
    Role.registrar.rank(),
    (draft, registrar) => { draft.state.names.insert(registrar.id, "Registrar") },
  )
}

// Only an adviser has a department.
pub data Appointment { role: Role, department_id: Int? = none }

pub data Person {
  key id: Text,
  name: Text,
  email: Text,
  role: Role,
  department_id: Int?,
  department: Text,
  is_invited: Bool,
  is_disabled: Bool,
  may_change: Bool,
}

pub Person is fields.Fields

export query list(staff: Staff) -> List<Person> {
  database.members().list().items.map(member => {
    department_id = database.state().advisers.get(member.id)
    Person {
      id: member.id,
      name: account.name_of(database.state(), member.id),
      email: member.name,
      role: roles.with_rank(member.role),
      department_id,
      department: database.state().provider_name(department_id),
      is_invited: member.invited,
      is_disabled: member.disabled,
      may_change: member.id != staff.id,
    }
  })
}

// Adds a member, and mails them a link. Until they've used it, inviting them again sends a new one,
// which belongs to whoever sent that.
// Checking the mail settings needs a port, which a transaction can't use. So this returns `After`,
// and Invitation's `save` is the transaction.
export mutation invite(
  _: Staff,
  name: Name,
  email: Text,
  appointment: Appointment,
) -> After<Invitation, ()> {
  account_mail.check_can_send()
  After(Invitation { name, email, appointment })
}

data Invitation { name: Name, email: Text, appointment: Appointment }

Invitation is backend.Change {
  fn save(self, staff: Staff, edit db: State, edit tx: Tx) {
    member = password_reset.invite(edit tx, @email, members.as_staff(staff), database)
    db.names.put(member.id, @name)
    db.inviters.put(member.id, tx.user_id)
    appoint(staff, edit db, edit tx, member.id, @appointment)
  }
}

export mutation withdraw(staff: Staff, edit db: State, edit tx: Tx, id: Text) {
  remove_invitee(staff, edit db, edit tx, id)
}

// Removes someone who hasn't accepted, which ends their link and frees their address.
fn remove_invitee(staff: Staff, edit db: State, edit tx: Tx, id: Str) {
  members.withdraw_invitation(edit tx, id, members.as_staff(staff), database)
  db.names.remove(id)
  db.advisers.remove(id)
  db.inviters.remove(id)
}

// Without this, a registrar who has been removed could come back by a link to a spare address.
fn end_invitations_from(staff: Staff, edit db: State, edit tx: Tx, sender_id: Str) {
  for (id, inviter_id) in db.inviters.all().to_list() {
    if inviter_id != sender_id { continue }
    if tx.members.get(id)?.invited == true {
      remove_invitee(staff, edit db, edit tx, id)
    } else {
      db.inviters.remove(id)
    }
  }
}

export mutation set_role(
  staff: Staff,
  edit db: State,
  edit tx: Tx,
  id: Text,
  change: Edit<Appointment>,
) -> Appointment {
  member = tx.members.get(id) else fail calls.not_found("That account has been removed.")
  appointment = change.over(Appointment {
    role: roles.with_rank(member.role),
    department_id: db.advisers.get(id),
  })

  appoint(staff, edit db, edit tx, id, appointment)
  Appointment { role: appointment.role, department_id: db.advisers.get(id) }
}

// An adviser has to have a department, and anyone else loses theirs.
fn appoint(staff: Staff, edit db: State, edit tx: Tx, user_id: Str, appointment: Appointment) {
  members.set_role(edit tx, user_id, appointment.role.rank(), members.as_staff(staff), database)
  if appointment.role is not :registrar { end_invitations_from(staff, edit db, edit tx, user_id) }
  if appointment.role is not :adviser {
    db.advisers.remove(user_id)
  } else if appointment.department_id is some(id) and db.providers.get(id)?.kind == :department {
    db.advisers.put(user_id, id)
  } else {
    fail calls.invalid("Choose the adviser's department. You can add one in the catalog.")
  }
}

// For someone who has left. They're signed out and can't sign in, and their rows stay.
export mutation set_disabled(
  staff: Staff,
  edit db: State,
  edit tx: Tx,
  id: Text,
  is_disabled: Bool,
) {
  if is_disabled {
    members.disable(edit tx, id, members.as_staff(staff), database)
    end_invitations_from(staff, edit db, edit tx, id)
  } else {
    members.enable(edit tx, id, members.as_staff(staff), database)
  }
}

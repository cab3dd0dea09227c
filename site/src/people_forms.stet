// The dialogs in which a registrar invites someone, or changes their role.
import editing { Draft }
import widgets/dialog { Dialog }
import widgets/toasts
import ../../src/people { Appointment, Person }
import ../../src/providers
import ../../src/roles { Role }
import ./layout { Field, FormButtons }
import ./words

pub view InviteDialog(on.close) {
  var draft = Draft.of(Appointment { role: :adviser })

  <Dialog aria-label="Invitation" on.close={on.close()}>
    <form
      edits={edit @draft}
      key={1}
      on.submit={
        await Server.people.invite(form)
        toasts.show("The invitation is on its way.", kind: :success)
        on.close()
      }
    >
      <h2>"Invite someone"</h2>
      <Field label="Their name" name="name" required autocomplete="off"/>
      <Field label="Their email" name="email" type="email" required autocomplete="off"/>
      <RoleFields draft={edit @draft}/>
      <FormButtons accept="Invite" on.cancel={on.close()}/>
    </form>
  </Dialog>
}

pub view RoleDialog(person: Person, on.close) {
  var draft = Draft.of(Appointment { role: person.role, department_id: person.department_id })

  <Dialog aria-label="Role of {person.name}" on.close={on.close()}>
    <form
      edits={edit @draft}
      key={person.id}
      on.submit={
        await Server.people.set_role(person.id, form)
        on.close()
      }
    >
      <h2>{person.name}</h2>
      <RoleFields draft={edit @draft}/>
      <FormButtons accept="Save" on.cancel={on.close()}/>
    </form>
  </Dialog>
}

view RoleFields(edit draft: Draft<Appointment>) {
  live listed = Server.providers.directory(:department)

  <label>
    "Their role"
    <select value={edit @draft.role}>
      for role in Role.all key role { <option value={role}>{words.role(role)}</option> }
    </select>
  </label>
  if @draft.role.value() is some(:registrar) {
    <p class="muted">"A registrar can demote or disable any other, including you."</p>
  }
  if @draft.role.value() is some(:adviser) and @listed is some(listed) {
    <label>
      "Their department"
      <select value={edit @draft.department_id}>
        <option value="">"Choose one"</option>
        for entry in listed.entries key entry.provider.id {
          <option value={entry.provider.id}>{entry.provider.name}</option>
        }
      </select>
    </label>
  }
}

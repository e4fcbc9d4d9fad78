// The forms that invite and rename people.
import editing { Draft }
import widgets/toasts
import ../../src/jobs { ListedJob }
import ../../src/people { Person }
import ../../src/roles { Role }
import ./form_parts { Field, FormButtons, TitledDialog }

table explained(role: Role) -> Str {
  :worker      => "Worker: sees only their own record"
  :storekeeper => "Storekeeper: runs the counter and the shelf"
  :supervisor  => "Supervisor: can do all that you can"
}

pub view InviteDialog(all_jobs: List<ListedJob>, on.close) {
  <TitledDialog title="New invitation" on.close={on.close()}>
    <form
      on.submit={
        await Server.people.invite(form)
        toasts.show("The invitation is on its way.", kind: :success)
        await on.close()
      }
    >
      <Field label="Their name" name="name" required autocomplete="off"/>
      <Field label="Their email" name="email" type="email" required autocomplete="off"/>
      <label>
        "Their job"
        <select name="job_id">
          <option value="">"Decide later"</option>
          for listed in all_jobs { <option value={listed.id}>{listed.job.name}</option> }
        </select>
      </label>
      <label>
        "Their role"
        <select name="role">
          for role in Role.all { <option value={role}>{explained(role)}</option> }
        </select>
      </label>
      <p class="muted">"They can be served at the counter before they accept."</p>
      <FormButtons accept="Invite" on.cancel={on.close()}/>
    </form>
  </TitledDialog>
}

pub view RenameDialog(person: Person, on.close) {
  var draft = Draft.of(person.name)

  <TitledDialog title="Rename {person.email}" on.close={on.close()}>
    <form
      edits={edit @draft}
      key={person.id}
      on.submit={
        await Server.people.rename(person.id, form)
        await on.close()
      }
    >
      <Field label="Their name" value={edit @draft} required autocomplete="off"/>
      <FormButtons accept="Save" on.cancel={on.close()}/>
    </form>
  </TitledDialog>
}

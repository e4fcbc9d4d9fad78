// Where a supervisor sets the allowance for each job.
import editing { Draft }
import icons { Icon }
import extra/data_table
import widgets/dialog
import ../../src/jobs { Job, ListedJob }
import ../../src/time_zone
import ./form_parts { AllowanceFields, Field, FormButtons, TitledDialog }
import ./layout { Shell }
import ./time_zone_form { TimeZoneForm }

view AllowancesScreen() at "/allowances" in Shell {
  live listed = await Server.jobs.list()
  live zone = await Server.time_zone.current()
  live columns = [
    data_table.column("job.name", "Job"),
    data_table.column("job.allowance.shirts", "Shirts"),
    data_table.column("job.allowance.trousers", "Trousers"),
    data_table.column("job.allowance.boots", "Boots"),
    data_table.column("people", "People"),
    data_table.actions_column("Actions", width: 120),
  ]
  live table = data_table.table(@listed, it => it.id, @columns)
  var is_adding = false
  var edited_id: Text? = none

  <title>"Allowances"</title>
  <header>
    <hgroup>
      <h1>"Allowances"</h1>
      <p>"How much someone in each job may draw in any twelve months."</p>
    </hgroup>
    <button class="primary" on.click={@is_adding = true}>
      <Icon name={icons.plus}/>"Add a job"
    </button>
  </header>
  <data_table.Table
    table={@table}
    label="Jobs"
    empty="There are no jobs yet. Add one, such as Warehouse or Driver."
  >
    view cell(row, field) {
      if field == "actions" {
        <JobButtons listed={row} on.open={@edited_id = row.id}/>
      } else {
        "{@table.cell_text(row, field)}"
      }
    }
  </data_table.Table>
  if @table.page_count > 1 { <data_table.Footer table={@table}/> }
  if @listed.any(it => it.people > 0) {
    <p class="muted">"A job can be removed once nobody has it."</p>
  }
  <TimeZoneForm current={@zone}/>

  if @is_adding { <NewJobDialog on.close={@is_adding = false}/> }
  if @listed.first_where(it => it.id == @edited_id) is some(edited) {
    <JobEditor listed={edited} on.close={@edited_id = none}/>
  }
}

view JobButtons(listed: ListedJob, on.open) {
  <div class="row row-buttons">
    <button
      class="ghost icon"
      aria-label="Edit {listed.job.name}"
      data-tip="Edit"
      on.click={on.open()}
    >
      <Icon name={icons.pencil}/>
    </button>
    <button
      class="ghost icon"
      aria-label="Remove {listed.job.name}"
      data-tip="Remove"
      disabled={listed.people > 0}
      on.click={
        if await dialog.confirm(
          "Remove the job {listed.job.name}?",
          accept: "Remove it",
          is_destructive: true,
        ) {
          await Server.jobs.remove(listed.id)
        }
      }
    >
      <Icon name={icons.trash_2}/>
    </button>
  </div>
}

view NewJobDialog(on.close) {
  var draft = Draft<Job>.blank()

  <TitledDialog title="New job" on.close={on.close()}>
    <form
      edits={edit @draft}
      key={1}
      on.submit={
        _ = await Server.jobs.add(form)
        await on.close()
      }
    >
      <JobFields job={edit @draft}/>
      <FormButtons accept="Save" on.cancel={on.close()}/>
    </form>
  </TitledDialog>
}

view JobEditor(listed: ListedJob, on.close) {
  var draft = Draft.of(listed.job)

  <TitledDialog title="Edit this job" on.close={on.close()}>
    <form
      edits={edit @draft}
      key={listed.id}
      on.submit={
        await Server.jobs.update(listed.id, form)
        await on.close()
      }
    >
      <JobFields job={edit @draft}/>
      <p class="muted">"A change applies at once. Nobody has to give back what they've drawn."</p>
      <FormButtons accept="Save" on.cancel={on.close()}/>
    </form>
  </TitledDialog>
}

view JobFields(edit job: Draft<Job>) {
  <Field label="Name of the job" value={edit @job.name} required autocomplete="off"/>
  <AllowanceFields
    shirts={edit @job.allowance.shirts}
    trousers={edit @job.allowance.trousers}
    boots={edit @job.allowance.boots}
  />
}

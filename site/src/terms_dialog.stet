// The form in which a supervisor sets one worker's allowance.
import editing { Draft }
import ../../share/garments { Allowance }
import ../../src/jobs
import ../../src/workers { Worker }
import ./form_parts { AllowanceFields, FormButtons, TitledDialog }

pub view TermsDialog(worker: Worker, on.close) {
  live all_jobs = Server.jobs.list()
  var draft = Draft.of(worker.terms)

  <TitledDialog title="Allowance for {worker.record.name}" on.close={on.close()}>
    <form
      edits={edit @draft}
      key={worker.record.worker_id}
      on.submit={
        await Server.workers.set_terms(worker.record.worker_id, form)
        await on.close()
      }
    >
      if @all_jobs is some(listed) {
        <label>
          "Job"
          <select value={edit @draft.job_id}>
            <option value="">"No job"</option>
            for it in listed {
              <option value={it.id}>"{it.job.name} ({in_brief(it.job.allowance)})"</option>
            }
          </select>
        </label>
      }
      <label>
        <input type="checkbox" role="switch" checked={edit @draft.own_allowance}/>
        "Give them their own allowance instead"
      </label>
      if @draft.own_allowance.is_on() {
        <AllowanceFields
          shirts={edit @draft.own_allowance.shirts}
          trousers={edit @draft.own_allowance.trousers}
          boots={edit @draft.own_allowance.boots}
        />
      }
      <FormButtons accept="Save" on.cancel={on.close()}/>
    </form>
  </TitledDialog>
}

fn in_brief(allowance: Allowance) -> Text {
  "shirts {allowance.shirts}, trousers {allowance.trousers}, boots {allowance.boots}"
}

// The form in which a supervisor enters what a worker drew before the store used this app.
import widgets/toasts
import ../../share/garments { Garment }
import ../../src/counter
import ../../src/records { Record }
import ./form_parts { Field, FormButtons, TitledDialog }

pub view EarlierIssueDialog(record: Record, on.close) {
  var garment = Garment.shirts
  live sizes = record.standings.filter(it => it.garment == @garment).flat_map(it => it.sizes)

  <TitledDialog title="An earlier issue to {record.name}" on.close={on.close()}>
    <form
      on.submit={
        chosen = @garment
        excess = await Server.counter.copy_from_paper(record.worker_id, chosen, form)
        if excess > 0 {
          warning: Text = "{record.name} is over the allowance by {chosen.counted(excess)}."
          toasts.show("It's recorded. {warning}", kind: :warning, duration: 0s)
        }

        await on.close()
      }
    >
      <p class="muted">
        "Copy this from your old records. It counts against the allowance until its anniversary, and takes nothing off the shelf."
      </p>
      <div class="field-row">
        <label>
          "Garment"
          <select value={edit @garment}>
            for choice in Garment.all { <option value={choice.name}>{choice.title}</option> }
          </select>
        </label>
        <div>
          <label>
            "Size"
            <select name="size" key={@garment} required>
              <option value="">"Choose"</option>
              for size in @sizes { <option value={size}>{size}</option> }
            </select>
          </label>
        </div>
        <Field label="How many" name="quantity" type="number" value="1" min="1" required/>
      </div>
      <Field label="Drawn on" name="drawn_on" type="date" required/>
      <FormButtons accept="Add to the record" on.cancel={on.close()}/>
    </form>
  </TitledDialog>
}

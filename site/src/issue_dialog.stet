// The form that records an issue.
import locale
import widgets/toasts
import ../../share/garments { Garment, SizeName }
import ../../src/counter { PieceCount }
import ../../src/records { Record, Standing }
import ../../src/shelf { Stock }
import ./form_parts { Field, FormButtons, TitledDialog }

pub view IssueDialog(record: Record, standing: Standing, stock: List<Stock>, on.close) {
  live garment = standing.garment

  action issue(size: SizeName, quantity: PieceCount) {
    skip if running

    await Server.counter.issue(record.worker_id, @garment, size, quantity)
    toasts.show("Issued {@garment.counted(quantity)} in size {size}.", kind: :success)
    await on.close()
  }

  <TitledDialog title="{@garment.title} for {record.name}" on.close={on.close()}>
    // allow(unchecked-edit): Their usual size is only a suggestion.
    <form on.submit={issue(form)}>
      <SizeChoice stock={stock} garment={@garment} suggested={standing.size}/>
      <Field label="How many" name="quantity" type="number" value="1" min="1" required/>
      <p class="muted">
        "They can draw {@garment.counted(standing.left)} today. What's issued now comes free on {locale.date(record.year_from_today)}."
      </p>
      <FormButtons accept="Record issue" on.cancel={on.close()}/>
    </form>
  </TitledDialog>
}

// A form's field named `size`, which shows how many there are of each.
pub view SizeChoice(stock: List<Stock>, garment: Garment, suggested: SizeName?) {
  live carried = stock.filter(it => it.garment == garment)

  // This is fixed when the form opens, so that a worker who changes their size can't move it.
  var first_choice = suggested

  <fieldset name="size">
    <legend>"Size"</legend>
    if @carried.all(it => it.on_shelf == 0) {
      <p>
        "There are no {garment.name} on the shelf. "
        <a href="/shelf">"Record a delivery"</a>
        " first."
      </p>
    }
    <div class="choices">
      for bin in @carried key bin.size {
        <label>
          <input
            type="radio"
            name="size"
            value={bin.size}
            checked={bin.size == @first_choice and bin.on_shelf > 0}
            disabled={bin.on_shelf == 0}
            required
          />
          <strong>{bin.size}</strong>
          <small>" {bin.on_shelf} in stock"</small>
        </label>
      }
    </div>
  </fieldset>
}

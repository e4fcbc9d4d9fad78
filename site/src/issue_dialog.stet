// The form that records an issue, or puts the worker on the waiting list for one.
import locale
import widgets/toasts
import ../../share/garments { Garment, SizeName }
import ../../src/counter { PieceCount }
import ../../src/records { Record, Standing }
import ../../src/shelf { ListedStock }
import ../../src/waiting
import ./form_parts { Field, TitledDialog }

pub view IssueDialog(record: Record, standing: Standing, bins: List<ListedStock>, on.close) {
  live garment = standing.garment
  live asked = record.requests.filter(it => it.garment == @garment and it.exchanged_place is none)
  live ready = @asked.filter(it => it.is_ready).map(it => it.size)

  fn send(size: SizeName, quantity: PieceCount, is_request: Bool = false) {
    pieces: Text = "{@garment.counted(quantity)} in size {size}"
    if is_request {
      await Server.waiting.ask_for_issue(record.worker_id, @garment, size, quantity)
      toasts.show("{record.name} is on the waiting list for {pieces}.", kind: :success)
    } else {
      await Server.counter.issue(record.worker_id, @garment, size, quantity)
      toasts.show("Issued {pieces}.", kind: :success)
    }

    await on.close()
  }

  <TitledDialog title="{@garment.title} for {record.name}" on.close={on.close()}>
    // allow(unchecked-edit): Their usual size is only a suggestion.
    <form on.submit={await send(form)}>
      <SizeChoice
        bins={bins}
        garment={@garment}
        suggested={if @ready.is_empty() { standing.size } else { @ready.first() }}
        own={@ready}
      />
      <Field label="How many" name="quantity" type="number" value="1" min="1" required/>
      <p class="muted">
        "They can draw {@garment.counted(standing.left)} today. What's issued now comes free on {locale.date(record.year_from_today)}."
        if not @asked.is_empty() { " They're on the waiting list for {@asked.size}." }
      </p>
      <CounterButtons
        accept="Record issue"
        may_wait={@asked.size < standing.left}
        on.cancel={on.close()}
      />
    </form>
  </TitledDialog>
}

// Enter presses the first button that submits, so the waiting list's comes last.
pub view CounterButtons(accept: Str, may_wait: Bool, on.cancel) {
  <footer>
    <button type="button" on.click={on.cancel()}>"Cancel"</button>
    <button class="primary">{accept}</button>
    <button name="is_request" value="true" disabled={not may_wait}>"Add to waiting list"</button>
  </footer>
}

// A form's field named `size`, which shows how many can be taken of each. `own` has the size of
// each piece that's held for this very issue or exchange.
pub view SizeChoice(
  bins: List<ListedStock>,
  garment: Garment,
  suggested: SizeName?,
  own: List<SizeName>,
) {
  live carried = bins.filter(it => it.stock.garment == garment)

  // This is fixed when the form opens, so that a worker who changes their size can't move it.
  var first_choice = suggested

  <fieldset name="size">
    <legend>"Size"</legend>
    if @carried.all(it => it.stock.on_shelf == 0) {
      <p>
        "There are no {garment.name} on the shelf. "
        <a href="/shelf">"Record a delivery"</a>
        if @carried.is_empty() { " first." } else { ", or add them to the waiting list." }
      </p>
    }
    <div class="choices">
      for bin in @carried key bin.stock.size {
        size = bin.stock.size
        held_for_this = own.count(it => it == size)
        can_take = bin.stock.on_shelf - bin.held + held_for_this
        <label class.is-out={can_take == 0}>
          <input type="radio" name="size" value={size} checked={size == @first_choice} required/>
          <strong>{size}</strong>
          if bin.held == 0 {
            <small>" {can_take} in stock"</small>
          } else {
            <small>" {can_take} to take"</small>
            if held_for_this > 0 {
              <small>" {held_for_this} ready"</small>
            } else {
              <small>" {bin.held} held"</small>
            }
          }
        </label>
      }
    </div>
  </fieldset>
}

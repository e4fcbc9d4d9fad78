// What the store can do with a piece that a worker has drawn.
import calls
import icons { Icon }
import locale
import text_search
import widgets/combobox
import widgets/dialog
import widgets/toasts
import ../../share/garments { SizeName }
import ../../src/counter
import ../../src/records { ShownPiece, ShownRequest }
import ../../src/shelf { ListedStock }
import ../../src/state { Note }
import ../../src/waiting
import ../../src/workers { Recipient }
import ./form_parts { Field, FormButtons, TitledDialog }
import ./issue_dialog { CounterButtons, SizeChoice }

pub view ExchangeButton(piece: ShownPiece, on.open) {
  <button aria-label="Exchange {described(piece)}" on.click={on.open()}>
    <Icon name={icons.repeat}/>"Exchange"
  </button>
}

// Draw this even while it's closed, so that it notices another's exchange from before it opens.
pub view ExchangeDialog(
  piece: ShownPiece,
  request: ShownRequest?,
  bins: List<ListedStock>,
  is_open: Bool,
  on.close,
) {
  live decision = calls.deciding_on(piece)

  fn send(size: SizeName, note: Note, is_request: Bool = false) {
    if is_request {
      await Server.waiting.ask_for_exchange(@decision.seen, size)
      toasts.show("The exchange is on the waiting list.", kind: :success)
    } else {
      await Server.counter.exchange(@decision.seen, size, note)
      toasts.show("The exchange is recorded.", kind: :success)
    }

    await on.close()
  }

  if is_open {
    <TitledDialog title="Exchange a damaged {piece.garment.one}" on.close={on.close()}>
      // allow(unchecked-edit): The size is only a suggestion, and the piece is sent as it was seen.
      <form on.submit={await send(form)}>
        <p>
          "Take the damaged piece in. Its replacement keeps the date "
          <strong>{locale.date(piece.drawn_on)}</strong>
          ", and uses none of the allowance."
        </p>
        <SizeChoice
          bins={bins}
          garment={piece.garment}
          suggested={request?.size else piece.size}
          own={if request is some(asked) and asked.is_ready { [asked.size] } else { [] }}
        />
        <Field label="What's the damage? (optional)" name="note" autocomplete="off"/>
        if request is some(asked) {
          <p class="muted">
            "It's on the waiting list in size {asked.size}. An exchange in any size ends that request."
          </p>
        } else {
          <p class="muted">"If it has to wait, note the damage when it's handed over."</p>
        }
        <CounterButtons accept="Record exchange" may_wait={request is none} on.cancel={on.close()}/>
      </form>
    </TitledDialog>
  }
}

pub view UndoButton(piece: ShownPiece) {
  live decision = calls.deciding_on(piece)
  live entry = if piece.exchanges > 0 { "exchange" } else { "issue" }
  live label = "Undo the {@entry} of {described(piece)}"

  <button
    class="ghost"
    aria-label={@label}
    on.click={
      if await dialog.confirm(
        "{@label}?",
        detail: effect_of_undoing(piece),
        accept: "Undo it",
        is_destructive: true,
      ) {
        await Server.counter.undo(@decision.seen)
      }
    }
  >
    <Icon name={icons.undo_2}/><span class="wide-only">"Undo"</span>
  </button>
}

fn effect_of_undoing(piece: ShownPiece) -> Text {
  effect: Text = if piece.is_from_shelf {
    "One {piece.garment.one} in size {piece.size} goes back on the shelf."
  } else {
    "It was copied from older records, so the shelf doesn't change."
  }

  "This is for an entry that was made by mistake. {effect}"
}

pub view MoveButton(piece: ShownPiece, on.open) {
  <button class="ghost" aria-label="Move {described(piece)}" on.click={on.open()}>
    <Icon name={icons.user_round_pen}/><span class="wide-only">"Move"</span>
  </button>
}

pub view MoveDialog(piece: ShownPiece, worker_name: Str, on.close) {
  live decision = calls.deciding_on(piece)
  live recipients = Server.workers.recipients(piece.worker_id)
  live options = @recipients.map(everyone => everyone.map(as_option))
  var typed = ""

  <TitledDialog title="Move a {piece.garment.one} to another worker" on.close={on.close()}>
    <form
      on.submit={
        await Server.counter.move(@decision.seen, form)
        toasts.show("The {piece.garment.one} is moved.", kind: :success)
        await on.close()
      }
    >
      <p>
        "This is for an issue that was entered for the wrong worker. One {piece.garment.one} in size {piece.size} leaves {worker_name}'s record, and the shelf doesn't change."
      </p>
      <div>
        <label>
          "Who has it?"
          <combobox.SearchableSelect
            name="to_id"
            options={@options.map(all => all.filter(it => text_search.contains(it.label, @typed)))}
            no_options="There's nobody by that name or address."
            on.search={@typed = value}
            required
          />
        </label>
      </div>
      <FormButtons accept="Move it" on.cancel={on.close()}/>
    </form>
  </TitledDialog>
}

fn as_option(worker: Recipient) -> combobox.Option {
  combobox.Option { value: worker.id, label: "{worker.name} ({worker.email})" }
}

fn described(piece: ShownPiece) -> Text {
  "the {piece.garment.one} from {locale.date(piece.drawn_on)}"
}

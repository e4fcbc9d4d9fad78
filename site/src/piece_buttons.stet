// What the store can do with a piece that a worker has drawn.
import calls
import icons { Icon }
import locale
import widgets/toasts
import ../../src/counter
import ../../src/records { ShownPiece }
import ../../src/shelf { Stock }
import ./form_parts { Field, FormButtons, TitledDialog }
import ./issue_dialog { SizeChoice }

pub view ExchangeButton(piece: ShownPiece, stock: List<Stock>) {
  live decision = calls.deciding_on(piece)
  var is_open = false

  <button aria-label="Exchange {described(piece)}" on.click={@is_open = true}>
    <Icon name={icons.repeat}/>"Exchange"
  </button>
  if @is_open {
    <TitledDialog title="Exchange a damaged {piece.garment.one}" on.close={@is_open = false}>
      <form
        on.submit={
          await Server.counter.exchange(@decision.seen, form)
          @is_open = false
          toasts.show("The exchange is recorded.", kind: :success)
        }
      >
        <p>
          "Take the damaged piece in. Its replacement keeps the date "
          <strong>{locale.date(piece.drawn_on)}</strong>
          ", and uses none of the allowance."
        </p>
        <SizeChoice stock={stock} garment={piece.garment} suggested={piece.size}/>
        <Field label="What's the damage? (optional)" name="note" autocomplete="off"/>
        <FormButtons accept="Record exchange" on.cancel={@is_open = false}/>
      </form>
    </TitledDialog>
  }
}

fn described(piece: ShownPiece) -> Text {
  "the {piece.garment.one} from {locale.date(piece.drawn_on)}"
}

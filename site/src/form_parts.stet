// What the forms share.
import editing { Draft }
import widgets/dialog
import ../../share/garments { Limit }

// An input and its label. If what's typed is refused, Stet puts the reason after the label, inside
// the div.
pub view Field(label: Str, ...input) {<div><label>{label} <input .../></label></div>}

// A plain Dialog closes at a click outside it, which would lose what has been typed.
pub view TitledDialog(title: Str, on.close, children: view()) {
  <dialog.AlertDialog aria-label={title} on.close={on.close()}>
    <h2>{title}</h2>
    children()
  </dialog.AlertDialog>
}

pub view FormButtons(accept: Str, on.cancel) {
  <footer>
    <button type="button" on.click={on.cancel()}>"Cancel"</button>
    <button class="primary">{accept}</button>
  </footer>
}

pub view AllowanceFields(
  edit shirts: Draft<Limit>,
  edit trousers: Draft<Limit>,
  edit boots: Draft<Limit>,
) {
  <div class="field-row">
    <Field label="Shirts a year" inputmode="numeric" value={edit @shirts} required/>
    <Field label="Trousers a year" inputmode="numeric" value={edit @trousers} required/>
    <Field label="Boots a year" inputmode="numeric" value={edit @boots} required/>
  </div>
}

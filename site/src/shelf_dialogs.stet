// The forms that add sizes and deliveries to the shelf.
import widgets/combobox
import widgets/toasts
import ../../share/garments { Garment }
import ../../src/shelf { Stock }
import ./form_parts { Field, FormButtons, TitledDialog }

pub view DeliveryDialog(garment: Garment, stock: List<Stock>, on.close) {
  // If these followed a size that someone else adds, what's been typed would move to another size.
  var sizes = stock.map(it => it.size)

  <TitledDialog title="How many {garment.many} came?" on.close={on.close()}>
    // allow(unchecked-edit): A delivery only adds to what's there.
    <form
      on.submit={
        await Server.shelf.receive(garment, form)
        toasts.show("The delivery is on the shelf.", kind: :success)
        await on.close()
      }
    >
      <div class="field-row">
        for i, size in @sizes key i {
          <input type="hidden" name="lines[{i}].size" value={size}/>
          <Field
            label="Size {size}"
            name="lines[{i}].quantity"
            inputmode="numeric"
            autocomplete="off"
          />
        }
      </div>
      <Field label="Delivery note (optional)" name="note" autocomplete="off"/>
      <FormButtons accept="Add to the shelf" on.cancel={on.close()}/>
    </form>
  </TitledDialog>
}

table common_sizes(garment: Garment) -> Str {
  :shirts   => "S M L XL XXL"
  :trousers => "30 32 34 36 38 40"
  :boots    => "6 7 8 9 10 11 12"
}

fn suggestions(garment: Garment) -> List<combobox.Option> {
  common_sizes(garment).split(' ').list().map(size => combobox.Option { value: size, label: size })
}

pub view SizesDialog(garment: Garment, is_first: Bool, on.close) {
  var chosen = if is_first { suggestions(garment) } else { [] }

  <TitledDialog title="New sizes of {garment.name}" on.close={on.close()}>
    // allow(unchecked-edit): These sizes are added, and replace none.
    <form
      on.submit={
        await Server.shelf.add_sizes(garment, form)
        await on.close()
      }
    >
      <p class="muted">"Type each size as it's written on the label, with commas between them."</p>
      <combobox.MultiSelect
        aria-label="Sizes"
        name="added"
        allows_custom={true}
        options={[]}
        no_options=""
        chosen={@chosen}
        on.change={@chosen = value}
        autofocus
      />
      <FormButtons accept="Add these sizes" on.cancel={on.close()}/>
    </form>
  </TitledDialog>
}

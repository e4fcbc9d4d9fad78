// What's on the shelf. Each size is a bin, which opens to be counted.
import calls
import icons { Icon }
import widgets/toasts
import ../../share/garments { Garment }
import ../../src/shelf { ListedStock, Stock }
import ./form_parts { Field, FormButtons, TitledDialog }
import ./garment_icon { GarmentHeading }
import ./layout { Shell }
import ./shelf_dialogs { DeliveryDialog, SizesDialog }

view ShelfScreen() at "/shelf" in Shell {
  live bins = await Server.shelf.list()

  <title>"Shelf"</title>
  <header>
    <hgroup>
      <h1>"Shelf"</h1>
      <p>"What's in the store now. Choose a size to correct its count."</p>
    </hgroup>
  </header>
  for garment in Garment.all {
    <Rack garment={garment} bins={@bins.filter(it => it.stock.garment == garment)}/>
  }
}

view Rack(garment: Garment, bins: List<ListedStock>) {
  var is_receiving = false
  var is_adding_sizes = false

  <article class="card stack garment-{garment.name}">
    <div class="row">
      <GarmentHeading garment={garment}/>
      <span class="muted total">"{bins.sum(it => it.stock.on_shelf).with_commas()} in all"</span>
      <div class="row end">
        <button
          class="ghost"
          aria-label="Add sizes of {garment.name}"
          on.click={@is_adding_sizes = true}
        >
          <Icon name={icons.plus}/>"Add sizes"
        </button>
        if not bins.is_empty() {
          <button aria-label="Delivery of {garment.name}" on.click={@is_receiving = true}>
            <Icon name={icons.truck}/>"Delivery"
          </button>
        }
      </div>
    </div>
    if bins.is_empty() {
      <p class="empty">"Add the sizes that the store carries, and then record a delivery."</p>
    } else {
      <div class="bins">
        for bin in bins key bin.stock.size {
          <Bin stock={bin.stock} held={bin.held} requests={bin.requests}/>
        }
      </div>
    }
  </article>
  if @is_receiving {
    <DeliveryDialog
      garment={garment}
      stock={bins.map(it => it.stock)}
      on.close={@is_receiving = false}
    />
  }
  if @is_adding_sizes {
    <SizesDialog garment={garment} is_first={bins.is_empty()} on.close={@is_adding_sizes = false}/>
  }
}

view Bin(stock: Stock, held: Int, requests: Int) {
  live decision = calls.deciding_on(stock)
  live title = "Count {stock.garment.name} in size {stock.size}"
  var is_counting = false

  <button
    class="plain bin"
    class.is-empty={stock.on_shelf == 0}
    data-tip={@title}
    on.click={@is_counting = true}
  >
    <span>"Size {stock.size}"</span> " " <strong>{stock.on_shelf.with_commas()}</strong>
    if held > 0 { <small>" {held.with_commas()} held"</small> }
  </button>
  if @is_counting {
    <TitledDialog title={@title} on.close={@is_counting = false}>
      <form
        on.submit={
          await Server.shelf.count(@decision.seen, form)
          @is_counting = false
          toasts.show("The count is saved.", kind: :success)
        }
      >
        <p>"The log adds up to {stock.on_shelf}."</p>
        if held > 0 { <p>"Include the {held} held for the waiting list."</p> }
        <Field label="How many are there?" name="counted" inputmode="numeric" required/>
        <Field label="Note (optional)" name="note" autocomplete="off"/>
        if stock.on_shelf == 0 and requests > 0 {
          <p class="muted">
            "This size can't be removed while it has {requests.with_noun("request", "requests")}."
          </p>
        } else if stock.on_shelf == 0 {
          <button
            type="button"
            class="link"
            on.click={await Server.shelf.remove_size(stock.garment, stock.size)}
          >
            "Stop carrying this size"
          </button>
        }
        <FormButtons accept="Save count" on.cancel={@is_counting = false}/>
      </form>
    </TitledDialog>
  }
}

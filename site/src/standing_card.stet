// How much of one garment a worker can draw today, and when more comes free.
import locale
import ../../share/garments { SizeName }
import ../../src/records { Record, Standing }
import ./garment_icon { GarmentHeading, GarmentIcon }

// `children` are the card's buttons.
pub view StandingCard(record: Record, standing: Standing, children: view()) {
  <article class="card standing garment-{standing.garment.name}">
    <div class="row">
      <GarmentHeading garment={standing.garment}/>
      if not standing.sizes.is_empty() {
        <SizePicker worker_id={record.worker_id} standing={standing}/>
      }
    </div>
    <p class="left" class.is-none={standing.left == 0}>
      <strong>"{standing.left}"</strong> " of {standing.limit} to draw today"
    </p>
    <div class="slots" aria-hidden="true">
      for slot in 0..standing.limit {
        <span class="slot" class.is-used={slot >= standing.left}>
          <GarmentIcon garment={standing.garment}/>
        </span>
      }
    </div>
    <p class="next">
      if standing.next_free is some(day) {
        "{standing.freed_then} more on " <strong>{locale.date(day)}</strong>
        <span class="muted">", {locale.relative_date(day, record.today)}"</span>
      } else if standing.limit == 0 {
        <span class="muted">"Not part of the allowance"</span>
      } else {
        <span class="muted">"The whole allowance is free"</span>
      }
    </p>
    if standing.used > standing.limit {
      <p class="muted">"{standing.used} drawn, which is over the allowance."</p>
    }
    if standing.is_out_of_stock and standing.left > 0 {
      <p class="status warning">"Size {standing.size else ""} is out of stock"</p>
    }
    <div class="buttons">children()</div>
  </article>
}

view SizePicker(worker_id: Str, standing: Standing) {
  live current: Text = standing.size else ""

  <select
    class="end"
    aria-label="Usual size of {standing.garment.name}"
    value={@current}
    on.change={
      if SizeName.of(value) is some(size) {
        await Server.records.set_size(worker_id, standing.garment, size)
      }
    }
  >
    if not standing.sizes.any(size => size == @current) {
      <option value={@current} disabled>
        if @current == "" { "Size?" } else { "Size {@current}" }
      </option>
    }
    for size in standing.sizes { <option value={size}>"Size {size}"</option> }
  </select>
}

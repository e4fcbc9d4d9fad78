// The supervisor's view of what could be claimed next month, against what's on the shelf.
import browser
import csv
import icons { Icon }
import locale
import extra/data_table
import widgets/menus
import ../../src/forecast { Claimant, Forecast, Outlook, SizeOutlook }
import ./garment_icon { GarmentHeading }
import ./layout { Shell }

view ForecastScreen() at "/next-month" in Shell {
  live next = await Server.forecast.next_month()

  <title>"Next month"</title>
  <header>
    <hgroup>
      <h1>"Next month: {locale.date(@next.last_day, :month_and_year)}"</h1>
      <p>
        "All that workers could claim by {locale.date(@next.last_day, :month_and_day)}, against what's on the shelf today."
      </p>
    </hgroup>
    if @next.outlooks.any(outlook => shortfall(outlook) > 0) {
      <button class="primary" on.click={Files.download(order_list(@next))}>
        <Icon name={icons.download}/>"Download order list"
      </button>
    }
  </header>
  <dl class="stats">
    for outlook in @next.outlooks { <Total outlook={outlook}/> }
  </dl>
  for outlook in @next.outlooks { <SizeTable outlook={outlook}/> }
}

// A size that has plenty doesn't make up for one that's short.
fn shortfall(outlook: Outlook) -> Int { outlook.sizes.sum(row => row.short) }

fn unsized_count(outlook: Outlook) -> Int { outlook.unsized.sum(it => it.claimable) }

fn order_list(next: Forecast) -> File {
  var sheet = csv.Writer.for_people(',', [:words, :codes])
  sheet.write_row(["Garment", "Size", "Quantity"])
  for outlook in next.outlooks {
    for row in outlook.sizes {
      if row.short > 0 {
        sheet.write_row([outlook.garment.title, row.size, "{row.short}"])
      }
    }
  }

  // The mark at the start tells Excel that this is UTF-8.
  File(["\u{feff}{sheet.take_text()}"], "order-{next.last_day.year_month()}.csv")
}

view Total(outlook: Outlook) {
  <div>
    <dt>"{outlook.garment.title} that could be claimed"</dt>
    <dd>"{outlook.sizes.sum(row => row.claimable) + unsized_count(outlook)}"</dd>
    if shortfall(outlook) > 0 {
      <dd class="danger">"{shortfall(outlook)} short"</dd>
    } else if outlook.unsized.is_empty() {
      <dd class="success">"Every size is covered"</dd>
    }
    if not outlook.unsized.is_empty() {
      <dd class="warning">"{unsized_count(outlook)} of unknown size"</dd>
    }
  </div>
}

view SizeTable(outlook: Outlook) {
  live columns = [
    data_table.column("size", "Size", sortable: false, width: 90),
    data_table.column("free_today", "Free today", sortable: false, cell_class: "wide-only"),
    data_table.column("coming_free", "Coming free", sortable: false, cell_class: "wide-only"),
    data_table.column("claimable", "Could be claimed", sortable: false),
    data_table.column("on_shelf", "On the shelf", sortable: false),
    data_table.column("cover", "Cover", width: 300, has_data: false),
  ]
  live table = data_table.table(outlook.sizes, row => row.size, @columns)
  live scale = outlook.sizes.map(row => max(row.claimable, row.on_shelf)).max() else 0

  <section class="garment-{outlook.garment.name}">
    <GarmentHeading garment={outlook.garment}/>
    <data_table.Table
      table={@table}
      label={outlook.garment.title}
      empty="The shelf has no sizes of these yet."
    >
      view cell(row, field) {
        match field {
          "size" => <strong>{row.size}</strong>
          "claimable" => <Claimants
            row={row}
            label="Who could claim {outlook.garment.name} in size {row.size}"
          />
          "cover" => <Cover row={row} scale={max(1, @scale)}/>
          else => "{@table.cell_text(row, field)}"
        }
      }
    </data_table.Table>
    if @table.page_count > 1 { <data_table.Footer table={@table}/> }
    if not outlook.unsized.is_empty() {
      <details>
        <summary>
          "Another {outlook.garment.counted(unsized_count(outlook))} could be claimed by workers whose size isn't known"
        </summary>
        <ClaimantList claimants={outlook.unsized}/>
      </details>
    }
  </section>
}

view Claimants(row: SizeOutlook, label: Str) {
  if row.claimants.is_empty() {
    "0"
  } else {
    <menus.Popover class="link claimable" data-tip={label} popup_label={label}>
      view label() { "{row.claimable}" }
      <ClaimantList claimants={row.claimants}/>
    </menus.Popover>
  }
}

view ClaimantList(claimants: List<Claimant>) {
  <ul class="claimants">
    for claimant in claimants {
      <li><a href="/counter/{claimant.id}">{claimant.name}</a> " {claimant.claimable}"</li>
    }
  </ul>
}

// The bar shows the claims that the shelf covers, and then those that it doesn't, or what's spare.
view Cover(row: SizeOutlook, scale: Int) {
  live covered = row.claimable - row.short
  live spare = row.on_shelf - @covered

  <div class="cover">
    <div class="bar" aria-hidden="true">
      <div class="covered" style.width="{100 * @covered / scale}%"></div>
      <div class="short" style.width="{100 * row.short / scale}%"></div>
      <div class="spare" style.width="{100 * @spare / scale}%"></div>
    </div>
    if row.short > 0 {
      <span class="badge danger">"{row.short} short"</span>
    } else {
      <span class="muted">"{@spare} spare"</span>
    }
  </div>
}

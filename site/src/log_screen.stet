// The store's log, a month at a time, and the part of it that's about one worker.
import icons { Icon }
import locale
import time { YearMonth }
import extra/data_table
import ../../src/log { Line }
import ../../src/state { MovementKind }
import ./garment_icon { GarmentIcon }
import ./layout { Shell }

view LogScreen(month: YearMonth? = none) at "/log" in Shell {
  live shown = await Server.log.month(month)
  live columns = [
    data_table.column("day", "Day"),
    data_table.column("what", "Entry", filter: true),
    data_table.column("pieces", "Pieces", cell_class: "wrap", also_shows: ["note"]),
    data_table.column("worker", "Worker"),
    data_table.column("author", "Recorded by"),
    data_table.column("change", "Shelf"),
  ]
  live table = data_table.table(@shown.lines, line => line.id, @columns)

  <title>"Log"</title>
  <header>
    <hgroup>
      <h1>"Log for {locale.date(@shown.month.first_day(), :month_and_year)}"</h1>
      <p>"Every issue, exchange, delivery and correction."</p>
    </hgroup>
    if @shown.month.plus_months(-1) is some(earlier) {
      <a class="button" href="/log?month={earlier.text()}">
        <Icon name={icons.chevron_left}/>{locale.month_name(earlier.month)}
      </a>
    }
    if not @shown.is_latest and @shown.month.plus_months(1) is some(later) {
      <a class="button" href="/log?month={later.text()}">
        {locale.month_name(later.month)}<Icon name={icons.chevron_right}/>
      </a>
    }
  </header>
  <data_table.DataTable table={@table} label="Log" empty="Nothing was recorded in this month.">
    view cell(line, field) { <LineCell line={line} field={field}/> }
  </data_table.DataTable>
}

pub view History(worker_id: Text) {
  live lines = Server.log.history(worker_id)
  live columns = [
    data_table.column("day", "Day"),
    data_table.column("what", "Entry"),
    data_table.column("pieces", "Pieces", cell_class: "wrap"),
    data_table.column("author", "Recorded by"),
  ]
  live table = data_table.table(@lines, line => line.id, @columns)

  <section>
    <h2>"History"</h2>
    <data_table.Table table={@table} label="History" empty="Nothing has been recorded yet.">
      view cell(line, field) { <LineCell line={line} field={field}/> }
    </data_table.Table>
    if @table.page_count > 1 { <data_table.Footer table={@table}/> }
  </section>
}

view LineCell(line: Line, field: Str) {
  match field {
    "day" => "{locale.date(line.day)}"
    "what" => <span class="badge {tone_of(line.kind)}">{line.what}</span>
    "pieces" => <Pieces line={line}/>
    "worker" => if line.worker_id is some(id) { <a href="/counter/{id}">{line.worker}</a> }
    "change" => if line.change > 0 {
      "+{line.change}"
    } else if line.change < 0 {
      "−{-line.change}"
    } else {
      "0"
    }
    else => "{line.author}"
  }
}

table tone_of(kind: MovementKind) -> Literal {
  :issue                            => "primary"
  :exchange                         => "warning"
  :delivery                         => "success"
  :undone_issue or :undone_exchange => "danger"
  :earlier_issue or :count          => "muted"
}

view Pieces(line: Line) {
  <div class="with-icon">
    <GarmentIcon garment={line.garment}/>
    <p>
      {line.pieces}
      if line.dated is some(day) { ", dated {locale.date(day)}" }
      if not line.note.is_blank() { <span class="muted">" · {line.note}"</span> }
    </p>
  </div>
}

// Where a storekeeper finds the worker who has come to the counter.
import avatar { Avatar }
import locale
import router
import extra/data_table
import ../../share/garments { Garment }
import ../../src/account
import ../../src/workers { WorkerRow }
import ./garment_icon { GarmentIcon }
import ./getting_started { GettingStarted }
import ./layout { Shell }

view CounterScreen() at "/counter" in Shell {
  live me = await Server.account.me()
  live everyone = await Server.workers.list()
  live columns = [
    data_table.column("name", "Worker"),
    data_table.column("job", "Job"),
    data_table.column("left.shirts", "Shirts", searchable: false),
    data_table.column("left.trousers", "Trousers", searchable: false),
    data_table.column("left.boots", "Boots", searchable: false),
    data_table.column("next_free", "Next comes free", numeric: true, searchable: false),
  ]
  live table = data_table.table(@everyone, worker => worker.id, @columns, default_sort: "name")

  fn open_only_match() {
    if @table.matching_rows() is [only] { router.push("/counter/{only.id}") }
  }

  <title>"Counter"</title>
  <header>
    <hgroup>
      <h1>"Counter"</h1>
      <p>"What each worker can draw today. Open a record to issue or exchange."</p>
    </hgroup>
  </header>
  if @me.supervises {
    <GettingStarted has_workers={@everyone.any(it => it.job is not none)}/>
  }
  <data_table.Search
    table={@table}
    label="Find a worker"
    autofocus
    on.keydown.enter={open_only_match()}
  />
  <data_table.Table table={@table} label="Workers">
    view cell(worker, field) { <WorkerCell worker={worker} field={field}/> }
  </data_table.Table>
  <data_table.Footer table={@table}/>
}

view WorkerCell(worker: WorkerRow, field: Str) {
  match field {
    "name" => <a class="row-link person" href="/counter/{worker.id}">
      <Avatar name={worker.name}/>{worker.name}
    </a>
    "job" => if worker.job is some(job) {
      {job}
    } else {
      <span class="badge warning">"No allowance yet"</span>
    }
    "left.shirts" => <Left worker={worker} garment={:shirts}/>
    "left.trousers" => <Left worker={worker} garment={:trousers}/>
    "left.boots" => <Left worker={worker} garment={:boots}/>
    else => if worker.next_free is some(day) {
      {locale.date(day)}
    } else {
      <span class="muted">"–"</span>
    }
  }
}

view Left(worker: WorkerRow, garment: Garment) {
  live left = worker.left.limit(garment)

  <span class="left" class.is-none={@left == 0}>
    <span><strong>"{@left}"</strong> " of {worker.allowance.limit(garment)}"</span>
    <GarmentIcon garment={garment}/>
  </span>
}

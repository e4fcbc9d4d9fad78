// The store that most scenes start with, and what its people do. A scene begins on March 1, 2027.
import calls { Edit, Seen }
import test_tabs { BrowserTab, css, open_blank_tab }
import time
import server/scenarios { TestClient, checkpoint, move_clock }
import ../share/garments { Allowance, Garment, SizeName }
import ./account { sign_in_by_form, signed_in }
import ./counter { PieceCount }
import ./jobs { Job }
import ./people { invited, login_of }
import ./pieces { date }
import ./records { Record, ShownPiece }
import ./roles { Role }
import ./shelf { Quantity, stock }
import ./state { Note }
import ./waiting { Asked }
import ./workers { Terms }

pub const fitter = Job { name: "Fitter", allowance: Allowance { shirts: 3, trousers: 2, boots: 1 } }

// Sue is the supervisor, Sam is the storekeeper, and the rest are workers. All but Sue are fitters.
pub data Depot {
  sue: Employee,
  sam: Employee,
  ann: Employee,
  bo: Employee,
  cy: Employee,
  fitter_id: Text,
}

pub type Bins = List<(Garment, SizeName, Quantity)>

const stocked: Bins = [
  (:shirts, "M", 10), (:shirts, "L", 4), (:trousers, "32", 6), (:boots, "9", 1),
]

// The store has run out of shirts in L and boots in 9.
pub const run_out: Bins = [
  (:shirts, "M", 10), (:shirts, "L", 0), (:boots, "9", 0), (:boots, "10", 2),
]

pub fn open_depot(bins: Bins = stocked) -> Depot {
  sue = signed_in("admin")
  for (garment, size, quantity) in bins { stock(sue, garment, size, quantity) }
  fitter_id = sue.send(Server.jobs.add(fitter))
  Depot {
    sue: Employee { login: "admin", id: sue.send(Server.account.me()).id },
    sam: hire("Sam", fitter_id, :storekeeper),
    ann: hire("Ann", fitter_id),
    bo: hire("Bo", fitter_id),
    cy: hire("Cy", fitter_id),
    fitter_id,
  }
}

// ## People

pub data Employee { login: Text, id: Text }

// This signs in afresh, since a session doesn't last through the months that a scene may skip.
pub fn Employee.client(self) -> TestClient { signed_in(@login) }

pub fn hire(name: Str, job_id: Str, role: Role = :worker) -> Employee {
  (_, id) = invited(name, role, job_id: Text(job_id))
  Employee { login: login_of(name), id }
}

pub fn give_job(worker_id: Str, job_id: Str) {
  change = Edit.of(Terms { job_id: none }, Terms { job_id: Text(job_id) })
  _ = signed_in("admin").send(Server.workers.set_terms(worker_id, change))
}

pub fn Employee.mark_as_left(self, worker: Employee) {
  _ = @client().send(Server.people.set_disabled(worker.id, true))
}

// ## At the counter

pub fn Employee.record(self) -> Record { @client().send(Server.records.mine()) }

// The oldest piece is at 0.
pub fn Employee.piece_at(self, position: Int) -> Seen<ShownPiece> {
  Seen.of(@record().pieces[position])
}

pub fn Employee.oldest_piece(self) -> Seen<ShownPiece> { @piece_at(0) }

pub fn Employee.issue(
  self,
  worker: Employee,
  garment: Garment,
  size: SizeName,
  quantity: PieceCount = 1,
) {
  @client().send(Server.counter.issue(worker.id, garment, size, quantity))
}

pub fn Employee.enter_earlier_issue(
  self,
  worker: Employee,
  garment: Garment,
  size: SizeName,
  day: Str,
  quantity: PieceCount = 1,
) {
  _ = @client().send(Server.counter.copy_from_paper(worker.id, garment, size, quantity, date(day)))
}

pub fn Employee.exchange(self, piece: Seen<ShownPiece>, size: SizeName, note: Note = "") {
  @client().send(Server.counter.exchange(piece, size, note))
}

pub fn Employee.undo(self, piece: Seen<ShownPiece>) { @client().send(Server.counter.undo(piece)) }

pub fn Employee.move(self, piece: Seen<ShownPiece>, to: Employee) {
  @client().send(Server.counter.move(piece, to.id))
}

// ## The waiting list

pub fn Employee.ask_for_issue(
  self,
  worker: Employee,
  garment: Garment,
  size: SizeName,
  quantity: PieceCount = 1,
) {
  @client().send(Server.waiting.ask_for_issue(worker.id, garment, size, quantity))
}

pub fn Employee.ask_for_exchange(self, piece: Seen<ShownPiece>, size: SizeName) {
  @client().send(Server.waiting.ask_for_exchange(piece, size))
}

// The first row of the list is at 0.
pub fn Employee.request_at(self, position: Int) -> Seen<Asked> {
  Seen.of(@client().send(Server.waiting.list())[position].asked)
}

pub fn Employee.hand_over_at(self, position: Int) {
  @client().send(Server.waiting.hand_over(@request_at(position)))
}

// Reads back the waiting list.
pub fn queue() -> List<Text> {
  rows = signed_in("admin").send(Server.waiting.list())
  rows.map(it => "{it.worker} {it.asked.size} {it.asked.kind.name} {it.status.name}")
}

// ## The clock and the page

// Sets the server's date, and keeps its time of day.
pub fn go_to(day: Str) {
  today = time.date(Moment.from_ms(checkpoint().at))
  move_clock(24h * time.days_between(today, date(day)))
}

// A touch screen has to be added before the first page, so this signs in by the form.
pub fn Employee.open_on_device(self, path: Str, is_touch: Bool) -> BrowserTab {
  tab = open_blank_tab(browser: @login)
  if is_touch { tab.add_touch_screen() }
  tab.visit(path)
  sign_in_by_form(tab, @login, "a-password")
  tab
}

// Reads back the table with this label, as a line for each row.
pub fn rows_of(tab: BrowserTab, label: Str) -> List<Text> {
  width = tab.count(css("table[aria-label='{label}'] thead th"))
  cells = tab.texts(css("table[aria-label='{label}'] tbody td"))
  cells.chunks(width).map(row => row.filter(cell => not cell.is_empty()).join(" | "))
}

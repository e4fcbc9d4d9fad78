// The people and the stock that most scenes start with. A scene begins on March 1, 2027.
import calls { Edit, Seen }
import test_tabs { BrowserTab, css, open_blank_tab }
import time
import server/scenarios { TestClient, checkpoint, move_clock }
import ../share/garments { Garment, SizeName }
import ./account { sign_in_by_form, signed_in }
import ./counter { PieceCount }
import ./jobs { fitter }
import ./people { invited, login_of }
import ./pieces { date }
import ./records { Record, ShownPiece }
import ./roles { Role }
import ./shelf { stock }
import ./workers { Terms }

pub data Employee { login: Text, id: Text }

// This signs in afresh, since a session doesn't last through the months that a scene may skip.
pub fn Employee.client(self) -> TestClient { signed_in(@login) }

// Sue is the supervisor, Sam is the storekeeper and Ann is a worker. Sam and Ann are fitters, who
// may draw 3 shirts, 2 pairs of trousers and 1 pair of boots.
pub data Depot { sue: Employee, sam: Employee, ann: Employee, fitter_id: Text }

pub fn open_depot() -> Depot {
  sue = signed_in("admin")
  stock(sue, :shirts, "M", 10)
  stock(sue, :shirts, "L", 4)
  stock(sue, :trousers, "32", 6)
  stock(sue, :boots, "9", 1)
  fitter_id = sue.send(Server.jobs.add(fitter))
  Depot {
    sue: Employee { login: "admin", id: sue.send(Server.account.me()).id },
    sam: hire("Sam", fitter_id, :storekeeper),
    ann: hire("Ann", fitter_id),
    fitter_id,
  }
}

pub fn hire(name: Str, job_id: Str, role: Role = :worker) -> Employee {
  (_, id) = invited(name, role)
  give_job(id, job_id)
  Employee { login: login_of(name), id }
}

pub fn give_job(worker_id: Str, job_id: Str) {
  change = Edit.of(Terms { job_id: none }, Terms { job_id: Text(job_id) })
  _ = signed_in("admin").send(Server.workers.set_terms(worker_id, change))
}

pub fn Employee.issue(
  self,
  worker: Employee,
  garment: Garment,
  size: SizeName,
  quantity: PieceCount = 1,
) {
  @client().send(Server.counter.issue(worker.id, garment, size, quantity))
}

// A touch screen has to be added before the first page, so this signs in by the form.
pub fn Employee.open_on_device(self, path: Str, is_touch: Bool) -> BrowserTab {
  tab = open_blank_tab(browser: @login)
  if is_touch { tab.add_touch_screen() }
  tab.visit(path)
  sign_in_by_form(tab, @login, "a-password")
  tab
}

pub fn Employee.record(self) -> Record { @client().send(Server.records.mine()) }

pub fn Employee.oldest_piece(self) -> Seen<ShownPiece> { Seen.of(@record().pieces[0]) }

// Sets the server's date, and keeps its time of day.
pub fn go_to(day: Str) {
  today = time.date(Moment.from_ms(checkpoint().at))
  move_clock(24h * time.days_between(today, date(day)))
}

// Reads back the table with this label, as a line for each row.
pub fn rows_of(tab: BrowserTab, label: Str) -> List<Text> {
  width = tab.count(css("table[aria-label='{label}'] thead th"))
  cells = tab.texts(css("table[aria-label='{label}'] tbody td"))
  cells.chunks(width).map(row => row.filter(cell => not cell.is_empty()).join(" | "))
}

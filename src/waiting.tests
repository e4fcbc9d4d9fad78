import server/scenarios { kill, start }
import ../share/garments { Allowance }
import ./account { signed_in }
import ./depot { Employee, go_to, hire }
import ./jobs { Job }
import ./log
import ./main { play }
import ./people
import ./pieces { date }
import ./shelf { stock, stock_in }

pub const packer = Job { name: "Packer", allowance: Allowance { shirts: 3, trousers: 0, boots: 1 } }

// Sue is the supervisor and Sam is the storekeeper. All but Sue are packers. The store has run out
// of shirts in L and boots in 9.
pub data Crew {
  sue: Employee,
  sam: Employee,
  ann: Employee,
  bo: Employee,
  cy: Employee,
  job_id: Text,
}

pub fn run_out() -> Crew {
  sue = signed_in("admin")
  stock(sue, :shirts, "M", 10)
  stock(sue, :shirts, "L", 0)
  stock(sue, :boots, "9", 0)
  stock(sue, :boots, "10", 2)
  job_id = sue.send(Server.jobs.add(packer))
  Crew {
    sue: Employee { login: "admin", id: sue.send(Server.account.me()).id },
    sam: hire("Sam", job_id, :storekeeper),
    ann: hire("Ann", job_id),
    bo: hire("Bo", job_id),
    cy: hire("Cy", job_id),
    job_id,
  }
}

pub fn ask(
  keeper: Employee,
  worker: Employee,
  garment: Garment,
  size: SizeName,
  quantity: PieceCount = 1,
) {
  keeper.client().send(Server.waiting.ask_for_issue(worker.id, garment, size, quantity))
}

// This is for the worker's oldest piece.
pub fn ask_to_exchange(keeper: Employee, worker: Employee, size: SizeName) {
  keeper.client().send(Server.waiting.ask_for_exchange(worker.oldest_piece(), size))
}

pub fn enter_slip(sue: Employee, worker: Employee, garment: Garment, size: SizeName, day: Str) {
  _ = sue.client().send(Server.counter.copy_from_paper(worker.id, garment, size, 1, date(day)))
}

pub fn request_at(keeper: Employee, position: Int) -> Seen<ListedRequest> {
  Seen.of(keeper.client().send(Server.waiting.list())[position])
}

// Reads back the waiting list.
pub fn queue() -> List<Text> {
  rows = signed_in("admin").send(Server.waiting.list())
  rows.map(it => "{it.worker} {it.size} {it.kind.name} {it.status.name}")
}

// ## Making and cancelling requests

test "a delivery is held for the oldest requests, and a short count makes the newest wait again"
    with scenarios {
  play(() => {
    Crew { sam, ann, bo, cy, .. } = run_out()
    for worker in [bo, cy, ann] { ask(sam, worker, :boots, "9") }
    expect queue() == ["Bo 9 issue waiting", "Cy 9 issue waiting", "Ann 9 issue waiting"]
    stock(sam.client(), :boots, "9", 2)
    expect queue() == ["Bo 9 issue ready", "Cy 9 issue ready", "Ann 9 issue waiting"]
    sam.client().send(Server.shelf.count(Seen.of(stock_in(sam.client(), "9")), 1, ""))
    expect queue() == ["Bo 9 issue ready", "Cy 9 issue waiting", "Ann 9 issue waiting"]

    cancelling = Server.waiting.cancel(request_at(sam, 0))
    sam.client().send(cancelling)
    expect queue() == ["Cy 9 issue ready", "Ann 9 issue waiting"]
    expect sam.client().send(cancelling) fails e
      and e.message == "That request is no longer on the waiting list."
  })
}

test "issue requests have to fit together, whatever their sizes" with scenarios {
  play(() => {
    Crew { sam, bo, .. } = run_out()
    expect ask(sam, bo, :shirts, "L", quantity: 4) fails e
      and e.message == "Bo can draw only 3 shirts today."
    ask(sam, bo, :shirts, "L", quantity: 2)
    expect ask(sam, bo, :shirts, "M", quantity: 2) fails e
      and e.message == "Bo can draw 3 shirts today, and is already waiting for 2."
    ask(sam, bo, :boots, "9")
    ask(sam, bo, :shirts, "M")
    expect queue()
      == ["Bo L issue waiting", "Bo L issue waiting", "Bo 9 issue waiting", "Bo M issue ready"]
  })
}

test "a piece has one exchange request, made before its anniversary" with scenarios {
  play(() => {
    Crew { sue, sam, ann, bo, .. } = run_out()
    for worker in [copy ann, copy bo] { enter_slip(sue, worker, :boots, "9", "2026-03-02") }
    ask_to_exchange(sam, ann, "9")
    expect ask_to_exchange(sam, ann, "10") fails e
      and e.message == "That piece is already waiting for an exchange."
    expect queue() == ["Ann 9 exchange waiting"]
    go_to("2027-03-02")
    expect ask_to_exchange(sam, bo, "9") fails e
      and e.message == "That piece came free on March 2, 2027, so replacing it needs an issue."
    expect queue() == ["Ann 9 issue waiting"]
      and request_at(sam, 0).value.asked_on == date("2027-03-01")
  })
}

test "a request is for a size that's carried, and for someone else who's still here"
    with scenarios {
  play(() => {
    Crew { sue, sam, ann, .. } = run_out()
    sue.issue(sam, :shirts, "M")
    uncarried = "The store doesn't carry shirts in size 9."
    expect ask(sue, sam, :shirts, "9") fails e and e.message == uncarried
    expect ask_to_exchange(sue, sam, "9") fails e and e.message == uncarried
    for keeper in [copy sam, ann] {
      expect ask(keeper, sam, :shirts, "L") fails e and e.kind is :forbidden
      expect ask_to_exchange(keeper, sam, "L") fails e and e.kind is :forbidden
    }

    exchanging = Server.waiting.ask_for_exchange(sam.oldest_piece(), "L")
    _ = sue.client().send(Server.people.set_disabled(sam.id, true))
    expect ask(sue, sam, :shirts, "L") fails e and e.message.starts_with("Sam has left")
    expect sue.client().send(exchanging) fails e and e.message.starts_with("Sam has left")
    expect queue().is_empty()
  })
}

test "a request uses no allowance or stock, isn't logged, and leaves the usual size"
    with scenarios {
  play(() => {
    Crew { sam, ann, .. } = run_out()
    sam.issue(ann, :shirts, "M")
    (standings, logged) = (ann.record().standings, sam.client().send(Server.log.month(none)))
    ask(sam, ann, :shirts, "L", quantity: 2)
    ask_to_exchange(sam, ann, "L")
    ask(sam, ann, :boots, "10")
    expect ann.record().standings == standings and stock_in(sam.client(), "10").on_shelf == 2
    expect sam.client().send(Server.log.month(none)) == logged
  })
}

test "requests keep their order through a restart" with scenarios {
  play(() => {
    Crew { sam, ann, bo, cy, .. } = run_out()
    expect queue().is_empty()
    for worker in [cy, bo] { ask(sam, worker, :shirts, "L") }
    kill()
    start([])
    ask(sam, ann, :shirts, "L")
    expect queue() == ["Cy L issue waiting", "Bo L issue waiting", "Ann L issue waiting"]
  })
}

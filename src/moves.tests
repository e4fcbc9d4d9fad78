// Moving an issue from one worker's record to another's.
import calls { Seen }
import tasks
import test_tabs { BrowserTab, css }
import server/scenarios { becomes_true, kill, move_clock, start }
import ./account { signed_in }
import ./counter
import ./depot { Depot, Employee, go_to, open_depot, queue, rows_of, run_out }
import ./log { Line }
import ./main { play }
import ./people
import ./pieces { date }
import ./records { Record }
import ./shelf { ListedStock, stock, stock_in }
import ./time_zone
import ./workers

// The shelf has 10 shirts in M, none in L, and 1 pair of boots in 9.
fn one_pair_left() -> Depot {
  depot = open_depot(run_out)
  stock(depot.sue.client(), :boots, "9", 1)
  depot
}

fn shirts_left(worker: Employee) -> Int { worker.record().standings[0].left }

fn bins() -> List<ListedStock> { signed_in("admin").send(Server.shelf.list()) }

// Gives the oldest line first.
fn history(worker: Employee) -> List<Text> {
  lines = worker.client().send(Server.log.history(worker.id)).reversed()
  lines.map(it => "{it.what} | {it.pieces} | {it.author} | {it.change}")
}

// All that a move could change.
fn everything(depot: Depot) -> (List<Record>, List<ListedStock>, List<Line>) {
  (office, ids) = (depot.sue.client(), [depot.sam.id, depot.ann.id, depot.bo.id, depot.cy.id])
  cards = ids.map(id => office.send(Server.workers.one(id)).record)
  (cards, bins(), office.send(Server.log.month(none)).lines)
}

const not_movable = "Only a piece that was issued here today, with no exchange, can be moved."
const was_held = "That piece was held for a request, so it can't be moved. Its issue can be undone."
const gone = "That piece is no longer on their record."

test "the last boots move to the worker who has them, and aren't held for one who's waiting"
    with scenarios {
  play(() => {
    Depot { sam, ann, bo, cy, .. } = one_pair_left()
    sam.issue(ann, :boots, "9")
    sam.ask_for_issue(cy, :boots, "9")
    sam.move(ann.oldest_piece(), bo)

    (hers, his) = (ann.record().standings[2], bo.record().standings[2])
    expect hers.left == 1 and hers.size is none
    expect his.left == 0 and his.size == "9" and his.next_free == date("2028-03-01")
    expect stock_in(sam.client(), "9").on_shelf == 0 and queue() == ["Cy 9 issue waiting"]
    expect history(ann) == [
      "Issue | 1 pair of boots, size 9 | Sam | -1",
      "Issue undone | 1 pair of boots, size 9 | Sam | 1",
    ]
    expect history(bo) == ["Issue | 1 pair of boots, size 9 | Sam | -1"]
  })
}

test "one of two shirts moves twice, and is then undone" with scenarios {
  play(() => {
    Depot { sam, ann, bo, cy, .. } = one_pair_left()
    sam.issue(ann, :shirts, "M", 2)
    sam.move(ann.oldest_piece(), bo)
    sam.move(bo.oldest_piece(), cy)
    expect (shirts_left(ann), shirts_left(bo), shirts_left(cy)) == (2, 3, 2)
    expect stock_in(sam.client(), "M").on_shelf == 8
    sam.undo(cy.oldest_piece())
    expect stock_in(sam.client(), "M").on_shelf == 9
  })
}

test "a moved piece is issued at the time of the move, by whoever moved it" with scenarios {
  play(() => {
    Depot { sue, sam, ann, bo, .. } = one_pair_left()
    sam.issue(ann, :shirts, "M")
    move_clock(10h)
    sue.move(ann.oldest_piece(), bo)
    expect history(ann)[1] == "Issue undone | 1 shirt, size M | Supervisor | 1"
    expect history(bo) == ["Issue | 1 shirt, size M | Supervisor | -1"]

    move_clock(23h)
    sam.exchange(bo.oldest_piece(), "M")
    for _ in 0..2 { sam.undo(bo.oldest_piece()) }
    expect bo.record().pieces.is_empty() and stock_in(sam.client(), "M").on_shelf == 10
  })
}

test "a move doesn't bring back a size that has been removed" with scenarios {
  play(() => {
    Depot { sam, ann, bo, .. } = one_pair_left()
    sam.issue(ann, :boots, "9")
    sam.client().send(Server.shelf.remove_size(:boots, "9"))
    before = bins()
    sam.move(ann.oldest_piece(), bo)
    expect bins() == before and bo.record().pieces.map(it => it.size) == ["9"]
  })
}

// ## Requests

test "a move ends the piece's exchange request, and one of the second worker's" with scenarios {
  play(() => {
    Depot { sam, ann, bo, .. } = one_pair_left()
    sam.issue(ann, :shirts, "M")
    sam.ask_for_exchange(ann.oldest_piece(), "L")
    sam.ask_for_issue(bo, :shirts, "M", quantity: 2)
    expect queue() == ["Ann L exchange waiting", "Bo M issue ready", "Bo M issue ready"]
    sam.move(ann.oldest_piece(), bo)
    expect queue() == ["Bo M issue ready"] and shirts_left(bo) == 2
    expect bins()[0].stock.on_shelf == 9 and bins()[0].held == 1
  })
}

test "it's the oldest request in that size that ends, even if it isn't ready" with scenarios {
  play(() => {
    Depot { sam, ann, bo, cy, .. } = one_pair_left()
    stock(sam.client(), :shirts, "L", 1)
    sam.issue(ann, :shirts, "L")
    sam.ask_for_issue(bo, :shirts, "M")
    for worker in [copy bo, cy, copy bo] { sam.ask_for_issue(worker, :shirts, "L") }
    sam.move(ann.oldest_piece(), bo)
    expect queue() == ["Bo M issue ready", "Cy L issue waiting", "Bo L issue waiting"]
  })
}

test "the second worker keeps their exchange request, and loses what no longer fits"
    with scenarios {
  play(() => {
    Depot { sam, ann, bo, .. } = one_pair_left()
    stock(sam.client(), :boots, "M", 0)
    for worker in [copy ann, copy bo] { sam.issue(worker, :shirts, "M") }
    sam.ask_for_issue(bo, :boots, "M")
    sam.ask_for_exchange(bo.oldest_piece(), "M")
    sam.ask_for_issue(bo, :shirts, "L", quantity: 2)
    sam.move(ann.oldest_piece(), bo)
    expect queue() == ["Bo M issue waiting", "Bo M exchange ready", "Bo L issue waiting"]
  })
}

// ## Pieces that were held

const move_buttons = "[aria-label^=Move]"

test "a pair that was held for a request can't be moved, and an undo passes it to the next in line"
    with scenarios, test_tabs {
  is_from_list = each(true, false)
  play(() => {
    depot = open_depot(run_out)
    Depot { sue, sam, ann, bo, cy, .. } = depot
    for worker in [copy ann, copy bo, copy cy] { sam.ask_for_issue(worker, :boots, "9") }
    stock(sam.client(), :boots, "9", 1)
    if is_from_list { sam.hand_over_at(0) } else { sam.issue(ann, :boots, "9") }

    before = everything(depot)
    for is_restarted in [false, true] {
      if is_restarted {
        kill()
        start([])
      }

      for keeper in [copy sam, copy sue] {
        for second in [copy cy, copy bo, copy ann, copy keeper] {
          expect keeper.move(ann.oldest_piece(), second) fails e and e.message == was_held
        }

        tab = keeper.client().open_tab("/counter/{ann.id}")
        expect tab.is_visible("Undo the issue of the pair of boots from Mar 1, 2027")
        expect tab.count(css(move_buttons)) == 0
        tab.close()
      }
    }

    expect everything(depot) == before and ann.record().pieces.size == 1
    sam.undo(ann.oldest_piece())
    expect queue() == ["Bo 9 issue ready", "Cy 9 issue waiting"]
  })
}

test "of an issue that took a held shirt and an available one, just one can be moved"
    with scenarios, test_tabs {
  play(() => {
    Depot { sam, ann, bo, .. } = open_depot(run_out)
    sam.ask_for_issue(ann, :shirts, "M")
    sam.issue(ann, :shirts, "M", 2)
    tab = sam.client().open_tab("/counter/{ann.id}")
    expect tab.count(css(".piece")) == 2 and tab.count(css(move_buttons)) == 1
    tab.click(move_shirt)
    choose(tab, "bo", "Bo (bo@example.com)")
    expect tab.count(css(".piece")) == 1 and tab.count(css(move_buttons)) == 0
    expect sam.move(ann.oldest_piece(), bo) fails e and e.message == was_held
    expect (shirts_left(ann), shirts_left(bo)) == (2, 2)
    expect stock_in(sam.client(), "M").on_shelf == 8
  })
}

test "a pair from available stock stays movable after a move of it ends a request" with scenarios {
  play(() => {
    Depot { sam, ann, bo, cy, .. } = one_pair_left()
    sam.issue(ann, :boots, "9")
    sam.ask_for_issue(bo, :boots, "9")
    sam.move(ann.oldest_piece(), bo)
    expect queue().is_empty()
    sam.move(bo.oldest_piece(), cy)
    expect [ann, bo, cy].map(it => it.record().pieces.size) == [0, 0, 1]
  })
}

test "an exchange that's undone leaves a piece as movable as its issue was" with scenarios {
  is_issue_held = each(true, false)
  play(() => {
    Depot { sam, ann, bo, .. } = open_depot(run_out)
    if is_issue_held { sam.ask_for_issue(ann, :shirts, "M") }
    sam.issue(ann, :shirts, "M")
    sam.ask_for_exchange(ann.oldest_piece(), "M")
    sam.hand_over_at(0)
    sam.undo(ann.oldest_piece())
    if is_issue_held {
      expect sam.move(ann.oldest_piece(), bo) fails e and e.message == was_held
    } else {
      sam.move(ann.oldest_piece(), bo)
    }
  })
}

// ## What's refused

test "only today's issue at the counter moves, and not while it has an exchange" with scenarios {
  play(() => {
    Depot { sue, sam, ann, bo, .. } = one_pair_left()
    move_clock(14h)
    sam.issue(ann, :shirts, "M")
    move_clock(9h)
    for keeper in [copy sam, copy sue] {
      expect keeper.move(ann.oldest_piece(), bo) fails e and e.message == not_movable
    }

    sam.undo(ann.oldest_piece())
    sue.enter_earlier_issue(ann, :shirts, "M", "2027-03-02")
    expect sue.move(ann.oldest_piece(), bo) fails e and e.message == not_movable
    sue.undo(ann.oldest_piece())

    sam.issue(ann, :shirts, "M")
    as_issued = ann.oldest_piece()
    sam.exchange(ann.oldest_piece(), "M")
    expect sam.move(as_issued, bo) fails e and e.code == "changed_elsewhere"
    expect sam.move(ann.oldest_piece(), bo) fails e and e.message == not_movable
    sam.undo(ann.oldest_piece())
    sam.move(ann.oldest_piece(), bo)
    expect (shirts_left(ann), shirts_left(bo)) == (3, 2)
  })
}

test "a piece can be moved until the store's midnight, and not UTC's" with scenarios {
  play(() => {
    Depot { sue, sam, ann, bo, cy, .. } = one_pair_left()
    sue.client().send(Server.time_zone.change("America/Chicago"))
    sam.issue(ann, :shirts, "M")
    move_clock(20h)  // It's 23:00 in Chicago.
    sam.move(ann.oldest_piece(), bo)
    expect bo.record().pieces.map(it => it.drawn_on) == [date("2027-03-01")]
    move_clock(1h)
    expect sam.move(bo.oldest_piece(), cy) fails e and e.message == not_movable
  })
}

test "a storekeeper can't move what they can't undo, even on a day of over 24 hours"
    with scenarios {
  play(() => {
    Depot { sue, sam, ann, bo, .. } = one_pair_left()
    sam.issue(ann, :shirts, "M")
    go_to("2027-03-02")
    sue.client().send(Server.time_zone.change("Pacific/Pago_Pago"))  // It's still March 1 there.
    expect sam.move(ann.oldest_piece(), bo) fails e and e.message.starts_with("Only a supervisor")
    sue.move(ann.oldest_piece(), bo)
  })
}

test "only the store moves a piece, and only to another worker who's still here" with scenarios {
  play(() => {
    depot = one_pair_left()
    Depot { sue, sam, ann, bo, cy, .. } = depot
    sam.issue(ann, :shirts, "M")
    sue.mark_as_left(cy)
    before = everything(depot)
    expect sam.move(ann.oldest_piece(), cy) fails e and e.message.starts_with("Cy has left")
    expect sam.move(ann.oldest_piece(), ann) fails e
      and e.message == "That piece is already on their record."
    expect sam.move(ann.oldest_piece(), Employee { login: "", id: "store" }) fails e
      and e.kind is :not_found
    for worker in [copy ann, copy bo] {
      expect worker.move(ann.oldest_piece(), bo) fails e and e.kind is :forbidden
    }

    expect everything(depot) == before and shirts_left(ann) == 2
  })
}

test "a move takes nobody over their allowance, and nobody serves themselves by one"
    with scenarios {
  play(() => {
    depot = one_pair_left()
    Depot { sue, sam, ann, bo, .. } = depot
    sam.issue(ann, :boots, "9")
    sam.ask_for_exchange(ann.oldest_piece(), "9")
    sue.enter_earlier_issue(bo, :boots, "9", "2026-12-10")
    sue.issue(sam, :shirts, "M")
    before = everything(depot)
    expect sam.move(ann.oldest_piece(), bo) fails e
      and e.message == "Bo can't draw more boots until December 10, 2027."
    for (first, second) in [(copy ann, copy sam), (copy sam, copy ann)] {
      expect sam.move(first.oldest_piece(), second) fails e
        and e.message.starts_with("You can't serve yourself.")
    }

    expect everything(depot) == before
    sue.move(ann.oldest_piece(), sam)
  })
}

// ## Races and crashes

test "a piece that has been moved can't be moved from there again, and a restart keeps it"
    with scenarios {
  play(() => {
    Depot { sue, sam, ann, bo, cy, .. } = one_pair_left()
    sam.issue(ann, :shirts, "M")
    seen = ann.oldest_piece()
    sam.move(seen, bo)
    expect sue.move(seen, cy) fails e and e.message == gone
    kill()
    start([])
    expect (shirts_left(ann), shirts_left(bo), shirts_left(cy)) == (3, 2, 3)
    expect stock_in(sam.client(), "M").on_shelf == 9
  })
}

test "two moves and an undo race for one piece, and only one is made" with scenarios {
  play(() => {
    Depot { sue, sam, ann, bo, cy, .. } = one_pair_left()
    sam.issue(ann, :shirts, "M")
    (keepers, seen) = ([sue.client(), sam.client()], ann.oldest_piece())
    racing = [
      Server.counter.move(seen, bo.id),
      Server.counter.move(seen, cy.id),
      Server.counter.undo(seen),
    ]
    replies = simulate(only: [], () => tasks.map_index(3, i => keepers[i % 2].post_call(racing[i])))
    made = replies.map(reply => Int(reply.status() == 200))
    expect made.sum() == 1 and ann.record().pieces.is_empty()
    expect (bo.record().pieces.size, cy.record().pieces.size) == (made[0], made[1])
    expect stock_in(sam.client(), "M").on_shelf == 9 + made[2]
  })
}

test "a piece is on one record, even if the server crashes or its disk fails as it's moved"
    with scenarios {
  set_time_limit(2m)
  play(() => {
    Depot { sam, ann, bo, .. } = one_pair_left()
    sam.issue(ann, :shirts, "M")
    same_call = sam.client().with_header("idempotency-key", "one-move")
    moving = Server.counter.move(ann.oldest_piece(), bo.id)
    _ = simulate(() => same_call.post_call(moving))
    expect ann.record().pieces.size + bo.record().pieces.size == 1
    same_call.send(moving)
    expect (shirts_left(ann), shirts_left(bo)) == (3, 2)
    expect stock_in(sam.client(), "M").on_shelf == 9
  })
}

// ## The Move button

const move_shirt = "Move the shirt from Mar 1, 2027"

fn choose(tab: BrowserTab, typed: Str, option: Str) {
  tab.type("Who has it?", typed)
  tab.click(css("[role=option]", text: option))
  tab.click("Move it")
}

test "Move offers the others who are still here, and tells namesakes apart by their addresses"
    with scenarios, test_tabs {
  play(() => {
    Depot { sue, sam, ann, bo, cy, fitter_id } = one_pair_left()
    sue.client().send(Server.people.invite("Bo", "bo.lee@example.com", :worker, fitter_id))
    sue.mark_as_left(cy)
    sam.issue(ann, :shirts, "M", 2)
    tab = sam.client().open_tab("/counter/{ann.id}")
    tab.click(css(".piece:first-child [aria-label^=Move]"))
    tab.press_in("Who has it?", "down")
    expect tab.texts(css("[role=option]"))
      == ["Bo (bo.lee@example.com)", "Bo (bo@example.com)", "Supervisor (admin@example.com)"]

    tab.type("Who has it?", "bo@")
    expect tab.texts(css("[role=option]")) == ["Bo (bo@example.com)"]
    choose(tab, "bo", "Bo (bo@example.com)")
    expect tab.is_visible("The shirt is moved.") and not tab.is_visible("Move it")
    expect tab.is_visible("2 of 3 to draw today") and tab.count(css(".what")) == 1
    expect shirts_left(bo) == 2
    tab.click("Log")
    expect rows_of(tab, "Log")[..2] == [
      "Mar 1, 2027 | Issue | 1 shirt, size M | Bo | Sam | −1",
      "Mar 1, 2027 | Issue undone | 1 shirt, size M | Ann | Sam | +1",
    ]
  })
}

test "only a piece that can be moved has a Move button" with scenarios, test_tabs {
  play(() => {
    Depot { sue, sam, ann, .. } = one_pair_left()
    move_clock(14h)
    sam.issue(ann, :shirts, "M")
    move_clock(9h)
    sue.enter_earlier_issue(ann, :shirts, "M", "2027-03-02")
    sam.issue(ann, :boots, "9")
    sam.exchange(ann.piece_at(2), "10")
    for keeper in [copy sam, copy sue] {
      tab = keeper.client().open_tab("/counter/{ann.id}")
      expect tab.is_visible("Undo the issue of the shirt from Mar 1, 2027")
      expect tab.count(css(move_buttons)) == 0
    }

    tab = sam.client().open_tab("/counter/{ann.id}")
    tab.click("Undo the exchange of the pair of boots from Mar 2, 2027")
    tab.click("Undo it")
    expect tab.is_visible("Move the pair of boots from Mar 2, 2027")
    expect tab.count(css(move_buttons)) == 1

    sue.issue(sam, :shirts, "M")
    for (viewer, path) in [(ann, "/my-workwear"), (copy sam, "/counter/{sam.id}")] {
      own = viewer.client().open_tab(path)
      expect own.count(css(".piece")) > 0 and own.count(css(move_buttons)) == 0
    }
  })
}

test "a piece moves off the record of someone who has left, and a refusal keeps the form open"
    with scenarios, test_tabs {
  play(() => {
    Depot { sue, sam, ann, bo, .. } = one_pair_left()
    sam.issue(ann, :shirts, "M")
    sue.mark_as_left(ann)
    tab = sam.client().open_tab("/counter/{ann.id}")
    tab.click(move_shirt)
    choose(tab, "super", "Supervisor (admin@example.com)")
    expect tab.is_visible("Supervisor has no allowance for shirts.")
    choose(tab, "bo", "Bo (bo@example.com)")
    expect tab.count(css(".what")) == 0 and shirts_left(bo) == 2
  })
}

test "two people open Move on one shirt, and the second is told that it has gone"
    with scenarios, test_tabs {
  play(() => {
    Depot { sue, sam, ann, bo, cy, .. } = one_pair_left()
    sam.issue(ann, :shirts, "M")
    his = sam.client().open_tab("/counter/{ann.id}")
    hers = sue.client().open_tab("/counter/{ann.id}")
    his.click(move_shirt)
    hers.click(move_shirt)
    choose(his, "bo", "Bo (bo@example.com)")
    expect becomes_true(5s, () => hers.count(css(".what")) == 0)
    choose(hers, "cy", "Cy (cy@example.com)")
    expect hers.is_visible(gone)
    expect (shirts_left(ann), shirts_left(bo), shirts_left(cy)) == (3, 2, 3)
  })
}

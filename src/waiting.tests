import calls { Edit }
import tasks
import test_tabs { css }
import server/scenarios { becomes_true, kill, start }
import ../share/garments { Allowance }
import ./depot { Depot, Employee, fitter, go_to, open_depot, queue, rows_of, run_out }
import ./jobs { Job }
import ./log
import ./main { play }
import ./people
import ./pieces { date }
import ./shelf { stock, stock_in }
import ./time_zone
import ./workers { Terms }

// ## Making and cancelling requests

test "a delivery is held for the oldest requests, and a short count makes the newest wait again"
    with scenarios {
  play(() => {
    Depot { sam, ann, bo, cy, .. } = open_depot(run_out)
    for worker in [bo, cy, ann] { sam.ask_for_issue(worker, :boots, "9") }
    expect queue() == ["Bo 9 issue waiting", "Cy 9 issue waiting", "Ann 9 issue waiting"]
    stock(sam.client(), :boots, "9", 2)
    expect queue() == ["Bo 9 issue ready", "Cy 9 issue ready", "Ann 9 issue waiting"]
    sam.client().send(Server.shelf.count(Seen.of(stock_in(sam.client(), "9")), 1, ""))
    expect queue() == ["Bo 9 issue ready", "Cy 9 issue waiting", "Ann 9 issue waiting"]

    cancelling = Server.waiting.cancel(sam.request_at(0))
    sam.client().send(cancelling)
    expect queue() == ["Cy 9 issue ready", "Ann 9 issue waiting"]
    expect sam.client().send(cancelling) fails e
      and e.message == "That request is no longer on the waiting list."
  })
}

test "issue requests have to fit together, whatever their sizes" with scenarios {
  play(() => {
    Depot { sam, bo, .. } = open_depot(run_out)
    expect sam.ask_for_issue(bo, :shirts, "L", quantity: 4) fails e
      and e.message == "Bo can draw only 3 shirts today."
    sam.ask_for_issue(bo, :shirts, "L", quantity: 2)
    expect sam.ask_for_issue(bo, :shirts, "M", quantity: 2) fails e
      and e.message == "Bo can draw 3 shirts today, and is already waiting for 2."
    sam.ask_for_issue(bo, :boots, "9")
    sam.ask_for_issue(bo, :shirts, "M")
    expect queue()
      == ["Bo L issue waiting", "Bo L issue waiting", "Bo 9 issue waiting", "Bo M issue ready"]
  })
}

test "a piece has one exchange request, made before its anniversary" with scenarios {
  play(() => {
    Depot { sue, sam, ann, bo, .. } = open_depot(run_out)
    for worker in [copy ann, copy bo] { sue.enter_earlier_issue(worker, :boots, "9", "2026-03-02") }
    sam.ask_for_exchange(ann.oldest_piece(), "9")
    expect sam.ask_for_exchange(ann.oldest_piece(), "10") fails e
      and e.message == "That piece is already waiting for an exchange."
    expect queue() == ["Ann 9 exchange waiting"]
    go_to("2027-03-02")
    expect sam.ask_for_exchange(bo.oldest_piece(), "9") fails e
      and e.message == "That piece came free on March 2, 2027, so replacing it needs an issue."
    expect queue() == ["Ann 9 issue waiting"] and sam.request_at(0).value.day == date("2027-03-01")
  })
}

test "a request is for a size that's carried, and for someone else who's still here"
    with scenarios {
  play(() => {
    Depot { sue, sam, ann, .. } = open_depot(run_out)
    sue.issue(sam, :shirts, "M")
    uncarried = "The store doesn't carry shirts in size 9."
    expect sue.ask_for_issue(sam, :shirts, "9") fails e and e.message == uncarried
    expect sue.ask_for_exchange(sam.oldest_piece(), "9") fails e and e.message == uncarried
    for keeper in [copy sam, ann] {
      expect keeper.ask_for_issue(sam, :shirts, "L") fails e and e.kind is :forbidden
      expect keeper.ask_for_exchange(sam.oldest_piece(), "L") fails e and e.kind is :forbidden
    }

    shirt = sam.oldest_piece()
    sue.mark_as_left(sam)
    expect sue.ask_for_issue(sam, :shirts, "L") fails e and e.message.starts_with("Sam has left")
    expect sue.ask_for_exchange(shirt, "L") fails e and e.message.starts_with("Sam has left")
    expect queue().is_empty()
  })
}

test "a request uses no allowance or stock, isn't logged, and leaves the usual size"
    with scenarios {
  play(() => {
    Depot { sam, ann, .. } = open_depot(run_out)
    sam.issue(ann, :shirts, "M")
    (standings, logged) = (ann.record().standings, sam.client().send(Server.log.month(none)))
    sam.ask_for_issue(ann, :shirts, "L", quantity: 2)
    sam.ask_for_exchange(ann.oldest_piece(), "L")
    sam.ask_for_issue(ann, :boots, "10")
    expect ann.record().standings == standings and stock_in(sam.client(), "10").on_shelf == 2
    expect sam.client().send(Server.log.month(none)) == logged
  })
}

test "requests keep their order through a restart, and one for what's in stock is ready at once"
    with scenarios {
  play(() => {
    Depot { sam, ann, bo, cy, .. } = open_depot(run_out)
    expect queue().is_empty()
    for worker in [copy bo, copy cy] { sam.ask_for_issue(worker, :shirts, "L") }
    kill()
    start([])
    sam.ask_for_issue(ann, :boots, "10")
    expect queue() == ["Bo L issue waiting", "Cy L issue waiting", "Ann 10 issue ready"]
    sam.issue(bo, :boots, "10")
    expect sam.issue(cy, :boots, "10") fails e and e.message.contains("being held")
  })
}

test "a size that has requests can't be removed" with scenarios {
  play(() => {
    Depot { sam, bo, .. } = open_depot(run_out)
    sam.ask_for_issue(bo, :shirts, "L")
    removing = Server.shelf.remove_size(:shirts, "L")
    expect sam.client().send(removing) fails e
      and e.message == "Size L can't be removed while someone is waiting for it."
    sam.client().send(Server.waiting.cancel(sam.request_at(0)))
    sam.client().send(removing)
  })
}

// ## How requests end

test "a cut and then an earlier issue end the newest requests, which don't come back"
    with scenarios {
  play(() => {
    Depot { sue, sam, bo, cy, fitter_id, .. } = open_depot(run_out)
    sam.ask_for_issue(bo, :shirts, "L", quantity: 2)
    sam.ask_for_issue(cy, :shirts, "L")
    sam.ask_for_issue(bo, :shirts, "L")
    cut = Job { ..fitter, allowance: Allowance { ..fitter.allowance, shirts: 2 } }
    _ = sue.client().send(Server.jobs.update(fitter_id, Edit.of(fitter, cut)))
    expect queue() == ["Bo L issue waiting", "Bo L issue waiting", "Cy L issue waiting"]
    sue.enter_earlier_issue(bo, :shirts, "M", "2027-01-15")
    expect queue() == ["Bo L issue waiting", "Cy L issue waiting"]

    sue.undo(bo.oldest_piece())
    _ = sue.client().send(Server.jobs.update(fitter_id, Edit.of(cut, fitter)))
    expect queue() == ["Bo L issue waiting", "Cy L issue waiting"]
  })
}

test "an issue in another size ends a request, and so does leaving" with scenarios {
  play(() => {
    Depot { sue, sam, ann, bo, cy, .. } = open_depot(run_out)
    for worker in [copy bo, copy cy, ann] { sam.ask_for_issue(worker, :boots, "9") }
    stock(sam.client(), :boots, "9", 2)
    sam.client().send(Server.shelf.count(Seen.of(stock_in(sam.client(), "9")), 1, ""))
    expect queue() == ["Bo 9 issue ready", "Cy 9 issue waiting", "Ann 9 issue waiting"]
    sam.issue(bo, :boots, "10")
    expect queue() == ["Cy 9 issue ready", "Ann 9 issue waiting"]
    for has_left in [true, false] {
      _ = sue.client().send(Server.people.set_disabled(cy.id, has_left))
      expect queue() == ["Ann 9 issue ready"]
    }

    sam.client().send(Server.waiting.cancel(sam.request_at(0)))
    expect queue().is_empty()
    sam.issue(cy, :boots, "9")
  })
}

test "an invitee's requests end with a smaller job, or when they're withdrawn" with scenarios {
  play(() => {
    Depot { sue, sam, fitter_id, .. } = open_depot(run_out)
    office = sue.client()
    office.send(Server.people.invite("Di", "di@example.com", :worker, fitter_id))
    id = office.send(Server.people.list()).first_where(it => it.name == "Di")?.id else never
    sam.ask_for_issue(Employee { login: "di", id }, :shirts, "L", quantity: 3)
    temp = Job { name: "Temp", allowance: Allowance { shirts: 1, trousers: 0, boots: 0 } }
    office.send(
      Server.people.invite("Di", "di@example.com", :worker, office.send(Server.jobs.add(temp)))
    )
    expect queue() == ["Di L issue waiting"]
    office.send(Server.people.withdraw(id))
    expect queue().is_empty()
  })
}

test "a supervisor can't make or cancel their own request, but their own cut ends it"
    with scenarios {
  play(() => {
    Depot { sue, sam, fitter_id, .. } = open_depot(run_out)
    (nothing, as_fitter) = (Terms { job_id: none }, Terms { job_id: fitter_id })
    _ = sue.client().send(Server.workers.set_terms(sue.id, Edit.of(nothing, as_fitter)))
    expect sue.ask_for_issue(sue, :boots, "9") fails e and e.kind is :forbidden
    sam.ask_for_issue(sue, :boots, "9")
    expect sue.client().send(Server.waiting.cancel(sue.request_at(0))) fails e
      and e.kind is :forbidden
    _ = sue.client().send(Server.workers.set_terms(sue.id, Edit.of(as_fitter, nothing)))
    expect queue().is_empty()
  })
}

test "an exchange request outlasts the undoing of an exchange, but not of the issue"
    with scenarios {
  play(() => {
    Depot { sam, ann, .. } = open_depot(run_out)
    sam.issue(ann, :shirts, "M")
    sam.exchange(ann.oldest_piece(), "M")
    sam.ask_for_exchange(ann.oldest_piece(), "L")
    sam.undo(ann.oldest_piece())
    expect queue() == ["Ann L exchange waiting"]
    sam.undo(ann.oldest_piece())
    expect queue().is_empty()
  })
}

test "a request that doesn't fit on its anniversary ends for good" with scenarios {
  is_over_already = each(true, false)
  play(() => {
    Depot { sue, sam, ann, bo, .. } = open_depot(run_out)
    sue.enter_earlier_issue(ann, :boots, "9", "2026-03-10")
    if is_over_already { sue.enter_earlier_issue(ann, :boots, "9", "2026-12-10") }
    sam.ask_for_exchange(ann.oldest_piece(), "9")
    sam.ask_for_issue(bo, :boots, "9")
    if not is_over_already { sue.enter_earlier_issue(ann, :boots, "9", "2026-12-10") }
    go_to("2027-03-09")
    expect queue() == ["Ann 9 exchange waiting", "Bo 9 issue waiting"]
    go_to("2027-03-10")
    stock(sam.client(), :boots, "9", 1)
    expect queue() == ["Bo 9 issue ready"]
    go_to("2027-12-10")
    expect queue() == ["Bo 9 issue ready"]
    sue.undo(ann.piece_at(1))
    expect queue() == ["Bo 9 issue ready"]
  })
}

test "a time zone that takes the date back ends what doesn't fit, and revives nothing"
    with scenarios {
  play(() => {
    Depot { sue, sam, ann, bo, cy, .. } = open_depot(run_out)
    for worker in [copy ann, copy bo] { sue.enter_earlier_issue(worker, :boots, "9", "2026-03-10") }
    sue.enter_earlier_issue(ann, :boots, "9", "2026-12-10")
    sam.ask_for_exchange(ann.oldest_piece(), "9")
    go_to("2027-03-10")
    for worker in [bo, cy] { sam.ask_for_issue(worker, :boots, "9") }
    expect queue() == ["Bo 9 issue waiting", "Cy 9 issue waiting"]
    for zone in ["Pacific/Pago_Pago", "UTC"] {  // It's still March 9 in Pago Pago.
      sue.client().send(Server.time_zone.change(zone))
      expect queue() == ["Cy 9 issue waiting"]
    }
  })
}

// ## Handing over

const pair_is_held =
  "The shelf has 1 pair of boots in size 9, but 1 is being held for another request."

test "a delivered pair goes to whoever asked first, and an undo passes it on" with scenarios {
  play(() => {
    Depot { sam, ann, bo, cy, .. } = open_depot(run_out)
    for worker in [copy bo, copy cy] { sam.ask_for_issue(worker, :boots, "9") }
    expect sam.ask_for_issue(bo, :boots, "9") fails e and e.kind is :invalid
    expect sam.ask_for_issue(bo, :boots, "10") fails e and e.kind is :invalid
    go_to("2027-03-08")
    stock(sam.client(), :boots, "9", 1)
    expect queue() == ["Bo 9 issue ready", "Cy 9 issue waiting"]
    for worker in [cy, ann] {
      expect sam.issue(worker, :boots, "9") fails e and e.message == pair_is_held
    }

    expect sam.hand_over_at(1) fails e and e.message == "That request isn't ready yet."
    go_to("2027-03-10")
    sam.hand_over_at(0)
    expect bo.record().pieces.map(it => it.free_on) == [date("2028-03-10")]
    expect queue() == ["Cy 9 issue waiting"]
    sam.undo(bo.oldest_piece())
    expect queue() == ["Cy 9 issue ready"]
  })
}

test "an issue fills the worker's ready requests, and is refused whole beyond them" with scenarios {
  play(() => {
    Depot { sam, bo, cy, .. } = open_depot(run_out)
    sam.ask_for_issue(bo, :shirts, "L", quantity: 2)
    sam.ask_for_issue(cy, :shirts, "L")
    expect sam.ask_for_issue(bo, :shirts, "L", quantity: 2) fails e and e.kind is :invalid
    sam.ask_for_issue(bo, :shirts, "L")
    stock(sam.client(), :shirts, "L", 3)
    expect sam.issue(bo, :shirts, "L", 3) fails e
      and e.message == "The shelf has 3 shirts in size L, but 1 is being held for another request."
    expect queue()
      == ["Bo L issue ready", "Bo L issue ready", "Cy L issue ready", "Bo L issue waiting"]
    expect bo.record().pieces.is_empty() and stock_in(sam.client(), "L").on_shelf == 3

    sam.issue(bo, :shirts, "L", 2)
    expect queue() == ["Cy L issue ready", "Bo L issue waiting"]
    expect stock_in(sam.client(), "L").on_shelf == 1
  })
}

test "an issue fills the oldest request first, and takes the rest from what's available"
    with scenarios {
  play(() => {
    Depot { sam, bo, cy, .. } = open_depot(run_out)
    for worker in [copy bo, cy, copy bo] { sam.ask_for_issue(worker, :shirts, "L") }
    stock(sam.client(), :shirts, "L", 4)
    sam.issue(bo, :shirts, "L")
    expect queue() == ["Cy L issue ready", "Bo L issue ready"]
    sam.issue(bo, :shirts, "L", 2)
    expect queue() == ["Cy L issue ready"] and stock_in(sam.client(), "L").on_shelf == 1
  })
}

test "a pair that's held for an exchange goes to that exchange, which keeps its date"
    with scenarios {
  is_from_list = each(true, false)
  play(() => {
    Depot { sue, sam, ann, bo, .. } = open_depot(run_out)
    sue.enter_earlier_issue(ann, :boots, "9", "2026-12-10")
    sam.ask_for_exchange(ann.oldest_piece(), "9")
    stock(sam.client(), :boots, "9", 1)
    expect sam.issue(bo, :boots, "9") fails e and e.message == pair_is_held
    if is_from_list { sam.hand_over_at(0) } else { sam.exchange(ann.oldest_piece(), "9") }

    expect queue().is_empty() and stock_in(sam.client(), "9").on_shelf == 0
    expect ann.record().pieces.map(it => "{it.free_on} {it.exchanges}") == ["2027-12-10 1"]
  })
}

test "what's held for one of a worker's requests doesn't go to another of their needs"
    with scenarios {
  play(() => {
    Depot { sam, ann, .. } = open_depot(run_out)
    sam.issue(ann, :shirts, "M", 2)
    sam.ask_for_exchange(ann.oldest_piece(), "L")
    stock(sam.client(), :shirts, "L", 1)
    expect sam.issue(ann, :shirts, "L") fails e and e.message.contains("being held")
    sam.ask_for_issue(ann, :shirts, "L")
    stock(sam.client(), :shirts, "L", 1)
    expect sam.exchange(ann.piece_at(1), "L") fails e
      and e.message == "The shelf has 2 shirts in size L, but 2 are being held for other requests."

    // An exchange in another size ends its request all the same.
    sam.exchange(ann.oldest_piece(), "M")
    expect queue() == ["Ann L issue ready"] and stock_in(sam.client(), "L").on_shelf == 2
  })
}

test "on its anniversary, an exchange request keeps its place and is handed over as an issue"
    with scenarios {
  play(() => {
    Depot { sue, sam, ann, bo, .. } = open_depot(run_out)
    sue.enter_earlier_issue(ann, :boots, "9", "2026-03-10")
    sam.ask_for_exchange(ann.oldest_piece(), "9")
    sam.ask_for_issue(bo, :boots, "9")
    as_exchange = sam.request_at(0)
    go_to("2027-03-10")
    stock(sam.client(), :boots, "9", 1)
    expect queue() == ["Ann 9 issue ready", "Bo 9 issue waiting"]
    expect sam.exchange(ann.oldest_piece(), "9") fails e
      and e.message.starts_with("That piece came free")
    expect sam.client().send(Server.waiting.hand_over(as_exchange)) fails e
      and e.code == "changed_elsewhere"

    sam.hand_over_at(0)
    expect ann.record().pieces.map(it => "{it.free_on}") == ["2027-03-10", "2028-03-10"]
    expect queue() == ["Bo 9 issue waiting"]
  })
}

test "two counters hand over the same request, and only one shirt goes" with scenarios {
  play(() => {
    Depot { sue, sam, bo, .. } = open_depot(run_out)
    sam.ask_for_issue(bo, :shirts, "M")
    (keepers, handing) = ([sue.client(), sam.client()], Server.waiting.hand_over(sam.request_at(0)))
    replies = simulate(only: [], () => tasks.map_index(2, i => keepers[i].post_call(handing)))
    expect replies.count(reply => reply.status() == 200) == 1
    expect bo.record().pieces.size == 1 and queue().is_empty()
  })
}

// Bo, Cy and then Bo again are waiting for a shirt in M, and all three are ready.
fn bo_waits_twice() -> Depot {
  depot = open_depot(run_out)
  for worker in [depot.bo, depot.cy, depot.bo] { depot.sam.ask_for_issue(worker, :shirts, "M") }
  depot
}

test "two people open Hand over on Bo's later row, and the second is told that it has gone"
    with scenarios, test_tabs {
  play(() => {
    Depot { sue, sam, bo, .. } = bo_waits_twice()
    (his, hers) = (sam.client().open_tab("/waiting"), sue.client().open_tab("/waiting"))
    later_row = css("tbody tr:last-child [aria-label^=Hand]")
    his.click(later_row)
    hers.click(later_row)
    his.click("Record issue")
    expect his.is_visible("The issue is recorded.") and not his.is_visible("Record issue")
    expect becomes_true(5s, () => rows_of(hers, "Waiting").size == 2)
    expect rows_of(hers, "Waiting") == [
      "Bo | Shirts | M | Issue | Mar 1, 2027 | Ready | Hand over Cancel",
      "Cy | Shirts | M | Issue | Mar 1, 2027 | Ready | Hand over Cancel",
    ]

    hers.click("Record issue")
    expect hers.is_visible("That request is no longer on the waiting list.")
    expect bo.record().standings[0].left == 2
    bin = sam.client().send(Server.shelf.list())[0]
    expect (bin.stock.on_shelf, bin.held) == (9, 2)
  })
}

test "an issue from Bo's record fills the older of his requests" with scenarios {
  play(() => {
    Depot { sam, bo, .. } = bo_waits_twice()
    sam.issue(bo, :shirts, "M")
    expect queue() == ["Cy M issue ready", "Bo M issue ready"]
  })
}

test "four presses race on any one row, and only its shirt goes" with scenarios {
  row = each(0..3)
  play(() => {
    Depot { sue, sam, .. } = bo_waits_twice()
    (keepers, pressed) = ([sue.client(), sam.client()], sam.request_at(row))
    others = keepers[0].send(Server.waiting.list()).filter(it => it.asked != pressed.value)
    handing = Server.waiting.hand_over(pressed)
    replies = simulate(only: [], () => tasks.map_index(4, i => keepers[i % 2].post_call(handing)))
    expect replies.count(reply => reply.status() == 200) == 1
    expect keepers[0].send(Server.waiting.list()) == others
    expect stock_in(keepers[0], "M").on_shelf == 9
  })
}

test "requests and an issue race for one allowance and one pair, and neither is overdrawn"
    with scenarios {
  play(() => {
    Depot { sam, ann, bo, .. } = open_depot(run_out)
    keeper = sam.client()
    stock(keeper, :boots, "9", 1)
    asking = Server.waiting.ask_for_issue(bo.id, :boots, "9", 1)
    racing = [copy asking, asking, Server.counter.issue(ann.id, :boots, "9", 1)]
    replies = simulate(only: [], () => tasks.map_index(3, i => keeper.post_call(racing[i])))
    expect replies[..2].count(reply => reply.status() == 200) == 1
    if replies[2].status() == 200 {
      expect queue() == ["Bo 9 issue waiting"]
    } else {
      expect queue() == ["Bo 9 issue ready"] and replies[2].contains(pair_is_held)
    }
  })
}

// ## The Waiting screen

test "Waiting lists the oldest first, and each is handed over or cancelled there"
    with scenarios, test_tabs {
  play(() => {
    Depot { sue, sam, ann, bo, cy, .. } = open_depot(run_out)
    sue.enter_earlier_issue(ann, :boots, "9", "2026-12-10")
    sam.ask_for_issue(cy, :shirts, "L")
    sam.ask_for_exchange(ann.oldest_piece(), "9")
    go_to("2027-03-08")
    sam.ask_for_issue(bo, :boots, "9")
    tab = sam.client().open_tab("/counter")
    tab.click("Waiting")
    expect not tab.is_visible("Hand over")
    stock(sam.client(), :boots, "9", 2)
    expect becomes_true(5s, () => tab.is_visible("Hand over Bo's pair of boots in size 9"))
    expect rows_of(tab, "Waiting") == [
      "Cy | Shirts | L | Issue | Mar 1, 2027 | Waiting | Cancel",
      "Ann | Boots | 9 | Exchange | Mar 1, 2027 | Ready | Hand over Cancel",
      "Bo | Boots | 9 | Issue | Mar 8, 2027 | Ready | Hand over Cancel",
    ]

    // This takes a real browser, where a button that's cut off is missed.
    tab.screenshot("waiting")
    tab.click("Hand over Bo's pair of boots in size 9")
    tab.click("Record issue")
    expect tab.is_visible("The issue is recorded.")
    expect bo.record().pieces.map(it => it.free_on) == [date("2028-03-08")]
    tab.click("Hand over Ann's pair of boots in size 9")
    tab.type("What's the damage? (optional)", "Split sole")
    tab.click("Record exchange")
    expect ann.client().send(Server.log.history(ann.id))[0].note == "Split sole"
    tab.click("Cancel Cy's shirt in size L")
    tab.click("Cancel the request")
    expect queue().is_empty() and tab.screen().contains("Nobody is waiting.")
  })
}

test "Hand over fills just its own row, whether that's an issue or an exchange"
    with scenarios, test_tabs {
  play(() => {
    Depot { sam, ann, bo, .. } = open_depot(run_out)
    sam.issue(ann, :shirts, "M")
    sam.ask_for_exchange(ann.oldest_piece(), "L")
    for worker in [bo, copy ann] { sam.ask_for_issue(worker, :shirts, "L") }
    stock(sam.client(), :shirts, "L", 3)
    go_to("2027-03-08")
    tab = sam.client().open_tab("/waiting")
    tab.click(css("tbody tr:last-child [aria-label^=Hand]"))
    tab.click("Record issue")
    expect rows_of(tab, "Waiting") == [
      "Ann | Shirts | L | Exchange | Mar 1, 2027 | Ready | Hand over Cancel",
      "Bo | Shirts | L | Issue | Mar 1, 2027 | Ready | Hand over Cancel",
    ]

    tab.click("Hand over Ann's shirt in size L")
    tab.click("Record exchange")
    expect ann.record().pieces.map(it => "{it.size} {it.free_on}")
      == ["L 2028-03-01", "L 2028-03-08"]
    expect stock_in(sam.client(), "L").on_shelf == 1 and queue() == ["Bo L issue ready"]
    tab.visit("/counter/{ann.id}")
    expect tab.count(css(".piece")) == 2 and tab.count(css("[aria-label^=Move]")) == 0
  })
}

test "a Hand over form that's open past the anniversary doesn't record an issue unawares"
    with scenarios, test_tabs {
  play(() => {
    Depot { sue, sam, ann, .. } = open_depot(run_out)
    sue.enter_earlier_issue(ann, :boots, "10", "2026-03-02")
    sam.ask_for_exchange(ann.oldest_piece(), "10")
    tab = sam.client().open_tab("/waiting")
    tab.click("Hand over Ann's pair of boots in size 10")
    go_to("2027-03-02")
    stock(sam.client(), :boots, "10", 1)
    expect becomes_true(5s, () => tab.is_visible("Record issue"))
    tab.click("Record issue")
    expect queue() == ["Ann 10 issue ready"]
    tab.click("Record issue")
    expect queue().is_empty() and ann.record().pieces.size == 2
  })
}

test "a worker can't open Waiting, and a storekeeper can't serve their own request"
    with scenarios, test_tabs {
  play(() => {
    Depot { sue, sam, bo, .. } = open_depot(run_out)
    expect sam.ask_for_issue(sam, :boots, "9") fails e
      and e.message.starts_with("You can't serve yourself.")
    for worker in [copy sam, copy bo] { sue.ask_for_issue(worker, :boots, "9") }
    stock(sam.client(), :boots, "9", 1)
    expect bo.client().open_tab("/waiting").texts(css("h1"))
      == ["That's only for a storekeeper or a supervisor."]
    expect bo.ask_for_issue(bo, :shirts, "L") fails e and e.kind is :forbidden
    for (caller, position) in [(copy bo, 0), (copy bo, 1), (copy sam, 0)] {
      seen = sam.request_at(position)
      expect caller.client().send(Server.waiting.cancel(seen)) fails e and e.kind is :forbidden
      expect caller.client().send(Server.waiting.hand_over(seen)) fails e and e.kind is :forbidden
    }

    expect rows_of(sam.client().open_tab("/waiting"), "Waiting")[0]
      == "Sam | Boots | 9 | Issue | Mar 1, 2027 | Ready"
    sue.hand_over_at(0)
    expect sam.record().pieces.size == 1 and queue() == ["Bo 9 issue waiting"]
  })
}

// ## The counter's forms

test "the issue form adds requests, and shows each worker what they can take"
    with scenarios, test_tabs {
  play(() => {
    Depot { sam, ann, bo, cy, .. } = open_depot(run_out)
    tab = sam.client().open_tab("/counter/{bo.id}")
    tab.click("Issue shirts")
    tab.click("L 0 in stock")
    tab.type("How many", "2")
    tab.click("Record issue")
    expect tab.is_visible("The shelf has no shirts in size L.")
    tab.click("Add to waiting list")
    expect tab.is_visible("Bo is on the waiting list for 2 shirts in size L.")
    expect queue() == ["Bo L issue waiting", "Bo L issue waiting"]

    sam.ask_for_issue(cy, :shirts, "L")
    sam.ask_for_issue(bo, :shirts, "L")
    stock(sam.client(), :shirts, "L", 3)
    tab.visit("/counter/{ann.id}")
    tab.click("Issue shirts")
    expect tab.texts(css(".choices label")) == ["M 10 in stock", "L 0 to take 3 held"]

    // What's held for him is already chosen, and Enter records an issue.
    tab.visit("/counter/{bo.id}")
    tab.click("Issue shirts")
    expect tab.texts(css(".choices label")) == ["M 10 in stock", "L 2 to take 2 ready"]
    expect tab.is_disabled("Add to waiting list")
    tab.press_in("How many", "enter")
    expect tab.is_visible("Issued 1 shirt in size L.")
    expect queue() == ["Bo L issue ready", "Cy L issue ready", "Bo L issue waiting"]
  })
}

test "the exchange form adds a request, and offers the piece that's held for it"
    with scenarios, test_tabs {
  play(() => {
    Depot { sue, sam, ann, .. } = open_depot(run_out)
    for day in ["2026-12-10", "2027-01-15"] { sue.enter_earlier_issue(ann, :shirts, "M", day) }
    tab = sam.client().open_tab("/counter/{ann.id}")
    tab.click("Exchange the shirt from Dec 10, 2026")
    tab.click("L 0 in stock")
    tab.click("Add to waiting list")
    expect queue() == ["Ann L exchange waiting"]

    stock(sam.client(), :shirts, "L", 1)
    tab.reload()
    for button in ["Issue shirts", "Exchange the shirt from Jan 15, 2027"] {
      tab.click(button)
      expect tab.texts(css(".choices label"))[1] == "L 0 to take 1 held"
      tab.click("Cancel")
    }

    tab.click("Exchange the shirt from Dec 10, 2026")
    expect tab.texts(css(".choices label"))[1] == "L 1 to take 1 ready"
    expect tab.is_disabled("Add to waiting list")
    tab.click("Record exchange")
    expect queue().is_empty() and ann.record().pieces.map(it => it.size) == ["L", "M"]
  })
}

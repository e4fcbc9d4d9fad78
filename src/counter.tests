import test_tabs { css }
import server/scenarios { move_clock }
import ./depot { Depot, Employee, give_job, go_to, open_depot, run_out }
import ./log
import ./main { play }
import ./people { invited }
import ./pieces { date }
import ./shelf { stock, stock_in }

test "each shirt comes back on its own anniversary, and no sooner" with scenarios {
  play(() => {
    Depot { sam, ann, .. } = open_depot()
    sam.issue(ann, :shirts, "M")
    go_to("2027-07-10")
    expect sam.issue(ann, :shirts, "M", 3) fails e
      and e.message == "Ann can draw only 2 shirts today."
    sam.issue(ann, :shirts, "L", 2)

    go_to("2028-02-29")
    expect sam.issue(ann, :shirts, "M") fails e
      and e.message == "Ann can't draw more shirts until March 1, 2028."
    go_to("2028-03-01")
    sam.issue(ann, :shirts, "M")
    expect sam.issue(ann, :shirts, "M") fails e
      and e.message == "Ann can't draw more shirts until July 10, 2028."
    expect stock_in(sam.client(), "M").on_shelf == 8 and stock_in(sam.client(), "L").on_shelf == 2
  })
}

test "nobody issues to themselves, but a supervisor can serve the storekeeper" with scenarios {
  play(() => {
    Depot { sue, sam, ann, .. } = open_depot()
    for keeper in [copy sam, copy sue] {
      expect keeper.issue(keeper, :shirts, "M") fails e
        and e.message.starts_with("You can't serve yourself.")
    }

    expect ann.issue(ann, :shirts, "M") fails e and e.kind is :forbidden
    expect ann.issue(sam, :shirts, "M") fails e and e.kind is :forbidden
    sue.issue(sam, :shirts, "M")
  })
}

test "what isn't on the shelf isn't issued, and uses no allowance" with scenarios {
  play(() => {
    Depot { sam, ann, bo, .. } = open_depot()
    sam.issue(bo, :shirts, "L", 3)
    sam.issue(bo, :boots, "9")
    expect sam.issue(ann, :shirts, "L", 2) fails e
      and e.message == "The shelf has only 1 shirt in size L."
    expect sam.issue(ann, :boots, "9") fails e and e.message == "The shelf has no boots in size 9."
    expect sam.issue(ann, :shirts, "9") fails e
      and e.message == "The shelf has no shirts in size 9."
    sam.issue(ann, :shirts, "M", 3)
  })
}

test "nothing is issued to someone who has no job, or has left" with scenarios {
  play(() => {
    Depot { sue, sam, ann, .. } = open_depot()
    (_, di_id) = invited("Di")
    expect sam.client().send(Server.counter.issue(di_id, :shirts, "M", 1)) fails e
      and e.message == "Di has no allowance for shirts."
    sue.mark_as_left(ann)
    expect sam.issue(ann, :shirts, "M") fails e and e.message.starts_with("Ann has left")
  })
}

// ## Exchanges

test "with no allowance left, a torn shirt is exchanged and keeps its date"
    with scenarios, test_tabs {
  play(() => {
    Depot { sam, ann, .. } = open_depot()
    sam.issue(ann, :shirts, "M")
    go_to("2027-06-01")
    sam.issue(ann, :shirts, "M", 2)
    go_to("2028-02-01")

    tab = sam.client().open_tab("/counter/{ann.id}")
    tab.click("Exchange the shirt from Mar 1, 2027")
    tab.click("L 4 in stock")
    tab.click("Record exchange")
    expect tab.texts(css(".what"))[0] == "shirt, size L Drawn Mar 1, 2027, 1 exchange since"
    expect tab.is_visible("0 of 3 to draw today")
      and tab.is_visible("1 more on Mar 1, 2028, in 1 month")
    expect stock_in(sam.client(), "M").on_shelf == 7 and stock_in(sam.client(), "L").on_shelf == 3

    go_to("2028-03-01")
    sam.issue(ann, :shirts, "M")
  })
}

test "from its anniversary, a piece needs an issue and can't be exchanged"
    with scenarios, test_tabs {
  play(() => {
    Depot { sue, sam, ann, .. } = open_depot()
    stock(sam.client(), :boots, "9", 4)  // That makes five.
    sam.issue(ann, :boots, "9")
    go_to("2028-02-29")
    sam.exchange(ann.oldest_piece(), "9")
    expect stock_in(sam.client(), "9").on_shelf == 3

    go_to("2028-03-01")
    (tab, before) = (sam.client().open_tab("/counter/{ann.id}"), ann.record())
    tab.click("Past their anniversary (1)")
    expect tab.is_visible("Came free Mar 1, 2028")
    expect not tab.is_visible("Exchange the pair of boots from Mar 1, 2027")
    seen = ann.oldest_piece()
    refusal = "That piece came free on March 1, 2028, so replacing it needs an issue."
    expect sam.exchange(seen, "9") fails e and e.message == refusal
    expect ann.record() == before and stock_in(sam.client(), "9").on_shelf == 3

    sam.issue(ann, :boots, "9")
    expect sue.exchange(seen, "9") fails e and e.message == refusal
    expect stock_in(sam.client(), "9").on_shelf == 2
    tab.reload()
    tab.click("Exchange the pair of boots from Mar 1, 2028")
    tab.click("Record exchange")
    expect stock_in(sam.client(), "9").on_shelf == 1
    sue.undo(ann.oldest_piece())
    expect stock_in(sam.client(), "9").on_shelf == 2
    expect ann.record().pieces.map(piece => piece.exchanges) == [0, 1]
  })
}

test "an exchange takes another storekeeper, stock, and a worker who hasn't left" with scenarios {
  play(() => {
    Depot { sue, sam, ann, .. } = open_depot()
    sue.issue(sam, :boots, "9")
    seen = sam.oldest_piece()
    expect sam.exchange(seen, "9") fails e and e.message.starts_with("You can't serve yourself.")
    expect ann.exchange(seen, "9") fails e and e.kind is :forbidden
    expect sue.exchange(seen, "9") fails e and e.message == "The shelf has no boots in size 9."
    sue.mark_as_left(sam)
    expect sue.exchange(seen, "9") fails e and e.message.starts_with("Sam has left")
  })
}

test "two people can't both record the same exchange" with scenarios {
  play(() => {
    Depot { sue, sam, ann, .. } = open_depot()
    sam.issue(ann, :shirts, "M")
    seen = ann.oldest_piece()
    sam.exchange(seen, "M")
    expect sue.exchange(seen, "M") fails e and e.code == "changed_elsewhere"
    expect stock_in(sam.client(), "M").on_shelf == 8
  })
}

// ## Undoing a mistake

test "an exchange and then an issue are undone, which puts everything back"
    with scenarios, test_tabs {
  play(() => {
    Depot { sam, ann, .. } = open_depot()
    sam.issue(ann, :shirts, "M")
    sam.exchange(ann.oldest_piece(), "L")

    tab = sam.client().open_tab("/counter/{ann.id}")
    tab.click("Undo the exchange of the shirt from Mar 1, 2027")
    tab.click("Undo it")
    expect tab.texts(css(".what")) == ["shirt, size M Drawn Mar 1, 2027"]
    expect tab.is_visible("2 of 3 to draw today")
    tab.click("Undo the issue of the shirt from Mar 1, 2027")
    tab.click("Undo it")
    expect tab.is_visible("3 of 3 to draw today") and tab.count(css(".what")) == 0
    expect stock_in(sam.client(), "M").on_shelf == 10 and stock_in(sam.client(), "L").on_shelf == 4
  })
}

test "an issue is undone only once, and after a day only by a supervisor"
    with scenarios, test_tabs {
  play(() => {
    Depot { sue, sam, ann, .. } = open_depot()
    sam.issue(ann, :shirts, "M")
    seen = ann.oldest_piece()
    go_to("2027-03-02")
    expect not sam.client().open_tab("/counter/{ann.id}").is_visible("Undo")
    expect sam.undo(seen) fails e and e.message.starts_with("Only a supervisor")
    sue.undo(seen)
    for call in [Server.counter.undo(seen), Server.counter.exchange(seen, "M", "")] {
      expect sue.client().send(call) fails e
        and e.message == "That piece is no longer on their record."
    }
  })
}

test "a storekeeper has a full 24 hours to undo an issue" with scenarios {
  play(() => {
    Depot { sam, ann, .. } = open_depot()
    sam.issue(ann, :shirts, "M", 2)
    move_clock(24h - 1m)
    sam.undo(ann.oldest_piece())
    move_clock(1m)
    expect sam.undo(ann.oldest_piece()) fails e
      and e.message == "Only a supervisor can undo an entry that's over a day old."
    expect ann.record().pieces.size == 1
  })
}

test "an exchange has its own 24 hours, and doesn't reopen the issue's" with scenarios {
  play(() => {
    Depot { sam, ann, .. } = open_depot()
    sam.issue(ann, :shirts, "M")
    go_to("2027-06-01")
    sam.exchange(ann.oldest_piece(), "L")
    move_clock(24h - 1m)
    sam.undo(ann.oldest_piece())
    expect sam.undo(ann.oldest_piece()) fails e
      and e.message == "Only a supervisor can undo an entry that's over a day old."
    expect ann.record().pieces.map(piece => piece.size) == ["M"]
  })
}

test "nobody can undo their own issue to get the allowance back" with scenarios {
  play(() => {
    Depot { sue, sam, ann, .. } = open_depot()
    for worker in [sam, ann] {
      sue.issue(worker, :shirts, "M")
      expect worker.undo(worker.oldest_piece()) fails e and e.kind is :forbidden
    }
  })
}

test "an issue can still be undone once the worker has left" with scenarios {
  play(() => {
    Depot { sue, sam, ann, .. } = open_depot()
    sam.issue(ann, :boots, "9")
    seen = ann.oldest_piece()
    sue.mark_as_left(ann)
    sam.undo(seen)
    expect stock_in(sam.client(), "9").on_shelf == 1
  })
}

test "an undo brings back a size that has been removed" with scenarios {
  play(() => {
    Depot { sam, ann, bo, cy, .. } = open_depot(run_out)
    for worker in [copy ann, bo] { sam.issue(worker, :boots, "10") }
    sam.client().send(Server.shelf.remove_size(:boots, "10"))
    sam.undo(ann.oldest_piece())
    expect stock_in(sam.client(), "10").on_shelf == 1
    sam.issue(cy, :boots, "10")
  })
}

// ## Earlier issues

test "an earlier issue counts from its own date, and never touches the shelf"
    with scenarios, test_tabs {
  play(() => {
    Depot { sue, sam, ann, .. } = open_depot()
    tab = sue.client().open_tab("/counter/{ann.id}")
    tab.click("Add an earlier issue")
    tab.type("Garment", "trousers")
    tab.type("Size", "32")
    tab.type("Drawn on", "2027-03-02")
    tab.click("Add to the record")
    expect tab.is_visible("That day hasn't come yet.")
    tab.type("Drawn on", "2026-03-01")
    tab.click("Add to the record")
    expect tab.is_visible("Twelve months have passed, so it no longer counts.")
    tab.type("Drawn on", "2026-03-02")
    tab.click("Add to the record")
    expect tab.is_visible("1 of 2 to draw today")
      and tab.is_visible("1 more on Mar 2, 2027, tomorrow")
    expect stock_in(sam.client(), "32").on_shelf == 6

    expect sam.undo(ann.oldest_piece()) fails e
      and e.message == "Only a supervisor can undo an earlier issue."
    tab.click("Undo the issue of the pair of trousers from Mar 2, 2026")
    expect tab.has_text(css("dialog"), "the shelf doesn't change")
    tab.click("Undo it")
    expect ann.record().pieces.is_empty()
    expect stock_in(sam.client(), "32").on_shelf == 6
  })
}

test "a storekeeper can undo the exchange of an earlier issue, but not that issue" with scenarios {
  play(() => {
    Depot { sue, sam, ann, .. } = open_depot()
    sue.enter_earlier_issue(ann, :shirts, "M", "2027-03-01")
    sam.exchange(ann.oldest_piece(), "L")
    expect ann.record().pieces[0].is_from_shelf and stock_in(sam.client(), "L").on_shelf == 3

    sam.undo(ann.oldest_piece())
    expect not ann.record().pieces[0].is_from_shelf and stock_in(sam.client(), "L").on_shelf == 4
    expect sam.undo(ann.oldest_piece()) fails e
      and e.message == "Only a supervisor can undo an earlier issue."
  })
}

test "a storekeeper can't enter an earlier issue" with scenarios {
  play(() => {
    Depot { sam, ann, .. } = open_depot()
    expect sam.enter_earlier_issue(ann, :boots, "9", "2026-06-01") fails e and e.kind is :forbidden
  })
}

test "an earlier issue that's dated today has to fit the allowance, and yesterday's doesn't"
    with scenarios {
  play(() => {
    Depot { sue, sam, ann, .. } = open_depot()
    sam.issue(ann, :boots, "9")
    for (day, refusal) in [
      ("2027-03-01", "That would take them over their allowance of 1 pair of boots."),
      ("2026-03-01", "Twelve months have passed, so it no longer counts."),
    ] {
      expect sue.enter_earlier_issue(ann, :boots, "9", day) fails e and e.message == refusal
    }

    sue.enter_earlier_issue(ann, :boots, "9", "2027-02-28")
    boots = ann.record().standings[2]
    expect boots.used == 2 and boots.next_free == date("2028-03-01")
  })
}

test "an earlier issue is recorded for someone who has no job, and counts once they have one"
    with scenarios {
  play(() => {
    Depot { sue, fitter_id, .. } = open_depot()
    di = Employee { login: "di", id: invited("Di").1 }
    sue.enter_earlier_issue(di, :shirts, "M", "2027-01-15", quantity: 2)
    give_job(di.id, fitter_id)
    shirts = di.record().standings[0]
    expect shirts.left == 1 and shirts.freed_then == 2 and shirts.next_free == date("2028-01-15")
  })
}

test "an earlier issue that doesn't fit the allowance still makes the worker wait" with scenarios {
  play(() => {
    Depot { sue, sam, ann, .. } = open_depot()
    for day in ["2026-04-10", "2026-06-10", "2026-12-10"] {
      sue.enter_earlier_issue(ann, :trousers, "32", day)
    }

    for day in ["2027-04-10", "2027-06-09"] {
      go_to(day)
      expect sam.issue(ann, :trousers, "32") fails e
        and e.message == "Ann can't draw more trousers until June 10, 2027."
    }

    go_to("2027-06-10")
    expect sam.issue(ann, :trousers, "32", 2) fails e
      and e.message == "Ann can draw only 1 pair of trousers today."
    sam.issue(ann, :trousers, "32")
  })
}

test "earlier issues are recorded in any order, and the supervisor is told of the one that goes over"
    with scenarios, test_tabs {
  var days = ["2026-04-10", "2026-06-10", "2026-12-10"]
  days.swap(0, each(0..3))
  days.swap(1, each(1..3))

  play(() => {
    Depot { sue, ann, .. } = open_depot()
    tab = sue.client().open_tab("/counter/{ann.id}")
    for day in days {
      expect not tab.screen().contains("over the allowance")
      tab.click("Add an earlier issue")
      tab.type("Garment", "trousers")
      tab.type("Size", "32")
      tab.type("Drawn on", day)
      tab.click("Add to the record")
    }

    expect tab.is_visible("It's recorded. Ann is over the allowance by 1 pair of trousers.")
    expect stock_in(sue.client(), "32").on_shelf == 6
    lines = ann.client().send(Server.log.history(ann.id)).reversed()
    expect lines.map(it => (it.kind, it.dated))
      == days.map(day => (MovementKind.earlier_issue, some(date(day))))

    own = ann.client().open_tab("/")
    expect own.is_visible("3 drawn, which is over the allowance.")
    expect own.texts(css(".left"))[1] == "0 of 2 to draw today"
    expect own.texts(css(".next"))[1] == "1 more on Jun 10, 2027, in 3 months"
  })
}

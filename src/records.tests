import calls { Edit }
import test_tabs { css, open_tab }
import server/scenarios { becomes_true, wait }
import ../share/garments { Allowance }
import ./account { sign_in_by_form }
import ./depot { Depot, fitter, go_to, open_depot, rows_of, run_out }
import ./jobs { Job }
import ./log
import ./main { play }
import ./people { invited }
import ./shelf { stock }

test "a worker sees what they can draw today, and when more comes free" with scenarios, test_tabs {
  play(() => {
    Depot { sam, ann, .. } = open_depot()
    sam.issue(ann, :boots, "9")
    go_to("2027-04-10")
    sam.issue(ann, :shirts, "M", 2)
    go_to("2027-09-01")
    sam.issue(ann, :shirts, "L")
    sam.issue(ann, :trousers, "32")
    go_to("2028-03-01")

    tab = ann.client().open_tab("/")
    expect tab.is_visible("Today you can draw 1 pair of trousers and 1 pair of boots.")
    expect tab.texts(css(".left"))
      == ["0 of 3 to draw today", "1 of 2 to draw today", "1 of 1 to draw today"]
    expect tab.count(css(".slot")) == 6 and tab.count(css(".slot.is-used")) == 4
    expect tab.texts(css(".next")) == [
      "2 more on Apr 10, 2028, in 1 month",
      "1 more on Sep 1, 2028, in 6 months",
      "The whole allowance is free",
    ]
    expect tab.texts(css(".standing .warning")) == ["Size 9 is out of stock"]
    expect tab.texts(css(".counting .what"))[1..] == [
      "shirt, size M Drawn Apr 10, 2027",
      "shirt, size L Drawn Sep 1, 2027",
      "pair of trousers, size 32 Drawn Sep 1, 2027",
    ]
    expect tab.texts(css(".counting .when"))[0] == "Comes free Apr 10, 2028 40 days to go"
    expect tab.attribute(css(".piece.garment-trousers .year div"), "style") == "width: 49%;"
    tab.click("Past their anniversary (1)")
    expect tab.texts(css(".older .when")) == ["Came free Mar 1, 2028"]
  })
}

test "an open screen follows an issue, and a cut in the allowance" with scenarios, test_tabs {
  play(() => {
    Depot { sue, sam, ann, fitter_id, .. } = open_depot()
    tab = ann.client().open_tab("/")
    sam.issue(ann, :shirts, "M", 2)
    expect becomes_true(5s, () => tab.is_visible("1 of 3 to draw today"))

    cut = Job { ..fitter, allowance: Allowance { shirts: 1, trousers: 0, boots: 0 } }
    _ = sue.client().send(Server.jobs.update(fitter_id, Edit.of(fitter, cut)))
    expect becomes_true(5s, () => tab.is_visible("You've drawn all of your allowance for now."))
    expect tab.is_visible("2 drawn, which is over the allowance.")
    expect tab.texts(css(".next"))[..2]
      == ["1 more on Mar 1, 2028, in 1 year", "Not part of the allowance"]
  })
}

test "a newcomer has no allowance, but can say what size they take" with scenarios, test_tabs {
  play(() => {
    _ = (open_depot(), invited("di"))
    tab = open_tab("/")
    sign_in_by_form(tab, "di", "a-password")
    expect tab.is_visible("You have no allowance yet. Ask your supervisor to set one.")
    expect tab.texts(css("nav a")) == ["My workwear"]
    tab.type("Usual size of shirts", "L")
    tab.reload()
    expect tab.value("Usual size of shirts") == "L"
  })
}

test "a worker is warned when their own size has run out, though others haven't" with scenarios {
  play(() => {
    Depot { sam, ann, .. } = open_depot()
    stock(sam.client(), :shirts, "XS", 0)
    ann.client().send(Server.records.set_size(ann.id, :shirts, "XS"))
    expect ann.record().standings.map(it => it.is_out_of_stock) == [true, false, false]
  })
}

test "a storekeeper sets a usual size, which changes the figures but no piece, and isn't logged"
    with scenarios, test_tabs {
  play(() => {
    Depot { sue, sam, ann, .. } = open_depot(run_out)
    sam.issue(ann, :shirts, "M")
    logged = sam.client().send(Server.log.month(none))
    wait(1m)
    sam.client().open_tab("/counter/{ann.id}").type("Usual size of shirts", "L")

    expect sam.client().send(Server.log.month(none)) == logged
    expect ann.record().pieces.map(it => it.size) == ["M"]
    expect ann.client().open_tab("/").is_visible("Size L is out of stock")
    expect rows_of(sue.client().open_tab("/next-month"), "Shirts")
      == ["M | 0 | 0 | 0 | 9 | 9 spare", "L | 2 | 0 | 2 | 0 | 2 short"]
  })
}

test "pieces are listed by their dates, whatever order they were entered in" with scenarios {
  play(() => {
    Depot { sue, ann, .. } = open_depot()
    sue.issue(ann, :shirts, "M")
    sue.enter_earlier_issue(ann, :shirts, "L", "2026-06-01")
    expect ann.record().pieces.map(piece => "{piece.drawn_on}") == ["2026-06-01", "2027-03-01"]
    expect ann.record().pieces.map(piece => "{piece.free_on}") == ["2027-06-01", "2028-03-01"]
  })
}

test "a size that the store doesn't carry can't get on a record" with scenarios {
  play(() => {
    Depot { sue, ann, .. } = open_depot()
    refusal = "The store doesn't carry shirts in size 9."
    choosing = Server.records.set_size(ann.id, :shirts, "9")
    expect sue.client().send(choosing) fails e and e.message == refusal
    expect sue.enter_earlier_issue(ann, :shirts, "9", "2026-06-01") fails e and e.message == refusal
  })
}

// ## The waiting list

test "a record shows that worker's requests, and which are ready" with scenarios, test_tabs {
  play(() => {
    Depot { sue, sam, ann, bo, .. } = open_depot(run_out)
    sue.enter_earlier_issue(ann, :boots, "9", "2026-03-10")
    sam.ask_for_exchange(ann.oldest_piece(), "9")
    sam.ask_for_issue(bo, :shirts, "L")
    go_to("2027-03-08")
    sam.ask_for_issue(ann, :shirts, "L", quantity: 2)
    stock(sam.client(), :shirts, "L", 2)
    for tab in [ann.client().open_tab("/"), sam.client().open_tab("/counter/{ann.id}")] {
      expect tab.texts(css(".requests li")) == [
        "pair of boots, size 9 To exchange the one from Mar 10, 2026, asked Mar 1, 2027 Waiting",
        "shirt, size L To be issued, asked Mar 8, 2027 Ready",
        "shirt, size L To be issued, asked Mar 8, 2027 Waiting",
      ]
    }

    go_to("2027-03-10")
    expect ann.client().open_tab("/").texts(css(".requests li"))[0]
      == "pair of boots, size 9 To be issued, asked Mar 1, 2027 Waiting"
  })
}

test "a size is out of stock for everyone but the worker whom it's held for"
    with scenarios, test_tabs {
  play(() => {
    Depot { sue, sam, ann, bo, .. } = open_depot(run_out)
    for worker in [copy sam, copy bo] { sue.ask_for_issue(worker, :boots, "9") }
    stock(sam.client(), :boots, "9", 1)
    for worker in [copy sam, copy bo, copy ann] {
      worker.client().send(Server.records.set_size(worker.id, :boots, "9"))
    }

    tab = bo.client().open_tab("/")
    expect tab.texts(css(".requests li"))
      == ["pair of boots, size 9 To be issued, asked Mar 1, 2027 Waiting"]
    expect tab.is_visible("Size 9 is out of stock") and not tab.screen().contains("Sam")
    anns = ann.client().open_tab("/")
    expect anns.is_visible("Size 9 is out of stock") and not anns.is_visible("On the waiting list")
    expect not sam.record().standings[2].is_out_of_stock

    stock(sam.client(), :boots, "9", 1)
    expect ann.record().standings[2].is_out_of_stock
      and not bo.record().standings[2].is_out_of_stock
    stock(sam.client(), :boots, "9", 1)
    expect not ann.record().standings[2].is_out_of_stock
  })
}

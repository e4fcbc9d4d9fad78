import test_tabs { css }
import server/scenarios
import ./account { signed_in }
import ./depot { Depot, go_to, hire, open_depot, rows_of, run_out }
import ./main { play }
import ./pieces { date }
import ./records
import ./shelf { stock }

expect end_of_next_month(date("2027-12-01")) == date("2028-01-31")
expect end_of_next_month(date("2028-01-31")) == date("2028-02-29")

test "next month's claims are set against the shelf, size by size" with scenarios, test_tabs {
  play(() => {
    Depot { sue, sam, ann, bo, cy, fitter_id } = open_depot()
    di = hire("Di", fitter_id)

    // Ann's shirts come free before today, on next month's last day, and a day too late.
    for day in ["2027-03-01", "2027-04-30", "2027-05-01"] {
      go_to(day)
      sam.issue(ann, :shirts, "L")
    }

    // Bo has only given a size, Cy has two shirts left, Di has left, and Sam's size isn't known.
    bo.client().send(Server.records.set_size(bo.id, :shirts, "L"))
    sam.issue(cy, :shirts, "M")
    sam.issue(di, :shirts, "M")
    sue.mark_as_left(di)
    go_to("2028-03-15")

    tab = sue.client().open_tab("/next-month")
    expect tab.is_visible("Next month: April 2028")
    expect rows_of(tab, "Shirts") == ["M | 2 | 0 | 2 | 8 | 6 spare", "L | 4 | 1 | 5 | 1 | 4 short"]
    expect tab.texts(css(".stats dd"))
      == ["10", "4 short", "3 of unknown size", "8", "8 of unknown size", "4", "4 of unknown size"]
    for (part, width) in [("covered", 12), ("short", 50), ("spare", 0)] {
      expect tab.attribute(css(".garment-shirts tr:has(.danger) .{part}"), "style")
        == "width: {width}%;"
    }

    expect tab.attribute(css(".garment-shirts tr:has(.muted) .spare"), "style") == "width: 75%;"

    tab.click("Download order list")
    expect tab.downloads()[0].body.utf8() == "\u{feff}Garment,Size,Quantity\r\nShirts,L,4\r\n"
    tab.click(css(".claimable", text: "5"))
    expect tab.texts(css(".claimants li")) == ["Ann 2", "Bo 3"]
  })
}

test "a size that's no longer carried is short while someone takes it" with scenarios {
  play(() => {
    Depot { sue, ann, .. } = open_depot()
    stock(sue.client(), :boots, "5", 0)
    ann.client().send(Server.records.set_size(ann.id, :boots, "5"))
    sue.client().send(Server.shelf.remove_size(:boots, "5"))
    boots = sue.client().send(Server.forecast.next_month()).outlooks[2]
    expect boots.sizes.map(row => "{row.size}: {row.short}") == ["5: 1", "9: 0"]
  })
}

test "a new store has nothing to order" with scenarios, test_tabs {
  play(() => {
    tab = signed_in("admin").open_tab("/next-month")
    expect tab.texts(css(".stats dd"))[..2] == ["0", "Every size is covered"]
    expect not tab.is_visible("Download order list")
  })
}

test "requests count in the size asked for, and an exchange adds one" with scenarios, test_tabs {
  play(() => {
    Depot { sue, sam, ann, bo, .. } = open_depot(run_out)
    sue.enter_earlier_issue(ann, :boots, "9", "2026-12-10")
    sam.ask_for_exchange(ann.oldest_piece(), "9")
    bo.client().send(Server.records.set_size(bo.id, :shirts, "M"))
    sam.ask_for_issue(bo, :shirts, "L", quantity: 2)

    tab = sue.client().open_tab("/next-month")
    expect rows_of(tab, "Shirts") == ["M | 1 | 0 | 1 | 10 | 9 spare", "L | 2 | 0 | 2 | 0 | 2 short"]
    expect rows_of(tab, "Boots") == ["9 | 1 | 0 | 1 | 0 | 1 short", "10 | 0 | 0 | 0 | 2 | 2 spare"]
    tab.click("Download order list")
    expect tab.downloads()[0].body.utf8()
      == "\u{feff}Garment,Size,Quantity\r\nShirts,L,2\r\nBoots,9,1\r\n"
  })
}

test "the order list keeps a spreadsheet from turning a size into a date"
    with scenarios, test_tabs {
  play(() => {
    Depot { sue, sam, ann, bo, cy, .. } = open_depot(run_out)
    stock(sam.client(), :shirts, "16R", 0)
    stock(sam.client(), :boots, "9.5", 0)
    sam.ask_for_issue(ann, :boots, "9.5")
    sam.ask_for_issue(bo, :shirts, "16R", quantity: 2)
    sam.ask_for_issue(cy, :boots, "9")

    tab = sue.client().open_tab("/next-month")
    tab.click("Download order list")
    expect tab.downloads()[0].body.utf8_lossy().lines()[1..]
      == [`"Shirts","'16R","2"`, "Boots,9,1", `"Boots","'9.5","1"`]
  })
}

test "a worker is listed once in each size, whether or not their usual one is known"
    with scenarios {
  play(() => {
    Depot { sue, sam, ann, bo, .. } = open_depot(run_out)
    sue.enter_earlier_issue(ann, :shirts, "L", "2026-04-30")
    sam.ask_for_exchange(ann.oldest_piece(), "L")
    for worker in [ann, bo] { sam.ask_for_issue(worker, :shirts, "L") }

    // Ann could exchange her shirt now, and draw all three on the day that it comes free.
    shirts = sue.client().send(Server.forecast.next_month()).outlooks[0]
    expect shirts.sizes[1].claimants.map(it => "{it.name} {it.free_today} {it.claimable}")
      == ["Ann 3 4", "Bo 1 1"]
    expect shirts.unsized.map(it => "{it.name} {it.claimable}") == ["Bo 2", "Cy 3", "Sam 3"]
  })
}

test "an exchange request counts even if its piece comes free before the month ends"
    with scenarios, test_tabs {
  play(() => {
    Depot { sue, sam, ann, .. } = open_depot(run_out)
    stock(sam.client(), :boots, "9", 1)
    sue.enter_earlier_issue(ann, :boots, "9", "2026-03-10")
    sam.ask_for_exchange(ann.oldest_piece(), "9")
    expect rows_of(sue.client().open_tab("/next-month"), "Boots")[0]
      == "9 | 1 | 1 | 2 | 1 | 1 short"
  })
}

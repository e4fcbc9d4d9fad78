import calls { Seen }
import test_tabs
import server/scenarios
import ./depot { Depot, go_to, open_depot, rows_of }
import ./main { play }
import ./pieces { date }
import ./shelf { stock, stock_in }

test "the log has each month's entries, and a worker's history has only their own"
    with scenarios, test_tabs {
  play(() => {
    Depot { sue, sam, ann, .. } = open_depot()
    go_to("2027-04-01")
    sam.issue(ann, :shirts, "M", 2)
    sue.issue(sam, :boots, "9")
    go_to("2027-04-30")
    sam.exchange(ann.oldest_piece(), "L", note: "Torn cuff")
    sam.undo(ann.oldest_piece())
    go_to("2027-05-01")
    stock(sam.client(), :boots, "9", 5)
    sam.client().send(Server.shelf.count(Seen.of(stock_in(sam.client(), "M")), 5, "Damp"))

    expect sam.client().send(Server.log.month(none)).is_latest
    expect not sam.client().send(Server.log.month(date("2027-04-30").year_month())).is_latest
    tab = sam.client().open_tab("/log")
    expect rows_of(tab, "Log") == [
      "May 1, 2027 | Count | 5 shirts, size M · Damp | Sam | −3",
      "May 1, 2027 | Delivery | 5 pairs of boots, size 9 | Sam | +5",
    ]
    tab.click("April")
    expect rows_of(tab, "Log") == [
      "Apr 30, 2027 | Exchange undone | 1 shirt, size L, dated Apr 1, 2027 | Ann | Sam | +1",
      "Apr 30, 2027 | Exchange | 1 shirt, size L, dated Apr 1, 2027 · Torn cuff | Ann | Sam | −1",
      "Apr 1, 2027 | Issue | 1 pair of boots, size 9 | Sam | Supervisor | −1",
      "Apr 1, 2027 | Issue | 2 shirts, size M | Ann | Sam | −2",
    ]
    tab.click("My workwear")
    expect rows_of(tab, "History") == ["Apr 1, 2027 | Issue | 1 pair of boots, size 9 | Supervisor"]
  })
}

test "the log says which kind of entry was undone, and what went back on the shelf" with scenarios {
  play(() => {
    Depot { sue, ann, .. } = open_depot()
    sue.issue(ann, :shirts, "M")
    sue.exchange(ann.oldest_piece(), "L")
    sue.undo(ann.oldest_piece())
    sue.undo(ann.oldest_piece())
    sue.enter_earlier_issue(ann, :shirts, "L", "2026-06-01", quantity: 2)
    sue.undo(ann.oldest_piece())

    lines = ann.client().send(Server.log.history(ann.id)).reversed()
    expect lines.map(line => "{line.what} | {line.pieces} | {line.change}") == [
      "Issue | 1 shirt, size M | -1",
      "Exchange | 1 shirt, size L | -1",
      "Exchange undone | 1 shirt, size L | 1",
      "Issue undone | 1 shirt, size M | 1",
      "Earlier issue | 2 shirts, size L | 0",
      "Issue undone | 1 shirt, size L | 0",
    ]
  })
}

import calls { Seen }
import test_tabs
import server/scenarios
import ./counter
import ./depot { Depot, go_to, open_depot, rows_of }
import ./main { play }
import ./shelf { stock, stock_in }

test "the log has each month's entries, and a worker's history has only their own"
    with scenarios, test_tabs {
  play(() => {
    Depot { sue, sam, ann, .. } = open_depot()
    go_to("2027-04-01")
    sam.issue(ann, :shirts, "M", 2)
    sue.issue(sam, :boots, "9")
    go_to("2027-04-30")
    sam.client().send(Server.counter.exchange(ann.oldest_piece(), "L", "Torn cuff"))
    sam.client().send(Server.counter.undo(ann.oldest_piece()))
    go_to("2027-05-01")
    stock(sam.client(), :boots, "9", 5)
    sam.client().send(Server.shelf.count(Seen.of(stock_in(sam.client(), "M")), 5, ""))

    tab = sam.client().open_tab("/log")
    expect rows_of(tab, "Log") == [
      "May 1, 2027 | Count | 5 shirts, size M | Sam | −3",
      "May 1, 2027 | Delivery | 5 pairs of boots, size 9 | Sam | +5",
    ]
    tab.click("April")
    expect rows_of(tab, "Log") == [
      "Apr 30, 2027 | Exchange undone | 1 shirt, size L, dated Apr 1, 2027 | Ann | Sam | +1",
      "Apr 30, 2027 | Exchange | 1 shirt, size L, dated Apr 1, 2027 · Torn cuff | Ann | Sam | −1",
      "Apr 1, 2027 | Issue | 1 pair of boots, size 9 | Sam | Supervisor | −1",
      "Apr 1, 2027 | Issue | 2 shirts, size M | Ann | Sam | −2",
    ]
    tab.click("My workwear")
    expect rows_of(tab, "History") == ["Apr 1, 2027 | Issue | 1 pair of boots, size 9 | Supervisor"]
  })
}

import test_tabs { css }
import server/scenarios
import server/scenarios { TestClient }
import ./account { signed_in }
import ./depot { Depot, open_depot, run_out }
import ./main { play }

// Adds a size, with this many on the shelf.
pub fn stock(keeper: TestClient, garment: Garment, size: SizeName, quantity: Quantity) {
  keeper.send(Server.shelf.add_sizes(garment, [size]))
  if quantity > 0 {
    keeper.send(Server.shelf.receive(garment, [DeliveryLine { size, quantity }], ""))
  }
}

fn all_stock(keeper: TestClient) -> List<Stock> {
  keeper.send(Server.shelf.list()).map(it => it.stock)
}

pub fn stock_in(keeper: TestClient, size: Str) -> Stock {
  all_stock(keeper).first_where(it => it.size == size) else panic("not carried")
}

test "adding a size again, however it's spelled, keeps what's on the shelf" with scenarios {
  play(() => {
    sue = signed_in("admin")
    stock(sue, :shirts, "XL", 4)
    sue.send(Server.shelf.add_sizes(:shirts, [" xl", "s"]))
    expect all_stock(sue).map(it => "{it.size}: {it.on_shelf}") == ["S: 0", "XL: 4"]
  })
}

test "a size with accents, or in another alphabet, is one size too" with scenarios {
  (saved, typed) = each(("PEQUEÑO", "pequeño"), ("PEQUEÑO", "PEQUEN\u{303}O"), ("48Б", "48б"))
  play(() => {
    sue = signed_in("admin")
    stock(sue, :shirts, saved, 4)
    sue.send(Server.shelf.add_sizes(:shirts, [typed]))
    expect all_stock(sue).map(it => it.size) == [saved]
  })
}

test "a size that's too long in capitals is refused, and not just left out" with scenarios {
  play(() => {
    sue = signed_in("admin")
    expect sue.send(Server.shelf.add_sizes(:shirts, ["M", "Übergröße 60"])) fails e
      and e.message == "Size Übergröße 60 is too long in capitals."
    expect all_stock(sue).is_empty()
  })
}

test "a delivery is saved whole or not at all" with scenarios {
  play(() => {
    sue = signed_in("admin")
    stock(sue, :shirts, "M", 4)
    lines = [DeliveryLine { size: "M", quantity: 5 }, DeliveryLine { size: "L", quantity: 5 }]
    expect sue.send(Server.shelf.receive(:shirts, lines, "")) fails e
      and e.message == "The store doesn't carry shirts in size L."
    expect stock_in(sue, "M").on_shelf == 4
  })
}

test "a count is refused if the shelf has changed since it was seen" with scenarios {
  play(() => {
    sue = signed_in("admin")
    stock(sue, :shirts, "M", 4)
    seen = stock_in(sue, "M")
    stock(sue, :shirts, "M", 10)
    expect sue.send(Server.shelf.count(Seen.of(seen), 3, "")) fails e
      and e.code == "changed_elsewhere"
    sue.send(Server.shelf.count(Seen.of(stock_in(sue, "M")), 13, ""))
    expect stock_in(sue, "M").on_shelf == 13
  })
}

test "a size can only be removed once there are none of it" with scenarios {
  play(() => {
    sue = signed_in("admin")
    stock(sue, :shirts, "M", 1)
    expect sue.send(Server.shelf.remove_size(:shirts, "M")) fails e and e.kind is :invalid
    sue.send(Server.shelf.count(Seen.of(stock_in(sue, "M")), 0, ""))
    sue.send(Server.shelf.remove_size(:shirts, "M"))
    expect all_stock(sue).is_empty()
  })
}

// ## How much one request can add

fn numbered(count: Int) -> List<SizeName> {
  List.filled_by(count, i => SizeName.of("{i}") else never)
}

test "one request can't put thousands of sizes on every worker's record" with scenarios {
  play(() => {
    sue = signed_in("admin")
    expect sue.send(Server.shelf.add_sizes(:shirts, numbered(2000))) fails e
      and e.message == "The store can carry up to 500 sizes of shirts."
  })
}

test "one delivery can't flood the log" with scenarios {
  play(() => {
    sue = signed_in("admin")
    stock(sue, :shirts, "M", 0)
    lines = List.filled(2000, DeliveryLine { size: "M", quantity: 1 })
    expect sue.send(Server.shelf.receive(:shirts, lines, "")) fails e
      and e.message == "Give each size only once."
  })
}

test "each garment can have 500 sizes and no more, and all can come at once" with scenarios {
  set_time_limit(2m)
  play(() => {
    sue = signed_in("admin")
    for garment in Garment.all { sue.send(Server.shelf.add_sizes(garment, numbered(500))) }
    sue.send(Server.shelf.add_sizes(:trousers, ["32"]))
    expect sue.send(Server.shelf.add_sizes(:trousers, ["32R"])) fails e and e.kind is :invalid

    lines = numbered(500).map(size => DeliveryLine { size, quantity: 2 })
    sue.send(Server.shelf.receive(:trousers, lines, ""))
    expect all_stock(sue).sum(it => it.on_shelf) == 1000
  })
}

// ## Through the page

test "an empty shelf is given sizes, a delivery and a count" with scenarios, test_tabs {
  play(() => {
    sue = signed_in("admin")
    stock(sue, :boots, "9", 2)
    tab = sue.open_tab("/shelf")
    tab.click("Add sizes of shirts")
    tab.type("Sizes", "xs,")
    tab.click("Add these sizes")
    tab.click("Delivery of shirts")
    tab.click("Add to the shelf")
    expect tab.is_visible("Enter how many came, for at least one size.")
    tab.type("Size M", "12")
    tab.type("Size XL", "5")
    tab.click("Add to the shelf")

    tab.click(css(".bin", text: "Size M 12"))
    tab.type("How many are there?", "11")
    tab.click("Save count")
    tab.click(css(".bin", text: "Size XXL 0"))
    tab.click("Stop carrying this size")
    expect tab.texts(css(".garment-shirts .bin"))
      == ["Size XS 0", "Size S 0", "Size M 11", "Size L 0", "Size XL 5"]
    expect tab.texts(css(".total")) == ["16 in all", "0 in all", "2 in all"]
  })
}

test "a click beside a delivery's form doesn't lose what's typed" with scenarios, test_tabs {
  play(() => {
    sue = signed_in("admin")
    stock(sue, :shirts, "M", 0)
    tab = sue.open_tab("/shelf")
    tab.click("Delivery of shirts")
    tab.type("Size M", "12")
    tab.point_at(css("dialog"), -20.0, -20.0)
    tab.pointer_down()
    tab.pointer_up()
    expect tab.is_visible("Add to the shelf") and tab.value("Size M") == "12"

    tab.press("escape")
    expect not tab.is_visible("Add to the shelf")
  })
}

test "the shelf shows how many of each size are held" with scenarios, test_tabs {
  play(() => {
    Depot { sam, ann, bo, cy, .. } = open_depot(run_out)
    for worker in [copy bo, cy] { sam.ask_for_issue(worker, :boots, "9") }
    stock(sam.client(), :boots, "9", 1)
    sam.ask_for_issue(ann, :boots, "10")
    sam.ask_for_issue(bo, :shirts, "L")
    tab = sam.client().open_tab("/shelf")
    expect tab.texts(css(".bin"))
      == ["Size M 10", "Size L 0", "Size 9 1 1 held", "Size 10 2 1 held"]
    tab.click(css(".bin", text: "Size L 0"))
    expect not tab.is_visible("Stop carrying this size")
    expect tab.is_visible("This size can't be removed while it has 1 request.")
  })
}

test "a request that's made during a count doesn't stop it" with scenarios {
  play(() => {
    Depot { sam, ann, .. } = open_depot(run_out)
    seen = Seen.of(stock_in(sam.client(), "10"))
    sam.ask_for_issue(ann, :boots, "10")
    sam.client().send(Server.shelf.count(seen, 1, ""))
  })
}

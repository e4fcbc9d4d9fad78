import test_tabs { css }
import server/scenarios { becomes_true }
import ./account { signed_in }
import ./depot { Depot, fitter, go_to, hire, open_depot, rows_of }
import ./jobs
import ./main { play }
import ./people { invited }
import ./shelf { stock, stock_in }

test "the counter lists what each worker can draw, and leaves out those who have left"
    with scenarios, test_tabs {
  play(() => {
    Depot { sue, sam, ann, bo, .. } = open_depot()
    sue.mark_as_left(bo)
    sam.issue(ann, :boots, "9")
    go_to("2027-05-04")
    sam.issue(ann, :shirts, "M", 2)
    expect rows_of(sam.client().open_tab("/"), "Workers") == [
      "A Ann | Fitter | 1 of 3 | 2 of 2 | 0 of 1 | Mar 1, 2028",
      "C Cy | Fitter | 3 of 3 | 2 of 2 | 1 of 1 | –",
      "S Sam | Fitter | 3 of 3 | 2 of 2 | 1 of 1 | –",
      "S Supervisor | No allowance yet | 0 of 0 | 0 of 0 | 0 of 0 | –",
    ]
  })
}

test "a storekeeper finds a worker, asks for too many, and then issues two"
    with scenarios, test_tabs {
  play(() => {
    sam = open_depot().sam.client()
    tab = sam.open_tab("/counter")
    tab.type("Find a worker", "an")
    tab.press_in("Find a worker", "enter")
    expect tab.is_visible("ann@example.com") and not tab.is_visible("Set allowance")
    tab.click("Issue shirts")
    tab.click("L 4 in stock")
    tab.type("How many", "4")
    tab.click("Record issue")
    expect tab.is_visible("Ann can draw only 3 shirts today.")
    tab.type("How many", "2")
    tab.click("Record issue")
    expect tab.is_visible("Issued 2 shirts in size L.") and tab.is_visible("1 of 3 to draw today")

    // Her size is now known, so it's already chosen.
    tab.click("Issue shirts")
    expect tab.has_text(css("dialog"), "comes free on Mar 1, 2028")
    tab.click("Record issue")
    expect tab.is_disabled("Issue shirts") and stock_in(sam, "L").on_shelf == 1
  })
}

test "a storekeeper's own record says why it has no buttons" with scenarios, test_tabs {
  play(() => {
    sam = open_depot().sam
    tab = sam.client().open_tab("/counter/{sam.id}")
    expect tab.is_visible("You can't serve yourself. Ask another storekeeper or a supervisor.")
    expect not tab.is_visible("Issue shirts")
  })
}

test "a supervisor gives a worker a job, and then their own allowance" with scenarios, test_tabs {
  play(() => {
    Depot { sue, fitter_id, .. } = open_depot()
    tab = sue.client().open_tab("/counter/{invited("Di").1}")
    tab.click("Set allowance")
    tab.type("Job", fitter_id)
    tab.click("Save")
    expect tab.texts(css(".left strong")) == ["3", "2", "1"]

    tab.click("Set allowance")
    tab.click("Give them their own allowance instead")
    tab.type("Shirts a year", "6")
    tab.type("Trousers a year", "0")
    tab.type("Boots a year", "2")
    tab.click("Save")
    expect tab.texts(css(".left strong")) == ["6", "0", "2"]
      and tab.is_visible("Fitter (own allowance)")
  })
}

test "a new store's supervisor is shown what's left to set up" with scenarios, test_tabs {
  play(() => {
    sue = signed_in("admin")
    tab = sue.open_tab("/")
    expect tab.count(css(".to-do")) == 3
    job_id = sue.send(Server.jobs.add(fitter))
    stock(sue, :shirts, "M", 1)
    expect becomes_true(5s, () => tab.count(css(".to-do")) == 1)
    _ = hire("Ann", job_id)
    expect becomes_true(5s, () => not tab.is_visible("Set up your store"))
  })
}

test "a record offers an earlier issue only to a supervisor, and nothing once its worker has left"
    with scenarios {
  play(() => {
    Depot { sue, sam, ann, .. } = open_depot()
    (office, opening) = (sue.client(), Server.workers.one(ann.id))
    expect office.send(opening).may_backdate and not sam.client().send(opening).may_backdate
    sue.mark_as_left(ann)
    expect office.send(opening).refusal == "They have left, and can't be given anything."
    expect not office.send(opening).may_backdate
  })
}

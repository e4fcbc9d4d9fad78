// Races between people, and what happens when the network or the machine fails.
import tasks
import test_tabs { css }
import server/scenarios { becomes_true, kill, start, wait }
import ./counter
import ./depot { Depot, open_depot }
import ./main { play }
import ./records
import ./shelf { stock_in }

test "six issues race for an allowance of three, and exactly three are made" with scenarios {
  play(() => {
    Depot { sue, sam, ann, .. } = open_depot()
    keepers = [sue.client(), sam.client()]
    issuing = Server.counter.issue(ann.id, :shirts, "M", 1)
    replies = simulate(only: [], () => tasks.map_index(6, i => keepers[i % 2].post_call(issuing)))
    expect replies.count(reply => reply.status() == 200) == 3
    expect ann.record().pieces.size == 3 and stock_in(keepers[0], "M").on_shelf == 7
  })
}

test "two counters race for the last pair of boots, and one gets it" with scenarios {
  play(() => {
    Depot { sue, sam, ann, bo, .. } = open_depot()
    (keepers, ids) = ([sue.client(), sam.client()], [ann.id, bo.id])
    replies = simulate(only: [], () => {
      tasks.map_index(2, i => keepers[i].post_call(Server.counter.issue(ids[i], :boots, "9", 1)))
    })

    expect replies.count(reply => reply.status() == 200) == 1
    expect replies.count(reply => reply.contains("The shelf has no boots in size 9.")) == 1
  })
}

test "an issue is saved once, even if the server crashes or its disk fails" with scenarios {
  set_time_limit(2m)
  play(() => {
    Depot { sam, ann, .. } = open_depot()
    same_call = sam.client().with_header("idempotency-key", "one-shirt")
    issuing = Server.counter.issue(ann.id, :shirts, "M", 1)
    _ = simulate(() => same_call.post_call(issuing))
    same_call.send(issuing)
    expect ann.record().pieces.size == 1 and stock_in(sam.client(), "M").on_shelf == 9
  })
}

test "a restart gives nobody a fresh allowance" with scenarios {
  play(() => {
    Depot { sam, ann, .. } = open_depot()
    sam.issue(ann, :shirts, "M", 3)
    before = ann.record()
    kill()
    start([])
    expect ann.record() == before
    expect sam.issue(ann, :shirts, "M") fails e and e.kind is :invalid
  })
}

test "one press issues one shirt, whatever the network does" with scenarios, test_tabs {
  play(() => {
    Depot { sam, ann, .. } = open_depot()
    tab = sam.client().open_tab("/counter/{ann.id}")
    tab.click("Issue shirts")
    tab.click("M 10 in stock")
    tab.set_network(each(:lost_request(1), :lost_reply(1), :repeat(5s)))
    tab.click("Record issue")
    wait(45s)
    expect ann.record().pieces.size == 1 and not tab.is_visible("Record issue")
  })
}

test "a storekeeper whose form is out of date is told that the allowance has gone"
    with scenarios, test_tabs {
  play(() => {
    Depot { sue, sam, ann, .. } = open_depot()
    tab = sam.client().open_tab("/counter/{ann.id}")
    tab.click("Issue shirts")
    tab.click("M 10 in stock")
    tab.set_network(:late_request(2s))
    tab.click("Record issue")
    sue.issue(ann, :shirts, "L", 3)
    expect becomes_true(
      10s,
      () => tab.is_visible("Ann can't draw more shirts until March 1, 2028."),
    )
  })
}

test "a storekeeper is stopped once if another has just exchanged the same piece"
    with scenarios, test_tabs {
  is_open_first = each(true, false)
  play(() => {
    Depot { sue, sam, ann, .. } = open_depot()
    sam.issue(ann, :shirts, "M")
    tab = sam.client().open_tab("/counter/{ann.id}")
    if is_open_first { tab.click("Exchange the shirt from Mar 1, 2027") }
    sue.exchange(ann.oldest_piece(), "M")
    wait(5s)
    if not is_open_first { tab.click("Exchange the shirt from Mar 1, 2027") }
    for exchanges in [1, 2] {
      tab.click("Record exchange")
      expect ann.record().pieces[0].exchanges == exchanges
    }
  })
}

test "an open form keeps its size if the worker changes theirs meanwhile"
    with scenarios, test_tabs {
  play(() => {
    Depot { sam, ann, .. } = open_depot()
    ann.client().send(Server.records.set_size(ann.id, :shirts, "M"))
    tab = sam.client().open_tab("/counter/{ann.id}")
    tab.click("Issue shirts")
    ann.client().send(Server.records.set_size(ann.id, :shirts, "L"))
    wait(5s)
    tab.click("Record issue")
    expect ann.record().pieces[0].size == "M"
  })
}

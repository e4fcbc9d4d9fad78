import test_tabs
import server/scenarios { move_clock }
import ./depot { Depot, go_to, open_depot }
import ./main { play }
import ./pieces { date }

test "a piece comes free at the store's midnight" with scenarios, test_tabs {
  play(() => {
    Depot { sue, sam, ann, .. } = open_depot()
    tab = sue.client().open_tab("/allowances")
    tab.type("Time zone", "tokyo")
    tab.click("Asia/Tokyo")
    tab.click("Set time zone")
    tab.close()
    expect sue.client().send(Server.time_zone.change("Mars/Olympus")) fails e and e.kind is :invalid

    sam.issue(ann, :shirts, "M", 3)
    go_to("2028-02-29")
    move_clock(5h)  // It's now 23:00 in Tokyo.
    expect sam.issue(ann, :shirts, "M") fails e and e.message.contains("until March 1, 2028")
    move_clock(1h)
    sam.issue(ann, :shirts, "M")
    expect ann.record().pieces[3].drawn_on == date("2028-03-01")
  })
}

import test_tabs
import server/scenarios { move_clock, wait }
import ./depot { Depot, go_to, open_depot }
import ./forecast
import ./log
import ./main { play }
import ./pieces { date }
import ./shelf { stock }
import ./workers
import ./records

test "a piece comes free at the store's midnight" with scenarios, test_tabs {
  play(() => {
    Depot { sue, sam, ann, .. } = open_depot()
    tab = sue.client().open_tab("/allowances")
    tab.type("Time zone", "tokyo")
    tab.click("Asia/Tokyo")
    tab.click("Set time zone")
    tab.close()
    expect sue.client().send(Server.time_zone.change("Mars/Olympus")) fails e and e.kind is :invalid

    sam.issue(ann, :shirts, "M", 3)
    go_to("2028-02-29")
    move_clock(5h)  // It's now 23:00 in Tokyo.
    expect sam.issue(ann, :shirts, "M") fails e and e.message.contains("until March 1, 2028")
    move_clock(1h)
    sam.issue(ann, :shirts, "M")
    expect ann.record().pieces[3].drawn_on == date("2028-03-01")
  })
}

test "an exchange form that's left open past the store's midnight is refused"
    with scenarios, test_tabs {
  play(() => {
    Depot { sue, sam, ann, .. } = open_depot()
    sue.client().send(Server.time_zone.change("America/Los_Angeles"))
    stock(sam.client(), :boots, "9", 4)
    go_to("2027-03-10")
    sam.issue(ann, :boots, "9")
    go_to("2028-03-09")
    move_clock(22h + 30m)  // It's now 23:30 on March 9 at the store, and March 10 in UTC.

    tab = sam.client().open_tab("/counter/{ann.id}")
    tab.click("Exchange the pair of boots from Mar 10, 2027")
    tab.click("Record exchange")
    tab.click("Exchange the pair of boots from Mar 10, 2027")
    move_clock(40m)
    wait(5s)
    expect tab.is_visible("Past their anniversary (1)")
    tab.click("Record exchange")
    expect tab.is_visible("That piece came free on March 10, 2028, so replacing it needs an issue.")
    expect ann.record().pieces[0].exchanges == 1
  })
}

// Ann's shirts come free on March 1, 2028. At these times, the date in UTC is on the other side of
// that midnight.
test "every figure takes today's date from the store's time zone" with scenarios {
  (zone, later, today, free, last_day) = each(
    ("Asia/Tokyo", 7h, "2028-03-01", 3, "2028-04-30"),
    ("America/Chicago", 17h, "2028-02-29", 1, "2028-03-31"),
  )

  play(() => {
    Depot { sue, sam, ann, .. } = open_depot()
    sue.client().send(Server.time_zone.change(zone))
    sam.issue(ann, :shirts, "M", 2)
    go_to("2028-02-29")
    move_clock(later)
    office = sue.client()

    next_month = office.send(Server.forecast.next_month())
    medium = next_month.outlooks[0].sizes[0]
    expect next_month.last_day == date(last_day)
    expect medium.free_today == free and medium.claimable == 3
    row = office.send(Server.workers.list()).first_where(it => it.id == ann.id)
    expect row?.left.shirts == free
    expect office.send(Server.workers.one(ann.id)).record == ann.record()
    expect ann.record().today == date(today) and ann.record().standings[0].left == free

    sue.enter_earlier_issue(ann, :boots, "9", today)
    tomorrow = date(today).plus_days(1) else never
    expect sue.enter_earlier_issue(ann, :trousers, "32", "{tomorrow}") fails e
      and e.message == "That day hasn't come yet."
    expect office.send(Server.log.month(none)).lines.map(line => line.day) == [date(today)]
  })
}

test "a size that's chosen after an earlier issue holds, even before that day begins in UTC"
    with scenarios {
  play(() => {
    Depot { sue, ann, .. } = open_depot()
    sue.client().send(Server.time_zone.change("Asia/Tokyo"))
    move_clock(14h)  // It's now 08:00 on March 2 in Tokyo.
    sue.enter_earlier_issue(ann, :shirts, "M", "2027-03-02")
    ann.client().send(Server.records.set_size(ann.id, :shirts, "L"))
    expect ann.record().standings[0].size == "L"
  })
}

test "an earlier issue's size replaces one from the afternoon before" with scenarios {
  play(() => {
    Depot { sue, sam, ann, .. } = open_depot()
    sue.client().send(Server.time_zone.change("America/Los_Angeles"))
    move_clock(15h + 30m)  // It's now 16:30 on March 1 at the store, and March 2 in UTC.
    sam.issue(ann, :shirts, "M")
    move_clock(72h)
    sue.enter_earlier_issue(ann, :shirts, "L", "2027-03-02")
    expect ann.record().standings[0].size == "L"
  })
}

type Sizing = issue | exchange | choice

// An earlier issue has no time of day, so it comes before whatever else was recorded on its day.
test "the usual size is the one from the later day at the store" with scenarios {
  set_time_limit(2m)
  (zone, ahead) = each(("Pacific/Pago_Pago", -11h), ("Europe/Berlin", 1h), ("Asia/Tokyo", 9h))
  time_of_day = each(10m, 24h - 10m)
  sizing = each(Sizing.issue, :exchange, :choice)
  days_later = each(-1, 0, 1)

  play(() => {
    Depot { sue, ann, .. } = open_depot()
    sue.client().send(Server.time_zone.change(zone))
    sue.issue(ann, :shirts, "L")
    move_clock(72h - 9h - ahead + time_of_day)  // A scene starts at 09:00 in UTC.
    match sizing {
      :issue => sue.issue(ann, :shirts, "M")
      :exchange => sue.exchange(ann.oldest_piece(), "M")
      :choice => sue.client().send(Server.records.set_size(ann.id, :shirts, "M"))
    }

    drawn_on = ann.record().today.plus_days(days_later) else never
    move_clock(72h)
    sue.enter_earlier_issue(ann, :shirts, "L", "{drawn_on}")
    expect ann.record().standings[0].size == if days_later > 0 { "L" } else { "M" }
  })
}

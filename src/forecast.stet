// How much could be claimed by the end of next month, size by size, against what's on the shelf.
part forecast_spec

import fields
import time { Date }
import server/backend { Now, User }
import ../share/garments { Garment, SizeName }
import ./access
import ./account
import ./cards { Card }
import ./people
import ./pieces { Piece }
import ./requests { Request }
import ./shelf
import ./sizes
import ./state { database, State }

// What one worker could claim in one size, which includes what's free today.
pub data Claimant { key id: Text, name: Text, size: SizeName?, free_today: Int, claimable: Int }

pub data SizeOutlook {
  key size: Text,
  free_today: Int,
  coming_free: Int,
  claimable: Int,
  on_shelf: Int,
  short: Int,
  claimants: List<Claimant>,
}

pub SizeOutlook is fields.Fields

// `unsized` has those who could claim some, but whose size isn't known.
pub data Outlook { key garment: Garment, sizes: List<SizeOutlook>, unsized: List<Claimant> }

pub data Forecast { last_day: Date, outlooks: List<Outlook> }

// `asked` has their requests as they are today.
data Worker { id: Text, card: Card, asked: List<Request> }

export query next_month(user: User, now: Now) -> Forecast {
  (viewer, db) = (access.viewer(user), database.state())
  viewer.check_supervises()
  today = db.today(now)
  everyone = people.still_here(db, database.members()).map(id => Worker {
    id,
    card: access.card(db, viewer, id),
    asked: access.requests_of(db, viewer, id, today),
  })

  forecast_for(db, everyone, now)
}

fn forecast_for(db: State, everyone: [Worker], now: Moment) -> Forecast {
  claim result.last_day == end_of_next_month(db.today(now))
  claim result.outlooks.size == Garment.all.size and every i, it in result.outlooks {
    it.garment == Garment.all[i] and it.is_true_of(db, everyone, db.today(now), result.last_day)
  }

  today = db.today(now)
  last_day = end_of_next_month(today)
  outlooks = Garment.all.map(garment => outlook_for(db, everyone, garment, today, last_day))
  Forecast { last_day, outlooks }
}

fn outlook_for(
  db: State,
  everyone: [Worker],
  garment: Garment,
  today: Date,
  last_day: Date,
) -> Outlook {
  proved require today <= last_day
  claim result.garment == garment and result.is_true_of(db, everyone, today, last_day)

  outlook(db, garment, claimants_of(db, everyone, garment, today, last_day))
}

fn claimants_of(
  db: State,
  everyone: [Worker],
  garment: Garment,
  today: Date,
  last_day: Date,
) -> List<Claimant> {
  proved require today <= last_day
  claim every size: Text? {
    claimable_in(result, size) == demand(db, everyone, garment, size, last_day)
  }

  claim every size: Text? {
    free_in(result, size) == demand(db, everyone, garment, size, today)
  }

  all = everyone.flat_map(worker => claims_of(db, worker, garment, today, last_day))
  prove every size: Text? {
    claimable_in(all, size) == demand(db, everyone, garment, size, last_day)
  }

  prove every size: Text? {
    free_in(all, size) == demand(db, everyone, garment, size, today)
  }

  prove every it in all { 0 <= it.free_today <= it.claimable }
  able = all.filter(it => it.claimable > 0)
  prove every size: Text? { claimable_in(able, size) == claimable_in(all, size) }
  prove every size: Text? { free_in(able, size) == free_in(all, size) }
  able.sorted_by(it => it.name)
}

fn end_of_next_month(today: Date) -> Date {
  claim result.year * 12 + result.month == today.year * 12 + today.month + 1
  claim result.day == time.days_in_month(result.year, result.month)

  next = today.year_month().plus_months(1) else panic("the calendar has ended")
  next.last_day()
}

// Each request is for one piece in its own size, and the rest of the allowance is in their usual
// one.
fn claims_of(
  db: State,
  worker: Worker,
  garment: Garment,
  today: Date,
  last_day: Date,
) -> List<Claimant> {
  proved require today <= last_day
  claim every size: Text? {
    claimable_in(result, size) == worker.demand(db, garment, size, last_day)
  }

  claim every size: Text? {
    free_in(result, size) == worker.demand(db, garment, size, today)
  }

  claim every it in result { 0 <= it.free_today <= it.claimable }

  Worker { id, card, asked } = worker
  (name, limit) = (account.name_of(db, id), db.allowance_on(card.terms).limit(garment))
  requested = asked
    .filter(it => it.garment == garment)
    .map(it => Claimant { id, name, size: it.size, free_today: 1, claimable: 1 })

  // They can only be waiting for more than is left if the server's clock has been set back.
  issues = asked.count(it => it.garment == garment and it.exchange is none)
  rest = Claimant {
    id,
    name,
    size: card.size_of(garment),
    free_today: max(0, pieces.left(card.pieces, garment, limit, today) - issues),
    claimable: max(0, pieces.left(card.pieces, garment, limit, last_day) - issues),
  }

  requested + [rest]
}

fn outlook(db: State, garment: Garment, claimants: [Claimant]) -> Outlook {
  claim result.garment == garment and result.has_each_size_once()
  claim result.unsized.sum(it => it.claimable) == claimable_in(claimants, none)
  claim every row in result.sizes { row.claimable == claimable_in(claimants, row.size) }
  claim every row in result.sizes { row.free_today == free_in(claimants, row.size) }
  claim every row in result.sizes {
    row.is_set_against(db.shelf.row((garment.name, row.size)) else 0)
  }

  claim every it in claimants {
    it.size is none or any row in result.sizes { it.size == row.size }
  }

  claim every size: Text {
    claimable_in(claimants, size) == 0 or any row in result.sizes { row.size == size }
  }

  counts = counts_on_shelf(db, garment, claimants.filter_map(it => it.size))
  rows = counts.map((size, on_shelf) => size_outlook(size, on_shelf, claimants))
  prove every size, _ in counts {
    any row in rows { row.size == size }
  }

  prove every it in claimants {
    if it.size is some(size) { counts.has(size) }
  }

  Outlook {
    garment,
    sizes: rows.sorted_by(row => sizes.order(row.size)),
    unsized: claimants.filter(it => it.size is none),
  }
}

// A size that the store has stopped carrying still gets a row while someone could claim it.
fn counts_on_shelf(db: State, garment: Garment, wanted: [SizeName]) -> Map<SizeName, Int> {
  claim every size, count in result { count == (db.shelf.row((garment.name, size)) else 0) }
  claim every size in wanted { result.has(size) }

  var counts = Map.of(shelf.stock_of(db.shelf, garment), it => (it.size, it.on_shelf))
  for done, size in wanted {
    invariant every name, count in counts { count == (db.shelf.row((garment.name, name)) else 0) }
    invariant every name: SizeName {
      counts.has(name) or db.shelf.row((garment.name, name)) is none
    }

    invariant every name in wanted[..done] { counts.has(name) }

    if not counts.has(size) { counts[size] = 0 }
  }

  counts
}

fn size_outlook(size: Text, on_shelf: Int, all: [Claimant]) -> SizeOutlook {
  claim result.size == size and result.is_set_against(on_shelf)
  claim result.claimable == claimable_in(all, size) and result.free_today == free_in(all, size)

  claimants = all.filter(it => it.size == size)
  (free_today, claimable) = (claimants.sum(it => it.free_today), claimants.sum(it => it.claimable))
  SizeOutlook {
    size,
    free_today,
    coming_free: claimable - free_today,
    claimable,
    on_shelf,
    short: max(0, claimable - on_shelf),
    claimants: one_for_each_worker(claimants),
  }
}

fn one_for_each_worker(claimants: [Claimant]) -> List<Claimant> {
  var by_id = Map<Text, Claimant>()
  for it in claimants {
    edit total = by_id.get_or_insert(it.id, Claimant { ..it, free_today: 0, claimable: 0 })
    total.free_today += it.free_today
    total.claimable += it.claimable
  }

  by_id.values()
}

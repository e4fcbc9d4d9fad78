// How much could be claimed by the end of next month, size by size, against what's on the shelf.
import fields
import time { Date }
import server/backend { Now, User }
import ../share/garments { Garment, SizeName }
import ./access
import ./account
import ./cards { Card }
import ./people
import ./pieces
import ./shelf
import ./sizes
import ./state { database, State }

// What one worker could claim of one garment, which includes what's free today.
pub data Claimant { key id: Text, name: Text, size: SizeName?, free_today: Int, claimable: Int }

pub data SizeOutlook {
  key size: Text,
  free_today: Int,
  coming_free: Int,
  claimable: Int,
  on_shelf: Int,
  short: Int,
  claimants: List<Claimant>,
}

pub SizeOutlook is fields.Fields

// `unsized` has those who could claim some, but whose size isn't known.
pub data Outlook { key garment: Garment, sizes: List<SizeOutlook>, unsized: List<Claimant> }

pub data Forecast { last_day: Date, outlooks: List<Outlook> }

export query next_month(user: User, now: Now) -> Forecast {
  (viewer, db) = (access.viewer(user), database.state())
  viewer.check_supervises()
  today = db.today(now)
  last_day = end_of_next_month(today)
  everyone = people.still_here(db, database.members()).map(id => (id, access.card(db, viewer, id)))
  outlooks = Garment.all.map(garment => {
    claimants = everyone.map(((id, card)) => claimant(db, id, card, garment, today))
    outlook(db, garment, claimants.filter(it => it.claimable > 0).sorted_by(it => it.name))
  })

  Forecast { last_day, outlooks }
}

fn end_of_next_month(today: Date) -> Date {
  next = today.year_month().plus_months(1) else panic("the calendar has ended")
  next.last_day()
}

fn claimant(db: State, id: Str, card: Card, garment: Garment, today: Date) -> Claimant {
  limit = db.allowance_on(card.terms).limit(garment)
  Claimant {
    id,
    name: account.name_of(db, id),
    size: card.size_of(garment),
    free_today: pieces.left(card.pieces, garment, limit, today),
    claimable: pieces.left(card.pieces, garment, limit, end_of_next_month(today)),
  }
}

fn outlook(db: State, garment: Garment, claimants: [Claimant]) -> Outlook {
  // A size that the store has stopped carrying still gets a row while someone could claim it.
  var counts = Map.of(shelf.stock_of(db, garment), it => (it.size, it.on_shelf))
  for size in claimants.filter_map(it => it.size) {
    if not counts.has(size) { counts[size] = 0 }
  }

  rows = counts.map(
    (size, on_shelf) => size_outlook(size, on_shelf, claimants.filter(it => it.size == size))
  )
  Outlook {
    garment,
    sizes: rows.sorted_by(row => sizes.order(row.size)),
    unsized: claimants.filter(it => it.size is none),
  }
}

fn size_outlook(size: Str, on_shelf: Int, take claimants: List<Claimant>) -> SizeOutlook {
  (free_today, claimable) = (claimants.sum(it => it.free_today), claimants.sum(it => it.claimable))
  SizeOutlook {
    size,
    free_today,
    coming_free: claimable - free_today,
    claimable,
    on_shelf,
    short: max(0, claimable - on_shelf),
    claimants,
  }
}

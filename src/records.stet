// One worker's record, as they and the store see it.
import time { Date }
import server/backend { Now, Tx, User }
import ../share/garments { Allowance, Garment, SizeName }
import ./access
import ./account
import ./cards { Card }
import ./pieces { Fitting, Piece }
import ./shelf
import ./state { State }

// Where a worker stands today with one garment.
pub data Standing {
  key garment: Garment,
  limit: Int,
  used: Int,
  left: Int,
  next_free: Date?,
  freed_then: Int,
  size: SizeName?,
  sizes: List<SizeName>,  // those that the store carries
  is_out_of_stock: Bool,  // in their size
}

pub data ShownPiece {
  worker_id: Text,
  key place: Int,
  garment: Garment,
  size: SizeName,
  drawn_on: Date,
  free_on: Date,
  exchanges: Int,
  handed_out_at: Moment,
  is_from_shelf: Bool,
}

pub data Record {
  worker_id: Text,
  name: Text,
  today: Date,
  year_from_today: Date,
  standings: List<Standing>,
  pieces: List<ShownPiece>,  // oldest first
}

pub spec fn Record.is_true_of(self, db: State, worker_id: Str, now: Moment) -> Bool {
  card = db.card_of(worker_id)
  @today == db.today(now) and @standings.size == Garment.all.size and every i, it in @standings {
    it.garment == Garment.all[i] and it.is_true_of(card, db.allowance_on(card.terms), @today)
  }
}

spec fn Standing.is_true_of(self, card: Card, allowance: Allowance, today: Date) -> Bool {
  limit = allowance.limit(@garment)
  @limit == limit
    and @used == pieces.used(card.pieces, @garment, today)
    and @left == max(0, @limit - @used)
    and pieces.is_next_free(@next_free, card.pieces, @garment, limit, today)
    and if @next_free is some(day) {
      @left + @freed_then == limit - pieces.used(card.pieces, @garment, day)
    }
}

export query mine(user: User, db: State, now: Now) -> Record {
  claim if succeeds { result.is_true_of(db, user.id, now) }

  record_of(db, access.viewer(user), user.id, now)
}

pub fn record_of(db: State, viewer: access.Caller, worker_id: Str, now: Moment) -> Record {
  claim if succeeds { result.is_true_of(db, worker_id, now) }

  (card, today) = (access.card(db, viewer, worker_id), db.today(now))
  Record {
    worker_id,
    name: account.name_of(db, worker_id),
    today,
    year_from_today: pieces.anniversary(today),
    standings: standings(card, db.allowance_on(card.terms), db.shelf, today),
    pieces: held_pieces(worker_id, card),
  }
}

// These aren't given the State, which is how privacy.stet knows that they read no other card.
fn held_pieces(worker_id: Str, card: Card) -> List<ShownPiece> {
  var held = List<ShownPiece>()
  for place, piece in card.pieces {
    if not piece.is_undone { held.push(shown(worker_id, place, piece)) }
  }

  held.sorted_by(piece => piece.drawn_on)
}

fn standings(
  card: Card,
  allowance: Allowance,
  counts: shelf.Counts,
  today: Date,
) -> List<Standing> {
  Garment.all.map(garment => standing(card, allowance, counts, garment, today))
}

fn standing(
  card: Card,
  allowance: Allowance,
  counts: shelf.Counts,
  garment: Garment,
  today: Date,
) -> Standing {
  claim result.garment == garment and result.is_true_of(card, allowance, today)

  limit = allowance.limit(garment)
  left = pieces.left(card.pieces, garment, limit, today)
  next_free = pieces.next_free(card.pieces, garment, limit, today)
  (size, stock) = (card.size_of(garment), shelf.stock_of(counts, garment))
  Standing {
    garment,
    limit,
    used: pieces.used(card.pieces, garment, today),
    left,
    next_free,
    freed_then: pieces.left(card.pieces, garment, limit, next_free else today) - left,
    size,
    sizes: stock.map(it => it.size),
    is_out_of_stock: size is not none and not stock.any(it => it.size == size and it.on_shelf > 0),
  }
}

pub fn shown(worker_id: Str, place: Int, piece: Piece) -> ShownPiece {
  ShownPiece {
    worker_id,
    place,
    garment: piece.garment,
    size: piece.latest().size,
    drawn_on: piece.drawn_on,
    free_on: pieces.anniversary(piece.drawn_on),
    exchanges: piece.exchanges.size,
    handed_out_at: piece.latest().at,
    is_from_shelf: piece.is_from_shelf(),
  }
}

export mutation set_size(
  edit db: State,
  edit tx: Tx,
  worker_id: Text,
  garment: Garment,
  size: SizeName,
) {
  var card = access.card(db, access.author(tx), worker_id)
  shelf.check_carried(db, garment, size)
  card.stated_sizes[garment] = Fitting { size, at: tx.now }
  db.save_card(worker_id, card)
}

// One worker's record, as they and the store see it.
import time { Date }
import server/backend { Now, Tx, User }
import ../share/garments { Allowance, Garment, SizeName }
import ./access
import ./account
import ./cards { Card }
import ./holds { Holds }
import ./pieces { Fitting, Piece }
import ./requests { Request }
import ./shelf
import ./state { State }

// Where a worker stands today with one garment.
pub data Standing {
  key garment: Garment,
  limit: Int,
  used: Int,
  left: Int,
  next_free: Date?,
  freed_then: Int,
  size: SizeName?,
  sizes: List<SizeName>,  // those that the store carries
  is_out_of_stock: Bool,  // In their size, none is available and none is held for them.
}

pub data ShownPiece {
  worker_id: Text,
  key place: Int,
  garment: Garment,
  size: SizeName,
  drawn_on: Date,
  free_on: Date,
  exchanges: Int,
  handed_out_at: Moment,
  is_from_shelf: Bool,
}

// It has no number, since that would tell a worker how many others have asked.
pub data ShownRequest {
  garment: Garment,
  size: SizeName,
  asked_on: Date,
  exchanged_place: Int?,  // It's none for an issue.
  is_ready: Bool,
}

pub data Record {
  worker_id: Text,
  name: Text,
  today: Date,
  year_from_today: Date,
  standings: List<Standing>,
  pieces: List<ShownPiece>,      // oldest first
  requests: List<ShownRequest>,  // oldest first
}

pub spec fn Record.is_true_of(self, db: State, worker_id: Str, now: Moment) -> Bool {
  card = db.card_of(worker_id)
  @today == db.today(now) and @standings.size == Garment.all.size and every i, it in @standings {
    it.garment == Garment.all[i] and it.is_true_of(card, db.allowance_on(card.terms), @today)
  }
}

spec fn Standing.is_true_of(self, card: Card, allowance: Allowance, today: Date) -> Bool {
  limit = allowance.limit(@garment)
  @limit == limit
    and @used == pieces.used(card.pieces, @garment, today)
    and @left == max(0, @limit - @used)
    and pieces.is_next_free(@next_free, card.pieces, @garment, limit, today)
    and if @next_free is some(day) {
      @left + @freed_then == limit - pieces.used(card.pieces, @garment, day)
    }
}

export query mine(user: User, db: State, now: Now) -> Record {
  claim if succeeds { result.is_true_of(db, user.id, now) }

  record_of(db, access.viewer(user), user.id, now)
}

pub fn record_of(db: State, viewer: access.Caller, worker_id: Str, now: Moment) -> Record {
  claim if succeeds { result.is_true_of(db, worker_id, now) }

  (card, today) = (access.card(db, viewer, worker_id), db.today(now))
  (theirs, holds) = (access.requests_of(db, viewer, worker_id, today), db.holds(today))
  Record {
    worker_id,
    name: account.name_of(db, worker_id),
    today,
    year_from_today: pieces.anniversary(today),
    standings: standings(card, db.allowance_on(card.terms), db.shelf, holds, theirs, today),
    pieces: shown_pieces(worker_id, card),
    requests: shown_requests(theirs, holds),
  }
}

// These aren't given the State, which is how privacy.stet knows that they read no other card.
fn shown_pieces(worker_id: Str, card: Card) -> List<ShownPiece> {
  var drawn = List<ShownPiece>()
  for place, piece in card.pieces {
    if not piece.is_undone { drawn.push(shown(worker_id, place, piece)) }
  }

  drawn.sorted_by(piece => piece.drawn_on)
}

fn shown_requests(theirs: [Request], holds: Holds) -> List<ShownRequest> {
  theirs.map(it => ShownRequest {
    garment: it.garment,
    size: it.size,
    asked_on: it.asked_on,
    exchanged_place: it.exchange?.place,
    is_ready: holds.is_ready(it),
  })
}

fn standings(
  card: Card,
  allowance: Allowance,
  counts: shelf.Counts,
  holds: Holds,
  theirs: [Request],
  today: Date,
) -> List<Standing> {
  Garment.all.map(garment => standing(card, allowance, counts, holds, theirs, garment, today))
}

fn standing(
  card: Card,
  allowance: Allowance,
  counts: shelf.Counts,
  holds: Holds,
  theirs: [Request],
  garment: Garment,
  today: Date,
) -> Standing {
  claim result.garment == garment and result.is_true_of(card, allowance, today)

  limit = allowance.limit(garment)
  left = pieces.left(card.pieces, garment, limit, today)
  next_free = pieces.next_free(card.pieces, garment, limit, today)
  (size, stock) = (card.size_of(garment), shelf.stock_of(counts, garment))
  Standing {
    garment,
    limit,
    used: pieces.used(card.pieces, garment, today),
    left,
    next_free,
    freed_then: pieces.left(card.pieces, garment, limit, next_free else today) - left,
    size,
    sizes: stock.map(it => it.size),
    is_out_of_stock: size is some(usual) and not has_one_for(theirs, counts, holds, garment, usual),
  }
}

// Whether a piece is available, or is held for one of these requests.
fn has_one_for(
  theirs: [Request],
  counts: shelf.Counts,
  holds: Holds,
  garment: Garment,
  size: Str,
) -> Bool {
  (counts.get((garment.name, size)) else 0) > holds.in_size(garment, size).held
    or theirs.any(it => holds.has_piece_for(it, garment, size))
}

pub fn shown(worker_id: Str, place: Int, piece: Piece) -> ShownPiece {
  ShownPiece {
    worker_id,
    place,
    garment: piece.garment,
    size: piece.latest().size,
    drawn_on: piece.drawn_on,
    free_on: pieces.anniversary(piece.drawn_on),
    exchanges: piece.exchanges.size,
    handed_out_at: piece.latest().at,
    is_from_shelf: piece.is_from_shelf(),
  }
}

export mutation set_size(
  edit db: State,
  edit tx: Tx,
  worker_id: Text,
  garment: Garment,
  size: SizeName,
) {
  var card = access.card(db, access.author(tx), worker_id)
  shelf.check_carried(db, garment, size)
  card.stated_sizes[garment] = Fitting { size, at: tx.now }
  db.save_card(worker_id, card)
}

// A worker's card, which is their whole record, and the ways in which it may change.
import time { Date }
import ../share/garments { Allowance, Garment, SizeName }
import ./pieces { Fitting, Piece, used }

// Where a worker's allowance comes from. One of their own takes the place of their job's.
pub data Terms { job_id: Text? = none, own_allowance: Allowance? = none }

pub data Card {
  terms: Terms = Terms {},
  stated_sizes: Map<Garment, Fitting> = Map(),

  // None is ever removed, so a piece is known by its place in this list.
  pieces: List<Piece> = [],
}

// The size that they last took, or said that they take. It's worked out, and not saved, so that an
// entry that's undone leaves no wrong size behind.
pub fn Card.size_of(self, garment: Garment) -> SizeName? {
  held = @pieces.filter(piece => piece.garment == garment and not piece.is_undone)
  var fittings = held.map(piece => piece.latest())
  if @stated_sizes.get(garment) is some(stated) { fittings.push(stated) }
  fittings.sort_by(fitting => fitting.at)
  fittings.last()?.size
}

pub fn Card.add(edit self, piece: Piece, quantity: Size) {
  require not piece.is_undone
  spec was = old @pieces
  claim keeps_dates(was, @pieces) and @terms == old @terms
  claim every i in was.size..@pieces.size { identical(@pieces[i], piece) }
  claim used(@pieces, piece.garment, piece.drawn_on)
    == used(was, piece.garment, piece.drawn_on) + quantity

  @pieces.extend(List.filled(quantity, piece))
}

pub fn Card.exchange(edit self, place: Int, replacement: Fitting) {
  require 0 <= place < @pieces.size

  claim keeps_dates(old @pieces, @pieces) and @terms == old @terms
  claim @pieces.size == old @pieces.size

  // An exchange costs the worker nothing, today or on any other day.
  claim every garment: Garment {
    every day: Date {
      used(@pieces, garment, day) == used(old @pieces, garment, day)
    }
  }

  @pieces[place].exchanges.push(replacement)
}

// ## What `State.rules` asks of each change to a card's pieces

// An undone piece can't be brought back either, since that would be an issue that nobody checked.
pub fn keeps_dates(was: [Piece], now: [Piece]) -> Bool {
  was.size <= now.size and every i in 0..was.size {
    now[i].drawn_on == was[i].drawn_on
      and now[i].garment == was[i].garment
      and (now[i].is_undone or not was[i].is_undone)
  }
}

pub fn stays_within(was: [Piece], now: [Piece], allowance: Allowance) -> Bool {
  every i in was.size..now.size {
    used(now, now[i].garment, now[i].drawn_on) <= allowance.limit(now[i].garment)
  }
}

pub fn is_dated_truly(was: [Piece], now: [Piece], today: Date, may_backdate: Bool) -> Bool {
  every i in was.size..now.size {
    now[i].drawn_on == today or (may_backdate and now[i].drawn_on < today)
  }
}

// A worker's card, which is their whole record, and the ways in which it may change.
import time { Date }
import ../share/garments { Allowance, Garment, SizeName }
import ./pieces { Fitting, Piece, used }
import ./steps { Step, step_at }

// Where a worker's allowance comes from. One of their own takes the place of their job's.
pub data Terms { job_id: Text? = none, own_allowance: Allowance? = none }

pub data Card {
  terms: Terms = Terms {},
  stated_sizes: Map<Garment, Fitting> = Map(),

  // None is ever removed, so a piece is known by its place in this list.
  pieces: List<Piece> = [],
}

// The size that they last took, or said that they take. It's worked out, and not saved, so that an
// entry that's undone leaves no wrong size behind.
pub fn Card.size_of(self, garment: Garment) -> SizeName? {
  spec taken = @pieces.filter(piece => piece.garment == garment and not piece.is_undone)
  spec stated = @stated_sizes.get(garment)
  claim (result is none) == (taken.is_empty() and stated is none)
  claim if result is some(size) {
    (stated is some(it) and it.size == size and @has_none_after(garment, it.at))
      or any piece in taken {
        piece.latest().size == size and @has_none_after(garment, piece.latest().at)
      }
  }

  drawn = @pieces.filter(piece => piece.garment == garment and not piece.is_undone)
  var fittings = drawn.map(piece => piece.latest())
  if @stated_sizes.get(garment) is some(fitting) { fittings.push(fitting) }
  fittings.sort_by(fitting => fitting.at)
  prove every it in fittings {
    stated == it or any piece in drawn { piece.latest() == it }
  }

  prove if fittings.last() is some(last) {
    every piece in drawn { piece.latest().at <= last.at }
  }

  fittings.last()?.size
}

spec fn Card.has_none_after(self, garment: Garment, at: Moment) -> Bool {
  (if @stated_sizes.get(garment) is some(stated) { stated.at <= at }) and every piece in @pieces {
    piece.garment != garment or piece.is_undone or piece.latest().at <= at
  }
}

pub fn Card.add(edit self, piece: Piece, quantity: Size) {
  require not piece.is_undone and piece.exchanges.is_empty()
  spec was = old @pieces
  claim keeps_dates(was, @pieces) and @terms == old @terms
  claim @pieces.size == was.size + quantity
  claim every i in was.size..@pieces.size { identical(@pieces[i], piece) }
  claim every i in 0..@pieces.size {
    step_at(was, @pieces, i) == if i < was.size { Step.unchanged } else { :added }
  }

  claim used(@pieces, piece.garment, piece.drawn_on)
    == used(was, piece.garment, piece.drawn_on) + quantity

  @pieces.extend(List.filled(quantity, piece))
}

pub fn Card.exchange(edit self, place: Int, replacement: Fitting) {
  require 0 <= place < @pieces.size and not @pieces[place].is_undone

  claim keeps_dates(old @pieces, @pieces) and @terms == old @terms
  claim is_only_step(old @pieces, @pieces, place, :exchanged)
  claim @pieces[place].latest() == replacement

  // An exchange costs the worker nothing, today or on any other day.
  claim every garment: Garment {
    every day: Date {
      used(@pieces, garment, day) == used(old @pieces, garment, day)
    }
  }

  @pieces[place].exchanges.push(replacement)
}

// Takes back a piece's latest exchange, or else its issue.
pub fn Card.undo(edit self, place: Int) {
  require 0 <= place < @pieces.size and not @pieces[place].is_undone
  spec step = if (old @pieces)[place].exchanges.is_empty() {
    Step.issue_undone
  } else {
    :exchange_undone
  }

  claim keeps_dates(old @pieces, @pieces) and @terms == old @terms
  claim is_only_step(old @pieces, @pieces, place, step)

  if @pieces[place].exchanges.pop() is none { @pieces[place].is_undone = true }
}

pub spec fn is_only_step(was: [Piece], now: [Piece], place: Int, step: Step) -> Bool {
  now.size == was.size and every i in 0..now.size {
    step_at(was, now, i) == if i == place { step } else { :unchanged }
  }
}

// ## What `State.rules` asks of each change to a card's pieces

// An undone piece can't be brought back either, since that would be an issue that nobody checked.
pub fn keeps_dates(was: [Piece], now: [Piece]) -> Bool {
  was.size <= now.size and every i in 0..was.size {
    now[i].drawn_on == was[i].drawn_on
      and now[i].garment == was[i].garment
      and (now[i].is_undone or not was[i].is_undone)
  }
}

// An earlier issue from before today has already happened, so it needn't fit. It still counts.
pub fn stays_within(was: [Piece], now: [Piece], allowance: Allowance, today: Date) -> Bool {
  every i in was.size..now.size {
    (now[i].is_from_paper and now[i].drawn_on < today)
      or used(now, now[i].garment, now[i].drawn_on) <= allowance.limit(now[i].garment)
  }
}

// An earlier issue takes nothing off the shelf, so it needs a supervisor even if it's from today.
pub fn is_dated_truly(was: [Piece], now: [Piece], today: Date, by_supervisor: Bool) -> Bool {
  every i in was.size..now.size {
    if now[i].is_from_paper {
      by_supervisor and now[i].drawn_on <= today
    } else {
      now[i].drawn_on == today
    }
  }
}

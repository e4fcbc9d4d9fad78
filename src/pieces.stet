// The pieces that a worker has drawn, and how much of an allowance they use on a given day.
import time { Date }
import ../share/garments { Garment, Limit, SizeName }

// The size that someone took, or said that they take, and when.
pub data Fitting { size: SizeName, at: Moment }

// One draw on the allowance. An exchange replaces the cloth, but it's still the same Piece, which
// is how the replacement keeps the date.
pub data Piece {
  garment: Garment,
  drawn_on: Date,
  issued: Fitting,
  exchanges: List<Fitting> = [],

  // It's an earlier issue: one that a supervisor copied in from old records, and that didn't come
  // off the shelf. The saved data keeps the old word "paper".
  is_from_paper: Bool = false,

  is_undone: Bool = false,  // It was recorded by mistake.
  was_held: Bool = false,   // Its issue took it from what was held for a request.
}

// The garment that the worker has now.
pub fn Piece.latest(self) -> Fitting {
  claim result == if @exchanges.size == 0 { @issued } else { @exchanges[@exchanges.size - 1] }

  @exchanges.last() else @issued
}

pub fn Piece.is_from_shelf(self) -> Bool { not @is_from_paper or not @exchanges.is_empty() }

// Says why the piece can't be moved to another worker today, or gives none if it can.
pub fn Piece.refusal_to_move(self, today: Date) -> Str? {
  // It has to go back to the shelf, or it would pass over whoever is next in line.
  if @was_held {
    return "That piece was held for a request, so it can't be moved. Its issue can be undone."
  }

  // A move dates the piece afresh, so it's only for one whose date that wouldn't change.
  if @drawn_on == today and not @is_from_paper and @exchanges.is_empty() { return none }
  "Only a piece that was issued here today, with no exchange, can be moved."
}

// Whether twelve months have yet to pass. That's also so if `drawn_on` is later than `day`, so
// setting the clock back frees nothing.
pub fn is_within_year(drawn_on: Date, day: Date) -> Bool {
  claim result == (as_number(day) < as_number(drawn_on) + one_year)

  (day.year - 1, day.month, day.day) < (Int(drawn_on.year), drawn_on.month, drawn_on.day)
}

// The day that a piece comes free. February 29 has its anniversary on March 1.
pub fn anniversary(drawn_on: Date) -> Date {
  claim every day: Date { is_within_year(drawn_on, day) == (day < result) }

  year = time.Year.of(drawn_on.year + 1) else panic("no piece is dated later than today")
  if drawn_on.month == 2 and drawn_on.day == 29 { return Date { year, month: 3, day: 1 } }
  Date { ..drawn_on, year }
}

pub fn Piece.counts(self, garment: Garment, day: Date) -> Bool {
  @garment == garment and not @is_undone and is_within_year(@drawn_on, day)
}

// How much of the allowance for a garment is in use on this day.
pub fn used(pieces: [Piece], garment: Garment, day: Date) -> Int {
  claim result == pieces.count(piece => counts_against(day, garment, piece))

  pieces.count(piece => piece.counts(garment, day))
}

// How many more may be drawn on this day. A worker may have more than a limit that's been lowered.
pub fn left(pieces: [Piece], garment: Garment, limit: Limit, day: Date) -> Int {
  claim 0 <= result <= limit
  spec in_use = used(pieces, garment, day)
  claim if in_use < limit { in_use + result == limit } else { result == 0 }

  max(0, limit - used(pieces, garment, day))
}

// The first day after today on which more may be drawn. If the limit has been lowered, that needn't
// be the next anniversary.
pub fn next_free(pieces: [Piece], garment: Garment, limit: Limit, today: Date) -> Date? {
  claim is_next_free(result, pieces, garment, limit, today)

  left_today = left(pieces, garment, limit, today)
  counting = pieces.filter(piece => piece.counts(garment, today))

  // Earlier issues can add any number of pieces, so each day is tried only once.
  anniversaries = Set.of(counting.map(piece => anniversary(piece.drawn_on))).into_list()
  prove every day in anniversaries { today < day }
  next = anniversaries.filter(day => left(pieces, garment, limit, day) > left_today).min()
  prove every piece in counting {
    if left(pieces, garment, limit, anniversary(piece.drawn_on)) > left_today {
      next is some(first) and first <= anniversary(piece.drawn_on)
    }
  }

  prove every day: Date {
    if left(pieces, garment, limit, day) > left_today { next is some(first) and first <= day }
  } by {
    frees_on_an_anniversary(pieces, garment, today, day)
  }

  next
}

pub spec fn is_next_free(
  next: Date?,
  pieces: [Piece],
  garment: Garment,
  limit: Limit,
  today: Date,
) -> Bool {
  left_today = left(pieces, garment, limit, today)

  // A worker who comes on that day isn't turned away, and none waits longer than they need to.
  (if next is some(day) {
    today < day and left(pieces, garment, limit, day) > left_today
  })
    and every day: Date {
      if left(pieces, garment, limit, day) > left_today { next is some(first) and first <= day }
    }
}

// Whatever has come free by a day had done so by the last anniversary up to it.
proof fn frees_on_an_anniversary(pieces: [Piece], garment: Garment, today: Date, day: Date) {
  require used(pieces, garment, day) < used(pieces, garment, today)
  claim any piece in pieces {
    piece.counts(garment, today)
      and anniversary(piece.drawn_on) <= day
      and used(pieces, garment, anniversary(piece.drawn_on)) <= used(pieces, garment, day)
  }

  freed = pieces.filter(piece => piece.counts(garment, today) and not piece.counts(garment, day))
  if freed.max_by(piece => as_number(piece.drawn_on)) is some(last) {
    prove pieces.has(last) and last.counts(garment, today) and not last.counts(garment, day)
    prove every piece in pieces {
      if piece.counts(garment, anniversary(last.drawn_on)) { piece.counts(garment, day) }
    }

    prove used(pieces, garment, anniversary(last.drawn_on)) <= used(pieces, garment, day)
  }
}

// ## The harm that the allowance is there to prevent

// Writes 2027-03-01 as 20270301, so that adding `one_year` gives the same day of the next year.
spec fn as_number(day: Date) -> Int { day.year * 10_000 + day.month * 100 + day.day }

const one_year = 10_000

spec fn counts_against(day: Date, garment: Garment, piece: Piece) -> Bool {
  piece.garment == garment
    and not piece.is_undone
    and as_number(piece.drawn_on) > as_number(day) - one_year
}

spec fn is_drawn_in_year_from(start: Date, garment: Garment, piece: Piece) -> Bool {
  piece.garment == garment
    and not piece.is_undone
    and as_number(start) <= as_number(piece.drawn_on) < as_number(start) + one_year
}

// Unless it's an earlier issue from before today, `State.rules` lets a piece be added only if the
// allowance that's used on its date, counting that piece, is within the limit. Then no twelve
// months that it falls in have more than the limit on the record so far, whenever they start.
pub proof fn no_twelve_months_go_over(pieces: [Piece], added: Piece, limit: Limit, start: Date) {
  require used(pieces, added.garment, added.drawn_on) <= limit
  require is_drawn_in_year_from(start, added.garment, added)
  claim pieces.count(piece => is_drawn_in_year_from(start, added.garment, piece)) <= limit
}

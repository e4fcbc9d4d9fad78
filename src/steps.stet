// What one change did to each of a worker's pieces, which is worked out by comparing their card
// before and after it. `State.rules` judges a change by this, and not by what a mutation says.
import time { Date }
import ../share/garments { Garment, SizeName }
import ./pieces { Piece }
import ./state { MovementKind }

pub type Step = unchanged | added | exchanged | exchange_undone | issue_undone | rewritten

pub fn step_at(was: [Piece], now: [Piece], place: Int) -> Step {
  piece = now.get(place) else return :rewritten
  earlier = was.get(place) else return if is_as_issued(piece) { :added } else { :rewritten }
  if piece == earlier { return :unchanged }
  if not is_same_issue(piece, earlier) { return :rewritten }
  if has_one_more_exchange(piece, earlier) { return :exchanged }
  if has_one_more_exchange(earlier, piece) { return :exchange_undone }
  if is_as_issued(earlier) and piece.exchanges.is_empty() { :issue_undone } else { :rewritten }
}

fn is_as_issued(piece: Piece) -> Bool { piece.exchanges.is_empty() and not piece.is_undone }

fn is_same_issue(a: Piece, b: Piece) -> Bool {
  a.garment == b.garment
    and a.drawn_on == b.drawn_on
    and a.issued == b.issued
    and a.is_from_paper == b.is_from_paper
    and a.was_held == b.was_held
}

fn has_one_more_exchange(longer: Piece, shorter: Piece) -> Bool {
  not longer.is_undone
    and not shorter.is_undone
    and longer.exchanges.size == shorter.exchanges.size + 1
    and every i in 0..shorter.exchanges.size { longer.exchanges[i] == shorter.exchanges[i] }
}

// ## What `State.rules` asks of the steps

// The time to undo runs from when a garment was handed out, so that has to be saved truly.
pub fn keep_history(was: [Piece], now: [Piece], at: Moment) -> Bool {
  every place in 0..now.size {
    match step_at(was, now, place) {
      :added => now[place].issued.at == at or now[place].is_from_paper
      :exchanged => now[place].latest().at == at
      :unchanged | :exchange_undone | :issue_undone => true
      :rewritten => false
    }
  }
}

pub fn undo_only_recent(was: [Piece], now: [Piece], at: Moment) -> Bool {
  every place in 0..was.size {
    match step_at(was, now, place) {
      :issue_undone => at - was[place].issued.at < 24h and not was[place].is_from_paper
      :exchange_undone => at - was[place].latest().at < 24h
      :unchanged | :added | :exchanged | :rewritten => true
    }
  }
}

pub fn exchange_only_in_year(was: [Piece], now: [Piece], today: Date) -> Bool {
  every place in 0..now.size {
    step_at(was, now, place) != :exchanged or pieces.is_within_year(now[place].drawn_on, today)
  }
}

pub fn hand_out_nothing(was: [Piece], now: [Piece]) -> Bool {
  every place in 0..now.size { step_at(was, now, place) is not :added | :exchanged }
}

pub fn undo_nothing_held(was: [Piece], now: [Piece]) -> Bool {
  every place in 0..was.size {
    step_at(was, now, place) != :issue_undone or not was[place].was_held
  }
}

// ## What the log should say of the steps

// A step as the log tells it. `change` is what that one piece added to the shelf.
pub data Event {
  kind: MovementKind,
  garment: Garment,
  size: SizeName,
  drawn_on: Date?,
  change: Int,
}

pub fn event_at(was: [Piece], now: [Piece], place: Int) -> Event? {
  match step_at(was, now, place) {
    :added if now[place].is_from_paper => event_of(:earlier_issue, now[place], 0)
    :added => event_of(:issue, now[place], -1)
    :exchanged => event_of(:exchange, now[place], -1)
    :exchange_undone => event_of(:undone_exchange, was[place], 1)
    :issue_undone if was[place].is_from_paper => event_of(:undone_issue, was[place], 0)
    :issue_undone => event_of(:undone_issue, was[place], 1)
    :unchanged | :rewritten => none
  }
}

fn event_of(kind: MovementKind, piece: Piece, change: Int) -> Event {
  Event {
    kind,
    garment: piece.garment,
    size: piece.latest().size,
    drawn_on: piece.drawn_on,
    change,
  }
}

// How many of the pieces this happened to.
pub fn pieces_with(was: [Piece], now: [Piece], event: Event) -> Int {
  claim result == count_below(was, now, event, now.size)

  var found = 0
  for place in 0..now.size {
    if event_at(was, now, place) == event { found += 1 }
  }

  found
}

spec fn count_below(was: [Piece], now: [Piece], event: Event, end: Int) -> Int {
  if end <= 0 or end > now.size { return 0 }
  count_below(was, now, event, end - 1) + Int(event_at(was, now, end - 1) == event)
}

// This happened to `quantity` pieces in a row, and nothing else happened to any.
pub spec fn is_run(was: [Piece], now: [Piece], event: Event, first: Int, quantity: Int) -> Bool {
  0 <= first <= first + quantity <= now.size and every place in 0..now.size {
    event_at(was, now, place) == if first <= place < first + quantity { some(event) } else { none }
  }
}

pub proof fn counts_a_run(
  was: [Piece],
  now: [Piece],
  event: Event,
  first: Int,
  quantity: Int,
  end: Int,
) {
  require is_run(was, now, event, first, quantity), 0 <= end <= now.size
  claim count_below(was, now, event, end) == max(0, min(end - first, quantity))

  if end > 0 { counts_a_run(was, now, event, first, quantity, end - 1) }
}

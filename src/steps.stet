// What one change did to each of a worker's pieces, which is worked out by comparing their card
// before and after it. `State.rules` judges a change by this, and not by what a mutation says.
import ./pieces { Piece }

pub type Step = unchanged | added | exchanged | exchange_undone | issue_undone | rewritten

pub fn step_at(was: [Piece], now: [Piece], place: Int) -> Step {
  piece = now.get(place) else return :rewritten
  earlier = was.get(place) else return if is_as_issued(piece) { :added } else { :rewritten }
  if piece == earlier { return :unchanged }
  if not is_same_issue(piece, earlier) { return :rewritten }
  if has_one_more_exchange(piece, earlier) { return :exchanged }
  if has_one_more_exchange(earlier, piece) { return :exchange_undone }
  if is_as_issued(earlier) and piece.exchanges.is_empty() { :issue_undone } else { :rewritten }
}

fn is_as_issued(piece: Piece) -> Bool { piece.exchanges.is_empty() and not piece.is_undone }

fn is_same_issue(a: Piece, b: Piece) -> Bool {
  a.garment == b.garment
    and a.drawn_on == b.drawn_on
    and a.issued == b.issued
    and a.is_from_paper == b.is_from_paper
}

fn has_one_more_exchange(longer: Piece, shorter: Piece) -> Bool {
  not longer.is_undone
    and not shorter.is_undone
    and longer.exchanges.size == shorter.exchanges.size + 1
    and every i in 0..shorter.exchanges.size { longer.exchanges[i] == shorter.exchanges[i] }
}

// ## What `State.rules` asks of the steps

// The time to undo runs from when a garment was handed out, so that has to be saved truly.
pub fn keep_history(was: [Piece], now: [Piece], at: Moment) -> Bool {
  every place in 0..now.size {
    match step_at(was, now, place) {
      :added => now[place].issued.at == at or now[place].is_from_paper
      :exchanged => now[place].latest().at == at
      :unchanged | :exchange_undone | :issue_undone => true
      :rewritten => false
    }
  }
}

pub fn undo_only_slips(was: [Piece], now: [Piece], at: Moment) -> Bool {
  every place in 0..was.size {
    match step_at(was, now, place) {
      :issue_undone => at - was[place].issued.at < 24h and not was[place].is_from_paper
      :exchange_undone => at - was[place].latest().at < 24h
      :unchanged | :added | :exchanged | :rewritten => true
    }
  }
}

pub fn hand_out_nothing(was: [Piece], now: [Piece]) -> Bool {
  every place in 0..now.size { step_at(was, now, place) is not :added | :exchanged }
}

// What a storekeeper records at the counter.
import calls { Seen }
import time { Date }
import server/backend { Tx }
import ../share/garments { Garment, Limit, SizeName }
import ./access
import ./cards { Card }
import ./filling
import ./people
import ./pieces { Fitting, Piece }
import ./records { ShownPiece }
import ./settling
import ./shelf
import ./state { Movement, MovementKind, Note, State }
import ./steps
import ./visits { Visit }

pub type PieceCount = Int where 1 <= it <= 99, "Enter a number from 1 to 99."

export mutation issue(
  edit db: State,
  edit tx: Tx,
  worker_id: Text,
  garment: Garment,
  size: SizeName,
  quantity: PieceCount,
) {
  claim if succeeds { state.logs_truly(old db, db) }

  var visit = visits.begin(db, tx, worker_id)
  visit.check_still_here(db, tx)
  visit.check_allowance(db, garment, quantity)
  held_count = filling.by_issue(edit visit, db, garment, size, quantity)
  give_issue(edit db, edit tx, visit, garment, size, quantity, held_count)
}

// Saves an issue that has passed its checks. `held_count` of its pieces were held for requests,
// which the caller has taken off the visit.
pub fn give_issue(
  edit db: State,
  edit tx: Tx,
  take visit: Visit,
  garment: Garment,
  size: SizeName,
  quantity: PieceCount,
  held_count: Size,
) {
  require held_count <= quantity
  proved require visit.is_begun(db, tx), not people.has_left(tx.members, visit.worker_id)
  proved require quantity <= db.left_on(visit.card, garment, visit.today)
  claim if succeeds { state.logs_truly(old db, db) }
  claim if succeeds { state.hands_out(old db, db, tx, (old visit).worker_id) }
  claim if succeeds { (old visit).has_each_saved_request(db) }

  piece = Piece { garment, drawn_on: visit.today, issued: Fitting { size, at: tx.now } }
  spec was = visit.card.pieces
  visit.card.add(Piece { ..piece, was_held: true }, held_count)
  visit.card.add(piece, quantity - held_count)
  prove cards.stays_within(was, visit.card.pieces, db.allowance_on(visit.card.terms), visit.today)
  movement = movement_of(:issue, piece, change: -quantity, quantity: quantity)
  save(edit db, edit tx, visit, movement, proof_only(was.size))
}

// Enters an earlier issue, which was drawn before the store used this app. Without it, everyone
// would start with their whole allowance. Returns how many over today's allowance that leaves the
// worker. The route keeps the old word "paper".
export mutation copy_from_paper(
  edit db: State,
  edit tx: Tx,
  worker_id: Text,
  garment: Garment,
  size: SizeName,
  quantity: PieceCount,
  drawn_on: Date,
) -> Int {
  claim if succeeds {
    saved = db.card_of(worker_id)
    allowed = db.allowance_on(saved.terms).limit(garment)
    result == max(0, pieces.used(saved.pieces, garment, db.today(tx.now)) - allowed)
  }

  access.author(tx).check_supervises()
  var visit = visits.begin(db, tx, worker_id)
  visit.check_still_here(db, tx)
  (today, limit) = (visit.today, db.allowance_on(visit.card.terms).limit(garment))
  check_earlier_issue(visit.card, garment, limit, quantity, drawn_on, today)
  shelf.check_carried(db, garment, size)

  issued = Fitting { size, at: db.start_of(drawn_on) }
  piece = Piece { garment, drawn_on, issued, is_from_paper: true }
  spec was = visit.card.pieces
  visit.card.add(piece, quantity)
  excess = max(0, pieces.used(visit.card.pieces, garment, today) - limit)
  movement = movement_of(:earlier_issue, piece, change: 0, quantity: quantity)
  save(edit db, edit tx, visit, movement, proof_only(was.size))
  excess
}

fn check_earlier_issue(
  card: Card,
  garment: Garment,
  limit: Limit,
  quantity: PieceCount,
  drawn_on: Date,
  today: Date,
) {
  // A piece that's refused never counts, so none is refused that's already using the allowance.
  claim if drawn_on < today and pieces.is_within_year(drawn_on, today) {
    succeeds
  } else {
    succeeds == (drawn_on == today and pieces.used(card.pieces, garment, today) + quantity <= limit)
  }

  if drawn_on > today {
    fail calls.invalid("That day hasn't come yet.", field: "drawn_on")
  }

  if not pieces.is_within_year(drawn_on, today) {
    fail calls.invalid("Twelve months have passed, so it no longer counts.", field: "drawn_on")
  }

  if drawn_on == today and quantity > pieces.left(card.pieces, garment, limit, today) {
    fail calls.invalid("That would take them over their allowance of {garment.counted(limit)}.")
  }
}

export mutation exchange(
  edit db: State,
  edit tx: Tx,
  seen: Seen<ShownPiece>,
  size: SizeName,
  note: Note,
) {
  claim if succeeds { state.logs_truly(old db, db) }
  claim if succeeds { state.hands_out(old db, db, tx, seen.value.worker_id) }

  var visit = visits.begin(db, tx, seen.value.worker_id)
  visit.check_still_here(db, tx)
  place = visit.place_of(seen)
  visit.check_before_anniversary(place)
  filling.by_exchange(edit visit, db, place, size)
  give_exchange(edit db, edit tx, visit, place, size, note)
}

// Saves an exchange that has passed its checks, and whose request, if any, the caller has taken off
// the visit. The damaged piece is thrown away, so nothing goes back on the shelf.
pub fn give_exchange(
  edit db: State,
  edit tx: Tx,
  take visit: Visit,
  place: Int,
  size: SizeName,
  note: Note,
) {
  require 0 <= place < visit.card.pieces.size
  proved require visit.is_begun(db, tx), not people.has_left(tx.members, visit.worker_id)
  proved require pieces.is_within_year(visit.card.pieces[place].drawn_on, visit.today)
  claim if succeeds { state.logs_truly(old db, db) }
  claim if succeeds { state.hands_out(old db, db, tx, (old visit).worker_id) }
  claim if succeeds { (old visit).has_each_saved_request(db) }

  spec was = visit.card.pieces
  visit.card.exchange(place, Fitting { size, at: tx.now })
  prove steps.keep_history(was, visit.card.pieces, tx.now)
  prove steps.exchange_only_in_year(was, visit.card.pieces, visit.today)
  movement = movement_of(:exchange, visit.card.pieces[place], change: -1, note: note)
  save(edit db, edit tx, visit, movement, proof_only(place))
}

// Takes back a piece's latest exchange, or else its issue, and returns the garment to the shelf.
export mutation undo(edit db: State, edit tx: Tx, seen: Seen<ShownPiece>) {
  var visit = visits.begin(db, tx, seen.value.worker_id)
  place = place_to_undo(visit, tx, seen)
  piece = copy visit.card.pieces[place]
  movement = if piece.exchanges.is_empty() {
    movement_of(:undone_issue, piece, change: if piece.is_from_paper { 0 } else { 1 })
  } else {
    movement_of(:undone_exchange, piece, change: 1)
  }

  visit.card.undo(place)
  save(edit db, edit tx, visit, movement, proof_only(place))
}

// Finds the piece, and fails unless the caller may undo its latest entry.
fn place_to_undo(visit: Visit, tx: Tx, seen: Seen<ShownPiece>) -> Int {
  place = visit.place_of(seen)
  refusal = access.author(tx).refusal_to_undo(visit.worker_id, visit.card.pieces[place], tx.now)
  if refusal is some(reason) { fail calls.forbidden(reason) }
  place
}

// Puts an issue on the record of the worker who really has the garment. It's an undo and an issue
// in one change, which leaves the shelf alone, so the piece is never there to be held for another.
export mutation move(edit db: State, edit tx: Tx, seen: Seen<ShownPiece>, to_id: Text) {
  claim if succeeds {
    is_move(old db, db, seen.value.worker_id, seen.value.place, to_id, tx.now)
  }

  claim identical(db.shelf, (old db).shelf)
  claim if succeeds { state.logs_truly(old db, db) }
  claim if succeeds { state.logs_each_event(old db, db, seen.value.worker_id) }
  claim if succeeds { state.logs_each_event(old db, db, to_id) }

  var from = visits.begin(db, tx, seen.value.worker_id)
  place = place_to_undo(from, tx, seen)
  piece = copy from.card.pieces[place]
  if piece.refusal_to_move(from.today) is some(reason) { fail calls.invalid(reason) }
  if to_id == from.worker_id { fail calls.invalid("That piece is already on their record.") }

  var to = visits.begin(db, tx, to_id)
  to.check_still_here(db, tx)
  (garment, size) = (piece.garment, piece.issued.size)
  to.check_allowance(db, garment, 1)
  filling.by_move(edit to, garment, size)

  spec had = to.card.pieces
  from.card.undo(place)
  to.card.add(Piece { garment, drawn_on: to.today, issued: Fitting { size, at: tx.now } }, 1)
  undone = movement_of(:undone_issue, piece, change: 1)
  issued = movement_of(:issue, piece, change: -1)
  shelf.record_move(edit db, edit tx, from.worker_id, undone, to_id, issued)
  save_visit(edit db, from, proof_only(undone), proof_only(place))
  save_visit(edit db, to, proof_only(issued), proof_only(had.size))
}

// One of today's issues has left the first card and is on the second, and no other piece has
// changed.
spec fn is_move(
  before: State,
  after: State,
  from_id: Str,
  place: Int,
  to_id: Str,
  now: Moment,
) -> Bool {
  (first, second) = (before.card_of(from_id).pieces, before.card_of(to_id).pieces)
  piece = first.get(place) else return false
  issued = Fitting { size: piece.issued.size, at: now }
  theirs = after.card_of(to_id).pieces
  piece.drawn_on == before.today(now)
    and not piece.is_from_paper
    and not piece.was_held
    and cards.is_only_step(first, after.card_of(from_id).pieces, place, :issue_undone)
    and theirs.size == second.size + 1
    and theirs[second.size] == Piece { garment: piece.garment, drawn_on: piece.drawn_on, issued }
    and every i in 0..second.size { theirs[i] == second[i] }
    and every id: Text {
      id == from_id or id == to_id or identical(after.card_of(id), before.card_of(id))
    }
}

// Changes the shelf, the log, the card and the requests together. `first_place` is that of the
// first piece that the movement is about.
fn save(
  edit db: State,
  edit tx: Tx,
  take visit: Visit,
  movement: Movement,
  first_place: ProofOnly<Int>,
) {
  proved require movement.tells(db.card_of(visit.worker_id).pieces, visit.card.pieces, first_place)
  proved require visit.has_no_new_request(db)
  spec worker_id = (old visit).worker_id
  claim if succeeds { state.logs_each_event(old db, db, worker_id) }
  claim if succeeds { state.is_true_entry(old db, db, worker_id, movement) }
  claim if succeeds { db.has_fitting_requests(worker_id, (old visit).today) }
  claim if succeeds { (old visit).has_each_saved_request(db) }
  claim db.adds_no_request(old db, worker_id)

  shelf.record(edit db, edit tx, visit.worker_id, movement)
  save_visit(edit db, visit, proof_only(movement), first_place)
}

// Saves the card, and the requests that still fit it. The caller logs `movement`, and the claim
// here is how the proofs know that it has the right number of pieces.
fn save_visit(
  edit db: State,
  take visit: Visit,
  movement: ProofOnly<Movement>,
  first_place: ProofOnly<Int>,
) {
  proved require movement.tells(db.card_of(visit.worker_id).pieces, visit.card.pieces, first_place)
  spec was = (old db).card_of((old visit).worker_id).pieces
  spec now = (old visit).card.pieces
  spec event = state.event_in(movement)
  claim steps.pieces_with(was, now, event) == movement.quantity

  proof steps.counts_a_run(was, now, event, first_place, movement.quantity, now.size)
  settling.save(edit db, visit)
  db.save_card(visit.worker_id, take visit.card)
}

fn movement_of(
  kind: MovementKind,
  piece: Piece,
  change: Int,
  quantity: Int = 1,
  note: Note = "",
) -> Movement {
  Piece { garment, drawn_on, .. } = piece
  Movement { kind, garment, size: piece.latest().size, quantity, change, drawn_on, note }
}

// What a storekeeper records at the counter.
import calls { Seen }
import time { Date }
import server/backend { Tx }
import ../share/garments { Garment, Limit, SizeName }
import ./access
import ./account
import ./cards { Card }
import ./people
import ./pieces { Fitting, Piece }
import ./records { ShownPiece }
import ./settling
import ./shelf
import ./steps
import ./state { Movement, MovementKind, Note, State }
import ./waiting

pub type PieceCount = Int where 1 <= it <= 99, "Enter a number from 1 to 99."

export mutation issue(
  edit db: State,
  edit tx: Tx,
  worker_id: Text,
  garment: Garment,
  size: SizeName,
  quantity: PieceCount,
) {
  claim if succeeds { state.logs_truly(old db, db) }

  issue_for(edit db, edit tx, worker_id, garment, size, quantity, none)
}

// Given the number of a ready request in that size, this fills it, and not the worker's oldest.
pub fn issue_for(
  edit db: State,
  edit tx: Tx,
  worker_id: Str,
  garment: Garment,
  size: SizeName,
  quantity: PieceCount,
  number: Int?,
) {
  claim if succeeds { state.logs_truly(old db, db) }
  claim if succeeds { state.hands_out(old db, db, tx, worker_id) }
  claim if succeeds and number is some(pressed) { not db.has_request(worker_id, pressed) }

  (author, today) = (access.author(tx), db.today(tx.now))
  var card = access.card_to_serve(db, author, worker_id)
  check_still_here(db, tx, worker_id)
  check_allowance(db, worker_id, card, garment, quantity, today)
  held_count = waiting.fill_by_issue(edit db, author, worker_id, garment, size, quantity, number, today)

  piece = Piece { garment, drawn_on: today, issued: Fitting { size, at: tx.now } }
  spec was = card.pieces
  card.add(Piece { ..piece, was_held: true }, held_count)
  card.add(piece, quantity - held_count)
  prove cards.stays_within(was, card.pieces, db.allowance_on(card.terms), today)
  movement = movement_of(:issue, piece, change: -quantity, quantity: quantity)
  save(edit db, edit tx, worker_id, card, movement, proof_only(card.pieces.size - quantity))
}

// Enters an earlier issue, which was drawn before the store used this app. Without it, everyone
// would start with their whole allowance. Returns how many over today's allowance that leaves the
// worker. The route keeps the old word "paper".
export mutation copy_from_paper(
  edit db: State,
  edit tx: Tx,
  worker_id: Text,
  garment: Garment,
  size: SizeName,
  quantity: PieceCount,
  drawn_on: Date,
) -> Int {
  claim if succeeds {
    saved = db.card_of(worker_id)
    allowed = db.allowance_on(saved.terms).limit(garment)
    result == max(0, pieces.used(saved.pieces, garment, db.today(tx.now)) - allowed)
  }

  author = access.author(tx)
  author.check_supervises()
  var card = access.card_to_serve(db, author, worker_id)
  check_still_here(db, tx, worker_id)
  (today, limit) = (db.today(tx.now), db.allowance_on(card.terms).limit(garment))
  check_earlier_issue(card, garment, limit, quantity, drawn_on, today)
  shelf.check_carried(db, garment, size)

  issued = Fitting { size, at: db.start_of(drawn_on) }
  piece = Piece { garment, drawn_on, issued, is_from_paper: true }
  card.add(piece, quantity)
  excess = max(0, pieces.used(card.pieces, garment, today) - limit)
  movement = movement_of(:earlier_issue, piece, change: 0, quantity: quantity)
  save(edit db, edit tx, worker_id, card, movement, proof_only(card.pieces.size - quantity))
  excess
}

fn check_earlier_issue(
  card: Card,
  garment: Garment,
  limit: Limit,
  quantity: PieceCount,
  drawn_on: Date,
  today: Date,
) {
  // A piece that's refused never counts, so none is refused that's already using the allowance.
  claim if drawn_on < today and pieces.is_within_year(drawn_on, today) {
    succeeds
  } else {
    succeeds == (drawn_on == today and pieces.used(card.pieces, garment, today) + quantity <= limit)
  }

  if drawn_on > today {
    fail calls.invalid("That day hasn't come yet.", field: "drawn_on")
  }

  if not pieces.is_within_year(drawn_on, today) {
    fail calls.invalid("Twelve months have passed, so it no longer counts.", field: "drawn_on")
  }

  if drawn_on == today and quantity > pieces.left(card.pieces, garment, limit, today) {
    fail calls.invalid("That would take them over their allowance of {garment.counted(limit)}.")
  }
}

// The damaged piece is thrown away, so nothing goes back on the shelf.
export mutation exchange(
  edit db: State,
  edit tx: Tx,
  seen: Seen<ShownPiece>,
  size: SizeName,
  note: Note,
) {
  claim if succeeds { state.logs_truly(old db, db) }
  claim if succeeds { state.hands_out(old db, db, tx, seen.value.worker_id) }

  worker_id = seen.value.worker_id
  var card = access.card_to_serve(db, access.author(tx), worker_id)
  check_still_here(db, tx, worker_id)
  place = place_of(card, seen)
  (garment, today) = (card.pieces[place].garment, db.today(tx.now))
  check_before_anniversary(card.pieces[place], today)
  waiting.fill_by_exchange(edit db, access.author(tx), worker_id, place, garment, size, today)

  card.exchange(place, Fitting { size, at: tx.now })
  movement = movement_of(:exchange, card.pieces[place], change: -1, note: note)
  save(edit db, edit tx, worker_id, card, movement, proof_only(place))
}

pub fn check_before_anniversary(piece: Piece, today: Date) {
  // The rules would hold if every exchange were refused, so this says exactly when one is in time.
  claim succeeds == pieces.is_within_year(piece.drawn_on, today)

  free_on = pieces.anniversary(piece.drawn_on)
  if today < free_on { return }
  fail calls.invalid("That piece came free on {in_words(free_on)}, so replacing it needs an issue.")
}

// Takes back a piece's latest exchange, or else its issue, and returns the garment to the shelf.
export mutation undo(edit db: State, edit tx: Tx, seen: Seen<ShownPiece>) {
  (author, worker_id) = (access.author(tx), seen.value.worker_id)
  var card = access.card_to_serve(db, author, worker_id)
  place = place_of(card, seen)
  piece = copy card.pieces[place]
  if author.refusal_to_undo(worker_id, piece, tx.now) is some(reason) {
    fail calls.forbidden(reason)
  }

  movement = if piece.exchanges.is_empty() {
    movement_of(:undone_issue, piece, change: if piece.is_from_paper { 0 } else { 1 })
  } else {
    movement_of(:undone_exchange, piece, change: 1)
  }

  card.undo(place)
  save(edit db, edit tx, worker_id, card, movement, proof_only(place))
}

// Puts an issue on the record of the worker who really has the garment. It's an undo and an issue
// in one change, which leaves the shelf alone, so the piece is never there to be held for another.
export mutation move(edit db: State, edit tx: Tx, seen: Seen<ShownPiece>, to_id: Text) {
  claim if succeeds {
    is_move(old db, db, seen.value.worker_id, seen.value.place, to_id, tx.now)
  }

  claim identical(db.shelf, (old db).shelf)

  (author, from_id, today) = (access.author(tx), seen.value.worker_id, db.today(tx.now))
  var first = access.card_to_serve(db, author, from_id)
  place = place_of(first, seen)
  piece = copy first.pieces[place]
  if author.refusal_to_undo(from_id, piece, tx.now) is some(reason) { fail calls.forbidden(reason) }
  if piece.refusal_to_move(today) is some(reason) { fail calls.invalid(reason) }
  if to_id == from_id { fail calls.invalid("That piece is already on their record.") }
  var second = access.card_to_serve(db, author, to_id)
  check_still_here(db, tx, to_id)
  (garment, size) = (piece.garment, piece.issued.size)
  check_allowance(db, to_id, second, garment, 1, today)
  waiting.fill_by_move(edit db, author, to_id, garment, size, today)

  first.undo(place)
  second.add(Piece { garment, drawn_on: today, issued: Fitting { size, at: tx.now } }, 1)
  undone = movement_of(:undone_issue, piece, change: 1)
  issued = movement_of(:issue, piece, change: -1)
  save_move(edit db, edit tx, from_id, first, undone, to_id, second, issued, proof_only(place))
}

// One of today's issues has left the first card and is on the second, and no other piece has
// changed.
spec fn is_move(
  before: State,
  after: State,
  from_id: Str,
  place: Int,
  to_id: Str,
  now: Moment,
) -> Bool {
  (first, second) = (before.card_of(from_id).pieces, before.card_of(to_id).pieces)
  piece = first.get(place) else return false
  issued = Fitting { size: piece.issued.size, at: now }
  theirs = after.card_of(to_id).pieces
  piece.drawn_on == before.today(now)
    and not piece.is_from_paper
    and not piece.was_held
    and cards.is_only_step(first, after.card_of(from_id).pieces, place, :issue_undone)
    and theirs.size == second.size + 1
    and theirs[second.size] == Piece { garment: piece.garment, drawn_on: piece.drawn_on, issued }
    and every i in 0..second.size { theirs[i] == second[i] }
    and every id: Text {
      id == from_id or id == to_id or identical(after.card_of(id), before.card_of(id))
    }
}

// Changes the card, the shelf and the log together, and ends the requests that no longer fit.
// `first` is the place of the first piece that the movement is about.
fn save(
  edit db: State,
  edit tx: Tx,
  worker_id: Str,
  take card: Card,
  movement: Movement,
  first: ProofOnly<Int>,
) {
  proved require movement.tells(db.card_of(worker_id).pieces, card.pieces, first)
  claim if succeeds { state.logs_each_event(old db, db, worker_id) }
  claim if succeeds { state.is_true_entry(old db, db, worker_id, movement) }
  claim if succeeds { db.has_fitting_requests(worker_id, db.today(tx.now)) }
  claim db.adds_no_request(old db, worker_id)

  spec (was, event) = (db.card_of(worker_id).pieces, state.event_in(movement))
  proof steps.counts_a_run(was, card.pieces, event, first, movement.quantity, card.pieces.size)
  db.save_card(worker_id, card)
  shelf.record(edit db, edit tx, worker_id, movement)
  settling.settle(edit db, access.author(tx), worker_id, db.today(tx.now))
}

// This is `save` for a piece that has left `place` on the first card for the end of the second.
fn save_move(
  edit db: State,
  edit tx: Tx,
  from_id: Str,
  take first: Card,
  undone: Movement,
  to_id: Str,
  take second: Card,
  issued: Movement,
  place: ProofOnly<Int>,
) {
  proved require from_id != to_id
  proved require undone.shelf_key() == issued.shelf_key(), undone.change + issued.change == 0
  proved require undone.tells(db.card_of(from_id).pieces, first.pieces, place)
  proved require issued.tells(db.card_of(to_id).pieces, second.pieces, second.pieces.size - 1)
  claim if succeeds { state.logs_each_event(old db, db, from_id) }
  claim if succeeds { state.logs_each_event(old db, db, to_id) }
  claim if succeeds { state.is_true_entry(old db, db, from_id, undone) }
  claim if succeeds { state.is_true_entry(old db, db, to_id, issued) }

  spec (was, end) = (db.card_of(from_id).pieces, first.pieces.size)
  proof steps.counts_a_run(was, first.pieces, state.event_in(undone), place, undone.quantity, end)
  spec (had, size) = (db.card_of(to_id).pieces, second.pieces.size)
  proof steps.counts_a_run(
    had,
    second.pieces,
    state.event_in(issued),
    size - 1,
    issued.quantity,
    size,
  )
  db.save_card(from_id, first)
  db.save_card(to_id, second)
  shelf.record_move(edit db, edit tx, from_id, undone, to_id, issued)
  settling.settle(edit db, access.author(tx), from_id, db.today(tx.now))
  settling.settle(edit db, access.author(tx), to_id, db.today(tx.now))
}

// Finds the piece that the storekeeper was looking at. If someone else has exchanged it since, this
// fails, so that one damaged garment doesn't get two replacements.
pub fn place_of(card: Card, seen: Seen<ShownPiece>) -> Int {
  claim if succeeds {
    0 <= result < card.pieces.size and not card.pieces[result].is_undone
  }

  ShownPiece { worker_id, place, .. } = seen.value
  if card.pieces.get(place) is some(piece) and not piece.is_undone {
    seen.check_unchanged(records.shown(worker_id, place, piece))
    return place
  }

  fail calls.not_found("That piece is no longer on their record.")
}

fn movement_of(
  kind: MovementKind,
  piece: Piece,
  change: Int,
  quantity: Int = 1,
  note: Note = "",
) -> Movement {
  Piece { garment, drawn_on, .. } = piece
  Movement { kind, garment, size: piece.latest().size, quantity, change, drawn_on, note }
}

pub fn check_still_here(db: State, tx: Tx, worker_id: Str) {
  if people.has_left(tx.members, worker_id) {
    fail calls.invalid("{account.name_of(db, worker_id)} has left, and can't be given anything.")
  }
}

pub fn check_allowance(
  db: State,
  worker_id: Str,
  card: Card,
  garment: Garment,
  quantity: PieceCount,
  today: Date,
) {
  // The rules would all hold if every issue were refused, so this says exactly when one fits.
  claim succeeds
    == (pieces.used(card.pieces, garment, today) + quantity
      <= db.allowance_on(card.terms).limit(garment))

  limit = db.allowance_on(card.terms).limit(garment)
  left = pieces.left(card.pieces, garment, limit, today)
  if quantity <= left { return }

  name = account.name_of(db, worker_id)
  if left > 0 {
    fail calls.invalid("{name} can draw only {garment.counted(left)} today.")
  }

  day = pieces.next_free(card.pieces, garment, limit, today)
    else fail calls.invalid("{name} has no allowance for {garment.name}.")
  fail calls.invalid("{name} can't draw more {garment.name} until {in_words(day)}.")
}

fn in_words(day: Date) -> Text { "{time.month_names[day.month - 1]} {day.day}, {day.year}" }

// A worker's visit to the counter, and the checks that the counter and the waiting list share.
import calls { Seen }
import time { Date }
import server/backend { Tx }
import ../share/garments { Garment }
import ./access
import ./account
import ./cards { Card }
import ./people
import ./pieces
import ./records { ShownPiece }
import ./requests { Request }
import ./roles
import ./state { State }

// A mutation edits the card and the requests here, as plain values, and then saves them.
pub data Visit { worker_id: Text, today: Date, card: Card, requests: List<Request> }

// Fails unless the caller may serve this worker.
pub fn begin(db: State, tx: Tx, worker_id: Str) -> Visit {
  claim if succeeds { result.worker_id == worker_id and result.is_begun(db, tx) }

  (author, today) = (access.author(tx), db.today(tx.now))
  card = access.card_to_serve(db, author, worker_id)
  Visit { worker_id, today, card, requests: access.requests_of(db, author, worker_id, today) }
}

// It's for someone whom the caller may serve, and all that may have changed is that requests have
// been taken off it.
pub spec fn Visit.is_begun(self, db: State, tx: Tx) -> Bool {
  roles.keeps_store(tx.role)
    and @worker_id != tx.user_id
    and @today == db.today(tx.now)
    and identical(@card, db.card_of(@worker_id))
    and @has_no_new_request(db)
}

pub spec fn Visit.has_request(self, number: Int) -> Bool {
  opaque

  any it in @requests { it.number == number }
}

pub spec fn Visit.has_no_new_request(self, db: State) -> Bool {
  every number: Int {
    if @has_request(number) { db.has_request(@worker_id, number) }
  }
}

// Once the visit is saved, this says that whatever was taken off it has ended.
pub spec fn Visit.has_each_saved_request(self, db: State) -> Bool {
  every number: Int {
    if db.has_request(@worker_id, number) { @has_request(number) }
  }
}

// Nothing differs, except that some requests may have been taken off.
pub spec fn Visit.only_lacks_requests_of(self, before: Visit) -> Bool {
  identical(self, Visit { ..before, requests: @requests }) and every number: Int {
    if @has_request(number) { before.has_request(number) }
  }
}

// ## Checks

// Finds the piece that the storekeeper was looking at. If someone else has exchanged it since, this
// fails, so that one damaged garment doesn't get two replacements.
pub fn Visit.place_of(self, seen: Seen<ShownPiece>) -> Int {
  claim if succeeds {
    0 <= result < @card.pieces.size and not @card.pieces[result].is_undone
  }

  ShownPiece { worker_id, place, .. } = seen.value
  if @card.pieces.get(place) is some(piece) and not piece.is_undone {
    seen.check_unchanged(records.shown(worker_id, place, piece))
    return place
  }

  fail calls.not_found("That piece is no longer on their record.")
}

pub fn Visit.check_still_here(self, db: State, tx: Tx) {
  if people.has_left(tx.members, @worker_id) {
    fail calls.invalid("{account.name_of(db, @worker_id)} has left, and can't be given anything.")
  }
}

pub fn Visit.check_allowance(self, db: State, garment: Garment, quantity: Int) {
  require quantity > 0

  // The rules would all hold if every issue were refused, so this says exactly when one fits.
  claim succeeds
    == (pieces.used(@card.pieces, garment, @today) + quantity
      <= db.allowance_on(@card.terms).limit(garment))

  limit = db.allowance_on(@card.terms).limit(garment)
  left = pieces.left(@card.pieces, garment, limit, @today)
  if quantity <= left { return }

  name = account.name_of(db, @worker_id)
  if left > 0 {
    fail calls.invalid("{name} can draw only {garment.counted(left)} today.")
  }

  day = pieces.next_free(@card.pieces, garment, limit, @today)
    else fail calls.invalid("{name} has no allowance for {garment.name}.")
  fail calls.invalid("{name} can't draw more {garment.name} until {in_words(day)}.")
}

pub fn Visit.check_before_anniversary(self, place: Int) {
  require 0 <= place < @card.pieces.size

  // The rules would hold if every exchange were refused, so this says exactly when one is in time.
  claim succeeds == pieces.is_within_year(@card.pieces[place].drawn_on, @today)

  free_on = pieces.anniversary(@card.pieces[place].drawn_on)
  if @today < free_on { return }
  fail calls.invalid("That piece came free on {in_words(free_on)}, so replacing it needs an issue.")
}

fn in_words(day: Date) -> Text { "{time.month_names[day.month - 1]} {day.day}, {day.year}" }

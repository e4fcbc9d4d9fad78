// The waiting list, on which the store keeps those whom it couldn't serve.
import calls { Seen }
import fields
import time { Date }
import server/backend { Now, Tx, User }
import ../share/garments { Garment, SizeName }
import ./access { Caller }
import ./account
import ./cards { Card }
import ./counter { PieceCount }
import ./holds { Holds }
import ./pieces { Piece }
import ./records { ShownPiece }
import ./requests { Exchange, Request }
import ./roles
import ./settling
import ./shelf
import ./state { Note, State }

pub type RequestKind = issue | exchange
pub type Readiness = ready | waiting

// What a decision about a request rests on. That it has become ready needn't stop anyone.
pub data Asked {
  number: Int,
  worker_id: Text,
  garment: Garment,
  size: SizeName,
  kind: RequestKind,
  day: Date,
}

pub data ListedRequest {
  asked: Asked,
  worker: Text,
  status: Readiness,
  may_serve: Bool,  // whether the viewer may hand it over or cancel it
}

pub ListedRequest is fields.Fields

// Gives the oldest first.
export query list(user: User, db: State, now: Now) -> List<ListedRequest> {
  (viewer, today) = (access.viewer(user), db.today(now))
  viewer.check_keeps_store()
  holds = db.holds(today)
  rows = db.waiting.all().keys().flat_map(worker_id => {
    access.requests_of(db, viewer, worker_id, today).map(request => ListedRequest {
      asked: shown(worker_id, request),
      worker: account.name_of(db, worker_id),
      status: if holds.is_ready(request) { :ready } else { :waiting },
      may_serve: viewer.refusal_to_serve(worker_id) is none,
    })
  })

  rows.sorted_by(it => it.asked.number)
}

fn shown(worker_id: Str, request: Request) -> Asked {
  Request { number, garment, size, asked_on, exchange } = request
  kind: RequestKind = if exchange is none { :issue } else { :exchange }
  Asked { number, worker_id, garment, size, kind, day: asked_on }
}

export mutation ask_for_issue(
  edit db: State,
  edit tx: Tx,
  worker_id: Text,
  garment: Garment,
  size: SizeName,
  quantity: PieceCount,
) {
  claim if succeeds { roles.keeps_store(tx.role) and worker_id != tx.user_id }
  claim identical(db, State { ..old db, waiting: db.waiting, requests_made: db.requests_made })

  (author, today) = (access.author(tx), db.today(tx.now))
  card = access.card_to_serve(db, author, worker_id)
  counter.check_still_here(db, tx, worker_id)
  shelf.check_carried(db, garment, size)
  var theirs = access.requests_of(db, author, worker_id, today)
  check_room(
    db,
    worker_id,
    card,
    requests.issues_on(theirs, garment, today),
    garment,
    quantity,
    today,
  )

  for _ in 0..quantity {
    theirs.push(Request { number: db.next_request_number(), garment, size, asked_on: today })
  }

  settling.save(edit db, worker_id, card, theirs, today)
}

// `asked` is how many issue requests they already have for the garment.
fn check_room(
  db: State,
  worker_id: Str,
  card: Card,
  asked: Int,
  garment: Garment,
  quantity: PieceCount,
  today: Date,
) {
  require asked >= 0
  claim succeeds == (asked + quantity <= db.left_on(card, garment, today))

  left = pieces.left(card.pieces, garment, db.allowance_on(card.terms).limit(garment), today)
  if asked > 0 and asked + quantity > left {
    name = account.name_of(db, worker_id)
    fail calls.invalid(
      "{name} can draw {garment.counted(left)} today, and is already waiting for {asked}."
    )
  }

  counter.check_allowance(db, worker_id, card, garment, quantity, today)
}

export mutation ask_for_exchange(
  edit db: State,
  edit tx: Tx,
  seen: Seen<ShownPiece>,
  size: SizeName,
) {
  claim if succeeds {
    roles.keeps_store(tx.role) and seen.value.worker_id != tx.user_id
  }

  claim identical(db, State { ..old db, waiting: db.waiting, requests_made: db.requests_made })

  (author, worker_id, today) = (access.author(tx), seen.value.worker_id, db.today(tx.now))
  card = access.card_to_serve(db, author, worker_id)
  counter.check_still_here(db, tx, worker_id)
  place = counter.place_of(card, seen)
  Piece { garment, drawn_on, .. } = card.pieces[place]
  counter.check_before_anniversary(card.pieces[place], today)
  shelf.check_carried(db, garment, size)
  var theirs = access.requests_of(db, author, worker_id, today)
  if theirs.any(it => it.exchange?.place == place) {
    fail calls.invalid("That piece is already waiting for an exchange.")
  }

  exchange = Exchange { place, free_on: pieces.anniversary(drawn_on) }
  theirs.push(Request {
    number: db.next_request_number(),
    garment,
    size,
    asked_on: today,
    exchange,
  })

  settling.save(edit db, worker_id, card, theirs, today)
}

export mutation cancel(edit db: State, edit tx: Tx, seen: Seen<Asked>) {
  claim if succeeds {
    roles.keeps_store(tx.role) and seen.value.worker_id != tx.user_id
  }

  (author, worker_id, today) = (access.author(tx), seen.value.worker_id, db.today(tx.now))
  card = access.card_to_serve(db, author, worker_id)
  number = find(db, author, seen, today).number
  others = access.requests_of(db, author, worker_id, today).filter(it => it.number != number)
  settling.save(edit db, worker_id, card, others, today)
}

// This is an ordinary issue or exchange, which is refused unless the request is still there and
// ready. It ends that very request, even if the worker has an older one in the same size.
export mutation hand_over(edit db: State, edit tx: Tx, seen: Seen<Asked>, note: Note = "") {
  claim if succeeds { state.logs_truly(old db, db) }
  claim if succeeds { state.hands_out(old db, db, tx, seen.value.worker_id) }

  // A press needs its request, and leaves none for another. No two requests get the same number.
  spec pressed = seen.value
  claim if succeeds { (old db).has_request(pressed.worker_id, pressed.number) }
  claim if succeeds and are_numbered_apart((old db).requests_of(pressed.worker_id)) {
    not db.has_request(pressed.worker_id, pressed.number)
  }

  (author, worker_id, today) = (access.author(tx), seen.value.worker_id, db.today(tx.now))
  card = access.card_to_serve(db, author, worker_id)
  request = find(db, author, seen, today)
  if not db.holds(today).is_ready(request) { fail calls.invalid("That request isn't ready yet.") }

  Request { number, garment, size, exchange, .. } = request
  if exchange?.place is some(place) {
    damaged = Seen.of(records.shown(worker_id, place, card.pieces[place]))
    counter.exchange(edit db, edit tx, damaged, size, note)
  } else {
    counter.issue_for(edit db, edit tx, worker_id, garment, size, 1, number)
  }
}

spec fn are_numbered_apart(theirs: [Request]) -> Bool {
  opaque

  every a in theirs {
    every b in theirs { a.number != b.number or identical(a, b) }
  }
}

// Finds the request that the storekeeper was looking at, and fails if it has changed since.
fn find(db: State, author: Caller, seen: Seen<Asked>, today: Date) -> Request {
  claim if succeeds { is_found_in(result, db, seen.value, today) }

  Asked { worker_id, number, .. } = seen.value
  request = access.requests_of(db, author, worker_id, today).first_where(it => it.number == number)
    else fail calls.not_found("That request is no longer on the waiting list.")
  seen.check_unchanged(shown(worker_id, request))
  request
}

spec fn is_found_in(found: Request, db: State, asked: Asked, today: Date) -> Bool {
  opaque

  found.number == asked.number and any it in db.requests_of(asked.worker_id) {
    it.number == found.number
      and (found.exchange is none or (it.is_exchange_on(today) and it.exchange == found.exchange))
  }
}

// ## Taking pieces from the shelf

// Ends the requests that an issue fills, or fails if it would take a piece that's held for another.
// `number` is as for `counter.issue_for`. Returns how many of the pieces were held for them.
pub fn fill_by_issue(
  edit db: State,
  author: Caller,
  worker_id: Str,
  garment: Garment,
  size: Str,
  quantity: PieceCount,
  number: Int?,
  today: Date,
) -> Size {
  claim db.changes_only_requests_of(old db, worker_id)
  claim if succeeds and number is some(pressed) { not db.has_request(worker_id, pressed) }

  theirs = access.requests_of(db, author, worker_id, today)
  holds = db.holds(today)
  var filled = theirs.filter(it => it.exchange is none and holds.has_piece_for(it, garment, size))
  if number is some(pressed) { filled.retain(it => it.number == pressed) }
  filled.truncate(quantity)
  check_not_held(db, holds, garment, size, quantity, filled.size)
  db.save_requests(worker_id, theirs.filter(it => it.number != number and not filled.has(it)))
  filled.size
}

// An exchange ends its piece's request, even if that was for another size.
pub fn fill_by_exchange(
  edit db: State,
  author: Caller,
  worker_id: Str,
  place: Int,
  garment: Garment,
  size: Str,
  today: Date,
) {
  claim db.changes_only_requests_of(old db, worker_id)
  spec had = (old db).requests_of(worker_id)
  claim if succeeds and are_numbered_apart(had) {
    every it in had {
      if it.is_exchange_on(today) and it.exchange?.place == place {
        not db.has_request(worker_id, it.number)
      }
    }
  }

  theirs = access.requests_of(db, author, worker_id, today)
  holds = db.holds(today)
  has_own = theirs.any(it => it.exchange?.place == place and holds.has_piece_for(it, garment, size))
  check_not_held(db, holds, garment, size, 1, Int(has_own))
  db.save_requests(worker_id, theirs.filter(it => it.exchange?.place != place))
}

// A move takes nothing from the shelf, so the request that it ends needn't be ready.
pub fn fill_by_move(
  edit db: State,
  author: Caller,
  worker_id: Str,
  garment: Garment,
  size: Str,
  today: Date,
) {
  claim db.changes_only_requests_of(old db, worker_id)

  theirs = access.requests_of(db, author, worker_id, today)
  oldest =
    theirs.first_where(it => it.exchange is none and it.garment == garment and it.size == size)
  db.save_requests(worker_id, theirs.filter(it => it.number != oldest?.number))
}

// `own` of the pieces are held for the requests that they'll fill. If nothing else is held,
// `shelf.record` says whether there are enough.
fn check_not_held(db: State, holds: Holds, garment: Garment, size: Str, quantity: Int, own: Int) {
  spec hold = holds.in_size(garment, size)
  spec available = (db.shelf.row((garment.name, size)) else 0) - hold.held
  claim succeeds == (hold.held <= own or quantity <= own + available)

  there = db.shelf.get((garment.name, size)) else 0
  for_others = holds.in_size(garment, size).held - own
  if for_others > 0 and quantity > there - for_others {
    reason = if for_others == 1 {
      "is being held for another request"
    } else {
      "are being held for other requests"
    }

    fail calls.invalid(
      "The shelf has {garment.counted(there)} in size {size}, but {for_others} {reason}."
    )
  }
}

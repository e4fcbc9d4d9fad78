// The waiting list, on which the store keeps those whom it couldn't serve.
import calls { Seen }
import fields
import time { Date }
import server/backend { Now, Tx, User }
import ../share/garments { Garment, SizeName }
import ./access
import ./account
import ./counter { PieceCount }
import ./pieces { Piece }
import ./records { ShownPiece }
import ./requests { Exchange, Request }
import ./roles
import ./settling
import ./shelf
import ./state { Note, State }
import ./visits { Visit }

pub type RequestKind = issue | exchange
pub type Readiness = ready | waiting

// What a decision about a request rests on. That it has become ready needn't stop anyone.
pub data Asked {
  number: Int,
  worker_id: Text,
  garment: Garment,
  size: SizeName,
  kind: RequestKind,
  day: Date,
}

pub data ListedRequest {
  asked: Asked,
  worker: Text,
  status: Readiness,
  may_serve: Bool,  // whether the viewer may hand it over or cancel it
}

pub ListedRequest is fields.Fields

// Gives the oldest first.
export query list(user: User, db: State, now: Now) -> List<ListedRequest> {
  (viewer, today) = (access.viewer(user), db.today(now))
  viewer.check_keeps_store()
  holds = db.holds(today)
  rows = db.waiting.all().keys().flat_map(worker_id => {
    access.requests_of(db, viewer, worker_id, today).map(request => ListedRequest {
      asked: shown(worker_id, request),
      worker: account.name_of(db, worker_id),
      status: if holds.is_ready(request) { :ready } else { :waiting },
      may_serve: viewer.refusal_to_serve(worker_id) is none,
    })
  })

  rows.sorted_by(it => it.asked.number)
}

fn shown(worker_id: Str, request: Request) -> Asked {
  Request { number, garment, size, asked_on, exchange } = request
  kind: RequestKind = if exchange is none { :issue } else { :exchange }
  Asked { number, worker_id, garment, size, kind, day: asked_on }
}

export mutation ask_for_issue(
  edit db: State,
  edit tx: Tx,
  worker_id: Text,
  garment: Garment,
  size: SizeName,
  quantity: PieceCount,
) {
  claim if succeeds { roles.keeps_store(tx.role) and worker_id != tx.user_id }
  claim identical(db, State { ..old db, waiting: db.waiting, requests_made: db.requests_made })

  var visit = visits.begin(db, tx, worker_id)
  visit.check_still_here(db, tx)
  shelf.check_carried(db, garment, size)
  check_room(db, visit, garment, quantity)

  for _ in 0..quantity {
    number = db.next_request_number()
    visit.requests.push(Request { number, garment, size, asked_on: visit.today })
  }

  settling.save(edit db, visit)
}

fn check_room(db: State, visit: Visit, garment: Garment, quantity: PieceCount) {
  claim succeeds
    == (requests.issues_on(visit.requests, garment, visit.today) + quantity
      <= db.left_on(visit.card, garment, visit.today))

  Visit { worker_id, card, today, .. } = visit
  asked = requests.issues_on(visit.requests, garment, today)
  left = pieces.left(card.pieces, garment, db.allowance_on(card.terms).limit(garment), today)
  if asked > 0 and asked + quantity > left {
    name = account.name_of(db, worker_id)
    fail calls.invalid(
      "{name} can draw {garment.counted(left)} today, and is already waiting for {asked}."
    )
  }

  visit.check_allowance(db, garment, quantity)
}

export mutation ask_for_exchange(
  edit db: State,
  edit tx: Tx,
  seen: Seen<ShownPiece>,
  size: SizeName,
) {
  claim if succeeds {
    roles.keeps_store(tx.role) and seen.value.worker_id != tx.user_id
  }

  claim identical(db, State { ..old db, waiting: db.waiting, requests_made: db.requests_made })

  var visit = visits.begin(db, tx, seen.value.worker_id)
  visit.check_still_here(db, tx)
  place = visit.place_of(seen)
  Piece { garment, drawn_on, .. } = visit.card.pieces[place]
  visit.check_before_anniversary(place)
  shelf.check_carried(db, garment, size)
  if visit.requests.any(it => it.exchange?.place == place) {
    fail calls.invalid("That piece is already waiting for an exchange.")
  }

  exchange = Exchange { place, free_on: pieces.anniversary(drawn_on) }
  number = db.next_request_number()
  visit.requests.push(Request { number, garment, size, asked_on: visit.today, exchange })
  settling.save(edit db, visit)
}

export mutation cancel(edit db: State, edit tx: Tx, seen: Seen<Asked>) {
  claim if succeeds {
    roles.keeps_store(tx.role) and seen.value.worker_id != tx.user_id
  }

  var visit = visits.begin(db, tx, seen.value.worker_id)
  _ = take_off(edit visit, seen)
  settling.save(edit db, visit)
}

// Gives the worker the piece that's held for a request, as an ordinary issue or exchange. It ends
// that very request, even if they have an older one in the same size.
export mutation hand_over(edit db: State, edit tx: Tx, seen: Seen<Asked>, note: Note = "") {
  claim if succeeds { state.logs_truly(old db, db) }
  claim if succeeds { state.hands_out(old db, db, tx, seen.value.worker_id) }

  // A press needs its request, and leaves none for another.
  spec pressed = seen.value
  claim if succeeds { (old db).has_request(pressed.worker_id, pressed.number) }
  claim if succeeds { not db.has_request(pressed.worker_id, pressed.number) }

  var visit = visits.begin(db, tx, seen.value.worker_id)
  request = take_off(edit visit, seen)
  if not db.holds(visit.today).is_ready(request) {
    fail calls.invalid("That request isn't ready yet.")
  }

  visit.check_still_here(db, tx)
  Request { garment, size, exchange, .. } = request
  if exchange?.place is some(place) {
    visit.check_before_anniversary(place)
    counter.give_exchange(edit db, edit tx, visit, place, size, note)
  } else {
    visit.check_allowance(db, garment, 1)
    counter.give_issue(edit db, edit tx, visit, garment, size, quantity: 1, held_count: 1)
  }
}

// Takes the request that the storekeeper was looking at off the visit. This fails if it has changed
// since.
fn take_off(edit visit: Visit, seen: Seen<Asked>) -> Request {
  claim visit.only_lacks_requests_of(old visit)
  claim if succeeds {
    (old visit).has_request(seen.value.number) and not visit.has_request(seen.value.number)
  }

  Asked { worker_id, number, .. } = seen.value
  request = copy visit.requests.first_where(it => it.number == number)
    else fail calls.not_found("That request is no longer on the waiting list.")
  seen.check_unchanged(shown(worker_id, request))
  visit.requests.retain(it => it.number != number)
  request
}

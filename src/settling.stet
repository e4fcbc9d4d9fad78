// Saves a worker's requests, cut to those that their allowance lets them keep.
import time { Date }
import ./access { Caller }
import ./cards { Card }
import ./requests { Request }
import ./state { State }

// Saves those of a worker's requests that this card lets them keep.
pub fn save(edit db: State, worker_id: Str, card: Card, theirs: [Request], today: Date) {
  proved require identical(card, db.card_of(worker_id))
  claim db.changes_only_requests_of(old db, worker_id) and db.has_fitting_requests(worker_id, today)

  db.save_requests(
    worker_id,
    requests.settled(theirs, card.pieces, db.allowance_on(card.terms), today),
  )
}

// Ends the requests that no longer fit. Call this after changing a worker's pieces or allowance.
pub fn settle(edit db: State, author: Caller, worker_id: Str, today: Date) {
  claim db.changes_only_requests_of(old db, worker_id)
  claim if succeeds { db.has_fitting_requests(worker_id, today) }
  claim db.adds_no_request(old db, worker_id)

  if not db.waiting.has(worker_id) { return }
  (card, theirs) =
    (access.card(db, author, worker_id), access.requests_of(db, author, worker_id, today))
  save(edit db, worker_id, card, theirs, today)
}

pub fn settle_everyone(edit db: State, author: Caller, today: Date) {
  claim identical(db, State { ..old db, waiting: db.waiting })
  claim if succeeds {
    every id: Text { db.has_fitting_requests(id, today) }
  }

  ids = db.waiting.all().keys()
  for done, worker_id in ids {
    invariant identical(db, State { ..old db, waiting: db.waiting })
    invariant every id: Text { ids[done..].has(id) or db.has_fitting_requests(id, today) }

    settle(edit db, author, worker_id, today)
  }
}

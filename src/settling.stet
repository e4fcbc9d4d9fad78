// Saves a worker's requests, cut to those that their allowance lets them keep.
import time { Date }
import ./access { Caller }
import ./requests
import ./state { State }
import ./visits { Visit }

// Saves those of the visit's requests that its card lets them keep. It doesn't save the card.
pub fn save(edit db: State, visit: Visit) {
  spec card = visit.card
  claim db.changes_only_requests_of(old db, visit.worker_id)
  claim requests.all_fit(
    db.requests_of(visit.worker_id),
    card.pieces,
    db.allowance_on(card.terms),
    visit.today,
  )
  claim visit.has_each_saved_request(db)

  allowance = db.allowance_on(visit.card.terms)
  kept = requests.settled(visit.requests, visit.card.pieces, allowance, visit.today)
  db.save_requests(visit.worker_id, kept)
}

// Ends the requests that no longer fit. Call this after changing a worker's allowance.
pub fn settle(edit db: State, author: Caller, worker_id: Str, today: Date) {
  claim db.changes_only_requests_of(old db, worker_id)
  claim if succeeds { db.has_fitting_requests(worker_id, today) }
  claim db.adds_no_request(old db, worker_id)

  if not db.waiting.has(worker_id) { return }
  card = access.card(db, author, worker_id)
  theirs = access.requests_of(db, author, worker_id, today)
  save(edit db, Visit { worker_id, today, card, requests: theirs })
}

pub fn settle_everyone(edit db: State, author: Caller, today: Date) {
  claim identical(db, State { ..old db, waiting: db.waiting })
  claim if succeeds {
    every id: Text { db.has_fitting_requests(id, today) }
  }

  ids = db.waiting.all().keys()
  for done, worker_id in ids {
    invariant identical(db, State { ..old db, waiting: db.waiting })
    invariant every id: Text { ids[done..].has(id) or db.has_fitting_requests(id, today) }

    settle(edit db, author, worker_id, today)
  }
}

// The people who draw from the store, and the allowance that each of them has.
import calls { Edit }
import fields
import time { Date }
import unicode
import server/backend { Now, Tx, User }
import ../share/garments { Allowance, Garment }
import ./access
import ./account
import ./cards
import ./jobs
import ./people
import ./pieces
import ./records { Record }
import ./settling
import ./state { database, State }

pub data Terms { job_id: Text?, own_allowance: Allowance? = none }

pub data WorkerRow {
  key id: Text,
  name: Text,
  job: Text?,
  allowance: Allowance,
  left: Allowance,
  next_free: Date?,
}

pub WorkerRow is fields.Fields

pub data Worker {
  record: Record,
  email: Text,  // which tells apart two people who have the same name
  job: Text?,
  terms: Terms,
  refusal: Text?,      // why the viewer can't hand them anything
  may_backdate: Bool,  // The route keeps this old word for adding an earlier issue.
  may_set_terms: Bool,
  may_undo: List<Bool>,  // by each piece's place
  may_move: List<Bool>,  // likewise
}

pub data Recipient { id: Text, name: Text, email: Text }

// A query that takes `db` can't read the accounts, which say who has left.
export query list(user: User, now: Now) -> List<WorkerRow> {
  db = database.state()
  (viewer, today) = (access.viewer(user), db.today(now))
  viewer.check_keeps_store()
  people.still_here(db, database.members())
    .map(id => row_of(db, id, access.card(db, viewer, id), today))
}

fn row_of(db: State, id: Str, card: cards.Card, today: Date) -> WorkerRow {
  claim result.allowance == db.allowance_on(card.terms)
  claim every garment: Garment {
    result.left.limit(garment) == db.left_on(card, garment, today)
  }

  // The next free day is the first for any garment.
  claim if result.next_free is some(day) {
    any garment: Garment {
      db.left_on(card, garment, day) > db.left_on(card, garment, today)
    }
  }

  claim every garment: Garment {
    every day: Date {
      if db.left_on(card, garment, day) > db.left_on(card, garment, today) {
        result.next_free is some(first) and first <= day
      }
    }
  }

  allowance = db.allowance_on(card.terms)
  left = Allowance {
    shirts: pieces.left(card.pieces, :shirts, allowance.shirts, today),
    trousers: pieces.left(card.pieces, :trousers, allowance.trousers, today),
    boots: pieces.left(card.pieces, :boots, allowance.boots, today),
  }

  next_free = Garment.all
    .filter_map(it => pieces.next_free(card.pieces, it, allowance.limit(it), today))
    .min()
  WorkerRow {
    id,
    name: account.name_of(db, id),
    job: described(db, card.terms),
    allowance,
    left,
    next_free,
  }
}

export query one(user: User, now: Now, worker_id: Text) -> Worker {
  (viewer, db) = (access.viewer(user), database.state())
  viewer.check_keeps_store()
  card = access.card(db, viewer, worker_id)
  refusal: Text? = if people.has_left(database.members(), worker_id) {
    "They have left, and can't be given anything."
  } else {
    viewer.refusal_to_serve(worker_id)
  }

  may_undo = card.pieces.map(piece => viewer.refusal_to_undo(worker_id, piece, now) is none)
  today = db.today(now)
  Worker {
    record: records.record_of(db, viewer, worker_id, now),
    email: email_of(worker_id),
    job: described(db, card.terms),
    terms: shown(db, card.terms),
    may_backdate: viewer.supervises() and refusal is none,
    refusal,
    may_set_terms: viewer.supervises(),
    may_move: List.filled_by(
      may_undo.size,
      i => may_undo[i] and card.pieces[i].refusal_to_move(today) is none,
    ),
    may_undo,
  }
}

// Those to whom the viewer could move this worker's piece, by name.
export query recipients(user: User, worker_id: Text) -> List<Recipient> {
  (viewer, db) = (access.viewer(user), database.state())
  viewer.check_keeps_store()
  people.still_here(db, database.members())
    .filter(id => id != worker_id and viewer.refusal_to_serve(id) is none)
    .map(id => Recipient { id, name: account.name_of(db, id), email: email_of(id) })
    .sorted_by(it => (unicode.name_key(it.name), it.email))
}

fn email_of(id: Str) -> Text { database.members().get(id)?.name else "" }

// It's none for someone who hasn't been given an allowance.
fn described(db: State, terms: cards.Terms) -> Text? {
  job = db.jobs.get(terms.job_id else "")
  if terms.own_allowance is none { return job?.name }
  if job is some(found) { "{found.name} (own allowance)" } else { "Own allowance" }
}

// The job of someone who has left may have been removed since.
fn shown(db: State, terms: cards.Terms) -> Terms {
  job_id = if db.jobs.has(terms.job_id else "") { terms.job_id } else { none }
  Terms { job_id, own_allowance: terms.own_allowance }
}

export mutation set_terms(
  edit db: State,
  edit tx: Tx,
  worker_id: Text,
  change: Edit<Terms>,
) -> Terms {
  author = access.author(tx)
  author.check_supervises()
  var card = access.card(db, author, worker_id)
  terms = change.over(shown(db, card.terms))
  if terms.job_id is some(id) { _ = jobs.find(db, id) }
  card.terms = cards.Terms { job_id: terms.job_id, own_allowance: terms.own_allowance }
  db.save_card(worker_id, card)
  settling.settle(edit db, author, worker_id, db.today(tx.now))
  terms
}

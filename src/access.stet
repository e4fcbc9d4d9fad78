// Who may see and do what. Queries and mutations ask these functions, and don't test the caller
// themselves.
import calls
import time { Date }
import server/backend { Tx, User }
import server/private_rows { Private }
import ./cards { Card }
import ./pieces { Piece }
import ./requests { Request }
import ./roles { Role }
import ./state { State }

// Whoever is calling. Only this module can make one, so an export can't ask as someone else.
pub check Caller { pub readonly id: Text, pub readonly rank: Int }

pub fn viewer(user: User) -> Caller { Caller { id: user.id, rank: user.role } }

// A mutation's caller comes from its transaction, since that's who `State.rules` judges.
pub fn author(tx: Tx) -> Caller { Caller { id: tx.user_id, rank: tx.role } }

pub fn Caller.keeps_store(self) -> Bool { roles.keeps_store(@rank) }
pub fn Caller.supervises(self) -> Bool { roles.supervises(@rank) }

const only_for_the_store = "That's only for a storekeeper or a supervisor."

pub fn Caller.check_keeps_store(self) {
  if not @keeps_store() { fail calls.forbidden(only_for_the_store) }
}

pub fn Caller.check_supervises(self) {
  if not @supervises() { fail calls.forbidden("That's only for a supervisor.") }
}

// ## Private rows

// This is the only way that an export can look inside a card, an entry of the log or a worker's
// requests.
pub fn open<T>(caller: Caller, row: Private<T>) -> read T? {
  from row

  claim (result is not none) == (row.owner == caller.id or caller.rank >= Role.storekeeper.rank())

  if not caller.may_see(row.owner) { return none }
  row.read(private_rows.read_as(row.owner))
}

fn Caller.may_see(self, worker_id: Str) -> Bool { worker_id == @id or @keeps_store() }

// A worker who asks for another's card is told the same as if there were no such person.
pub fn card(db: State, caller: Caller, worker_id: Str) -> Card {
  claim if succeeds {
    worker_id == caller.id or caller.rank >= Role.storekeeper.rank()
  }

  claim if succeeds { identical(result, db.card_of(worker_id)) }

  if not caller.may_see(worker_id) or not db.names.has(worker_id) { fail no_such_record() }
  row = db.cards.get(worker_id) else return Card {}
  open(caller, row) else fail no_such_record()
}

// A worker's requests as they are today, oldest first.
pub fn requests_of(db: State, caller: Caller, worker_id: Str, today: Date) -> List<Request> {
  if not caller.may_see(worker_id) { fail no_such_record() }
  row = db.waiting.get(worker_id) else return []
  requests.as_of(open(caller, row) else fail no_such_record(), today)
}

fn no_such_record() -> calls.CallError {
  calls.not_found("There's no record here that you can see.")
}

// Says why the caller may not hand out or correct this worker's pieces, or gives none if they may.
// A record asks this too, so the page offers only what the server would allow.
pub fn Caller.refusal_to_serve(self, worker_id: Str) -> Str? {
  if not @keeps_store() { return only_for_the_store }
  if worker_id == @id {
    return "You can't serve yourself. Ask another storekeeper or a supervisor."
  }

  none
}

pub fn card_to_serve(db: State, caller: Caller, worker_id: Str) -> Card {
  claim if succeeds { caller.keeps_store() and worker_id != caller.id }
  claim if succeeds { identical(result, db.card_of(worker_id)) }

  if caller.refusal_to_serve(worker_id) is some(reason) { fail calls.forbidden(reason) }
  card(db, caller, worker_id)
}

// Undoing an issue gives the allowance back, so a storekeeper can only undo a recent entry.
pub fn Caller.refusal_to_undo(self, worker_id: Str, piece: Piece, now: Moment) -> Str? {
  // The rules would hold if every undo were refused, so this says exactly when one is allowed.
  spec is_recent = if piece.exchanges.last() is some(exchange) {
    now - exchange.at < 24h
  } else {
    now - piece.issued.at < 24h and not piece.is_from_paper
  }

  claim (result is none) == (worker_id != @id and (@supervises() or (@keeps_store() and is_recent)))

  if @refusal_to_serve(worker_id) is some(reason) { return reason }
  if @supervises() { return none }
  if not piece.is_from_shelf() { return "Only a supervisor can undo an earlier issue." }

  if now - piece.latest().at < 24h { return none }
  "Only a supervisor can undo an entry that's over a day old."
}

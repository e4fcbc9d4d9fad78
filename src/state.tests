// These tests break each rule in `State.rules` on purpose. The mutations never do, so nothing else
// would notice if a rule were weakened or removed.
import ./pieces { date, drawn }

const today = Date { year: 2027, month: 3, day: 1 }
const fitter = Job { name: "Fitter", allowance: Allowance { shirts: 2, trousers: 3, boots: 0 } }

// Ann is a worker, Sam is a storekeeper, and Sue is a supervisor.
table role_of(user_id: Str) -> Role {
  "sue" => :supervisor
  "sam" => :storekeeper
  else  => :worker
}

// Each of them is a fitter, and has drawn one of their two shirts.
fn sample_state() -> State {
  var sample = State {}
  sample.names.insert("ann", "Ann")
  sample.jobs.insert("fitter", fitter)
  deliver(edit sample, "first", "sam")
  for id in ["ann", "sam", "sue"] {
    card = Card { terms: Terms { job_id: "fitter" }, pieces: [drawn(:shirts, date("2026-03-02"))] }
    sample.cards.insert(id, Private(id, card))
  }

  sample
}

// Puts five shirts on the shelf, and in the log.
fn deliver(edit db: State, id: Str, author_id: Str) {
  movement = Movement { kind: :delivery, garment: :shirts, size: "M", quantity: 5, change: 5 }
  db.log.put((today, id), Private(the_store, Entry { movement, author_id }))
  db.shelf.put(("shirts", "M"), 5 * db.log.size())
}

fn is_allowed(user_id: Str, make_edit: fn(edit State)) -> Bool {
  before = sample_state()
  var after = copy before
  var tx = saved_state.fake_tx(user_id, today.start_of_day(), role_of(user_id).rank())
  make_edit(edit after)
  saved_state.run_rules(before, after, edit tx)
  tx.broken_rule is none
}

fn may_edit_card(user_id: Str, worker_id: Str, make_edit: fn(edit Card)) -> Bool {
  is_allowed(user_id, db => {
    var card = card_in(db.cards.get(worker_id))
    make_edit(edit card)
    db.cards.put(worker_id, Private(worker_id, card))
  })
}

test "no issue takes a worker over their allowance" {
  shirt = drawn(:shirts, today)
  expect may_edit_card("sam", "ann", card => card.pieces.push(shirt))
  expect not may_edit_card("sue", "ann", card => card.pieces.extend([shirt, shirt]))
  expect not may_edit_card("sue", "ann", card => card.pieces.push(drawn(:boots, today)))
}

test "a piece keeps its date, even through an exchange" {
  replacement = drawn(:shirts, today).issued
  expect may_edit_card("sam", "ann", card => card.pieces[0].exchanges.push(replacement))
  expect not may_edit_card("sue", "ann", card => { card.pieces[0].drawn_on = today })
  expect not may_edit_card("sue", "ann", card => { card.pieces[0].garment = :trousers })
  expect not may_edit_card("sue", "ann", card => card.pieces.clear())
  expect not is_allowed("sue", db => db.cards.remove("ann"))

  shirt = drawn(:shirts, today)
  expect not cards.keeps_dates([pieces.Piece { ..shirt, is_undone: true }], [shirt])
}

test "an issue is dated today, or earlier by a supervisor" {
  (earlier, later) = (drawn(:shirts, date("2027-02-28")), drawn(:shirts, date("2027-03-02")))
  expect may_edit_card("sue", "ann", card => card.pieces.push(earlier))
  expect not may_edit_card("sam", "ann", card => card.pieces.push(earlier))
  expect not may_edit_card("sue", "ann", card => card.pieces.push(later))
}

test "only the store hands out pieces, and never to oneself" {
  (id, shirt) = (each("ann", "sam", "sue"), drawn(:shirts, today))
  expect may_edit_card("sam", "sue", card => card.pieces.push(shirt))
  expect not may_edit_card(id, id, card => card.pieces.push(shirt))
  expect not may_edit_card(id, id, card => card.pieces[0].exchanges.push(shirt.issued))
  expect not may_edit_card(id, id, card => { card.pieces[0].is_undone = true })
}

test "a worker changes only their own card" {
  large = drawn(:shirts, today, "L").issued
  expect may_edit_card("ann", "ann", card => { card.stated_sizes[:shirts] = large })
  expect not may_edit_card("ann", "sam", card => { card.stated_sizes[:shirts] = large })
}

test "a card belongs to the worker it's saved under" {
  expect is_allowed("sue", db => db.cards.put("bo", Private("bo", Card {})))
  expect not is_allowed("sue", db => db.cards.put("bo", Private("ann", Card {})))
  expect not is_allowed(each("ann", "sue"), db => {
    card = card_in(db.cards.get("ann"))
    db.cards.put("ann", Private("bo", card))
  })
}

test "only a supervisor sets a worker's allowance" {
  generous = Terms { own_allowance: Allowance { shirts: 9, trousers: 9, boots: 9 } }
  expect may_edit_card("sue", "ann", card => { card.terms = generous })
  expect not may_edit_card(each("ann", "sam"), "ann", card => { card.terms = generous })
}

test "only a supervisor changes a name" {
  expect is_allowed("bo", db => db.names.put("bo", "Bo"))
  expect is_allowed("sue", db => db.names.put("ann", "Anne"))
  expect not is_allowed(each("ann", "sam"), db => db.names.put("ann", "Anne"))
}

test "only a supervisor changes a job or the time zone" {
  expect is_allowed("sue", db => db.jobs.put("welder", fitter))
  expect not is_allowed(each("ann", "sam"), db => db.jobs.put("welder", fitter))
  expect not is_allowed("sam", db => db.jobs.remove("fitter"))
  expect not is_allowed("sam", db => { db.time_zone = "Asia/Tokyo" })
}

test "a worker can't change the shelf or the log" {
  expect is_allowed("sam", db => deliver(edit db, "second", "sam"))
  expect not is_allowed("ann", db => deliver(edit db, "second", "ann"))
  expect not is_allowed("ann", db => db.shelf.put(("shirts", "L"), 0))
}

test "the log is never rewritten, and says who made each entry" {
  expect not is_allowed("sue", db => deliver(edit db, "first", "sue"))
  expect not is_allowed("sue", db => deliver(edit db, "second", "sam"))
}

test "the shelf is what the log adds up to" {
  expect not is_allowed("sue", db => db.shelf.put(("shirts", "M"), 4))
  expect not is_allowed("sue", db => db.shelf.remove(("shirts", "M")))
}

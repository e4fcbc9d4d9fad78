// These tests break each rule in `State.rules` on purpose. The mutations never do, so nothing else
// would notice if a rule were weakened or removed. Each names its rule, since another rule might
// refuse the same change.
import ./pieces { Fitting, Piece, date, drawn, earlier_issue }
import ./requests { Exchange, for_issue }

const today = Date { year: 2027, month: 3, day: 1 }
const fitter = Job { name: "Fitter", allowance: Allowance { shirts: 2, trousers: 3, boots: 0 } }

// Ann is a worker, Sam is a storekeeper, and Sue is a supervisor.
table role_of(user_id: Str) -> Role {
  "sue" => :supervisor
  "sam" => :storekeeper
  else  => :worker
}

// Each of them is a fitter, and has drawn one of their two shirts.
fn sample_state() -> State {
  var sample = State {}
  sample.names.insert("ann", "Ann")
  sample.jobs.insert("fitter", fitter)
  deliver(edit sample, "first", "sam")
  for id in ["ann", "sam", "sue"] {
    card = Card { terms: Terms { job_id: "fitter" }, pieces: [drawn(:shirts, date("2026-03-02"))] }
    sample.cards.insert(id, Private(id, card))
  }

  sample
}

// Puts five shirts on the shelf, and in the log.
fn deliver(edit db: State, id: Str, author_id: Str) {
  movement = Movement { kind: :delivery, garment: :shirts, size: "M", quantity: 5, change: 5 }
  db.log.put((today, id), Private(the_store, Entry { movement, author_id }))
  db.shelf.put(("shirts", "M"), 5 * db.log.size())
}

// Adds an entry to the log, and has the shelf follow it.
fn enter(edit db: State, owner: Str, author_id: Str, movement: Movement) {
  db.log.put((today, "{db.log.size()}"), Private(owner, Entry { movement, author_id }))
  db.shelf.put(
    movement.shelf_key(),
    max(0, (db.shelf.get(movement.shelf_key()) else 0) + movement.change),
  )
}

fn one_shirt(kind: MovementKind, change: Int, drawn_on: Date = today) -> Movement {
  Movement { kind, garment: :shirts, size: "M", quantity: 1, change, drawn_on }
}

// Gives the first rule that the edit breaks, or none if it's allowed.
fn broken_from(before: State, take tx: saved_state.Tx, make_edit: fn(edit State)) -> Text? {
  var after = copy before
  make_edit(edit after)
  saved_state.run_rules(before, after, edit tx)
  tx.broken_rule.map(broken => "{broken}")
}

fn tx_of(user_id: Str) -> saved_state.Tx {
  saved_state.fake_tx(user_id, today.start_of_day(), role_of(user_id).rank())
}

fn broken_by(user_id: Str, make_edit: fn(edit State)) -> Text? {
  broken_from(sample_state(), tx_of(user_id), make_edit)
}

// Gives Ann just one piece, and then changes it.
fn broken_on_piece(user_id: Str, was: Piece, now: Piece, logged: [Movement] = []) -> Text? {
  var before = sample_state()
  before.save_card("ann", Card { pieces: [was] })
  broken_from(before, tx_of(user_id), db => {
    db.save_card("ann", Card { pieces: [now] })
    for movement in logged { enter(edit db, "ann", user_id, movement) }
  })
}

fn fitted(size: SizeName, ago: Duration) -> Fitting {
  Fitting { size, at: today.start_of_day() - ago }
}

fn broken_on_card(
  user_id: Str,
  worker_id: Str,
  make_edit: fn(edit Card),
  logged: [Movement] = [],
) -> Text? {
  broken_by(user_id, db => {
    var card = card_in(db.cards.get(worker_id))
    make_edit(edit card)
    db.cards.put(worker_id, Private(worker_id, card))
    for movement in logged { enter(edit db, worker_id, user_id, movement) }
  })
}

test "no issue takes a worker over their allowance" {
  (rule, shirt) = ("no issue takes a worker over their allowance", drawn(:shirts, today))
  expect broken_on_card("sam", "ann", card => card.pieces.push(shirt), logged: [
    one_shirt(:issue, -1),
  ]) is none
  expect broken_on_card("sue", "ann", card => card.pieces.extend([shirt, shirt])) == rule
  expect broken_on_card("sue", "ann", card => card.pieces.push(drawn(:boots, today))) == rule
}

test "only an earlier issue from before today may go over the allowance, and it then counts" {
  (rule, yesterday) = ("no issue takes a worker over their allowance", date("2027-02-28"))
  boots = drawn(:boots, yesterday)
  expect broken_on_card("sue", "ann", card => card.pieces.push(earlier_issue(boots)), logged: [
    Movement { ..one_shirt(:earlier_issue, 0, drawn_on: yesterday), garment: :boots },
  ]) is none
  for piece in [boots, earlier_issue(drawn(:boots, today))] {
    expect broken_on_card("sue", "ann", card => card.pieces.push(piece)) == rule
  }

  both = [earlier_issue(drawn(:shirts, yesterday)), drawn(:shirts, today)]
  expect broken_on_card("sue", "ann", card => card.pieces.extend(both)) == rule
}

test "a piece keeps its date, even through an exchange" {
  (rule, shirt) = ("a piece keeps its date, even through an exchange", drawn(:shirts, today))
  expect broken_on_card("sam", "ann", card => card.pieces[0].exchanges.push(shirt.issued), logged: [
    one_shirt(:exchange, -1, drawn_on: date("2026-03-02")),
  ]) is none
  expect broken_on_card("sue", "ann", card => { card.pieces[0].drawn_on = today }) == rule
  expect broken_on_card("sue", "ann", card => { card.pieces[0].garment = :trousers }) == rule
  expect broken_on_card("sue", "ann", card => card.pieces.clear()) == rule
  expect broken_by("sue", db => db.cards.remove("ann")) == rule
  expect not cards.keeps_dates([Piece { ..shirt, is_undone: true }], [shirt])
}

test "an issue is dated today, or earlier by a supervisor" {
  rule = "an issue is dated today, or earlier by a supervisor"
  (earlier, later) = (drawn(:shirts, date("2027-02-28")), drawn(:shirts, date("2027-03-02")))
  expect broken_on_card("sue", "ann", card => card.pieces.push(earlier_issue(earlier)), logged: [
    one_shirt(:earlier_issue, 0, drawn_on: earlier.drawn_on),
  ]) is none
  for piece in [copy earlier, earlier_issue(earlier), earlier_issue(drawn(:shirts, today))] {
    expect broken_on_card("sam", "ann", card => card.pieces.push(piece)) == rule
  }

  for piece in [copy earlier, copy later, earlier_issue(later)] {
    expect broken_on_card("sue", "ann", card => card.pieces.push(piece)) == rule
  }
}

test "only the store hands out pieces, and never to oneself" {
  rule = "only the store issues, and never to oneself"
  (id, shirt) = (each("ann", "sam", "sue"), drawn(:shirts, today))
  expect broken_on_card("sam", "sue", card => card.pieces.push(shirt), logged: [
    one_shirt(:issue, -1),
  ]) is none
  expect broken_on_card(id, id, card => card.pieces.push(shirt)) == rule
  expect broken_on_card(id, id, card => card.pieces[0].exchanges.push(shirt.issued)) == rule
  expect broken_on_card(id, id, card => { card.pieces[0].is_undone = true }) == rule
}

test "a piece's history is never rewritten" {
  (rule, first, second) =
    ("a piece's history is never rewritten", fitted("M", 48h), fitted("M", 0s))
  was = Piece { ..drawn(:shirts, date("2026-06-01")), exchanges: [first] }
  expect broken_on_piece("sue", was, Piece { ..was, exchanges: [first, second] }, logged: [
    one_shirt(:exchange, -1, drawn_on: was.drawn_on),
  ]) is none
  for now in [
    Piece { ..was, issued: second },
    Piece { ..was, issued: second, exchanges: [first, second] },
    Piece { ..was, is_from_paper: true, exchanges: [] },
    Piece { ..was, was_held: true, exchanges: [] },
    Piece { ..was, exchanges: [fitted("L", 48h)] },
    Piece { ..was, exchanges: [second, second] },
    Piece { ..was, exchanges: [first, fitted("M", -1h)] },
    Piece { ..was, is_undone: true },
    Piece { ..was, is_undone: true, exchanges: [] },
    Piece { ..was, is_undone: true, exchanges: [first, second] },
  ] {
    expect broken_on_piece("sue", was, now) == rule
  }

  shirt = drawn(:shirts, today)
  for added in [
    Piece { ..shirt, issued: fitted("M", -1h) },
    Piece { ..shirt, exchanges: [second] },
    Piece { ..shirt, is_undone: true },
  ] {
    expect broken_on_card("sue", "ann", card => card.pieces.push(added)) == rule
  }
}

test "a storekeeper undoes only what came off the shelf in the last 24 hours" {
  rule = "only a supervisor undoes an old or earlier entry"
  (fresh, stale) = (fitted("M", 24h - 1ms), fitted("M", 24h))
  shirt = drawn(:shirts, date("2027-02-28"))
  for (was, is_recent) in [
    (Piece { ..shirt, issued: fresh }, true),
    (Piece { ..shirt, issued: stale }, false),
    (Piece { ..earlier_issue(shirt), issued: fresh }, false),
    (Piece { ..earlier_issue(shirt), exchanges: [stale, fresh] }, true),
    (Piece { ..shirt, exchanges: [stale] }, false),
  ] {
    var card = Card { pieces: [was] }
    card.undo(0)
    kind: MovementKind = if was.exchanges.is_empty() { :undone_issue } else { :undone_exchange }
    logged = [one_shirt(kind, if was.is_from_shelf() { 1 } else { 0 }, drawn_on: was.drawn_on)]
    expect broken_on_piece("sue", was, card.pieces[0], logged: logged) is none
    expect broken_on_piece("sam", was, card.pieces[0], logged: logged)
      == if is_recent { none } else { some(rule) }
  }
}

test "a piece is exchanged only before its anniversary, but a later exchange can be undone" {
  rule = "a piece is exchanged only before its anniversary"
  (day, is_in_year) = each(("2026-03-02", true), ("2026-03-01", false), ("2024-02-29", false))
  shirt = Piece { ..drawn(:shirts, date(day)), is_from_paper: each(false, true) }
  exchanged = Piece { ..shirt, exchanges: [fitted("M", 0s)] }
  expect broken_on_piece("sue", shirt, exchanged, logged: [
    one_shirt(:exchange, -1, drawn_on: date(day)),
  ]) == if is_in_year { none } else { some(rule) }
  expect broken_on_piece("sam", exchanged, shirt, logged: [
    one_shirt(:undone_exchange, 1, drawn_on: date(day)),
  ]) is none
}

test "nothing is given to someone who has left, though their record can be corrected" {
  (rule, shirt) = ("nothing is given to someone who has left", drawn(:shirts, today))
  has_left = each(true, false)
  movement = each(one_shirt(:issue, -1), one_shirt(:exchange, -1), one_shirt(:undone_issue, 1))
  var tx = tx_of("sue"), before = sample_state()
  id = members.add_account(edit tx, "bo", members.no_password(), database).id
  if has_left {
    members.disable(edit tx, id, members.allowed_by_app(), database)
  }

  var card = Card { terms: Terms { job_id: "fitter" }, pieces: [shirt] }
  before.save_card(id, card)
  match movement.kind {
    :issue => card.add(shirt, 1)
    :exchange => card.exchange(0, shirt.issued)
    else => card.undo(0)
  }

  broken = broken_from(before, tx, db => {
    db.save_card(id, card)
    enter(edit db, id, "sue", movement)
  })

  expect broken == if has_left and movement.kind != :undone_issue { some(rule) } else { none }
}

test "a worker changes only their own card" {
  (rule, large) = ("a worker changes only their own card", drawn(:shirts, today, "L").issued)
  expect broken_on_card("ann", "ann", card => { card.stated_sizes[:shirts] = large }) is none
  expect broken_on_card("ann", "sam", card => { card.stated_sizes[:shirts] = large }) == rule
}

test "a card belongs to the worker it's saved under" {
  rule = "a card belongs to the worker it's saved under"
  expect broken_by("sue", db => db.cards.put("bo", Private("bo", Card {}))) is none
  expect broken_by("sue", db => db.cards.put("bo", Private("ann", Card {}))) == rule
  given_away = Private("bo", card_in(sample_state().cards.get("ann")))
  expect broken_by(each("ann", "sue"), db => db.cards.put("ann", given_away)) == rule
}

test "only a supervisor sets a worker's allowance" {
  generous = Terms { own_allowance: Allowance { shirts: 9, trousers: 9, boots: 9 } }
  expect broken_on_card("sue", "ann", card => { card.terms = generous }) is none
  expect broken_on_card(each("ann", "sam"), "ann", card => { card.terms = generous })
    == "only a supervisor sets allowances"
}

test "only a supervisor changes a name" {
  expect broken_by("bo", db => db.names.put("bo", "Bo")) is none
  expect broken_by("sue", db => db.names.put("ann", "Anne")) is none
  expect broken_by(each("ann", "sam"), db => db.names.put("ann", "Anne"))
    == "only a supervisor changes a name"
}

test "a record can't be hidden by removing its worker's name" {
  expect broken_by("sue", db => db.names.remove("ann")) == "nobody who has a card loses their name"
}

test "only a supervisor changes a job or the time zone" {
  rule = "only a supervisor sets allowances"
  expect broken_by("sue", db => db.jobs.put("welder", fitter)) is none
  expect broken_by(each("ann", "sam"), db => db.jobs.put("welder", fitter)) == rule
  expect broken_by("sam", db => db.jobs.remove("fitter")) == rule
  expect broken_by("sam", db => { db.time_zone = "Asia/Tokyo" }) == rule
}

test "a worker can't change the shelf or the log" {
  rule = "a worker changes only their own card"
  expect broken_by("sam", db => deliver(edit db, "second", "sam")) is none
  expect broken_by("ann", db => deliver(edit db, "second", "ann")) == rule
  expect broken_by("ann", db => db.shelf.put(("shirts", "L"), 0)) == rule
}

test "the log is never rewritten, and says who made each entry" {
  expect broken_by("sue", db => deliver(edit db, "first", "sue")) == "the log is never rewritten"
  expect broken_by("sue", db => deliver(edit db, "second", "sam"))
    == "the log says who made each entry"
}

test "nothing is handed out, exchanged or undone without an entry in the log" {
  (rule, shirt) = ("whatever happens to a piece is logged", drawn(:shirts, today))
  exchanged = Piece { ..shirt, exchanges: [shirt.issued] }
  expect broken_on_card("sue", "ann", card => card.pieces.push(shirt)) == rule
  expect broken_on_card("sue", "ann", card => card.pieces.push(earlier_issue(shirt))) == rule
  expect broken_on_piece("sue", shirt, exchanged) == rule
  expect broken_on_piece("sue", exchanged, shirt) == rule
  expect broken_on_piece("sue", shirt, Piece { ..shirt, is_undone: true }) == rule
}

// Gives Ann two shirts in size M, and logs these under `owner`.
fn broken_by_logging(owner: Str, logged: [Movement]) -> Text? {
  broken_by("sue", db => {
    var card = card_in(db.cards.get("ann"))
    card.terms.own_allowance = Allowance { shirts: 9, trousers: 9, boots: 9 }
    card.add(drawn(:shirts, today), 2)
    db.save_card("ann", card)
    for movement in logged { enter(edit db, owner, "sue", movement) }
  })
}

test "an issue's entry has its worker, garment, size, date and kind, and takes it off the shelf" {
  rule = "whatever happens to a piece is logged"
  two = Movement { ..one_shirt(:issue, -2), quantity: 2 }
  expect broken_by_logging("ann", [two]) is none
  expect broken_by_logging(each("sam", the_store), [two]) == rule
  for wrong in [
    Movement { ..two, garment: :boots },
    Movement { ..two, size: "L" },
    Movement { ..two, drawn_on: date("2027-02-28") },
    Movement { ..two, kind: :exchange },
    Movement { ..two, change: 0 },
    Movement { ..two, change: 2 },
  ] {
    expect broken_by_logging("ann", [wrong]) == rule
  }
}

test "the entries have exactly as many pieces as were handed out" {
  (rule, one) = ("the log has only what happened", one_shirt(:issue, -1))
  expect broken_by_logging("ann", [one, one]) is none
  expect broken_by_logging("ann", [one]) == rule
  expect broken_by_logging("ann", [one, one, one]) == rule
  expect broken_by_logging("ann", [Movement { ..one, quantity: 2 }]) == rule
  three = Movement { ..one, quantity: 3, change: -3 }
  expect broken_by_logging("ann", [three]) == rule
  expect broken_by_logging("ann", [three, Movement { ..one, quantity: -1 }]) == rule
}

test "stock can't leave the shelf by an entry for something that didn't happen" {
  for (owner, movement) in [
    ("ann", one_shirt(:issue, -1)),
    ("ann", one_shirt(:exchange, -1, drawn_on: date("2026-03-02"))),
    ("ann", one_shirt(:count, -1)),
    ("ann", one_shirt(:delivery, 1)),
    (the_store, one_shirt(:issue, -1)),
    (the_store, one_shirt(:delivery, -1)),
    (the_store, Movement { ..one_shirt(:delivery, -1), quantity: -1 }),
  ] {
    expect broken_by("sam", db => enter(edit db, owner, "sam", movement))
      == "the log has only what happened"
  }
}

test "the shelf is what the log adds up to" {
  rule = "the shelf is what the log adds up to"
  expect broken_by("sue", db => db.shelf.put(("shirts", "M"), 4)) == rule
  expect broken_by("sue", db => db.shelf.remove(("shirts", "M"))) == rule
}

test "no change floods the shelf or the log" {
  (rows, rule) = each((1000, none), (1001, some("no change floods the shelf or the log")))
  expect rule == broken_by("sam", db => {
    for i in 0..rows { deliver(edit db, "{i}", "sam") }
  })

  expect rule == broken_by("sam", db => {
    for i in 0..rows { db.shelf.put(("boots", "{i}"), 0) }
  })
}

// ## The waiting list

// Ann is waiting for the one shirt that she has left.
fn broken_while_waiting(user_id: Str, make_edit: fn(edit State)) -> Text? {
  var before = sample_state()
  before.save_requests("ann", [for_issue(1)])
  broken_from(before, tx_of(user_id), make_edit)
}

test "nobody waits for more than they can draw, however that would come about" {
  rule = "nobody waits for more than they can draw"
  cut = Allowance { ..fitter.allowance, shirts: 1 }
  card = card_in(sample_state().cards.get("ann"))
  expect broken_while_waiting("sue", db => db.jobs.put("fitter", Job { ..fitter, name: "Rigger" }))
    is none
  expect broken_while_waiting("sue", db => db.jobs.put("fitter", Job { ..fitter, allowance: cut }))
    == rule
  expect broken_while_waiting("sue", db => db.jobs.remove("fitter")) == rule
  expect broken_while_waiting("sue", db => db.save_requests("ann", [for_issue(1), for_issue(2)]))
    == rule
  expect broken_while_waiting("sue", db => db.save_card("ann", Card { ..card, terms: Terms {} }))
    == rule
  expect rule == broken_while_waiting("sue", db => {
    db.save_card("ann", Card { ..card, pieces: card.pieces + [drawn(:shirts, today)] })
    enter(edit db, "ann", "sue", one_shirt(:issue, -1))
  })
}

test "requests have to fit after an anniversary too, and when the date goes back" {
  rule = "nobody waits for more than they can draw"
  for fits_as_issue in [false, true] {
    exchange = Exchange { place: 0, free_on: date("2027-06-01"), fits_as_issue }
    boots = Request { ..for_issue(1, garment: :boots), exchange }
    expect broken_by("sam", db => db.save_requests("ann", [boots]))
      == if fits_as_issue { some(rule) } else { none }
  }

  var before = sample_state()
  before.save_card("ann", Card {
    terms: Terms { job_id: "fitter" },
    pieces: [drawn(:shirts, date("2026-03-01"))],
  })

  before.save_requests("ann", [for_issue(1), for_issue(2)])
  expect broken_from(before, tx_of("sue"), db => { db.time_zone = "Asia/Tokyo" }) is none
  expect broken_from(before, tx_of("sue"), db => { db.time_zone = "America/Chicago" }) == rule
}

test "only the store changes requests, and a storekeeper never their own" {
  rule = "only the store changes requests, and a storekeeper never their own"
  expect broken_by("sam", db => db.save_requests("ann", [for_issue(1)])) is none
  expect broken_by(each("ann", "sam"), db => db.save_requests("sam", [for_issue(1)])) == rule
  expect broken_while_waiting("ann", db => db.save_requests("ann", [])) == rule
  expect broken_by("ann", db => { db.requests_made = 9 }) == "a worker changes only their own card"
}

test "a piece that's held is handed out for nothing else" {
  rule = "a piece that's held is handed out for nothing else"
  (worker_id, on_shelf, ends_request, is_fair) = each(
    ("sam", 2, false, true),
    ("sam", 1, false, false),
    ("sam", 1, true, false),
    ("ann", 1, true, true),
  )

  // Ann is waiting for a shirt, which is ready.
  var before = sample_state()
  before.save_requests("ann", [for_issue(1)])
  enter(edit before, the_store, "sam", one_shirt(:count, on_shelf - 5))
  var card = card_in(before.cards.get(worker_id))
  is_exchange = each(false, true)
  if is_exchange { card.exchange(0, fitted("M", 0s)) } else { card.add(drawn(:shirts, today), 1) }
  movement = if is_exchange {
    one_shirt(:exchange, -1, drawn_on: date("2026-03-02"))
  } else {
    one_shirt(:issue, -1)
  }

  broken = broken_from(before, tx_of("sue"), db => {
    db.save_card(worker_id, card)
    enter(edit db, worker_id, "sue", movement)
    if ends_request { db.save_requests("ann", []) }
  })

  expect broken == if is_fair { none } else { some(rule) }
}

test "a piece that was held leaves only for the shelf" {
  rule = "a piece that was held leaves only for the shelf"
  (was_held, is_given_on) = (each(true, false), each(true, false))
  var before = sample_state()
  var first = Card { pieces: [Piece { ..drawn(:shirts, today), was_held }] }
  before.save_card("ann", first)
  var second = card_in(before.cards.get("sam"))
  first.undo(0)
  second.add(drawn(:shirts, today), 1)
  broken = broken_from(before, tx_of("sue"), db => {
    db.save_card("ann", first)
    enter(edit db, "ann", "sue", one_shirt(:undone_issue, 1))
    if not is_given_on { return }
    db.save_card("sam", second)
    enter(edit db, "sam", "sue", one_shirt(:issue, -1))
  })

  expect broken == if was_held and is_given_on { some(rule) } else { none }
}

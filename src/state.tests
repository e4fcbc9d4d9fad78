// These tests break each rule in `State.rules` on purpose. The mutations never do, so nothing else
// would notice if a rule were weakened or removed.

const today = Date { year: 2027, month: 3, day: 1 }
const fitter = Job { name: "Fitter", allowance: Allowance { shirts: 2, trousers: 3, boots: 0 } }

// Ann is a worker, Sam is a storekeeper, and Sue is a supervisor.
table role_of(user_id: Str) -> Role {
  "sue" => :supervisor
  "sam" => :storekeeper
  else  => :worker
}

fn sample_state() -> State {
  var sample = State {}
  sample.names.insert("ann", "Ann")
  sample.jobs.insert("fitter", fitter)
  deliver(edit sample, "first", "sam")
  sample
}

// Puts five shirts on the shelf, and in the log.
fn deliver(edit db: State, id: Str, author_id: Str) {
  movement = Movement { kind: :delivery, garment: :shirts, size: "M", change: 5 }
  db.log.put((today, id), Private(the_store, Entry { movement, author_id }))
  db.shelf.put(("shirts", "M"), 5 * db.log.size())
}

fn is_allowed(user_id: Str, make_edit: fn(edit State)) -> Bool {
  before = sample_state()
  var after = copy before
  var tx = saved_state.fake_tx(user_id, today.start_of_day(), role_of(user_id).rank())
  make_edit(edit after)
  saved_state.run_rules(before, after, edit tx)
  tx.broken_rule is none
}

test "only a supervisor changes a name" {
  expect is_allowed("bo", db => db.names.put("bo", "Bo"))
  expect is_allowed("sue", db => db.names.put("ann", "Anne"))
  expect not is_allowed(each("ann", "sam"), db => db.names.put("ann", "Anne"))
}

test "only a supervisor changes a job or the time zone" {
  expect is_allowed("sue", db => db.jobs.put("welder", fitter))
  expect not is_allowed(each("ann", "sam"), db => db.jobs.put("welder", fitter))
  expect not is_allowed("sam", db => db.jobs.remove("fitter"))
  expect not is_allowed("sam", db => { db.time_zone = "Asia/Tokyo" })
}

test "a worker can't change the shelf or the log" {
  expect is_allowed("sam", db => deliver(edit db, "second", "sam"))
  expect not is_allowed("ann", db => deliver(edit db, "second", "ann"))
  expect not is_allowed("ann", db => db.shelf.put(("shirts", "L"), 0))
}

test "the log is never rewritten, and says who made each entry" {
  expect not is_allowed("sue", db => deliver(edit db, "first", "sue"))
  expect not is_allowed("sue", db => deliver(edit db, "second", "sam"))
}

test "the shelf is what the log adds up to" {
  expect not is_allowed("sue", db => db.shelf.put(("shirts", "M"), 4))
  expect not is_allowed("sue", db => db.shelf.remove(("shirts", "M")))
}

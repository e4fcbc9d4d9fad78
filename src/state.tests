// These tests break each rule in `State.rules` on purpose. The mutations never do, so nothing else
// would notice if a rule were weakened or removed.

const fitter = Job { name: "Fitter", allowance: Allowance { shirts: 2, trousers: 3, boots: 0 } }

// Ann is a worker, Sam is a storekeeper, and Sue is a supervisor.
table role_of(user_id: Str) -> Role {
  "sue" => :supervisor
  "sam" => :storekeeper
  else  => :worker
}

fn sample_state() -> State {
  var sample = State {}
  sample.names.insert("ann", "Ann")
  sample.jobs.insert("fitter", fitter)
  sample
}

fn is_allowed(user_id: Str, make_edit: fn(edit State)) -> Bool {
  before = sample_state()
  var after = copy before
  var tx = saved_state.fake_tx(user_id, Moment.epoch(), role_of(user_id).rank())
  make_edit(edit after)
  saved_state.run_rules(before, after, edit tx)
  tx.broken_rule is none
}

test "only a supervisor changes a name" {
  expect is_allowed("bo", db => db.names.put("bo", "Bo"))
  expect is_allowed("sue", db => db.names.put("ann", "Anne"))
  expect not is_allowed(each("ann", "sam"), db => db.names.put("ann", "Anne"))
}

test "only a supervisor changes a job" {
  expect is_allowed("sue", db => db.jobs.put("welder", fitter))
  expect not is_allowed(each("ann", "sam"), db => db.jobs.put("welder", fitter))
  expect not is_allowed("sam", db => db.jobs.remove("fitter"))
}

// How the log accounts for what a change did.
part of state

fn shelf_key_in(row: Private<Entry>) -> (Text, Text) { opened(row).movement.shelf_key() }
fn change_in(row: Private<Entry>) -> Int { opened(row).movement.change }

// ## What the proofs of the rules need to know of code that writes the log

pub spec fn shelf_follows_log(before: State, after: State) -> Bool {
  after.shelf.has_same_origin(before.shelf)
    and after.log.has_same_origin(before.log)
    and every key: (Text, Text) {
      after.log.sum_change(before.log, row => if shelf_key_in(row) == key {
        change_in(row)
      } else {
        0
      }) == (after.shelf.row(key) else 0) - (before.shelf.row(key) else 0)
    }
}

// The log keeps its entries, and each new one passes `is_expected`, which is also given its owner.
pub spec fn logs_only(before: State, after: State, is_expected: fn(Str, Entry) -> Bool) -> Bool {
  every key: (Date, Text) {
    if before.log.row(key) is none and after.log.row(key) is some(row) {
      is_expected(row.owner, opened(row))
    } else {
      identical(after.log.row(key), before.log.row(key))
    }
  }
}

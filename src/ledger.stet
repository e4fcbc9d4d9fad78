// How the log accounts for what a change did.
part of state

// Whatever happened to a worker's pieces has a new entry under their name.
pub fn logs_each_event(before: State, after: State, worker_id: Str) -> Bool {
  (was, now) = (before.pieces_of(worker_id), after.pieces_of(worker_id))
  every place in 0..now.size {
    if steps.event_at(was, now, place) is some(event) {
      pieces_logged(before, after, worker_id, event) > 0
    } else {
      true
    }
  }
}

// A change may split its pieces between several entries, as long as those add up.
pub fn is_true_entry(before: State, after: State, owner: Str, movement: Movement) -> Bool {
  Movement { kind, quantity, change, .. } = movement
  if kind == :count { return owner == the_store }
  if kind == :delivery {
    return owner == the_store and change == quantity and quantity > 0
  }

  (was, now) = (before.pieces_of(owner), after.pieces_of(owner))
  event = event_in(movement)
  quantity > 0
    and (change == 0 or change == quantity or change == -quantity)
    and pieces_logged(before, after, owner, event) == steps.pieces_with(was, now, event)
}

// How many of a worker's pieces the new entries say that this happened to.
pub fn pieces_logged(before: State, after: State, worker_id: Str, event: Event) -> i128 {
  reader = private_rows.read_as(worker_id)
  after.log.total_change(before.log, row => {
    if row.read(reader) is some(entry) and entry.movement.is_about(event) {
      entry.movement.quantity
    } else {
      0
    }
  })
}

// A proof can't follow a total whose closure copies anything, so this doesn't call `event_in`.
fn Movement.is_about(self, event: Event) -> Bool {
  @kind == event.kind
    and @garment == event.garment
    and @size == event.size
    and @drawn_on == event.drawn_on
    and @change.clamp(-1, 1) == event.change
}

pub fn event_in(movement: Movement) -> Event {
  Movement { kind, garment, size, drawn_on, change, .. } = movement
  Event { kind, garment, size, drawn_on, change: change.clamp(-1, 1) }
}

fn shelf_key_in(row: Private<Entry>) -> (Text, Text) { opened(row).movement.shelf_key() }
fn change_in(row: Private<Entry>) -> Int { opened(row).movement.change }

// ## What the proofs of the rules need to know of code that writes the log

pub spec fn shelf_follows_log(before: State, after: State) -> Bool {
  after.shelf.has_same_origin(before.shelf)
    and after.log.has_same_origin(before.log)
    and every key: (Text, Text) {
      after.log.sum_change(before.log, row => if shelf_key_in(row) == key {
        change_in(row)
      } else {
        0
      }) == (after.shelf.row(key) else 0) - (before.shelf.row(key) else 0)
    }
}

// The new entries add up to this one movement, in every size.
pub spec fn log_adds(before: State, after: State, movement: Movement) -> Bool {
  after.log.has_same_origin(before.log) and every key: (Text, Text) {
    after.log.sum_change(before.log, row => if shelf_key_in(row) == key {
      change_in(row)
    } else {
      0
    }) == if movement.shelf_key() == key { movement.change } else { 0 }
  }
}

// The log keeps its entries, and each new one passes `is_expected`, which is also given its owner.
pub spec fn logs_only(before: State, after: State, is_expected: fn(Str, Entry) -> Bool) -> Bool {
  every key: (Date, Text) {
    if before.log.row(key) is none and after.log.row(key) is some(row) {
      is_expected(row.owner, opened(row))
    } else {
      identical(after.log.row(key), before.log.row(key))
    }
  }
}

pub spec fn logs_truly(before: State, after: State) -> Bool {
  logs_only(before, after, (owner, entry) => is_true_entry(before, after, owner, entry.movement))
}

// The movement says all that happened to the pieces, and no more.
pub spec fn Movement.tells(self, was: [Piece], now: [Piece], first: Int) -> Bool {
  @kind != :count
    and @kind != :delivery
    and @quantity > 0
    and (@change == 0 or @change == @quantity or @change == -@quantity)
    and steps.is_run(was, now, event_in(self), first, @quantity)
}

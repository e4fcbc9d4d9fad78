// What's on the shelf, size by size, and the deliveries and counts that change it.
import calls { Seen }
import server/backend { Now, Tx, User }
import server/private_rows { Private }
import server/store
import ../share/garments { Garment, SizeName }
import ./access
import ./sizes
import ./state { Entry, Movement, Note, State }

// This is for each garment. It's enough for trousers in 35 waists by 14 lengths.
const max_sizes = 500

pub type Quantity = Int where 0 <= it <= 99_999, "Enter a number from 0 to 99,999."

pub type Counts = store.Table<(Text, Text), Size>  // as in `State.shelf`

pub data Stock { garment: Garment, size: SizeName, on_shelf: Int }

// A count is checked against `stock` alone, since a request changes nothing on the shelf.
pub data ListedStock { stock: Stock, held: Int, requests: Int }

// A size that didn't come is left blank.
pub data DeliveryLine { size: SizeName, quantity: Quantity? }

export query list(user: User, db: State, now: Now) -> List<ListedStock> {
  access.viewer(user).check_keeps_store()
  holds = db.holds(db.today(now))
  Garment.all.flat_map(garment => stock_of(db.shelf, garment)).map(stock => {
    hold = holds.in_size(stock.garment, stock.size)
    ListedStock { stock, held: hold.held, requests: hold.requests }
  })
}

// The sizes that the store carries, from small to large.
pub fn stock_of(counts: Counts, garment: Garment) -> List<Stock> {
  claim every it in result { counts.row((garment.name, it.size)) == it.on_shelf }
  claim every size: Text {
    counts.row((garment.name, size)) is none or any it in result { it.size == size }
  }

  rows = counts.all().under(garment.name)
  stock = rows.map(row => Stock { garment, size: row.key().1, on_shelf: row.value() })
  stock.sorted_by(it => sizes.order(it.size))
}

pub fn on_shelf(db: State, garment: Garment, size: Str) -> Int {
  db.shelf.get((garment.name, size))
    else fail calls.invalid("The store doesn't carry {garment.name} in size {size}.")
}

export mutation add_sizes(edit db: State, edit tx: Tx, garment: Garment, added: List<SizeName>) {
  access.author(tx).check_keeps_store()
  if added.is_empty() { fail calls.invalid("Enter at least one size.") }
  for typed in added {
    size = sizes.tidied(typed) else fail calls.invalid("Size {typed} is too long in capitals.")
    if db.shelf.has((garment.name, size)) { continue }
    if db.shelf.all().under(garment.name).count() >= max_sizes {
      fail calls.invalid("The store can carry up to {max_sizes} sizes of {garment.name}.")
    }

    db.shelf.put((garment.name, size), 0)
  }
}

export mutation remove_size(edit db: State, edit tx: Tx, garment: Garment, size: SizeName) {
  access.author(tx).check_keeps_store()
  if on_shelf(db, garment, size) > 0 {
    fail calls.invalid("Size {size} can't be removed while there are some on the shelf.")
  }

  if db.holds(db.today(tx.now)).in_size(garment, size).requests > 0 {
    fail calls.invalid("Size {size} can't be removed while someone is waiting for it.")
  }

  db.shelf.remove((garment.name, size))
}

export mutation receive(
  edit db: State,
  edit tx: Tx,
  garment: Garment,
  lines: List<DeliveryLine>,
  note: Note,
) {
  access.author(tx).check_keeps_store()
  if lines.all(line => (line.quantity else 0) == 0) {
    fail calls.invalid("Enter how many came, for at least one size.")
  }

  if Set.of(lines.map(line => line.size)).size < lines.size {
    fail calls.invalid("Give each size only once.")
  }

  spec (earlier, author_id) = (db, tx.user_id)
  for line in lines {
    // `State.rules` sees the whole delivery at once, so these carry it from one line to the next.
    invariant state.shelf_follows_log(earlier, db)
    invariant state.logs_only(earlier, db, (owner, entry) => {
      Movement { kind, quantity, change, .. } = entry.movement
      (owner, entry.author_id, kind) == (state.the_store, author_id, :delivery)
        and change == quantity
        and quantity > 0
    })

    quantity = line.quantity else 0
    if quantity == 0 { continue }
    check_carried(db, garment, line.size)
    delivery = Movement {
      kind: :delivery,
      garment,
      size: line.size,
      quantity,
      change: quantity,
      note,
    }

    record(edit db, edit tx, state.the_store, delivery)
  }
}

// If something has been handed out since the shelf was counted, saving the count would put it back.
export mutation count(
  edit db: State,
  edit tx: Tx,
  seen: Seen<Stock>,
  counted: Quantity,
  note: Note,
) {
  access.author(tx).check_keeps_store()
  Stock { garment, size, .. } = seen.value
  expected = on_shelf(db, garment, size)
  seen.check_unchanged(Stock { garment, size, on_shelf: expected })
  change = counted - expected
  correction = Movement { kind: :count, garment, size, quantity: counted, change, note }
  record(edit db, edit tx, state.the_store, correction)
}

pub fn check_carried(db: State, garment: Garment, size: Str) { _ = on_shelf(db, garment, size) }

// Changes the shelf and writes the log together. `owner` is the worker whom the entry is about.
pub fn record(edit db: State, edit tx: Tx, owner: Str, movement: Movement) {
  claim identical(db, State { ..old db, shelf: db.shelf, log: db.log })
  claim if succeeds { state.shelf_follows_log(old db, db) }
  claim if succeeds {
    state.pieces_logged(old db, db, owner, state.event_in(movement)) == movement.quantity
  }

  claim if succeeds {
    state.logs_only(old db, db, (id, entry) => {
      id == owner and identical(entry, Entry { movement, author_id: tx.user_id })
    })
  }

  Movement { garment, size, change, .. } = movement
  there = db.shelf.get(movement.shelf_key()) else 0
  if there + change < 0 {
    found = if there == 0 { "no {garment.name}" } else { "only {garment.counted(there)}" }
    fail calls.invalid("The shelf has {found} in size {size}.")
  }

  if change != 0 { db.shelf.put(movement.shelf_key(), there + change) }
  add_to_log(edit db, edit tx, owner, movement)
}

// The two entries cancel out, so the shelf is left alone, even if their size has been removed.
pub fn record_move(
  edit db: State,
  edit tx: Tx,
  from_id: Str,
  undone: Movement,
  to_id: Str,
  issued: Movement,
) {
  proved require from_id != to_id
  proved require undone.shelf_key() == issued.shelf_key(), undone.change + issued.change == 0
  claim identical(db, State { ..old db, log: db.log })
  claim state.shelf_follows_log(old db, db)
  claim state.pieces_logged(old db, db, from_id, state.event_in(undone)) == undone.quantity
  claim state.pieces_logged(old db, db, to_id, state.event_in(issued)) == issued.quantity
  claim state.logs_only(old db, db, (id, entry) => {
    (id == from_id and identical(entry, Entry { movement: undone, author_id: tx.user_id }))
      or (id == to_id and identical(entry, Entry { movement: issued, author_id: tx.user_id }))
  })

  spec before = db
  add_to_log(edit db, edit tx, from_id, undone)
  prove state.log_adds(before, db, undone)
  spec between = db
  add_to_log(edit db, edit tx, to_id, issued)
  prove state.log_adds(between, db, issued)
}

fn add_to_log(edit db: State, edit tx: Tx, owner: Str, movement: Movement) {
  entry = Entry { movement, author_id: tx.user_id }
  db.log.insert((db.today(tx.now), tx.new_id()), Private(owner, entry))
}

// The rules that every change has to follow. Each is checked as the change is made, and where
// there's a `proved require`, `stet prove` also shows that no mutation ever breaks it.
part of state

// The screens load every size and a whole month's log, and no entry can be removed.
const max_new_rows = 1000

pub State is saved_state.Stored {
  keeps_members = true
  keeps_jobs = true
  staff_role = Role.supervisor.rank()  // Only a supervisor can call an export that takes `Staff`.

  // This runs after every change, whichever mutation made it. If a rule is broken, nothing is
  // saved.
  fn rules(before: State, after: State, edit tx: saved_state.Tx) {
    // A new field won't compile until it's listed here, as a reminder to give it a rule.
    State { names, log, jobs: _, cards: _, shelf: _, time_zone: _, waiting: _, requests_made: _ } =
      after
    (keeps_store, supervises) = (roles.keeps_store(tx.role), roles.supervises(tx.role))
    today = after.today(tx.now)

    is_within = after.cards.all_changes(before.cards, (_, was, now) => {
      card = card_in(now)
      cards.stays_within(card_in(was).pieces, card.pieces, after.allowance_on(card.terms), today)
    })

    kept_allowance = tx.keeps_rule("no issue takes a worker over their allowance", is_within)
    proved require kept_allowance

    has_same_dates = after.cards.all_changes(before.cards, (_, was, now) => {
      cards.keeps_dates(card_in(was).pieces, card_in(now).pieces)
    })

    kept_dates = tx.keeps_rule("a piece keeps its date, even through an exchange", has_same_dates)
    proved require kept_dates

    is_true_date = after.cards.all_changes(before.cards, (_, was, now) => {
      cards.is_dated_truly(card_in(was).pieces, card_in(now).pieces, today, supervises)
    })

    kept_today = tx.keeps_rule("an issue is dated today, or earlier by a supervisor", is_true_date)
    proved require kept_today

    is_by_another = after.cards.all_changes(before.cards, (worker_id, was, now) => {
      (keeps_store and worker_id != tx.user_id) or card_in(now).pieces == card_in(was).pieces
    })

    kept_apart = tx.keeps_rule("only the store issues, and never to oneself", is_by_another)
    proved require kept_apart

    is_true_history = after.cards.all_changes(before.cards, (_, was, now) => {
      steps.keep_history(card_in(was).pieces, card_in(now).pieces, tx.now)
    })

    kept_history = tx.keeps_rule("a piece's history is never rewritten", is_true_history)
    proved require kept_history

    is_in_time = supervises or after.cards.all_changes(before.cards, (_, was, now) => {
      steps.undo_only_recent(card_in(was).pieces, card_in(now).pieces, tx.now)
    })

    kept_in_time = tx.keeps_rule("only a supervisor undoes an old or earlier entry", is_in_time)
    proved require kept_in_time

    is_in_year = after.cards.all_changes(before.cards, (_, was, now) => {
      steps.exchange_only_in_year(card_in(was).pieces, card_in(now).pieces, today)
    })

    kept_in_year = tx.keeps_rule("a piece is exchanged only before its anniversary", is_in_year)
    proved require kept_in_year

    is_still_here = after.cards.all_changes(before.cards, (worker_id, was, now) => {
      tx.members.get(worker_id)?.disabled != true
        or steps.hand_out_nothing(card_in(was).pieces, card_in(now).pieces)
    })

    kept_still_here = tx.keeps_rule("nothing is given to someone who has left", is_still_here)
    proved require kept_still_here

    is_own_card = changes_only_card(before, after, tx.user_id)
    kept_to_own = tx.keeps_rule("a worker changes only their own card", keeps_store or is_own_card)
    proved require kept_to_own

    is_as_set = has_same_allowances(before, after)
    kept_as_set = tx.keeps_rule("only a supervisor sets allowances", supervises or is_as_set)
    proved require kept_as_set

    kept_log = tx.keeps_rule("the log is never rewritten", log.all_old_rows(before.log, _ => false))
    proved require kept_log

    is_signed = log.all_new_values(before.log, row => opened(row).author_id, id => id == tx.user_id)
    kept_signed = tx.keeps_rule("the log says who made each entry", is_signed)
    proved require kept_signed

    is_logged =
      after.cards.all_changes(before.cards, (id, _, _) => logs_each_event(before, after, id))
    kept_logged = tx.keeps_rule("whatever happens to a piece is logged", is_logged)
    proved require kept_logged

    is_true_log = log.all_changes(before.log, (_, _, now) => {
      now is some(row) and is_true_entry(before, after, row.owner, opened(row).movement)
    })

    kept_true_log = tx.keeps_rule("the log has only what happened", is_true_log)
    proved require kept_true_log

    // `add_first_supervisor` names a new account as that account, whose role the prover can't see.
    is_own_first_name =
      names.all_changes(before.names, (id, was, _) => id == tx.user_id and was is none)
    kept_names = tx.keeps_rule("only a supervisor changes a name", supervises or is_own_first_name)
    proved require kept_names

    // `access.card` finds a record only by way of its worker's name.
    is_findable = names.all_changes(before.names, (id, _, now) => {
      now is not none or not after.cards.has(id)
    })

    kept_findable = tx.keeps_rule("nobody who has a card loses their name", is_findable)
    proved require kept_findable

    is_drawable = keeps_requests_fitting(before, after, today)
    kept_drawable = tx.keeps_rule("nobody waits for more than they can draw", is_drawable)
    proved require kept_drawable

    // A supervisor's own requests end when they cut their own allowance.
    is_for_another = supervises or after.waiting.all_changes(before.waiting, (worker_id, _, _) => {
      keeps_store and worker_id != tx.user_id
    })

    kept_for_another = tx.keeps_rule(
      "only the store changes requests, and a storekeeper never their own",
      is_for_another,
    )
    proved require kept_for_another

    is_fair = keeps_held_pieces(before, after, today)
    tx.guard_rule("a piece that's held is handed out for nothing else", is_fair)

    is_returned = returns_held_pieces(before, after)
    kept_returned = tx.keeps_rule("a piece that was held leaves only for the shelf", is_returned)
    proved require kept_returned

    new_rows = (log.size() - before.log.size()) + (after.shelf.size() - before.shelf.size())
    tx.guard_rule("no change floods the shelf or the log", new_rows <= max_new_rows)
  }

  // This runs after every change too, and a release also runs it on the rows that it starts with.
  fn invariants(before: State, after: State, edit checks: saved_state.Checks) {
    // `access.open` goes by a row's owner, and not by its key.
    is_owned =
      after.cards.all_changes(before.cards, (id, _, now) => now is none or now?.owner == id)
    kept_owned = checks.keeps_rule("a card belongs to the worker it's saved under", is_owned)
    proved require kept_owned

    adds_up = after.log.totals_match(
      before.log,
      key: shelf_key_in,
      amount: change_in,
      totals: after.shelf,
      totals_before: before.shelf,
      total: count => count,
    )
    kept_total = checks.keeps_rule("the shelf is what the log adds up to", adds_up)
    proved require kept_total
  }
}

fn changes_only_card(before: State, after: State, worker_id: Str) -> Bool {
  after.cards.all_changes(before.cards, (id, _, _) => id == worker_id)
    and after.shelf.all_changes(before.shelf, (_, _, _) => false)
    and after.log.all_changes(before.log, (_, _, _) => false)
    and after.requests_made == before.requests_made
}

// The time zone counts too, since it decides when a piece comes free.
fn has_same_allowances(before: State, after: State) -> Bool {
  after.time_zone == before.time_zone
    and after.jobs.all_changes(before.jobs, (_, _, _) => false)
    and after.cards.all_changes(before.cards, (_, was, now) => {
      card_in(now).terms == card_in(was).terms
    })
}

// This looks at each worker whose requests have changed, or who may now be able to draw less.
fn keeps_requests_fitting(before: State, after: State, today: Date) -> Bool {
  if after.time_zone != before.time_zone or not after.jobs.all_old_rows(before.jobs, _ => false) {
    return after.waiting.all().keys().all(id => after.has_fitting_requests(id, today))
  }

  after.waiting.all_changes(before.waiting, (id, _, _) => after.has_fitting_requests(id, today))
    and after.cards.all_changes(before.cards, (id, was, now) => {
      after.has_fitting_requests(id, today)
        or (card_in(now).pieces == card_in(was).pieces and card_in(now).terms == card_in(was).terms)
    })
}

pub fn State.has_fitting_requests(self, worker_id: Str, today: Date) -> Bool {
  spec saved = @card_of(worker_id)
  claim result
    == requests.all_fit(@requests_of(worker_id), saved.pieces, @allowance_on(saved.terms), today)

  row = @waiting.get(worker_id) else return true
  card = card_in(@cards.get(worker_id))
  requests.all_fit(opened(row), card.pieces, @allowance_on(card.terms), today)
}

// A handover may end the requests of the worker whom it serves. Any other that was ready still is.
fn keeps_held_pieces(before: State, after: State, today: Date) -> Bool {
  hands_out_nothing = after.log.all_new_values(
    before.log,
    row => opened(row).movement.kind,
    kind => kind is not :issue | :exchange,
  )

  if hands_out_nothing { return true }
  (was, now) = (before.holds(today), after.holds(today))
  after.waiting.all_changes(
    before.waiting,
    (id, _, _) => after.pieces_of(id) != before.pieces_of(id),
  )
    and after.waiting.all().values().all(row => {
      opened(row).all(it => not it.is_open_on(today) or now.is_ready(it) or not was.is_ready(it))
    })
}

// A change that takes such a piece off a record hands out nothing, so the piece is back on the
// shelf, for whoever is next in line, before anyone else can be given it.
fn returns_held_pieces(before: State, after: State) -> Bool {
  after.cards.all_changes(before.cards, (_, was, now) => {
    steps.undo_nothing_held(card_in(was).pieces, card_in(now).pieces)
  })
    or after.cards.all_changes(before.cards, (_, was, now) => {
      steps.hand_out_nothing(card_in(was).pieces, card_in(now).pieces)
    })
}

// What the rules' proofs need to know of an issue or an exchange at the counter. Hand over may
// be either, which is too much for them to work out from the code.
pub spec fn hands_out(before: State, after: State, tx: saved_state.Tx, worker_id: Str) -> Bool {
  (was, card, today) = (before.card_of(worker_id), after.card_of(worker_id), after.today(tx.now))
  roles.keeps_store(tx.role)
    and worker_id != tx.user_id
    and tx.members.get(worker_id)?.disabled != true
    and identical(after, State {
      ..before,
      cards: after.cards,
      shelf: after.shelf,
      log: after.log,
      waiting: after.waiting,
    })
    and after.cards.differs_only_at(before.cards, worker_id)
    and after.waiting.differs_only_at(before.waiting, worker_id)
    and after.has_fitting_requests(worker_id, today)
    and after.cards.row(worker_id)?.owner == worker_id
    and card.terms == was.terms
    and cards.stays_within(was.pieces, card.pieces, after.allowance_on(card.terms), today)
    and cards.keeps_dates(was.pieces, card.pieces)
    and cards.is_dated_truly(was.pieces, card.pieces, today, false)
    and steps.keep_history(was.pieces, card.pieces, tx.now)
    and steps.undo_only_recent(was.pieces, card.pieces, tx.now)
    and steps.undo_nothing_held(was.pieces, card.pieces)
    and steps.exchange_only_in_year(was.pieces, card.pieces, today)
    and logs_only(before, after, (_, entry) => entry.author_id == tx.user_id)
    and logs_each_event(before, after, worker_id)
    and shelf_follows_log(before, after)
}

// This is for claims. Code gets a card from `access.card`.
pub spec fn State.card_of(self, worker_id: Str) -> Card { card_in(@cards.row(worker_id)) }

pub spec fn State.requests_of(self, worker_id: Str) -> List<Request> {
  if @waiting.row(worker_id) is some(row) { opened(row) } else { [] }
}

pub spec fn State.has_request(self, worker_id: Str, number: Int) -> Bool {
  opaque

  any it in @requests_of(worker_id) { it.number == number }
}

pub spec fn State.adds_no_request(self, before: State, worker_id: Str) -> Bool {
  every number: Int {
    if @has_request(worker_id, number) { before.has_request(worker_id, number) }
  }
}

fn card_in(row: Private<Card>?) -> Card {
  stored = row else return Card {}
  opened(stored)
}

// The rules have to look inside every row, whoever owns it.
fn opened<T>(row: Private<T>) -> read T {
  from row

  row.read(private_rows.read_as(row.owner)) else never
}

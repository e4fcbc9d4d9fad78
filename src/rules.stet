// The rules that every change has to follow. The allowance's own rule is first, and the rest are in
// five groups: dates, roles, a worker's record, the log and the waiting list.
//
// To add one:
// 1. In its group, work out whether the change keeps it, and pass that to `tx.keeps_rule`, which
//    checks it as each change is saved.
// 2. On the next line, `proved require` the result, so that `stet prove` shows that no mutation can
//    break it. That can't be done in a closure, which is why the rules aren't a list. A rule that
//    uses `tx.guard_rule` in place of those two lines is only checked.
// 3. If an issue or an exchange could break it, give it a line in `hands_out`, below.
// 4. Break it on purpose in state.tests.
part of state

// The screens load every size and a whole month's log, and no entry can be removed.
const max_new_rows = 1000

pub State is saved_state.Stored {
  keeps_members = true
  keeps_jobs = true
  staff_role = Role.supervisor.rank()  // Only a supervisor can call an export that takes `Staff`.

  // This runs after every change, whichever mutation made it. If a rule is broken, nothing is
  // saved.
  fn rules(before: State, after: State, edit tx: saved_state.Tx) {
    // A new field won't compile until it's listed here, as a reminder to give it a rule.
    State {
      names: _,
      jobs: _,
      cards: _,
      shelf: _,
      log: _,
      time_zone: _,
      waiting: _,
      requests_made: _,
    } = after

    today = after.today(tx.now)
    issues_fit = after.cards.all_changes(before.cards, (_, was, now) => {
      card = card_in(now)
      cards.stays_within(card_in(was).pieces, card.pieces, after.allowance_on(card.terms), today)
    })

    // Don't move this rule to a group. The groups' `proved require` lines are passed on to each
    // mutation only if this function has one of its own.
    kept_allowance = tx.keeps_rule("no issue takes a worker over their allowance", issues_fit)
    proved require kept_allowance

    date_rules(before, after, edit tx, today)
    role_rules(before, after, edit tx)
    record_rules(before, after, edit tx)
    log_rules(before, after, edit tx)
    waiting_rules(before, after, edit tx, today)
  }

  // This runs after every change too, and a release also runs it on the rows that it starts with.
  fn invariants(before: State, after: State, edit checks: saved_state.Checks) {
    // `access.open` goes by a row's owner, and not by its key.
    is_owned =
      after.cards.all_changes(before.cards, (id, _, now) => now is none or now?.owner == id)
    kept_owned = checks.keeps_rule("a card belongs to the worker it's saved under", is_owned)
    proved require kept_owned

    adds_up = after.log.totals_match(
      before.log,
      key: shelf_key_in,
      amount: change_in,
      totals: after.shelf,
      totals_before: before.shelf,
      total: count => count,
    )
    kept_total = checks.keeps_rule("the shelf is what the log adds up to", adds_up)
    proved require kept_total
  }
}

// Tests the pieces of each card that has changed, as they were and as they are now.
fn all_pieces(before: State, after: State, passes: fn([Piece], [Piece]) -> Bool) -> Bool {
  after.cards.all_changes(before.cards, (_, was, now) => {
    passes(card_in(was).pieces, card_in(now).pieces)
  })
}

// ## The dates that the allowance goes by

fn date_rules(before: State, after: State, edit tx: saved_state.Tx, today: Date) {
  dates_stay = all_pieces(before, after, (was, now) => cards.keeps_dates(was, now))
  kept_dates = tx.keeps_rule("a piece keeps its date, even through an exchange", dates_stay)
  proved require kept_dates

  issues_are_dated_truly = all_pieces(before, after, (was, now) => {
    cards.is_dated_truly(was, now, today, roles.supervises(tx.role))
  })

  kept_issue_dates =
    tx.keeps_rule("an issue is dated today, or earlier by a supervisor", issues_are_dated_truly)
  proved require kept_issue_dates

  exchanges_precede_anniversary =
    all_pieces(before, after, (was, now) => steps.exchange_only_in_year(was, now, today))
  kept_anniversary =
    tx.keeps_rule("a piece is exchanged only before its anniversary", exchanges_precede_anniversary)
  proved require kept_anniversary
}

// ## Who may change what

fn role_rules(before: State, after: State, edit tx: saved_state.Tx) {
  (keeps_store, supervises) = (roles.keeps_store(tx.role), roles.supervises(tx.role))

  store_serves_others = after.cards.all_changes(before.cards, (worker_id, was, now) => {
    (keeps_store and worker_id != tx.user_id) or card_in(now).pieces == card_in(was).pieces
  })

  kept_serving = tx.keeps_rule("only the store issues, and never to oneself", store_serves_others)
  proved require kept_serving

  may_undo =
    supervises or all_pieces(before, after, (was, now) => steps.undo_only_recent(was, now, tx.now))
  kept_undoing = tx.keeps_rule("only a supervisor undoes an old or earlier entry", may_undo)
  proved require kept_undoing

  may_change_rows = keeps_store or changes_only_card(before, after, tx.user_id)
  kept_own_card = tx.keeps_rule("a worker changes only their own card", may_change_rows)
  proved require kept_own_card

  may_set_allowances = supervises or has_same_allowances(before, after)
  kept_allowances = tx.keeps_rule("only a supervisor sets allowances", may_set_allowances)
  proved require kept_allowances

  // `add_first_supervisor` names a new account as that account, whose role the prover can't see.
  is_own_first_name =
    after.names.all_changes(before.names, (id, was, _) => id == tx.user_id and was is none)
  kept_names = tx.keeps_rule("only a supervisor changes a name", supervises or is_own_first_name)
  proved require kept_names

  // A supervisor's own requests end when they cut their own allowance.
  may_change_requests = supervises
    or after.waiting.all_changes(before.waiting, (id, _, _) => keeps_store and id != tx.user_id)
  kept_requests = tx.keeps_rule(
    "only the store changes requests, and a storekeeper never their own",
    may_change_requests,
  )
  proved require kept_requests
}

fn changes_only_card(before: State, after: State, worker_id: Str) -> Bool {
  after.cards.all_changes(before.cards, (id, _, _) => id == worker_id)
    and after.shelf.all_changes(before.shelf, (_, _, _) => false)
    and after.log.all_changes(before.log, (_, _, _) => false)
    and after.requests_made == before.requests_made
}

// The time zone counts too, since it decides when a piece comes free.
fn has_same_allowances(before: State, after: State) -> Bool {
  after.time_zone == before.time_zone
    and after.jobs.all_changes(before.jobs, (_, _, _) => false)
    and after.cards.all_changes(before.cards, (_, was, now) => {
      card_in(now).terms == card_in(was).terms
    })
}

// ## A worker's record

fn record_rules(before: State, after: State, edit tx: saved_state.Tx) {
  history_stays = all_pieces(before, after, (was, now) => steps.keep_history(was, now, tx.now))
  kept_history = tx.keeps_rule("a piece's history is never rewritten", history_stays)
  proved require kept_history

  leavers_get_nothing = after.cards.all_changes(before.cards, (worker_id, was, now) => {
    tx.members.get(worker_id)?.disabled != true
      or steps.hand_out_nothing(card_in(was).pieces, card_in(now).pieces)
  })

  kept_leavers = tx.keeps_rule("nothing is given to someone who has left", leavers_get_nothing)
  proved require kept_leavers

  // `access.card` finds a record only by way of its worker's name.
  cards_keep_names = after.names.all_changes(
    before.names,
    (id, _, now) => now is not none or not after.cards.has(id),
  )
  kept_card_names = tx.keeps_rule("nobody who has a card loses their name", cards_keep_names)
  proved require kept_card_names
}

// ## The log

// ledger.stet has how the log is compared with the cards.
fn log_rules(before: State, after: State, edit tx: saved_state.Tx) {
  entries_stay = after.log.all_old_rows(before.log, _ => false)
  kept_entries = tx.keeps_rule("the log is never rewritten", entries_stay)
  proved require kept_entries

  entries_are_signed =
    after.log.all_new_values(before.log, row => opened(row).author_id, id => id == tx.user_id)
  kept_authors = tx.keeps_rule("the log says who made each entry", entries_are_signed)
  proved require kept_authors

  events_are_logged =
    after.cards.all_changes(before.cards, (id, _, _) => logs_each_event(before, after, id))
  kept_events = tx.keeps_rule("whatever happens to a piece is logged", events_are_logged)
  proved require kept_events

  entries_are_true = after.log.all_changes(before.log, (_, _, now) => {
    now is some(row) and is_true_entry(before, after, row.owner, opened(row).movement)
  })

  kept_truth = tx.keeps_rule("the log has only what happened", entries_are_true)
  proved require kept_truth

  new_rows = (after.log.size() - before.log.size()) + (after.shelf.size() - before.shelf.size())
  tx.guard_rule("no change floods the shelf or the log", new_rows <= max_new_rows)
}

// ## The waiting list

fn waiting_rules(before: State, after: State, edit tx: saved_state.Tx, today: Date) {
  requests_fit = keeps_requests_fitting(before, after, today)
  kept_fitting = tx.keeps_rule("nobody waits for more than they can draw", requests_fit)
  proved require kept_fitting

  held_pieces_stay = keeps_held_pieces(before, after, today)
  tx.guard_rule("a piece that's held is handed out for nothing else", held_pieces_stay)

  held_pieces_return = returns_held_pieces(before, after)
  kept_returns =
    tx.keeps_rule("a piece that was held leaves only for the shelf", held_pieces_return)
  proved require kept_returns
}

// This looks at each worker whose requests have changed, or who may now be able to draw less.
fn keeps_requests_fitting(before: State, after: State, today: Date) -> Bool {
  if after.time_zone != before.time_zone or not after.jobs.all_old_rows(before.jobs, _ => false) {
    return after.waiting.all().keys().all(id => after.has_fitting_requests(id, today))
  }

  after.waiting.all_changes(before.waiting, (id, _, _) => after.has_fitting_requests(id, today))
    and after.cards.all_changes(before.cards, (id, was, now) => {
      after.has_fitting_requests(id, today)
        or (card_in(now).pieces == card_in(was).pieces and card_in(now).terms == card_in(was).terms)
    })
}

pub fn State.has_fitting_requests(self, worker_id: Str, today: Date) -> Bool {
  spec saved = @card_of(worker_id)
  claim result
    == requests.all_fit(@requests_of(worker_id), saved.pieces, @allowance_on(saved.terms), today)

  row = @waiting.get(worker_id) else return true
  card = card_in(@cards.get(worker_id))
  requests.all_fit(opened(row), card.pieces, @allowance_on(card.terms), today)
}

// A handover may end the requests of the worker whom it serves. Any other that was ready still is.
fn keeps_held_pieces(before: State, after: State, today: Date) -> Bool {
  hands_out_nothing = after.log.all_new_values(
    before.log,
    row => opened(row).movement.kind,
    kind => kind is not :issue | :exchange,
  )

  if hands_out_nothing { return true }
  (was, now) = (before.holds(today), after.holds(today))
  after.waiting.all_changes(
    before.waiting,
    (id, _, _) => after.pieces_of(id) != before.pieces_of(id),
  )
    and after.waiting.all().values().all(row => {
      opened(row).all(it => not it.is_open_on(today) or now.is_ready(it) or not was.is_ready(it))
    })
}

// A change that takes such a piece off a record hands out nothing, so the piece is back on the
// shelf, for whoever is next in line, before anyone else can be given it.
fn returns_held_pieces(before: State, after: State) -> Bool {
  all_pieces(before, after, (was, now) => steps.undo_nothing_held(was, now))
    or all_pieces(before, after, (was, now) => steps.hand_out_nothing(was, now))
}

// ## What the rules' proofs need to know of an issue or an exchange

// Hand over may be either, which is too much for the proofs to work out from the code. So
// `counter.give_issue` and `give_exchange` claim this, which says the rules again for one worker.
// They also claim `logs_truly`, for "the log has only what happened".
pub spec fn hands_out(before: State, after: State, tx: saved_state.Tx, worker_id: Str) -> Bool {
  (was, card, today) = (before.card_of(worker_id), after.card_of(worker_id), after.today(tx.now))

  // Every rule needs to know what's left alone. The two about names need no more than that.
  after.cards.differs_only_at(before.cards, worker_id)
    and after.waiting.differs_only_at(before.waiting, worker_id)
    and identical(after, State {
      ..before,
      cards: after.cards,
      shelf: after.shelf,
      log: after.log,
      waiting: after.waiting,
    })
    // "no issue takes a worker over their allowance"
    and cards.stays_within(was.pieces, card.pieces, after.allowance_on(card.terms), today)
    // "a piece keeps its date, even through an exchange"
    and cards.keeps_dates(was.pieces, card.pieces)
    // "an issue is dated today, or earlier by a supervisor"
    and cards.is_dated_truly(was.pieces, card.pieces, today, false)
    // "a piece is exchanged only before its anniversary"
    and steps.exchange_only_in_year(was.pieces, card.pieces, today)
    // "only the store issues, and never to oneself", "a worker changes only their own card" and
    // "only the store changes requests, and a storekeeper never their own"
    and roles.keeps_store(tx.role)
    and worker_id != tx.user_id
    // "only a supervisor undoes an old or earlier entry"
    and steps.undo_only_recent(was.pieces, card.pieces, tx.now)
    // "only a supervisor sets allowances"
    and card.terms == was.terms
    // "a piece's history is never rewritten"
    and steps.keep_history(was.pieces, card.pieces, tx.now)
    // "nothing is given to someone who has left"
    and tx.members.get(worker_id)?.disabled != true
    // "the log is never rewritten" and "the log says who made each entry"
    and logs_only(before, after, (_, entry) => entry.author_id == tx.user_id)
    // "whatever happens to a piece is logged"
    and logs_each_event(before, after, worker_id)
    // "nobody waits for more than they can draw"
    and after.has_fitting_requests(worker_id, today)
    // "a piece that was held leaves only for the shelf"
    and steps.undo_nothing_held(was.pieces, card.pieces)
    // "a card belongs to the worker it's saved under"
    and after.cards.row(worker_id)?.owner == worker_id
    // "the shelf is what the log adds up to"
    and shelf_follows_log(before, after)
}

// The rules that every change has to follow. Each is checked as the change is made, and where
// there's a `proved require`, `stet prove` also shows that no mutation ever breaks it.
part of state

fn allowance_rules(before: State, after: State, edit tx: saved_state.Tx) {
  is_within = after.cards.all_changes(before.cards, (_, was, now) => {
    card = card_in(now)
    cards.stays_within(card_in(was).pieces, card.pieces, after.allowance_on(card.terms))
  })

  kept_allowance = tx.keeps_rule("no issue takes a worker over their allowance", is_within)
  proved require kept_allowance

  has_same_dates = after.cards.all_changes(before.cards, (_, was, now) => {
    cards.keeps_dates(card_in(was).pieces, card_in(now).pieces)
  })

  kept_dates = tx.keeps_rule("a piece keeps its date, even through an exchange", has_same_dates)
  proved require kept_dates

  (today, may_backdate) = (after.today(tx.now), roles.supervises(tx.role))
  is_dated_truly = after.cards.all_changes(before.cards, (_, was, now) => {
    cards.is_dated_truly(card_in(was).pieces, card_in(now).pieces, today, may_backdate)
  })

  kept_today = tx.keeps_rule("an issue is dated today, or earlier by a supervisor", is_dated_truly)
  proved require kept_today
}

fn counter_rules(before: State, after: State, edit tx: saved_state.Tx) {
  keeps_store = roles.keeps_store(tx.role)

  is_by_another = after.cards.all_changes(before.cards, (worker_id, was, now) => {
    (keeps_store and worker_id != tx.user_id) or card_in(now).pieces == card_in(was).pieces
  })

  kept_apart = tx.keeps_rule("only the store hands out pieces, and never to oneself", is_by_another)
  proved require kept_apart

  is_own_card = after.cards.all_changes(before.cards, (worker_id, _, _) => worker_id == tx.user_id)
    and after.shelf.all_changes(before.shelf, (_, _, _) => false)
    and after.log.all_changes(before.log, (_, _, _) => false)
  kept_to_own = tx.keeps_rule("a worker changes only their own card", keeps_store or is_own_card)
  proved require kept_to_own
}

fn supervisor_rules(before: State, after: State, edit tx: saved_state.Tx) {
  supervises = roles.supervises(tx.role)

  is_as_set = after.time_zone == before.time_zone
    and after.jobs.all_changes(before.jobs, (_, _, _) => false)
    and after.cards.all_changes(
      before.cards,
      (_, was, now) => card_in(now).terms == card_in(was).terms,
    )
  kept_as_set = tx.keeps_rule("only a supervisor sets allowances", supervises or is_as_set)
  proved require kept_as_set

  is_joining =
    after.names.all_changes(before.names, (id, was, _) => id == tx.user_id and was is none)
  tx.guard_rule("only a supervisor changes a name", supervises or is_joining)
}

fn log_rules(before: State, after: State, edit tx: saved_state.Tx) {
  is_only_added_to = after.log.all_old_rows(before.log, _ => false)
  kept_log = tx.keeps_rule("the log is never rewritten", is_only_added_to)
  proved require kept_log

  is_signed =
    after.log.all_new_values(before.log, row => opened(row).author_id, id => id == tx.user_id)
  tx.guard_rule("the log says who made each entry", is_signed)
}

fn card_in(row: Private<Card>?) -> Card {
  stored = row else return Card {}
  opened(stored)
}

// The rules have to look inside every row, whoever owns it.
fn opened<T>(row: Private<T>) -> read T {
  from row

  row.read(private_rows.read_as(row.owner)) else never
}

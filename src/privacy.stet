// Proves that a worker learns nothing of another's card from their own record, or by asking for a
// card, and how little they learn of another's requests. Nothing calls this code. access.tests
// tries all the other routes.
import server/backend { Now, User }
import ./access
import ./cards { Card }
import ./records { Record, ShownRequest, Standing }
import ./requests { Request }
import ./state { State }

type Outcome<T, E> = replied(T) | refused(E)

// A refusal can give a secret away too, so it's compared as a reply is.
fn outcome<T, E>(call: fn() -> T fails E) -> Outcome<T, E> {
  :replied(call() catch refusal { return :refused(refusal) })
}

fn replace_card(edit db: State, worker_id: Str, card: Card?) {
  if card is some(saved) { db.save_card(worker_id, saved) } else { db.cards.remove(worker_id) }
}

pub fn own_record_hides_others(
  edit db: State,
  user: User,
  now: Now,
  other_id: Str,
  other: Card?,
) -> ProofOnly<Bool> fails nothing {
  claim result

  if user.id == other_id { return proof_only(true) }
  before = outcome(() => records.mine(user, db, now))
  replace_card(edit db, other_id, other)
  after = outcome(() => records.mine(user, db, now))
  proof_only(identical(before, after))
}

// Every export gets its cards from `access.card`. A worker has rank 0.
pub fn asking_for_a_card_hides_others(
  edit db: State,
  user: User,
  asked_id: Str,
  other_id: Str,
  other: Card?,
) -> ProofOnly<Bool> fails nothing {
  claim result

  if user.id == other_id or user.role > 0 { return proof_only(true) }
  before = outcome(() => access.card(db, access.viewer(user), asked_id))
  replace_card(edit db, other_id, other)
  after = outcome(() => access.card(db, access.viewer(user), asked_id))
  proof_only(identical(before, after))
}

// Another's requests can change only what's ready and what's out of stock.
pub fn own_record_hides_the_queue(
  edit db: State,
  user: User,
  now: Now,
  other_id: Str,
  others: List<Request>,
) -> ProofOnly<Bool> fails nothing {
  claim result

  if user.id == other_id { return proof_only(true) }
  before = outcome(() => records.mine(user, db, now))
  db.save_requests(other_id, others)
  after = outcome(() => records.mine(user, db, now))
  proof_only(
    match (before, after) {
      (:replied(a), :replied(b)) => differ_only_in_holds(a, b)
      else => identical(before, after)
    }
  )
}

spec fn differ_only_in_holds(a: Record, b: Record) -> Bool {
  identical(a, Record { ..b, standings: a.standings, requests: a.requests })
    and (a.standings.size, a.requests.size) == (b.standings.size, b.requests.size)
    and every i, it in a.standings {
      it == Standing { ..b.standings[i], is_out_of_stock: it.is_out_of_stock }
    }
    and every i, it in a.requests {
      it == ShownRequest { ..b.requests[i], is_ready: it.is_ready }
    }
}

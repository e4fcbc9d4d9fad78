// The people who draw from the store, and the allowance that each of them has.
import calls { Edit }
import server/backend { Tx }
import ../share/garments { Allowance }
import ./access
import ./cards
import ./jobs
import ./state { State }

pub data Terms { job_id: Text?, own_allowance: Allowance? = none }

pub fn shown(terms: cards.Terms) -> Terms {
  Terms { job_id: terms.job_id, own_allowance: terms.own_allowance }
}

export mutation set_terms(
  edit db: State,
  edit tx: Tx,
  worker_id: Text,
  change: Edit<Terms>,
) -> Terms {
  author = access.author(tx)
  author.check_supervises()
  var card = access.card(db, author, worker_id)
  terms = change.over(shown(card.terms))
  if terms.job_id is some(id) { _ = jobs.find(db, id) }
  card.terms = cards.Terms { job_id: terms.job_id, own_allowance: terms.own_allowance }
  db.save_card(worker_id, card)
  terms
}

// Which of a worker's requests are filled by an issue, an exchange or a move at the counter. Each
// function takes those off the visit, and saves nothing.
import calls
import ../share/garments { Garment }
import ./holds { Holds }
import ./state { State }
import ./visits { Visit }

// Fills their ready requests in that size, oldest first, and returns how many. It fails if the
// issue would take a piece that's held for another request.
pub fn by_issue(edit visit: Visit, db: State, garment: Garment, size: Str, quantity: Size) -> Size {
  claim visit.only_lacks_requests_of(old visit)
  claim if succeeds { result <= quantity }

  holds = db.holds(visit.today)
  var filled =
    visit.requests.filter(it => it.exchange is none and holds.has_piece_for(it, garment, size))
  filled.truncate(quantity)
  check_not_held(db, holds, garment, size, quantity, filled.size)
  visit.requests.retain(it => not filled.has(it))
  filled.size
}

// An exchange ends its piece's request, even if that was for another size. It fails as an issue
// does.
pub fn by_exchange(edit visit: Visit, db: State, place: Int, size: Str) {
  claim visit.only_lacks_requests_of(old visit)
  claim if succeeds {
    every it in visit.requests { it.exchange?.place != place }
  }

  (holds, garment) = (db.holds(visit.today), visit.card.pieces[place].garment)
  has_own =
    visit.requests.any(it => it.exchange?.place == place and holds.has_piece_for(it, garment, size))
  check_not_held(db, holds, garment, size, 1, Int(has_own))
  visit.requests.retain(it => it.exchange?.place != place)
}

// A move takes nothing from the shelf, so the request that it ends needn't be ready.
pub fn by_move(edit visit: Visit, garment: Garment, size: Str) {
  claim visit.only_lacks_requests_of(old visit)

  oldest = visit.requests.find_where(
    it => it.exchange is none and it.garment == garment and it.size == size
  )
  if oldest is some(position) { _ = visit.requests.remove(position) }
}

// `own` of the pieces are held for the requests that they'll fill. If nothing else is held,
// `shelf.record` says whether there are enough.
fn check_not_held(db: State, holds: Holds, garment: Garment, size: Str, quantity: Int, own: Int) {
  spec hold = holds.in_size(garment, size)
  spec available = (db.shelf.row((garment.name, size)) else 0) - hold.held
  claim succeeds == (hold.held <= own or quantity <= own + available)

  there = db.shelf.get((garment.name, size)) else 0
  for_others = holds.in_size(garment, size).held - own
  if for_others > 0 and quantity > there - for_others {
    reason = if for_others == 1 {
      "is being held for another request"
    } else {
      "are being held for other requests"
    }

    fail calls.invalid(
      "The shelf has {garment.counted(there)} in size {size}, but {for_others} {reason}."
    )
  }
}

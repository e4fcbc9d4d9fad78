// A worker's requests on the waiting list, and which of them their allowance lets them keep.
import time { Date }
import ../share/garments { Allowance, Garment, SizeName }
import ./pieces { Piece }

// Nothing runs at midnight, so an exchange request is saved with what its anniversary will do to
// it. `settled` works that out again whenever the worker's pieces or allowance change.
pub data Exchange {
  place: Int,  // of the damaged piece, on the worker's card
  free_on: Date,
  fits_as_issue: Bool = false,  // If it doesn't, the request ends on `free_on`.
}

// A request for one piece.
pub data Request {
  number: Int,  // An older request has a lower one, whoever it's for.
  garment: Garment,
  size: SizeName,
  asked_on: Date,
  exchange: Exchange? = none,  // It's none for an issue.
}

pub fn Request.is_exchange_on(self, day: Date) -> Bool {
  @exchange is some(exchange) and day < exchange.free_on
}

pub fn Request.is_issue_on(self, day: Date) -> Bool {
  @is_ever_issue() and not @is_exchange_on(day)
}

pub fn Request.is_open_on(self, day: Date) -> Bool { @is_exchange_on(day) or @is_issue_on(day) }

fn Request.is_ever_issue(self) -> Bool { @exchange?.fits_as_issue != false }

// The first day, from today on, on which it isn't for an exchange.
fn Request.first_issue_day(self, today: Date) -> Date {
  if @exchange is some(exchange) and today < exchange.free_on { exchange.free_on } else { today }
}

// The requests as they are on this day, once any anniversaries have had their effect.
pub fn as_of(requests: [Request], day: Date) -> List<Request> {
  requests
    .filter(it => it.is_open_on(day))
    .map(it => Request { ..it, exchange: if it.is_exchange_on(day) { it.exchange } else { none } })
}

pub fn issues_on(requests: [Request], garment: Garment, day: Date) -> Int {
  requests.count(it => it.garment == garment and it.is_issue_on(day))
}

// The requests that a worker with these pieces and this allowance keeps, oldest first.
pub fn settled(
  requests: [Request],
  drawn: [Piece],
  allowance: Allowance,
  today: Date,
) -> List<Request> {
  claim all_fit(result, drawn, allowance, today)
  claim every it in result { it.is_one_of(requests, today) }

  open = as_of(requests, today).filter(it => not it.is_for_undone(drawn))
  prove every it in open { it.is_one_of(requests, today) }

  // An anniversary frees a piece too, so it never ends a request that was already for an issue.
  // That lets each request be judged once, on the day that it's first for an issue.
  in_turn = open.sorted_by(it => (it.first_issue_day(today), it.number))
  var kept = List<Request>()
  for request in in_turn {
    invariant fit_from(kept, drawn, allowance, today)
    invariant every it in kept { it.is_one_of(requests, today) }

    keep_if_able(edit kept, request, drawn, allowance, today)
  }

  kept.sorted_by(it => it.number)
}

fn keep_if_able(
  edit kept: List<Request>,
  request: Request,
  drawn: [Piece],
  allowance: Allowance,
  today: Date,
) {
  proved require fit_from(kept, drawn, allowance, today)
  claim fit_from(kept, drawn, allowance, today)
  claim every it in kept {
    (old kept).has(it) or identical(it, Request { ..request, exchange: it.exchange })
  }

  (garment, first_day) = (request.garment, request.first_issue_day(today))
  ahead = kept.count(it => it.garment == garment and it.is_ever_issue())
  fits = ahead < pieces.left(drawn, garment, allowance.limit(garment), first_day)
  prove every day: Date {
    if fits and first_day <= day {
      issues_on(kept, garment, day) < pieces.left(drawn, garment, allowance.limit(garment), day)
    }
  }

  if request.exchange is some(exchange) {
    kept.push(Request { ..request, exchange: Exchange { ..exchange, fits_as_issue: fits } })
  } else if fits {
    kept.push(request)
  }
}

spec fn fit_from(requests: [Request], drawn: [Piece], allowance: Allowance, today: Date) -> Bool {
  every garment: Garment {
    every day: Date {
      if today <= day { fit_on(requests, drawn, allowance, garment, day) }
    }
  }
}

// It hasn't come back from having ended, and it has kept its size and its place.
spec fn Request.is_one_of(self, requests: [Request], today: Date) -> Bool {
  any was in requests {
    was.is_open_on(today) and identical(self, Request { ..was, exchange: @exchange })
  }
}

fn Request.is_for_undone(self, drawn: [Piece]) -> Bool {
  @exchange is some(exchange) and drawn[exchange.place].is_undone
}

// ## What `State.rules` asks of a worker's requests

// They fit today, and on each day that one of them becomes an issue request.
pub fn all_fit(requests: [Request], drawn: [Piece], allowance: Allowance, today: Date) -> Bool {
  requests.all(it => fit_on(requests, drawn, allowance, it.garment, it.first_issue_day(today)))
}

pub fn fit_on(
  requests: [Request],
  drawn: [Piece],
  allowance: Allowance,
  garment: Garment,
  day: Date,
) -> Bool {
  issues_on(requests, garment, day) <= pieces.left(drawn, garment, allowance.limit(garment), day)
}

// Nothing checks the requests as days pass, so what `State.rules` asks has to be enough for them
// all.
pub proof fn fit_on_every_later_day(
  requests: [Request],
  drawn: [Piece],
  allowance: Allowance,
  today: Date,
  garment: Garment,
  day: Date,
) {
  require all_fit(requests, drawn, allowance, today), today <= day
  claim as_of(requests, day).count(it => it.garment == garment and it.exchange is none)
    <= pieces.left(drawn, garment, allowance.limit(garment), day)

  prove as_of(requests, day).count(it => it.garment == garment and it.exchange is none)
    == issues_on(requests, garment, day)

  issues = requests.filter(it => it.garment == garment and it.is_issue_on(day))
  if issues.max_by(it => it.first_issue_day(today)) is some(last) {
    prove requests.has(last) and last.garment == garment and last.first_issue_day(today) <= day
    prove pieces.used(drawn, garment, day)
      <= pieces.used(drawn, garment, last.first_issue_day(today))
    prove fit_on(requests, drawn, allowance, garment, last.first_issue_day(today))
    prove issues_on(requests, garment, day)
      <= issues_on(requests, garment, last.first_issue_day(today))
  }
}

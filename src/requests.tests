import ./pieces { anniversary, date, shirts }

const march_first = Date { year: 2027, month: 3, day: 1 }

pub fn for_issue(number: Int, garment: Garment = :shirts) -> Request {
  Request { number, garment, size: "M", asked_on: march_first }
}

pub fn for_exchange(number: Int, drawn: [Piece], place: Int) -> Request {
  exchange = Exchange { place, free_on: anniversary(drawn[place].drawn_on) }
  Request { ..for_issue(number, garment: drawn[place].garment), exchange }
}

// Settles the requests on March 1, and reads them on `day`.
fn kept(requests: [Request], drawn: [Piece], limit: garments.Limit, day: Str) -> List<Text> {
  saved = settled(requests, drawn, Allowance { shirts: limit, trousers: 0, boots: 1 }, march_first)
  as_of(saved, date(day))
    .map(it => "{it.number} {if it.exchange is none { "issue" } else { "exchange" }}")
}

test "the newest issue requests end until the rest fit, garment by garment" {
  requests = [for_issue(1), for_issue(2), for_issue(3), for_issue(4, garment: :boots)]
  expect kept(requests, [], 3, "2027-03-01") == ["1 issue", "2 issue", "3 issue", "4 issue"]
  expect kept(requests, [], 2, "2027-03-01") == ["1 issue", "2 issue", "4 issue"]
  expect kept(requests, shirts(["2026-03-02"]), 2, "2027-03-02") == ["1 issue", "4 issue"]
}

test "an exchange request needs no allowance, and becomes an issue request on the anniversary" {
  drawn = shirts(["2026-03-10"])
  requests = [for_exchange(1, drawn, 0), for_issue(2), for_issue(3)]
  expect kept(requests, drawn, 2, "2027-03-09") == ["1 exchange", "2 issue"]
  expect kept(requests, drawn, 2, "2027-03-10") == ["1 issue", "2 issue"]
  expect kept(requests, drawn, 0, "2027-03-09") == ["1 exchange"]
  expect kept(requests, drawn, 0, "2027-03-10").is_empty()
}

test "a request that doesn't fit on its anniversary stays ended when more comes free" {
  drawn = shirts(["2026-12-10", "2026-03-10"])
  requests = [for_exchange(1, drawn, 0), for_exchange(2, drawn, 1)]
  expect kept(requests, drawn, 1, "2027-03-10") == ["1 exchange"]
  expect kept(requests, drawn, 1, "2027-12-10") == ["1 issue"]
  expect kept(requests[1..], drawn, 1, "2027-12-10").is_empty()
}

test "of two requests with one anniversary, the older gets the allowance" {
  drawn = shirts(["2026-03-10", "2026-03-10"])
  requests = [for_exchange(2, drawn, 0), for_exchange(1, drawn, 1)]
  expect kept(requests, drawn, 1, "2027-03-10") == ["1 issue"]
}

test "undoing a piece's issue ends its exchange request, but not once that's for an issue" {
  drawn = shirts(["2026-03-02", "2026-03-01"]).map(piece => Piece { ..piece, is_undone: true })
  exchange = Exchange { place: 1, free_on: march_first, fits_as_issue: true }
  requests = [for_exchange(1, drawn, 0), Request { ..for_issue(2), exchange }]
  expect kept(requests, drawn, 3, "2027-03-01") == ["2 issue"]
}

pub fn date(text: Str) -> Date { Date.parse(text) else panic("that isn't a date") }

pub fn drawn(garment: Garment, drawn_on: Date, size: SizeName = "M") -> Piece {
  Piece { garment, drawn_on, issued: Fitting { size, at: drawn_on.start_of_day() } }
}

pub fn earlier_issue(piece: Piece) -> Piece { Piece { ..piece, is_from_paper: true } }

pub fn shirts(days: [Str]) -> List<Piece> { days.map(day => drawn(:shirts, date(day))) }

test "each piece comes free on its own anniversary" {
  pieces = shirts(["2026-09-20", "2026-03-05"])
  expect left(pieces, :shirts, 2, date("2027-03-04")) == 0
  expect left(pieces, :shirts, 2, date("2027-03-05")) == 1
  expect left(pieces, :shirts, 2, date("2027-09-19")) == 1
  expect left(pieces, :shirts, 2, date("2027-09-20")) == 2
  expect left(pieces, :boots, 2, date("2027-03-04")) == 2
}

test "a leap year doesn't bring an anniversary forward" {
  expect anniversary(date("2027-03-01")) == date("2028-03-01")
  expect anniversary(date("2028-02-29")) == date("2029-03-01")
  expect left(shirts(["2028-02-29"]), :shirts, 1, date("2029-02-28")) == 0
}

test "a piece that's dated in the future counts" {
  expect left(shirts(["2031-01-01"]), :shirts, 1, date("2027-03-01")) == 0
}

test "after a cut in the allowance, the next piece comes once the worker is under it" {
  (pieces, today) = (shirts(["2026-08-01", "2026-04-01", "2026-06-01"]), date("2027-03-01"))
  expect next_free(pieces, :shirts, 3, today) == date("2027-04-01")
  expect next_free(pieces, :shirts, 2, today) == date("2027-06-01")
  expect next_free(pieces, :shirts, 0, today) is none
  expect next_free([], :shirts, 3, today) is none
}

test "the next free day is found on a card that has a year of the largest earlier issues" {
  days = date("2026-03-02").through(date("2027-02-28"))
  pieces = days.flat_map(day => List.filled(99, drawn(:shirts, day)))
  expect next_free(pieces, :shirts, 3, date("2027-03-01")) == date("2028-02-28")
}

type Age = Int where 0 <= it <= 500
type SmallLimit = Int where 0 <= it <= 5

test "the next free day is the one that's found by trying each day" (
  draws: List<(Garment, Age, Bool)>,
  limit: SmallLimit,
) {
  today = date("2028-06-15")
  pieces = draws.map(((garment, age, is_undone)) => {
    Piece { ..drawn(garment, today.plus_days(-age) else never), is_undone }
  })

  left_today = left(pieces, :shirts, limit, today)
  days = today.through(date("2029-07-01"))
  expect next_free(pieces, :shirts, limit, today)
    == days.first_where(day => left(pieces, :shirts, limit, day) > left_today)
}

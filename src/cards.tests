import ./pieces { date, drawn }

fn fitting(size: SizeName, day: Str) -> Fitting { Fitting { size, at: date(day).start_of_day() } }

test "a worker's size is the last that they took or stated" {
  var card = Card { pieces: [drawn(:boots, date("2026-12-01"), "9")] }
  expect card.size_of(:shirts) is none

  card.pieces.push(drawn(:shirts, date("2026-06-01"), "M"))
  card.pieces.push(drawn(:shirts, date("2026-04-01"), "S"))
  expect card.size_of(:shirts) == "M"
  card.stated_sizes[:shirts] = fitting("L", "2026-07-01")
  expect card.size_of(:shirts) == "L"
  card.pieces[2].exchanges.push(fitting("XL", "2026-08-01"))
  expect card.size_of(:shirts) == "XL"
  card.pieces[2].is_undone = true
  expect card.size_of(:shirts) == "L"
}

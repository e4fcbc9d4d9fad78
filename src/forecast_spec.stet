// What next month's figures have to be. The claims in forecast.stet say that they are.
part of forecast

spec fn Outlook.is_true_of(
  self,
  db: State,
  everyone: [Worker],
  today: Date,
  last_day: Date,
) -> Bool {
  @has_each_size_once()
    and @unsized.sum(it => it.claimable) == demand(db, everyone, @garment, none, last_day)
    and every row in @sizes {
      row.claimable == demand(db, everyone, @garment, row.size, last_day)
        and row.free_today == demand(db, everyone, @garment, row.size, today)
        and row.is_set_against(db.shelf.row((@garment.name, row.size)) else 0)
    }
    and every size: Text {
      demand(db, everyone, @garment, size, last_day) == 0 or any row in @sizes { row.size == size }
    }
}

// All that could be claimed in this size on that day.
spec fn demand(db: State, everyone: [Worker], garment: Garment, size: Text?, day: Date) -> Int {
  everyone.sum(worker => worker.demand(db, garment, size, day))
}

// Every request counts in the size that it's for. Those for an issue are part of what the counter
// would issue on that day, and the rest of that is in the usual size.
spec fn Worker.demand(self, db: State, garment: Garment, size: Text?, day: Date) -> Int {
  issues = @asked.count(it => it.garment == garment and it.exchange is none)
  rest = max(0, db.left_on(@card, garment, day) - issues)
  @asked.count(it => it.garment == garment and size == it.size)
    + if @card.size_of(garment) == size { rest } else { 0 }
}

spec fn Outlook.has_each_size_once(self) -> Bool {
  every i, a in @sizes {
    every j, b in @sizes { i == j or a.size != b.size }
  }
}

// Ordering what's short leaves nobody without, and buys nothing that couldn't be claimed.
spec fn SizeOutlook.is_set_against(self, on_shelf: Int) -> Bool {
  @on_shelf == on_shelf
    and @free_today + @coming_free == @claimable
    and if on_shelf >= @claimable { @short == 0 } else { on_shelf + @short == @claimable }
}

spec fn claimable_in(claimants: [Claimant], size: Text?) -> Int {
  claimants.sum(it => if it.size == size { it.claimable } else { 0 })
}

spec fn free_in(claimants: [Claimant], size: Text?) -> Int {
  claimants.sum(it => if it.size == size { it.free_today } else { 0 })
}

// The figures only look at the last day, but a worker may draw on any day up to it. Each piece that
// they do draw takes one off their figure, which is never negative, so they can't draw more than
// it.
pub proof fn nobody_draws_more(
  was: [Piece],
  now: [Piece],
  drawn: Piece,
  limit: garments.Limit,
  today: Date,
) {
  spec (garment, last_day) = (drawn.garment, end_of_next_month(today))

  require today.year < 9999, today <= drawn.drawn_on <= last_day, not drawn.is_undone
  require identical(now, was + [drawn]), pieces.left(was, garment, limit, drawn.drawn_on) > 0

  claim pieces.left(now, garment, limit, last_day) == pieces.left(was, garment, limit, last_day) - 1
}

// Runs generated days at the counter on the server and on a plain model of NOTES.md, which shares
// none of its code. The saved rules would hold of a server that refused a fair request, or saved
// another size than the one asked for, and this wouldn't.
import calls { Edit, Seen }
import time { Date }
import server/scenarios { move_clock }
import ../share/garments { Allowance }
import ./counter
import ./depot { Depot, Employee, open_depot }
import ./forecast
import ./main { play }
import ./pieces { date }
import ./shelf { stock_in }
import ./time_zone
import ./workers { Terms }

type Clerk = sam | sue
type Which = oldest | newest
type Few = Int where 1 <= it <= 3
type SmallLimit = Int where 0 <= it <= 6

table Shirt | size: Str {
  medium    | "M"
  large     | "L"
}

table Age       | days: Int {
  today         | 0
  yesterday     | 1
  months        | 320
  nearly_a_year | 364
  a_year        | 365
}

table Wait     | hours: Int {
  a_while      | 7
  nearly_a_day | 23
  months       | 24 * 320
  a_year       | 24 * 365
}

type Action =
  | issue(Clerk, Shirt, Few)
  | earlier_issue(Clerk, Shirt, Few, Age)
  | exchange(Clerk, Which, Shirt)
  | undo(Clerk, Which)
  | allow(SmallLimit)
  | wait(Wait)

type Actions = List<Action> where it.size <= 12

// ## The model, which has only Ann's shirts

data Handout { shirt: Shirt, second: Int }
data Drawn { drawn_on: Date, is_earlier_issue: Bool, handouts: List<Handout> }

data Model {
  second: Int = 9 * 3600,  // since March 1, 2027 began in UTC
  limit: Int = 3,
  stock: [Int; 2] = [10, 4],
  drawn: List<Drawn> = [],  // oldest first
}

fn after(day: Date, days: Int) -> Date { day.plus_days(days) else never }

const seconds_ahead = 9 * 3600  // The store is in Tokyo.

fn Model.today(self) -> Date {
  after(date("2027-03-01"), (@second + seconds_ahead) / 86_400)
}

fn free_on(drawn_on: Date) -> Date {
  Date.of(drawn_on.year + 1, drawn_on.month, drawn_on.day) else date("{drawn_on.year + 1}-03-01")
}

fn Model.used(self, day: Date) -> Int { @drawn.count(it => day < free_on(it.drawn_on)) }
fn Model.left(self, day: Date) -> Int { max(0, @limit - @used(day)) }

fn Model.place(self, which: Which) -> Int {
  if which == :oldest { 0 } else { @drawn.size - 1 }
}

// Returns whether the action is allowed.
fn Model.apply(edit self, action: Action) -> Bool {
  match action {
    :issue(_, shirt, quantity) => {
      if quantity > min(@left(@today()), @stock[Int(shirt)]) { return false }
      @stock[Int(shirt)] -= quantity
      @add(quantity, @today(), false, Handout { shirt, second: @second })
    }
    :earlier_issue(clerk, shirt, quantity, age) => {
      day = after(@today(), -age.days)
      if clerk == :sam or free_on(day) <= @today() { return false }
      if age == :today and quantity > @left(day) { return false }
      second = 86_400 * time.days_between(date("2027-03-01"), day) - seconds_ahead
      @add(quantity, day, true, Handout { shirt, second })
    }
    :exchange(_, which, shirt) => {
      if free_on(@drawn[@place(which)].drawn_on) <= @today() { return false }
      if @stock[Int(shirt)] == 0 { return false }
      @stock[Int(shirt)] -= 1
      @drawn[@place(which)].handouts.push(Handout { shirt, second: @second })
    }
    :undo(clerk, which) => return @undo(clerk, @place(which))
    :allow(limit) => @limit = limit
    :wait(wait) => @second += wait.hours * 3600
  }

  true
}

fn Model.add(edit self, quantity: Int, drawn_on: Date, is_earlier_issue: Bool, first: Handout) {
  for _ in 0..quantity {
    @drawn.push(Drawn { drawn_on, is_earlier_issue, handouts: [first] })
  }

  @drawn.sort_by(it => it.drawn_on)
}

fn Model.undo(edit self, clerk: Clerk, place: Int) -> Bool {
  last = @drawn[place].latest()
  is_earlier_issue = @drawn[place].is_earlier_issue and @drawn[place].handouts.size == 1
  if clerk == :sam and (is_earlier_issue or @second - last.second >= 86_400) { return false }
  if not is_earlier_issue { @stock[Int(last.shirt)] += 1 }
  _ = @drawn[place].handouts.pop()
  @drawn.retain(it => not it.handouts.is_empty())
  true
}

fn Drawn.latest(self) -> Handout { @handouts[@handouts.size - 1] }

// ## The server

fn employee(depot: Depot, clerk: Clerk) -> Employee {
  if clerk == :sam { depot.sam } else { depot.sue }
}

fn perform(depot: Depot, model: Model, action: Action) {
  (id, pieces) = (depot.ann.id, depot.ann.record().pieces)
  match action {
    :issue(clerk, shirt, quantity) =>
      employee(depot, clerk).issue(depot.ann, :shirts, shirt.size, quantity)
    :earlier_issue(clerk, shirt, quantity, age) => {
      day = after(model.today(), -age.days)
      call = Server.counter.copy_from_paper(id, :shirts, shirt.size, quantity, day)
      excess = employee(depot, clerk).client().send(call)
      expect excess == max(0, model.used(model.today()) + quantity - model.limit)
    }
    :exchange(clerk, which, shirt) =>
      employee(depot, clerk).exchange(Seen.of(pieces[model.place(which)]), shirt.size)
    :undo(clerk, which) => employee(depot, clerk).undo(Seen.of(pieces[model.place(which)]))
    :allow(limit) => {
      was = depot.sue.client().send(Server.workers.one(id)).terms
      now = Terms { ..was, own_allowance: Allowance { shirts: limit, trousers: 0, boots: 0 } }
      _ = depot.sue.client().send(Server.workers.set_terms(id, Edit.of(was, now)))
    }
    :wait(wait) => move_clock(1h * wait.hours)
  }
}

fn compare(depot: Depot, model: Model) {
  (record, office, today) = (depot.ann.record(), depot.sue.client(), model.today())
  expect record.pieces.map(it => "{it.drawn_on} {it.size} {it.exchanges + 1}")
    == model.drawn.map(it => "{it.drawn_on} {it.latest().shirt.size} {it.handouts.size}")
  expect Shirt.all.all(shirt => stock_in(office, shirt.size).on_shelf == model.stock[Int(shirt)])

  days = today.through(after(today, 366))
  expect record.standings[0].left == model.left(today)
  expect record.standings[0].next_free
    == days.first_where(day => model.left(day) > model.left(today))

  last_day =
    days.last_where(day => day.month == today.month % 12 + 1 and day < after(today, 70)) else never
  usual = model.drawn.map(it => it.latest()).sorted_by(it => it.second).last()?.shirt
  rows = office.send(Server.forecast.next_month()).outlooks[0].sizes
  for shirt in Shirt.all {
    claimable = if usual == shirt { model.left(last_day) } else { 0 }
    expect rows[Int(shirt)].claimable == claimable
    expect rows[Int(shirt)].short == max(0, claimable - model.stock[Int(shirt)])
  }
}

fn agrees_on(actions: [Action]) {
  play(() => {
    depot = open_depot()
    depot.sue.client().send(Server.time_zone.change("Asia/Tokyo"))
    var model = Model {}
    for action in actions {
      if model.drawn.is_empty() and action is :exchange(_, _, _) | :undo(_, _) { continue }
      move_clock(1s)
      model.second += 1
      is_accepted = perform(depot, model, action) succeeds
      expect is_accepted == model.apply(action)
      compare(depot, model)
    }
  })
}

test "the server agrees with a plain model" (actions: Actions) with scenarios {
  set_time_limit(5m)
  agrees_on(actions)
}

test "they agree through a leap day, an empty shelf and a cut in the allowance" with scenarios {
  agrees_on([
    :wait(:a_year),
    :allow(5),
    :issue(:sam, :large, 3),
    :earlier_issue(:sue, :medium, 2, :a_year),
    :exchange(:sam, :oldest, :large),
    :exchange(:sam, :newest, :large),
    :allow(1),
    :wait(:nearly_a_day),
    :undo(:sam, :oldest),
    :undo(:sam, :oldest),
    :wait(:a_year),
    :issue(:sam, :medium, 1),
  ])
}

test "they agree on earlier issues of every age, whatever is left of the allowance" with scenarios {
  set_time_limit(2m)
  agrees_on([
    :issue(:sam, :large, 1),
    :allow(each(0, 2, 3)),
    :earlier_issue(:sue, :medium, 2, each(:today, :yesterday, :nearly_a_year, :a_year)),
    :allow(3),
    :issue(:sam, :medium, 1),
  ])
}

test "they agree on the last day to exchange a piece from February 29" with scenarios {
  agrees_on([
    :wait(:a_year),
    :issue(:sam, :medium, 1),
    :wait(:a_year),
    :exchange(:sam, :oldest, :medium),
    :wait(:a_while),
    :exchange(:sam, :oldest, :medium),
    :undo(:sam, :oldest),
  ])
}

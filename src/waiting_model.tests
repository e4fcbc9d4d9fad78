// Runs generated days on the server and on a plain model of the waiting list, which shares none of
// its code. The model visits every midnight, where the server works out anniversaries in advance.
import calls { Edit, Seen }
import random
import time { Date }
import server/scenarios { move_clock }
import ../share/garments { Allowance }
import ./depot { Depot, Employee, fitter, open_depot, run_out }
import ./forecast
import ./jobs { Job }
import ./main { play }
import ./people
import ./pieces { date }
import ./shelf { stock, stock_in }
import ./waiting
import ./workers { Worker }
import ./records

type Who = ann | bo
type Few = Int where 1 <= it <= 2
type Small = Int where 0 <= it <= 4

table Shirt | size: Str {
  medium    | "M"
  large     | "L"
}

// A `Small` picks a piece or a request, going round if there are fewer.
type Action =
  | ask(Who, Shirt, Few)
  | ask_to_exchange(Who, Small, Shirt)
  | cancel(Small)
  | hand_over(Small)
  | issue(Who, Shirt, Few)
  | exchange(Who, Small, Shirt)
  | undo(Who, Small)
  | move(Who, Small)           // to the other worker
  | earlier_issue(Who, Small)  // It comes free in about that many times ten days.
  | deliver(Shirt)
  | count(Shirt, Small)
  | allow(Small)
  | leave_and_return(Who)
  | wait(Few)  // in tens of days

type Actions = List<Action> where it.size <= 12

// ## The model, which has only Ann's and Bo's shirts

data Drawn {
  free_on: Date,
  handouts: List<Shirt?>,   // An earlier issue is none.
  issued_on: Date? = none,  // at the counter
  was_held: Bool = false,
  is_undone: Bool = false,
}

data Ticket { who: Who, shirt: Shirt, piece: Int? }

data Model {
  today: Date = date("2027-03-01"),
  limit: Int = 3,
  stock: [Int; 2] = [2, 0],
  cards: [List<Drawn>; 2] = [[], []],
  line: List<Ticket> = [],  // oldest first
}

fn below(end: Size) -> List<Int> { List.filled_by(end, i => i) }

fn other(who: Who) -> Who {
  if who == :ann { :bo } else { :ann }
}

fn after(day: Date, days: Int) -> Date { day.plus_days(days) else never }

fn a_year_after(day: Date) -> Date {
  Date.of(day.year + 1, day.month, day.day) else date("{day.year + 1}-03-01")
}

fn Model.earlier_day(self, tens: Int) -> Date { after(@today, 10 * tens - 360) }

fn Model.left(self, who: Who, day: Date) -> Int {
  max(0, @limit - @cards[Int(who)].count(it => not it.is_undone and day < it.free_on))
}

fn Model.issues(self, who: Who) -> Int { @line.count(it => it.who == who and it.piece is none) }

fn Model.is_ready(self, at: Int) -> Bool {
  @line[..at].count(it => it.shirt == @line[at].shirt) < @stock[Int(@line[at].shirt)]
}

fn Model.available(self, shirt: Shirt) -> Int {
  max(0, @stock[Int(shirt)] - @line.count(it => it.shirt == shirt))
}

fn Model.place(self, who: Who, pick: Int) -> Int? {
  places = below(@cards[Int(who)].size).filter(place => not @cards[Int(who)][place].is_undone)
  if places.is_empty() { none } else { places[pick % places.size] }
}

fn Model.has_target(self, action: Action) -> Bool {
  match action {
    :ask_to_exchange(who, _, _) | :exchange(who, _, _) | :undo(who, _) | :move(who, _) =>
      @place(who, 0) is not none
    :cancel(_) | :hand_over(_) => not @line.is_empty()
    else => true
  }
}

// Returns whether the action is allowed.
fn Model.apply(edit self, action: Action) -> Bool {
  match action {
    :ask(who, shirt, quantity) => {
      if @issues(who) + quantity > @left(who, @today) { return false }
      for _ in 0..quantity { @line.push(Ticket { who, shirt, piece: none }) }
    }
    :ask_to_exchange(who, pick, shirt) => {
      place = @place(who, pick) else never
      if @cards[Int(who)][place].free_on <= @today { return false }
      if @line.any(it => it.who == who and it.piece == place) { return false }
      @line.push(Ticket { who, shirt, piece: place })
    }
    :cancel(pick) => _ = @line.remove(pick % @line.size)
    :hand_over(pick) => {
      if not @is_ready(pick % @line.size) { return false }
      Ticket { who, shirt, piece } = copy @line[pick % @line.size]
      if piece is some(place) { return @exchange(who, place, shirt) }
      _ = @line.remove(pick % @line.size)
      @stock[Int(shirt)] -= 1
      @draw(who, shirt, was_held: true)
    }
    :issue(who, shirt, quantity) => return @issue(who, shirt, quantity)
    :exchange(who, pick, shirt) => return @exchange(who, @place(who, pick) else never, shirt)
    :undo(who, pick) => @undo(who, @place(who, pick) else never)
    :move(who, pick) => if not @move(who, @place(who, pick) else never) { return false }
    :earlier_issue(who, tens) => {
      drawn = Drawn { free_on: a_year_after(@earlier_day(tens)), handouts: [none] }
      @cards[Int(who)].push(drawn)
    }
    :deliver(shirt) => @stock[Int(shirt)] += 1
    :count(shirt, counted) => @stock[Int(shirt)] = counted
    :allow(limit) => @limit = limit
    :leave_and_return(who) => @line.retain(it => it.who != who)
    :wait(tens) => for _ in 0..10 * tens { @pass_midnight() }
  }

  @end_newest()
  true
}

fn Model.issue(edit self, who: Who, shirt: Shirt, quantity: Int) -> Bool {
  own = below(@line.size)
    .filter(at => @line[at] == Ticket { who, shirt, piece: none } and @is_ready(at))
  if quantity > min(@left(who, @today), own.size + @available(shirt)) { return false }
  for at in own[..min(quantity, own.size)].reversed() { _ = @line.remove(at) }
  @stock[Int(shirt)] -= quantity
  for taken in 0..quantity { @draw(who, shirt, was_held: taken < own.size) }
  @end_newest()
  true
}

fn Model.draw(edit self, who: Who, shirt: Shirt, was_held: Bool = false) {
  drawn = Drawn { free_on: a_year_after(@today), handouts: [shirt], issued_on: @today, was_held }
  @cards[Int(who)].push(drawn)
}

fn Model.exchange(edit self, who: Who, place: Int, shirt: Shirt) -> Bool {
  is_held = @line.find(Ticket { who, shirt, piece: place }) is some(at) and @is_ready(at)
  if @cards[Int(who)][place].free_on <= @today { return false }
  if not is_held and @available(shirt) == 0 { return false }
  @line.retain(it => it.who != who or it.piece != place)
  @stock[Int(shirt)] -= 1
  @cards[Int(who)][place].handouts.push(shirt)
  true
}

fn Model.undo(edit self, who: Who, place: Int) {
  if (@cards[Int(who)][place].handouts.pop() else never) is some(shirt) { @stock[Int(shirt)] += 1 }
  if not @cards[Int(who)][place].handouts.is_empty() { return }
  @cards[Int(who)][place].is_undone = true
  @line.retain(it => it.who != who or it.piece != place)
}

fn Model.can_move(self, drawn: Drawn) -> Bool {
  drawn.issued_on == @today and drawn.handouts.size == 1 and not drawn.was_held
}

fn Model.move(edit self, who: Who, place: Int) -> Bool {
  if not @can_move(@cards[Int(who)][place]) or @left(other(who), @today) == 0 { return false }
  shirt = @cards[Int(who)][place].handouts[0] else never
  @cards[Int(who)][place].is_undone = true
  @line.retain(it => it.who != who or it.piece != place)
  @draw(other(who), shirt)
  if @line.find(Ticket { who: other(who), shirt, piece: none }) is some(at) { _ = @line.remove(at) }
  true
}

fn Model.pass_midnight(edit self) {
  @today = after(@today, 1)
  for edit it in @line {
    if it.piece is some(place) and @cards[Int(it.who)][place].free_on == @today { it.piece = none }
  }

  @end_newest()
}

fn Model.end_newest(edit self) {
  for who in Who.all {
    while @issues(who) > @left(who, @today) {
      _ = @line.remove(@line.find_last_where(it => it.who == who and it.piece is none) else never)
    }
  }
}

// ## The server

fn worker(depot: Depot, who: Who) -> Employee {
  if who == :ann { depot.ann } else { depot.bo }
}

fn seen_piece(depot: Depot, model: Model, who: Who, pick: Int) -> Seen<records.ShownPiece> {
  shown = worker(depot, who).record().pieces
  Seen.of(shown.first_where(it => it.place == model.place(who, pick)) else never)
}

fn perform(depot: Depot, model: Model, action: Action) {
  (sue, sam, office) = (depot.sue, depot.sam, depot.sue.client())
  match action {
    :ask(who, shirt, quantity) =>
      sam.ask_for_issue(worker(depot, who), :shirts, shirt.size, quantity: quantity)
    :ask_to_exchange(who, pick, shirt) =>
      sue.ask_for_exchange(seen_piece(depot, model, who, pick), shirt.size)
    :cancel(pick) => office.send(Server.waiting.cancel(sue.request_at(pick % model.line.size)))
    :hand_over(pick) => sam.hand_over_at(pick % model.line.size)
    :issue(who, shirt, quantity) => sam.issue(worker(depot, who), :shirts, shirt.size, quantity)
    :exchange(who, pick, shirt) => sue.exchange(seen_piece(depot, model, who, pick), shirt.size)
    :undo(who, pick) => sue.undo(seen_piece(depot, model, who, pick))
    :move(who, pick) => sue.move(seen_piece(depot, model, who, pick), worker(depot, other(who)))
    :earlier_issue(who, tens) =>
      sue.enter_earlier_issue(worker(depot, who), :shirts, "M", "{model.earlier_day(tens)}")
    :deliver(shirt) => stock(office, :shirts, shirt.size, 1)
    :count(shirt, counted) =>
      office.send(Server.shelf.count(Seen.of(stock_in(office, shirt.size)), counted, ""))
    :allow(limit) => {
      was = office.send(Server.jobs.list())[0].job
      now = Job { ..fitter, allowance: Allowance { ..fitter.allowance, shirts: limit } }
      _ = office.send(Server.jobs.update(depot.fitter_id, Edit.of(was, now)))
    }
    :leave_and_return(who) => for has_left in [true, false] {
      _ = office.send(Server.people.set_disabled(worker(depot, who).id, has_left))
    }
    :wait(tens) => move_clock(240h * tens)
  }
}

fn compare(depot: Depot, model: Model) {
  (office, positions) = (depot.sue.client(), below(model.line.size))
  expect office.send(Server.waiting.list()).map(
    it => (it.asked.worker_id, Text(it.asked.size), it.asked.kind == :issue, it.status == :ready)
  )
    == positions.map(at => {
      Ticket { who, shirt, piece } = model.line[at]
      (worker(depot, who).id, Text(shirt.size), piece is none, model.is_ready(at))
    })

  next_month = office.send(Server.forecast.next_month())
  var claimable = Shirt.all.map(shirt => model.line.count(it => it.shirt == shirt))
  for who in Who.all {
    Worker { record, may_move, .. } = office.send(Server.workers.one(worker(depot, who).id))
    expect record.pieces.all(it => {
      may_move[it.place] == model.can_move(model.cards[Int(who)][it.place])
    })

    theirs = positions.filter(at => model.line[at].who == who)
    expect record.requests.map(it => (it.exchanged_place, it.is_ready))
      == theirs.map(at => (model.line[at].piece, model.is_ready(at)))
    expect record.standings[0].left == model.left(who, model.today)

    // model.tests checks the usual size.
    usual = Shirt.all.first_where(it => record.standings[0].size == it.size) else continue
    claimable[Int(usual)] += model.left(who, next_month.last_day) - model.issues(who)
    has_one = theirs.any(at => model.line[at].shirt == usual and model.is_ready(at))
    expect record.standings[0].is_out_of_stock == (model.available(usual) == 0 and not has_one)
  }

  expect next_month.outlooks[0].sizes.map(it => it.claimable) == claimable
  bins = office.send(Server.shelf.list())
  for shirt in Shirt.all {
    expect bins[Int(shirt)].stock.on_shelf == model.stock[Int(shirt)]
    expect bins[Int(shirt)].held == model.stock[Int(shirt)] - model.available(shirt)
  }
}

fn agrees_on(actions: [Action]) {
  play(() => {
    depot = open_depot(run_out)
    var model = Model {}
    perform(depot, model, :count(:medium, 2))
    for action in actions {
      if not model.has_target(action) { continue }
      is_accepted = perform(depot, model, action) succeeds
      expect is_accepted == model.apply(action)
      compare(depot, model)
    }
  })
}

test "the waiting list agrees with a plain model" (actions: Actions) with scenarios {
  set_time_limit(5m)
  agrees_on(actions)
}

// The side that a die fell on, which chooses an action, and the details to fill that in with.
type Throw = (Int, Who, Shirt, Few, Small)

// Each `Few` is no more than `most`.
fn throw_dice(seed: Int, count: Size, sides: Int, most: Few = 1) -> List<Throw> {
  var dice = random.new(seed)
  List.filled_by(count, _ => {
    (who, shirt) = (Who.all[dice.below(2)], Shirt.all[dice.below(2)])
    few = Few.of(if most == 1 { 1 } else { 1 + dice.below(most) }) else never
    small = Small.of(dice.below(5)) else never
    (dice.below(sides), who, shirt, few, small)
  })
}

// A short run seldom gets a request as far as its anniversary.
test "they agree through a long and busy year" with scenarios {
  set_time_limit(5m)
  throws = throw_dice(seed: each(0..8), count: 200, sides: 24, most: 2)
  agrees_on(throws.map(((side, who, shirt, few, small)) => match side {
    0..=3 => Action.ask(who, shirt, few)
    4..=8 => :ask_to_exchange(who, small, shirt)
    9 => :cancel(small)
    10 => :hand_over(small)
    11 => :issue(who, shirt, few)
    12 => :exchange(who, small, shirt)
    13..=15 => :undo(who, small)
    16..=17 => :earlier_issue(who, small)
    18 => :deliver(shirt)
    19 => :count(shirt, small)
    20 => :allow(small)
    21 if small == 0 => :leave_and_return(who)
    else => :wait(few)
  }))
}

// A piece can only be moved on the day that it's issued, so few days pass here.
test "they agree through busy days on which many pieces are moved" with scenarios {
  set_time_limit(5m)
  throws = throw_dice(seed: each(0..6), count: 150, sides: 32)
  agrees_on(throws.map(((side, who, shirt, _, small)) => match side {
    0..=7 => Action.move(who, small)
    8..=14 => :ask(who, shirt, 1)
    15..=17 => :ask_to_exchange(who, small, shirt)
    18..=22 => :issue(who, shirt, 1)
    23 => :exchange(who, small, shirt)
    24..=27 => :undo(who, small)
    28 => :deliver(shirt)
    29 => :count(shirt, small)
    30 => :earlier_issue(who, small)
    else => :wait(1)
  }))
}

// The shelf is kept full, so that a worker often has several ready requests in one size.
test "they agree through a day on which many requests are handed over" with scenarios {
  set_time_limit(5m)
  throws = throw_dice(seed: each(0..4), count: 100, sides: 20)
  agrees_on(throws.map(((side, who, shirt, _, small)) => match side {
    0..=5 => Action.ask(who, shirt, 1)
    6 => :ask_to_exchange(who, small, shirt)
    7..=10 => :hand_over(small)
    11 => :issue(who, shirt, 2)
    12..=13 => :move(who, small)
    14..=17 => :undo(who, small)
    else => :count(shirt, 4)
  }))
}

// Which requests the shelf's pieces are held for. That's worked out, and never saved, so it's right
// at every moment, however stock comes or goes.
import time { Date }
import server/private_rows
import ../share/garments { Garment }
import ./requests { Request }
import ./shelf
import ./state { Waiting }

// What's held in one size. It says nothing of whose the requests are.
pub type Hold {
  pub readonly requests: Int = 0,
  pub readonly held: Int = 0,
  last_ready: Int? = none,  // the number of the newest request that's ready
}

// `numbers` are those of the size's requests, in any order.
fn hold_for(numbers: [Int], on_shelf: Size) -> Hold {
  claim result.requests == numbers.size and result.held == min(numbers.size, on_shelf)
  claim every number in numbers {
    result.covers(number) == (numbers.count(other => other < number) < on_shelf)
  }

  held = min(numbers.size, on_shelf)
  Hold { requests: numbers.size, held, last_ready: numbers.sorted()[..held].last() }
}

fn Hold.covers(self, number: Int) -> Bool { @last_ready is some(last) and number <= last }

pub type Holds { by_size: Map<(Garment, Text), Hold> }

pub fn Holds.in_size(self, garment: Garment, size: Str) -> Hold {
  @by_size.get((garment, size)) else Hold {}
}

pub fn Holds.is_ready(self, request: Request) -> Bool {
  @in_size(request.garment, request.size).covers(request.number)
}

// Whether a piece in this size is held for the request.
pub fn Holds.has_piece_for(self, request: Request, garment: Garment, size: Str) -> Bool {
  request.garment == garment and request.size == size and @is_ready(request)
}

// This looks inside everyone's requests, whoever is asking, and keeps only their numbers.
pub fn on_day(waiting: Waiting, counts: shelf.Counts, today: Date) -> Holds {
  var lines = Map<(Garment, Text), List<Int>>()
  for row in waiting.all().values() {
    for request in row.read(private_rows.read_as(row.owner)) else never {
      if request.is_open_on(today) {
        lines.get_or_insert((request.garment, request.size), []).push(request.number)
      }
    }
  }

  var by_size = Map<(Garment, Text), Hold>()
  for (garment, size), numbers in lines {
    by_size[(garment, size)] = hold_for(numbers, counts.get((garment.name, size)) else 0)
  }

  Holds { by_size }
}

pub proof fn nobody_is_passed_over(holds: Holds, older: Request, newer: Request) {
  require older.garment == newer.garment, older.size == newer.size, older.number < newer.number
  claim if holds.is_ready(newer) { holds.is_ready(older) }
}

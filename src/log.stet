// The log, which has everything that has happened in the store.
import fields
import time { Date, YearMonth }
import server/backend { Now, User }
import server/private_rows { Private }
import ../share/garments { Garment }
import ./access { Caller }
import ./account
import ./roles
import ./state { Entry, MovementKind, State }

pub data Line {
  key id: Text,
  day: Date,
  kind: MovementKind,
  what: Text,
  garment: Garment,
  pieces: Text,
  worker_id: Text?,
  worker: Text,
  change: Int,
  dated: Date?,  // the date that the pieces count from, if that isn't `day`
  note: Text,
  author: Text,
}

pub Line is fields.Fields

pub data Month { month: YearMonth, is_latest: Bool, lines: List<Line> }

// Gives the newest lines first. If no month is asked for, it's this one.
export query month(user: User, db: State, now: Now, asked: YearMonth?) -> Month {
  viewer = access.viewer(user)
  viewer.check_keeps_store()
  current = db.today(now).year_month()
  shown = asked else current
  rows = db.log.all().from(shown.first_day()).through(shown.last_day()).reversed()
  lines = rows.to_list().filter_map(((key, row)) => line_of(db, viewer, key, row))
  Month { month: shown, is_latest: shown >= current, lines }
}

// Gives the lines about one worker, newest first.
export query history(user: User, db: State, worker_id: Text) -> List<Line> {
  claim if succeeds { worker_id == user.id or roles.keeps_store(user.role) }
  claim if succeeds and worker_id != state.the_store {
    every line in result { line.worker_id == worker_id }
  }

  viewer = access.viewer(user)
  _ = access.card(db, viewer, worker_id)
  rows = db.log.all_with_key(it => it.owner, worker_id).reversed()
  rows.to_list().filter_map(((key, row)) => line_of(db, viewer, key, row))
}

fn line_of(db: State, viewer: Caller, key: (Date, Text), row: Private<Entry>) -> Line? {
  Entry { movement, author_id } = try access.open(viewer, row)
  (day, id) = key
  Line {
    id,
    day,
    kind: movement.kind,
    what: title_of(movement.kind),
    garment: movement.garment,
    pieces: "{movement.garment.counted(movement.quantity)}, size {movement.size}",
    worker_id: if row.owner == state.the_store { none } else { row.owner },
    worker: account.name_of(db, row.owner),
    change: movement.change,
    dated: if movement.drawn_on == day { none } else { movement.drawn_on },
    note: movement.note,
    author: account.name_of(db, author_id),
  }
}

table title_of(kind: MovementKind) -> Str {
  :issue           => "Issue"
  :exchange        => "Exchange"
  :earlier_issue   => "Earlier issue"
  :undone_issue    => "Issue undone"
  :undone_exchange => "Exchange undone"
  :delivery        => "Delivery"
  :count           => "Count"
}

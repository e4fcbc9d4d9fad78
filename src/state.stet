// What the server saves. Rows are kept in memory, and each change is synced to the disk before the
// reply is sent. rules.stet has the rules that every change has to follow.
part ledger
part rows
part rules

import time { Date }
import tzdata
import zone { Zone }
import server/members
import server/private_rows { Private }
import server/saved_state
import server/store
import ../share/garments { Allowance, Garment, SizeName }
import ./cards { Card, Terms }
import ./holds { Holds }
import ./pieces { Piece }
import ./requests { Request }
import ./roles
import ./roles { Role }
import ./steps { Event }

pub type UserName = Text
  where not it.is_blank() and it.char_count() <= 100, "Enter a name of up to 100 characters."

pub type JobName = Text
  where not it.is_blank() and it.char_count() <= 40, "Enter a name of up to 40 characters."

pub type Note = Text where it.char_count() <= 200, "Keep the note to 200 characters."

pub data Job { name: JobName, allowance: Allowance }

pub type MovementKind =
  | issue
  | exchange
  | earlier_issue
  | undone_issue
  | undone_exchange
  | delivery
  | count

// Something that happened in the store.
pub data Movement {
  kind: MovementKind,
  garment: Garment,
  size: SizeName,
  quantity: Int,           // how many were issued, delivered, counted and so on
  change: Int,             // what that added to the shelf
  drawn_on: Date? = none,  // the date of the pieces, if they're a worker's
  note: Note = "",
}

pub fn Movement.shelf_key(self) -> (Text, Text) { (@garment.name, @size) }

pub data Entry { movement: Movement, author_id: Text }

// The owner of the log's entries that aren't about any worker.
pub const the_store = "store"

pub data LogIndexes { owner: store.Index<Text> }

pub LogIndexes is store.Indexes<(Date, Text), Private<Entry>> {
  fn add_keys(edit self, _key: (Date, Text), row: Private<Entry>) { @owner.add(row.owner) }
}

// Each worker's requests, oldest first, by account id. Someone who has none has no row.
pub type Waiting = store.Table<Text, Private<List<Request>>>

pub type State {
  pub names: store.Table<Text, UserName> = store.Table(),  // by account id
  pub jobs: store.Table<Text, Job> = store.Table(),        // by id

  // By account id. Someone who has no row has a blank card.
  pub cards: store.Table<Text, Private<Card>> = store.Table(),

  // How many there are, by the garment's name and the size.
  pub shelf: store.Table<(Text, Text), Size> = store.Table(),

  // By day and then by id, which is the order that they were made in.
  pub log: store.Table<(Date, Text), Private<Entry>, store.InMemory, LogIndexes> = store.Table(),

  pub time_zone: Text = "UTC",

  pub waiting: Waiting = store.Table(),
  pub requests_made: Int = 0,
}

pub State is store.Tables

pub fn State.save_card(edit self, worker_id: Str, take card: Card) {
  claim identical(@card_of(worker_id), card)
  claim identical(self, State { ..old self, cards: @cards })
  claim @cards.differs_only_at(old @cards, worker_id)

  @cards.put(worker_id, Private(worker_id, card))
}

// Use `settling.save`, which first ends the requests that don't fit. package.stet enforces that.
pub fn State.save_requests(edit self, worker_id: Str, take theirs: List<Request>) {
  claim @changes_only_requests_of(old self, worker_id)
  claim identical(@requests_of(worker_id), theirs)

  if theirs.is_empty() {
    @waiting.remove(worker_id)
  } else {
    @waiting.put(worker_id, Private(worker_id, theirs))
  }
}

pub spec fn State.changes_only_requests_of(self, before: State, worker_id: Str) -> Bool {
  identical(self, State { ..before, waiting: @waiting })
    and @waiting.differs_only_at(before.waiting, worker_id)
}

// Requests are ordered by a count, and not by the clock, which may be set back.
pub fn State.next_request_number(edit self) -> Int {
  @requests_made += 1
  @requests_made
}

pub fn State.holds(self, today: Date) -> Holds { holds.on_day(@waiting, @shelf, today) }

// Someone who has neither a job nor an allowance of their own can draw nothing.
pub fn State.allowance_on(self, terms: Terms) -> Allowance {
  // The rules and the counter both call this, so only these claims would notice a mistake in it.
  claim if terms.own_allowance is some(own) { result == own }
  claim every id: Text {
    if terms == Terms { job_id: id } and @jobs.row(id) is some(job) { result == job.allowance }
  }

  claim if terms.own_allowance is none and not (terms.job_id is some(id) and @jobs.has(id)) {
    result.shirts + result.trousers + result.boots == 0
  }

  if terms.own_allowance is some(own) { return own }
  if terms.job_id is some(id) and @jobs.get(id) is some(job) { return job.allowance }
  Allowance { shirts: 0, trousers: 0, boots: 0 }
}

// The most that the counter would issue on that day, if nothing changed before then.
pub spec fn State.left_on(self, card: Card, garment: Garment, day: Date) -> Int {
  pieces.left(card.pieces, garment, @allowance_on(card.terms).limit(garment), day)
}

// The date at the store, which decides when a piece comes free.
pub fn State.today(self, now: Moment) -> Date { date_in(@time_zone, now) }

pub fn State.start_of(self, day: Date) -> Moment { zone_named(@time_zone).start_of_day(day) }

fn date_in(time_zone: Str, now: Moment) -> Date { zone_named(time_zone).to_local(now).date }

fn zone_named(name: Str) -> Zone { tzdata.load(name) else panic("only a known zone is saved") }

pub const database = saved_state.Database<State>.new()

// Users sign in with an email address that they've shown is theirs. Their session is in a cookie.
pub const store_options: saved_state.Options = saved_state.Options {
  members: members.Options {
    token_transport: :cookie,
    names: :confirmed_emails,
    top_role: Role.supervisor.rank(),  // so that a supervisor who leaves can be removed by another
  },
}

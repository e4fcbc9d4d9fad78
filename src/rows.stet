// How the rules and the claims look inside the private rows, whoever owns them. Other code gets a
// card or a worker's requests from access.stet.
part of state

pub spec fn State.card_of(self, worker_id: Str) -> Card { card_in(@cards.row(worker_id)) }

pub spec fn State.requests_of(self, worker_id: Str) -> List<Request> {
  if @waiting.row(worker_id) is some(row) { opened(row) } else { [] }
}

pub spec fn State.has_request(self, worker_id: Str, number: Int) -> Bool {
  opaque

  any it in @requests_of(worker_id) { it.number == number }
}

pub spec fn State.adds_no_request(self, before: State, worker_id: Str) -> Bool {
  every number: Int {
    if @has_request(worker_id, number) { before.has_request(worker_id, number) }
  }
}

fn State.pieces_of(self, worker_id: Str) -> List<Piece> {
  claim identical(result, @card_of(worker_id).pieces)

  card_in(@cards.get(worker_id)).pieces
}

fn card_in(row: Private<Card>?) -> Card {
  stored = row else return Card {}
  opened(stored)
}

fn opened<T>(row: Private<T>) -> read T {
  from row

  row.read(private_rows.read_as(row.owner)) else never
}

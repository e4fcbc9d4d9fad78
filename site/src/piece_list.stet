// The pieces that a worker has drawn, each on its way to its anniversary.
import locale
import time { Date }
import ../../src/records { Record, ShownPiece }
import ./garment_icon { GarmentIcon }

pub view PieceList(record: Record, buttons: view(ShownPiece)) {
  live counting = record.pieces.filter(piece => piece.free_on > record.today)
  live older = record.pieces.filter(piece => piece.free_on <= record.today).reversed()

  <section>
    <h2>"Drawn in the last twelve months"</h2>
    if @counting.is_empty() {
      <p class="empty">"Nothing counts against the allowance."</p>
    } else {
      <ul class="list counting">
        for piece in @counting {
          <PieceRow piece={piece} today={record.today}>buttons(piece)</PieceRow>
        }
      </ul>
    }
    if not @older.is_empty() {
      <details>
        <summary>"Past their anniversary ({@older.size})"</summary>
        <ul class="list older">
          for piece in @older {
            <PieceRow piece={piece} today={record.today}>buttons(piece)</PieceRow>
          }
        </ul>
      </details>
    }
  </section>
}

view PieceRow(piece: ShownPiece, today: Date, children: view()) {
  <li class="piece garment-{piece.garment.name}" tabindex="-1">
    <GarmentIcon garment={piece.garment}/>
    <div class="what">
      <p>"{piece.garment.one}, size {piece.size} "</p>
      <small>
        "Drawn {locale.date(piece.drawn_on)}"
        if piece.exchanges > 0 {
          ", {piece.exchanges.with_noun("exchange", "exchanges")} since"
        }
      </small>
    </div>
    <div class="when">
      if piece.free_on > today {
        <p>
          <span>"Comes free " <strong>{locale.date(piece.free_on)}</strong></span>
          <span class="muted">
            " {time.days_between(today, piece.free_on).with_noun("day", "days")} to go"
          </span>
        </p>
        <div class="year"><div style.width="{percent_passed(piece, today)}%"></div></div>
      } else {
        <p class="muted">"Came free {locale.date(piece.free_on)}"</p>
      }
    </div>
    <div class="buttons">children()</div>
  </li>
}

fn percent_passed(piece: ShownPiece, today: Date) -> Int {
  passed = max(0, time.days_between(piece.drawn_on, today))
  100 * passed / time.days_between(piece.drawn_on, piece.free_on)
}

// A worker's own record.
import locale
import ../../src/records { Standing }
import ./layout { Shell }
import ./log_screen { History }
import ./piece_list { PieceList }
import ./request_list { RequestList }
import ./standing_card { StandingCard }

view MyWorkwearScreen() at "/my-workwear" in Shell {
  live record = await Server.records.mine()

  <title>"My workwear"</title>
  <header>
    <hgroup>
      <h1>"My workwear"</h1>
      <p>{summary(@record.standings)}</p>
    </hgroup>
  </header>
  <div class="standings">
    for standing in @record.standings { <StandingCard record={@record} standing={standing}/> }
  </div>
  <RequestList record={@record}/>
  <PieceList record={@record}/>
  <History worker_id={@record.worker_id}/>
}

fn summary(standings: [Standing]) -> Text {
  if standings.all(it => it.limit == 0) {
    return "You have no allowance yet. Ask your supervisor to set one."
  }

  free = standings.filter(it => it.left > 0).map(it => it.garment.counted(it.left))
  if free.is_empty() { return "You've drawn all of your allowance for now." }
  "Today you can draw {locale.list(free)}."
}

// One worker's record, as the store sees it, with the buttons that add to it.
import avatar { Avatar }
import icons { Icon }
import ../../share/garments { Garment }
import ../../src/records { ShownPiece }
import ../../src/shelf
import ../../src/workers
import ./earlier_issue_dialog { EarlierIssueDialog }
import ./issue_dialog { IssueDialog }
import ./layout { Shell }
import ./log_screen { History }
import ./piece_buttons { ExchangeButton, ExchangeDialog, MoveButton, MoveDialog, UndoButton }
import ./piece_list { PieceList }
import ./request_list { RequestList }
import ./standing_card { StandingCard }
import ./terms_dialog { TermsDialog }

view WorkerScreen(id: Text) at "/counter/{id}" in Shell {
  live worker = await Server.workers.one(id)
  live bins = await Server.shelf.list()
  live record = @worker.record
  var issuing: Garment? = none
  var exchanged_place: Int? = none
  var moving: ShownPiece? = none
  var is_adding_earlier_issue = false
  var is_setting_terms = false

  <title>{@record.name}</title>
  <header>
    <Avatar name={@record.name} class="portrait wide-only"/>
    <hgroup>
      <h1>{@record.name}</h1>
      <p><span>{@worker.job else "No allowance yet"}</span> " · " <span>{@worker.email}</span></p>
    </hgroup>
    if @worker.may_backdate {
      <button class="ghost" on.click={@is_adding_earlier_issue = true}>
        <Icon name={icons.calendar_plus}/>"Add an earlier issue"
      </button>
    }
    if @worker.may_set_terms {
      <button on.click={@is_setting_terms = true}>
        <Icon name={icons.hard_hat}/>"Set allowance"
      </button>
    }
  </header>
  if @worker.refusal is some(reason) { <p class="alert warning">{reason}</p> }

  <div class="standings">
    for standing in @record.standings {
      <StandingCard record={@record} standing={standing}>
        if @worker.refusal is none {
          <button
            class="primary"
            disabled={standing.left == 0}
            on.click={@issuing = standing.garment}
          >
            "Issue {standing.garment.name}"
          </button>
        }
      </StandingCard>
    }
  </div>
  <RequestList record={@record}/>
  <PieceList record={@record}>
    view buttons(piece) {
      if @worker.may_move.get(piece.place) == true {
        <MoveButton piece={piece} on.open={@moving = piece}/>
      }
      if @worker.may_undo.get(piece.place) == true { <UndoButton piece={piece}/> }
      if @worker.refusal is none and @record.today < piece.free_on {
        <ExchangeButton piece={piece} on.open={@exchanged_place = piece.place}/>
      }
    }
  </PieceList>
  <History worker_id={id}/>

  for standing in @record.standings if standing.garment == @issuing {
    <IssueDialog record={@record} standing={standing} bins={@bins} on.close={@issuing = none}/>
  }

  // At midnight a piece may move to the other list, which would close a dialog that was in its row.
  for piece in @record.pieces if @worker.refusal is none {
    <ExchangeDialog
      piece={piece}
      request={@record.requests.first_where(it => it.exchanged_place == piece.place)}
      bins={@bins}
      is_open={piece.place == @exchanged_place}
      on.close={@exchanged_place = none}
    />
  }

  // This keeps the piece as it was shown, so someone whom another has beaten to it is told so.
  if @moving is some(piece) {
    <MoveDialog piece={piece} worker_name={@record.name} on.close={@moving = none}/>
  }
  if @is_adding_earlier_issue {
    <EarlierIssueDialog record={@record} on.close={@is_adding_earlier_issue = false}/>
  }
  if @is_setting_terms {
    <TermsDialog worker={@worker} on.close={@is_setting_terms = false}/>
  }
}

// The waiting list, where a request is handed over or cancelled.
import calls
import locale
import extra/data_table
import widgets/dialog
import widgets/toasts
import ../../src/waiting { ListedRequest }
import ./form_parts { Field, FormButtons, TitledDialog }
import ./garment_icon { GarmentIcon }
import ./layout { Shell }
import ./request_list { ReadyStatus }

view WaitingScreen() at "/waiting" in Shell {
  live requests = await Server.waiting.list()
  live columns = [
    data_table.column("worker", "Worker"),
    data_table.column("asked.garment", "Garment", filter: true),
    data_table.column("asked.size", "Size", sortable: false),
    data_table.column("asked.kind", "For"),
    data_table.column("asked.day", "Asked"),
    data_table.column("status", "Status", filter: true),
    data_table.actions_column("Actions", width: 200),
  ]
  live table = data_table.table(@requests, request => "{request.asked.number}", @columns)

  <title>"Waiting"</title>
  <header>
    <hgroup>
      <h1>"Waiting"</h1>
      <p>"The oldest request is first. One is ready when a piece on the shelf is held for it."</p>
    </hgroup>
  </header>
  <data_table.DataTable
    table={@table}
    label="Waiting"
    empty="Nobody is waiting. Add someone from the form for an issue or an exchange."
  >
    view cell(request, field) {
      match field {
        "worker" => <a href="/counter/{request.asked.worker_id}">{request.worker}</a>
        "asked.garment" => <span class="with-icon">
          <GarmentIcon garment={request.asked.garment}/>{request.asked.garment.title}
        </span>
        "asked.day" => "{locale.date(request.asked.day)}"
        "status" => <ReadyStatus is_ready={request.status is :ready}/>
        "actions" => if request.may_serve { <RequestButtons request={request}/> }
        else => "{@table.cell_text(request, field)}"
      }
    }
  </data_table.DataTable>
}

view RequestButtons(request: ListedRequest) {
  live decision = calls.deciding_on(request.asked)
  live piece = "{request.asked.garment.one} in size {request.asked.size}"
  var is_handing_over = false

  <div class="row buttons">
    if request.status is :ready {
      <button aria-label="Hand over {request.worker}'s {@piece}" on.click={@is_handing_over = true}>
        "Hand over"
      </button>
    }
    <button
      class="ghost"
      aria-label="Cancel {request.worker}'s {@piece}"
      on.click={
        if await dialog.confirm(
          "Cancel {request.worker}'s request for a {@piece}?",
          detail: "It loses its place for good. A new request goes to the end of the list.",
          accept: "Cancel the request",
          decline: "Keep it",
          is_destructive: true,
        ) {
          await Server.waiting.cancel(@decision.seen)
        }
      }
    >
      "Cancel"
    </button>
  </div>
  if @is_handing_over {
    <TitledDialog title="A {@piece} for {request.worker}" on.close={@is_handing_over = false}>
      <form
        on.submit={
          await Server.waiting.hand_over(@decision.seen, form)
          toasts.show("The {request.asked.kind.name} is recorded.", kind: :success)
          @is_handing_over = false
        }
      >
        if request.asked.kind is :exchange {
          <p>
            "Take the damaged piece in. Its replacement keeps its date, and uses none of the allowance."
          </p>
          <Field label="What's the damage? (optional)" name="note" autocomplete="off"/>
        } else {
          <p>"This is an issue, which counts against the allowance from today."</p>
        }
        <FormButtons
          accept="Record {request.asked.kind.name}"
          on.cancel={@is_handing_over = false}
        />
      </form>
    </TitledDialog>
  }
}

// The waiting list, where a request is handed over or cancelled.
import calls
import locale
import extra/data_table
import widgets/dialog
import widgets/toasts
import ../../src/waiting { ListedRequest }
import ./form_parts { Field, FormButtons, TitledDialog }
import ./garment_icon { GarmentIcon }
import ./layout { Shell }
import ./request_list { ReadyStatus }

view WaitingScreen() at "/waiting" in Shell {
  live requests = await Server.waiting.list()
  live columns = [
    data_table.column("worker", "Worker"),
    data_table.column("asked.garment", "Garment", filter: true),
    data_table.column("asked.size", "Size", sortable: false),
    data_table.column("asked.kind", "For"),
    data_table.column("asked.day", "Asked"),
    data_table.column("status", "Status", filter: true),
    data_table.actions_column("Actions", width: 200),
  ]
  live table = data_table.table(@requests, request => "{request.asked.number}", @columns)
  var handing_over: ListedRequest? = none

  <title>"Waiting"</title>
  <header>
    <hgroup>
      <h1>"Waiting"</h1>
      <p>"The oldest request is first. One is ready when a piece on the shelf is held for it."</p>
    </hgroup>
  </header>
  <data_table.DataTable
    table={@table}
    label="Waiting"
    empty="Nobody is waiting. Add someone from the form for an issue or an exchange."
  >
    view cell(request, field) {
      match field {
        "worker" => <a href="/counter/{request.asked.worker_id}">{request.worker}</a>
        "asked.garment" => <span class="with-icon">
          <GarmentIcon garment={request.asked.garment}/>{request.asked.garment.title}
        </span>
        "asked.day" => "{locale.date(request.asked.day)}"
        "status" => <ReadyStatus is_ready={request.status is :ready}/>
        "actions" => if request.may_serve {
          <RequestButtons request={request} on.hand_over={@handing_over = request}/>
        }
        else => "{@table.cell_text(request, field)}"
      }
    }
  </data_table.DataTable>

  // This outlasts its row, so someone whom another has beaten to it is told so, and doesn't turn to
  // the worker's next row.
  if @handing_over is some(pressed) {
    <HandOverDialog
      request={@requests.first_where(it => it.asked.number == pressed.asked.number) else pressed}
      on.close={@handing_over = none}
    />
  }
}

view RequestButtons(request: ListedRequest, on.hand_over) {
  live decision = calls.deciding_on(request.asked)
  live piece = described(request)

  <div class="row row-buttons">
    if request.status is :ready {
      <button aria-label="Hand over {request.worker}'s {@piece}" on.click={on.hand_over()}>
        "Hand over"
      </button>
    }
    <button
      class="ghost"
      aria-label="Cancel {request.worker}'s {@piece}"
      on.click={
        if await dialog.confirm(
          "Cancel {request.worker}'s request for a {@piece}?",
          detail: "It loses its place for good. A new request goes to the end of the list.",
          accept: "Cancel the request",
          decline: "Keep it",
          is_destructive: true,
        ) {
          await Server.waiting.cancel(@decision.seen)
        }
      }
    >
      "Cancel"
    </button>
  </div>
}

view HandOverDialog(request: ListedRequest, on.close) {
  live decision = calls.deciding_on(request.asked)

  <TitledDialog title="A {described(request)} for {request.worker}" on.close={on.close()}>
    <form
      on.submit={
        await Server.waiting.hand_over(@decision.seen, form)
        toasts.show("The {request.asked.kind.name} is recorded.", kind: :success)
        await on.close()
      }
    >
      if request.asked.kind is :exchange {
        <p>
          "Take the damaged piece in. Its replacement keeps its date, and uses none of the allowance."
        </p>
        <Field label="What's the damage? (optional)" name="note" autocomplete="off"/>
      } else {
        <p>"This is an issue, which counts against the allowance from today."</p>
      }
      <FormButtons accept="Record {request.asked.kind.name}" on.cancel={on.close()}/>
    </form>
  </TitledDialog>
}

fn described(request: ListedRequest) -> Text {
  "{request.asked.garment.one} in size {request.asked.size}"
}

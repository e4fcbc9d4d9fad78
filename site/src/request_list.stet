// What a worker is waiting for, and what's ready for them.
import locale
import ../../src/records { Record }
import ./garment_icon { GarmentIcon }

pub view RequestList(record: Record) {
  if not record.requests.is_empty() {
    <section>
      <h2>"On the waiting list"</h2>
      <ul class="list requests">
        for i, request in record.requests key i {
          <li>
            <GarmentIcon garment={request.garment}/>
            <div>
              <p>"{request.garment.one}, size {request.size} "</p>
              <small>
                if record.pieces.first_where(it => it.place == request.exchanged_place)
                    is some(piece) {
                  "To exchange the one from {locale.date(piece.drawn_on)}"
                } else {
                  "To be issued"
                }
                ", asked {locale.date(request.asked_on)} "
              </small>
            </div>
            <ReadyStatus is_ready={request.is_ready}/>
          </li>
        }
      </ul>
    </section>
  }
}

pub view ReadyStatus(is_ready: Bool) {
  <span class="status" class.success={is_ready}>
    if is_ready { "Ready" } else { "Waiting" }
  </span>
}

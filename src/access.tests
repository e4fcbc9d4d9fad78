import calls { Edit, Seen }
import test_tabs { css }
import server/access_test { Customer }
import server/scenarios { TestClient, anonymous }
import server/two_worlds
import ./account { signed_in }
import ../share/garments { Allowance, Garment }
import ./counter
import ./depot { Depot, give_job, open_depot, run_out }
import ./jobs { Job }
import ./log
import ./main { play }
import ./people { invited }
import ./pieces { date }
import ./records
import ./shelf { DeliveryLine, Stock, stock }
import ./time_zone
import ./waiting
import ./workers { Terms }

// This fails if a worker can see or change what's another's, or use what's only for staff. It finds
// each export by itself.
test "each route keeps workers apart" with scenarios {
  set_time_limit(5m)
  access_test.run(play, set_up_users, [:shared("/_calls/account/join"), :shared("/_calls/reset/*")])
}

// This plays a scene twice, changing only a secret, and fails if any route then sends an outsider
// something different.
test "a worker can't tell what another's email address is" with scenarios {
  set_time_limit(5m)
  two_worlds.run(play, worlds => {
    (admin, (bo, _)) = (signed_in("admin"), invited("bo"))
    _ = worlds.secretly_either(
      owner: admin,
      outsiders: [bo, anonymous()],
      () => admin.post_call(Server.people.invite("Ann", "ann@example.com", :worker)),
      () => admin.post_call(Server.people.invite("Ann", "amy@example.com", :worker)),
    )

    // This store has no stock, from which `two_worlds` could make up a count or a delivery.
    seen = Seen.of(Stock { garment: :shirts, size: "M", on_shelf: 0 })
    expect bo.send(Server.shelf.count(seen, 1, "")) fails e and e.kind is :forbidden
    delivering = Server.shelf.receive(:shirts, [DeliveryLine { size: "M", quantity: 1 }], "")
    expect bo.send(delivering) fails e and e.kind is :forbidden
  })
}

test "a worker can't tell that another has drawn something" with scenarios {
  set_time_limit(5m)
  two_worlds.run(play, worlds => {
    Depot { sam, ann, bo, .. } = open_depot()
    (keeper, outsider) = (sam.client(), bo.client())
    _ = worlds.secretly(owner: ann.client(), outsiders: [copy outsider, anonymous()], () => {
      keeper.post_call(Server.counter.issue(ann.id, :shirts, "M", 2))
    })

    expect outsider.send(Server.log.month(none)) fails e and e.kind is :forbidden
    expect outsider.send(Server.log.history(ann.id)) fails e and e.kind is :not_found
    expect outsider.send(Server.records.set_size(ann.id, :shirts, "L")) fails e
      and e.kind is :not_found
    expect outsider.send(Server.counter.issue(ann.id, :shirts, "M", 2)) fails e
      and e.kind is :forbidden
  })
}

type Secret = exchange | undoing | earlier_issue | size | allowance

test "a worker can't tell that another's record has changed in any other way" with scenarios {
  set_time_limit(5m)
  secret = each(Secret.exchange, :undoing, :earlier_issue, :size, :allowance)
  two_worlds.run(play, worlds => {
    Depot { sue, ann, bo, fitter_id, .. } = open_depot()
    sue.issue(ann, :shirts, "M")
    sue.issue(bo, :shirts, "M")
    (office, outsider, piece) = (sue.client(), bo.client(), ann.oldest_piece())
    usual = Terms { job_id: fitter_id }
    own = Terms { ..usual, own_allowance: Allowance { shirts: 7, trousers: 7, boots: 7 } }
    _ = worlds.secretly(owner: ann.client(), outsiders: [copy outsider], () => match secret {
      :exchange => office.post_call(Server.counter.exchange(piece, "L", "Torn"))
      :undoing => office.post_call(Server.counter.undo(piece))
      :earlier_issue =>
        office.post_call(Server.counter.copy_from_paper(ann.id, :boots, "9", 1, date("2026-06-01")))
      :size => office.post_call(Server.records.set_size(ann.id, :shirts, "L"))
      :allowance => office.post_call(Server.workers.set_terms(ann.id, Edit.of(usual, own)))
    })

    expect outsider.send(Server.log.month(none)) fails e and e.kind is :forbidden
  })
}

test "a worker can't tell who else is waiting, or how many are ahead of them" with scenarios {
  set_time_limit(5m)
  two_worlds.run(play, worlds => {
    Depot { sam, ann, bo, .. } = open_depot(run_out)
    (keeper, outsider) = (sam.client(), bo.client())
    outsider.send(Server.records.set_size(bo.id, :shirts, "L"))
    _ = worlds.secretly(owner: ann.client(), outsiders: [copy outsider], () => {
      keeper.post_call(Server.waiting.ask_for_issue(ann.id, :shirts, "L", 2))
    })

    sam.ask_for_issue(bo, :shirts, "L")
    expect outsider.send(Server.records.mine()).requests.map(it => it.is_ready) == [false]
    expect outsider.send(Server.log.month(none)) fails e and e.kind is :forbidden
  })
}

test "a worker who types another's address is shown nothing of it" with scenarios, test_tabs {
  play(() => {
    Depot { sam, ann, .. } = open_depot()
    tab = ann.client().open_tab("/counter/{sam.id}")
    expect tab.texts(css("h1")) == ["That's only for a storekeeper or a supervisor."]
    tab.visit("/people")
    expect tab.texts(css("h1")) == ["You don't have permission to do that."]
  })
}

const only_for_staff = """
  /_calls/shelf/* /_calls/counter/* /_calls/waiting/* /_calls/workers/* /_calls/log/month
  """

const only_for_supervisors = """
  /_calls/people/* /_calls/jobs/* /_calls/forecast/* /_calls/time_zone/*
  /_calls/workers/set_terms /_calls/counter/copy_from_paper
  """

// This is called for each of two workers, on one server.
fn set_up_users(name: Str) -> Customer {
  (user, signed_out, admin) = (invited(name).0, invited("old-{name}").0, signed_in("admin"))
  expect signed_out.post("/_calls/sign_out", "").status() == 204
  (keeper, keeper_id) = invited("keeper-{name}", :storekeeper)
  (leaver, leaver_id) = invited("left-{name}", :storekeeper)
  admin.send(Server.time_zone.change("Europe/London"))
  give_record(name, user, admin, keeper_id)
  Customer {
    people: [user],
    staff: [copy admin, copy keeper],  // They may see every worker's data.
    staff_only: [only_for_staff, only_for_supervisors],
    refused: [(signed_out, "/_calls/account/me"), (keeper, only_for_supervisors)],
    leavers: [(leaver, admin.new_call(Server.people.set_disabled(leaver_id, true)))],
  }
}

// Takes a worker through each kind of entry, so that there's something of theirs to leak.
fn give_record(name: Str, worker: TestClient, admin: TestClient, other_id: Str) {
  id = worker.send(Server.account.me()).id
  allowance = Allowance { shirts: 9, trousers: 9, boots: 9 }
  job_id = admin.send(Server.jobs.add(Job { name: "Job of {name}", allowance }))
  for garment in Garment.all { stock(admin, garment, "M", 20) }
  worker.send(Server.records.set_size(id, :shirts, "M"))

  // This works only once, so the test needs it to come after the worker's own last call.
  _ = admin.send(Server.workers.set_terms(id, Edit.of(Terms { job_id: none }, Terms { job_id })))
  _ = admin.send(Server.counter.copy_from_paper(id, :trousers, "M", 1, date("2027-01-05")))
  for garment in Garment.all {
    admin.send(Server.counter.issue(id, garment, "M", 1))
    admin.send(Server.waiting.ask_for_issue(id, garment, "M", 2))
  }

  give_job(other_id, job_id)
  admin.send(Server.counter.issue(id, :shirts, "M", 3))  // Only the last is free to move.
  _ = admin.send(Server.log.month(date("2027-03-01").year_month()))
  pieces = admin.send(Server.workers.one(id)).record.pieces
  admin.send(Server.counter.exchange(Seen.of(pieces[0]), "M", "Torn by {name}"))
  admin.send(Server.waiting.ask_for_exchange(Seen.of(pieces[1]), "M"))
  admin.send(Server.counter.move(Seen.of(pieces.last() else never), other_id))
}

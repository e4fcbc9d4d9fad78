import server/access_test { Customer }
import server/scenarios { anonymous }
import server/two_worlds
import ./account { joined, signed_in }
import ./main { play }
import ./people { invited }

// This fails if a worker can see or change what's another's, or use what's only for staff. It finds
// each export by itself.
test "each route keeps workers apart" with scenarios {
  set_time_limit(5m)
  access_test.run(play, set_up_users, [:shared("/_calls/account/join"), :shared("/_calls/reset/*")])
}

// This plays a scene twice, changing only a secret, and fails if any route then sends an outsider
// something different.
test "a worker can't tell what another's email address is" with scenarios {
  set_time_limit(5m)
  two_worlds.run(play, worlds => {
    (admin, (bo, _)) = (signed_in("admin"), invited("bo"))
    _ = worlds.secretly_either(
      owner: admin,
      outsiders: [bo, anonymous()],
      () => admin.post_call(Server.people.invite("Ann", "ann@example.com", :worker)),
      () => admin.post_call(Server.people.invite("Ann", "amy@example.com", :worker)),
    )
  })
}

const only_for_staff = "/_calls/shelf/* /_calls/counter/* /_calls/workers/* /_calls/log/month"

const only_for_supervisors = """
  /_calls/people/* /_calls/jobs/* /_calls/forecast/* /_calls/time_zone/*
  /_calls/workers/set_terms /_calls/counter/copy_from_paper
  """

// This is called for each of two workers, on one server.
fn set_up_users(name: Str) -> Customer {
  (user, signed_out, admin) = (joined(name), joined("old-{name}"), signed_in("admin"))
  expect signed_out.post("/_calls/sign_out", "").status() == 204
  (keeper, _) = invited("keeper-{name}", :storekeeper)
  (leaver, leaver_id) = invited("left-{name}", :storekeeper)
  Customer {
    people: [user],
    staff: [copy admin, copy keeper],  // They may see every worker's data.
    staff_only: [only_for_staff, only_for_supervisors],
    refused: [(signed_out, "/_calls/account/me"), (keeper, only_for_supervisors)],
    leavers: [(leaver, admin.new_call(Server.people.set_disabled(leaver_id, true)))],
  }
}

import tasks
import test_tabs { css }
import server/scenarios { TestClient, anonymous, checkpoint }
import ./account { mailed_code, signed_in }
import ./counter
import ./depot { Depot, hire, open_depot, rows_of, run_out }
import ./main { play }
import ./people
import ./reset
import ./roles { Role }
import ./workers
import ./records

// Returns someone whom the supervisor has invited, and their account's id.
pub fn invited(name: Str, role: Role = :worker, job_id: Text? = none) -> (TestClient, Text) {
  admin = signed_in("admin")
  (accept(name, send_invitation(admin, name, role, job_id: job_id)), id_of(admin, login_of(name)))
}

// Returns the code in their link.
fn send_invitation(supervisor: TestClient, name: Str, role: Role, job_id: Text? = none) -> Text {
  since = checkpoint()
  supervisor.send(Server.people.invite(name, "{login_of(name)}@example.com", role, job_id))
  mailed_code(login_of(name), since)
}

fn accept(name: Str, code: Str) -> TestClient {
  anonymous().send(Server.reset.set_password(code, "a-password"))
  signed_in(login_of(name))
}

// Ann Lee's address begins with ann.lee.
pub fn login_of(name: Str) -> Text { name.lower_ascii().replace(" ", ".") }

fn id_of(staff: TestClient, name: Str) -> Text {
  everyone = staff.send(Server.people.list())
  copy (everyone.first_where(it => it.email == "{name}@example.com") else panic("not listed")).id
}

test "a supervisor invites another, demotes them, and disables them" with scenarios, test_tabs {
  play(() => {
    (office, since) = (signed_in("admin").open_tab("/account"), checkpoint())
    office.click("People")
    office.click("Invite someone")
    office.type("Their name", "ann")
    office.type("Their email", "ann@example.com")
    office.type("Their role", "supervisor")
    office.click("Invite")

    ann = accept("ann", mailed_code("ann", since))
    expect ann.send(Server.people.list()).size == 2
    office.click("Change ann")
    office.click("Make a worker")
    expect ann.send(Server.people.list()) fails e and e.kind is :forbidden
    office.click("Change ann")
    office.click("Mark as left")
    office.click("They have left")
    expect ann.send(Server.people.list()) fails e and e.kind is :signed_out
  })
}

test "a storekeeper can't invite anyone, give a role or disable an account" with scenarios {
  play(() => {
    ((sam, sam_id), (_, bo_id)) = (invited("sam", :storekeeper), invited("bo"))
    inviting = Server.people.invite("cy", "cy@example.com", :worker)
    expect sam.send(inviting) fails e and e.kind is :forbidden
    for call in [
      Server.people.set_role(sam_id, :supervisor),
      Server.people.set_role(bo_id, :storekeeper),
      Server.people.set_disabled(bo_id, true),
    ] {
      expect sam.send(call) fails e and e.kind is :forbidden
    }
  })
}

test "a supervisor can disable another, even the first, but not themselves" with scenarios {
  play(() => {
    ((ann, ann_id), first) = (invited("ann", :supervisor), signed_in("admin"))
    _ = ann.send(Server.people.set_disabled(id_of(ann, "admin"), true))
    expect first.send(Server.people.list()) fails e and e.kind is :signed_out
    expect ann.send(Server.people.set_disabled(ann_id, true)) fails e and e.kind is :forbidden
  })
}

test "someone who is invited to a job can be served at once, and then can't be deleted"
    with scenarios, test_tabs {
  play(() => {
    Depot { sue, sam, fitter_id, .. } = open_depot()
    office = sue.client().open_tab("/people")
    for name in ["Di", "Ed"] {
      office.click("Invite someone")
      office.type("Their name", name)
      office.type("Their email", "{login_of(name)}@example.com")
      office.type("Their job", fitter_id)
      office.click("Invite")
    }

    sam.client().send(Server.counter.issue(id_of(sue.client(), "di"), :boots, "9", 1))
    for name in ["Ed", "Di"] {
      office.click("Change {name}")
      office.click("Withdraw the invitation")
    }

    expect office.has_text(css("body"), "They have a record at the store, so mark them as left")
    office.click("Change Supervisor")
    office.click("Rename")
    office.type("Their name", "Sue")
    office.click("Save")
    expect rows_of(office, "People") == [
      "A Ann | ann@example.com | Worker | Active",
      "B Bo | bo@example.com | Worker | Active",
      "C Cy | cy@example.com | Worker | Active",
      "D Di | di@example.com | Worker | Invited",
      "S Sam | sam@example.com | Storekeeper | Active",
      "S Sue | admin@example.com | Supervisor | Active",
    ]
  })
}

test "someone whose invitation is withdrawn is no longer at the counter" with scenarios {
  play(() => {
    office = signed_in("admin")
    office.send(Server.people.invite("Bo", "bo@example.com", :worker))
    office.send(Server.people.withdraw(id_of(office, "bo")))
    expect office.send(Server.workers.list()).map(it => it.name) == ["Supervisor"]
  })
}

test "inviting another person at an invitee's address doesn't hand them that record"
    with scenarios, test_tabs {
  play(() => {
    Depot { sue, fitter_id, .. } = open_depot()
    office = sue.client()
    office.send(Server.people.invite("Di", "di@example.com", :worker, fitter_id))
    di_id = id_of(office, "di")
    office.send(Server.counter.issue(di_id, :shirts, "M", 3))

    tab = office.open_tab("/people")
    tab.click("Invite someone")
    tab.type("Their name", "Ed")
    tab.type("Their email", "DI@example.com")
    tab.type("Their role", "storekeeper")
    tab.click("Invite")
    expect office.send(Server.workers.one(di_id)).record.name == "Di"
    expect office.send(Server.people.list()).first_where(it => it.id == di_id)?.role == :worker
    expect tab.is_visible("Di has already been invited at that address.")
  })
}

test "someone who is invited again gets a new link, and keeps their record" with scenarios {
  play(() => {
    Depot { sue, fitter_id, .. } = open_depot()
    office = sue.client()
    _ = send_invitation(office, "Di", :worker, fitter_id)
    office.send(Server.counter.issue(id_of(office, "di"), :shirts, "M", 2))

    since = checkpoint()
    office.send(Server.people.invite("DI ", "di@example.com", :worker))
    record = accept("Di", mailed_code("di", since)).send(Server.records.mine())
    expect record.name == "Di" and record.standings[0].left == 1
  })
}

test "someone who is brought back has their pieces, but not their requests"
    with scenarios, test_tabs {
  play(() => {
    Depot { sue, sam, ann, .. } = open_depot(run_out)
    sam.issue(ann, :shirts, "M", 2)
    sam.ask_for_issue(ann, :boots, "9")
    office = sue.client().open_tab("/people")
    for label in ["Change Ann", "Mark as left", "They have left", "Change Ann", "Bring back"] {
      office.click(label)
    }

    expect rows_of(office, "People")[0] == "A Ann | ann@example.com | Worker | Active"
    own = ann.client().open_tab("/")
    expect own.texts(css(".left"))[0] == "1 of 3 to draw today"
    expect own.texts(css(".next"))[0] == "2 more on Mar 1, 2028, in 1 year"
    expect ann.record().requests.is_empty()
  })
}

// ## The invitations that are waiting when a supervisor is removed

test "a removed supervisor's link makes only a worker, and a role can be given back"
    with scenarios, test_tabs {
  clicks: List<Text> = each(["Mark as left", "They have left"], ["Make a storekeeper"])
  play(() => {
    Depot { sue, sam, fitter_id, .. } = open_depot()
    (vic, office) = (hire("Vic", fitter_id, :supervisor), sue.client())
    zed_code = send_invitation(vic.client(), "Zed", :supervisor)
    kit_code = send_invitation(office, "Kit", :storekeeper, fitter_id)
    sam.client().send(Server.counter.issue(id_of(office, "kit"), :shirts, "M", 1))

    tab = office.open_tab("/people")
    tab.click("Change Vic")
    for label in clicks { tab.click(label) }
    expect tab.screen().contains("Kit and Zed are now workers")

    zed = accept("Zed", zed_code)
    expect zed.send(Server.account.me()).role == :worker
    expect zed.open_tab("/people").texts(css("h1")) == ["You don't have permission to do that."]

    tab.click("Change Kit")
    tab.click("Make a storekeeper")
    kit = accept("Kit", kit_code)
    expect kit.send(Server.account.me()).role == :storekeeper
    worker = sam.client().send(Server.workers.one(id_of(office, "kit")))
    expect worker.job == "Fitter" and worker.record.pieces.size == 1
    expect sam.client().send(Server.account.me()).role == :storekeeper
  })
}

test "removing a storekeeper, or a supervisor who never accepted, leaves the invitations"
    with scenarios {
  play(() => {
    Depot { sue, sam, fitter_id, .. } = open_depot()
    (vic, office) = (hire("Vic", fitter_id, :supervisor), sue.client())
    _ = send_invitation(vic.client(), "Zed", :supervisor)
    kit_code = send_invitation(office, "Kit", :storekeeper, fitter_id)
    expect office.send(Server.people.set_disabled(sam.id, true)).is_empty()
    expect office.send(Server.people.set_role(id_of(office, "zed"), :worker)).is_empty()
    expect accept("Kit", kit_code).send(Server.account.me()).role == :storekeeper
  })
}

test "a supervisor who tries to remove themselves changes no invitation" with scenarios {
  play(() => {
    (vic, vic_id) = invited("Vic", :supervisor)
    _ = send_invitation(vic, "Zed", :supervisor)
    before = vic.send(Server.people.list())
    for call in [
      Server.people.set_role(vic_id, :worker),
      Server.people.set_disabled(vic_id, true),
    ] {
      expect vic.send(call) fails e and e.kind is :forbidden
    }

    expect vic.send(Server.people.list()) == before
  })
}

fn add_person(office: TestClient, name: Str, role: Role, has_accepted: Bool, is_gone: Bool) {
  code = send_invitation(office, name, role)
  if has_accepted { _ = accept(name, code) }
  if is_gone {
    _ = office.send(Server.people.set_disabled(id_of(office, login_of(name)), true))
  }
}

type Decision = make(Role) | mark_as_left | bring_back

test "whatever is done to whom, just the waiting roles go, and only with a supervisor"
    with scenarios {
  set_time_limit(2m)
  role = each(Role.worker, :storekeeper, :supervisor)
  (has_accepted, is_gone) = (each(true, false), each(false, true))
  (decision, removes) = each(
    (Decision.make(:worker), true),
    (Decision.make(:storekeeper), true),
    (Decision.make(:supervisor), false),
    (Decision.mark_as_left, not is_gone),
    (Decision.bring_back, false),
  )

  play(() => {
    office = signed_in("admin")
    add_person(office, "Vic", role, has_accepted, is_gone)
    _ = (invited("Sam", :storekeeper), invited("Una", :supervisor))
    _ = send_invitation(office, "Zed", :supervisor)
    _ = send_invitation(office, "Kit", :storekeeper)
    _ = send_invitation(office, "Bo", :worker)
    add_person(office, "Lee", :supervisor, has_accepted: false, is_gone: true)

    (id, before) = (id_of(office, "vic"), office.send(Server.people.list()))
    named = office.send(match decision {
      :make(new_role) => Server.people.set_role(id, new_role)
      :mark_as_left => Server.people.set_disabled(id, true)
      :bring_back => Server.people.set_disabled(id, false)
    })

    is_removal = role == :supervisor and has_accepted and removes
    expect named.join(" ") == if is_removal { "Kit Lee Zed" } else { "" }
    after = office.send(Server.people.list())
    for was in before.filter(it => it.id != id) {
      expect after.has(Person { ..was, role: if named.has(was.name) { :worker } else { was.role } })
    }
  })
}

test "an invitation that races its supervisor's removal gives no role" with scenarios {
  play(() => {
    ((vic, vic_id), office) = (invited("Vic", :supervisor), signed_in("admin"))
    removing =
      each(Server.people.set_disabled(vic_id, true), Server.people.set_role(vic_id, :worker))
    inviting = Server.people.invite("Zed", "zed@example.com", :supervisor)
    inviter = each(0, 1)
    replies = simulate(only: [], () => {
      tasks.map_index(2, i => if i == inviter {
        vic.post_call(inviting)
      } else {
        office.post_call(removing)
      })
    })

    zed = office.send(Server.people.list()).first_where(it => it.name == "Zed")
    expect replies[1 - inviter].status() == 200
    expect zed?.role == if replies[inviter].status() == 200 { some(Role.worker) } else { none }
  })
}

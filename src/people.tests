import test_tabs { css }
import server/scenarios { TestClient, anonymous, checkpoint }
import ./account { mailed_code, signed_in }
import ./counter
import ./depot { Depot, open_depot, rows_of }
import ./main { play }
import ./people
import ./reset
import ./roles { Role }
import ./workers
import ./records

// Returns someone whom the supervisor has invited, and their account's id.
pub fn invited(name: Str, role: Role = :worker) -> (TestClient, Text) {
  (admin, since) = (signed_in("admin"), checkpoint())
  login = login_of(name)
  admin.send(Server.people.invite(name, "{login}@example.com", role))
  anonymous().send(Server.reset.set_password(mailed_code(login, since), "a-password"))
  (signed_in(login), id_of(admin, login))
}

// Ann Lee's address begins with ann.lee.
pub fn login_of(name: Str) -> Text { name.lower_ascii().replace(" ", ".") }

fn id_of(staff: TestClient, name: Str) -> Text {
  everyone = staff.send(Server.people.list())
  copy (everyone.first_where(it => it.email == "{name}@example.com") else panic("not listed")).id
}

test "a supervisor invites another, demotes them, and disables them" with scenarios, test_tabs {
  play(() => {
    (office, since) = (signed_in("admin").open_tab("/account"), checkpoint())
    office.click("People")
    office.click("Invite someone")
    office.type("Their name", "ann")
    office.type("Their email", "ann@example.com")
    office.type("Their role", "supervisor")
    office.click("Invite")
    anonymous().send(Server.reset.set_password(mailed_code("ann", since), "a-password"))

    ann = signed_in("ann")
    expect ann.send(Server.people.list()).size == 2
    office.click("Change ann")
    office.click("Make a worker")
    expect ann.send(Server.people.list()) fails e and e.kind is :forbidden
    office.click("Change ann")
    office.click("Mark as left")
    office.click("They have left")
    expect ann.send(Server.people.list()) fails e and e.kind is :signed_out
  })
}

test "a storekeeper can't invite anyone, give a role or disable an account" with scenarios {
  play(() => {
    ((sam, sam_id), (_, bo_id)) = (invited("sam", :storekeeper), invited("bo"))
    for call in [
      Server.people.invite("cy", "cy@example.com", :worker),
      Server.people.set_role(sam_id, :supervisor),
      Server.people.set_role(bo_id, :storekeeper),
      Server.people.set_disabled(bo_id, true),
    ] {
      expect sam.send(call) fails e and e.kind is :forbidden
    }
  })
}

test "a supervisor can disable another, even the first, but not themselves" with scenarios {
  play(() => {
    ((ann, ann_id), first) = (invited("ann", :supervisor), signed_in("admin"))
    ann.send(Server.people.set_disabled(id_of(ann, "admin"), true))
    expect first.send(Server.people.list()) fails e and e.kind is :signed_out
    expect ann.send(Server.people.set_disabled(ann_id, true)) fails e and e.kind is :forbidden
  })
}

test "someone who is invited to a job can be served at once, and then can't be deleted"
    with scenarios, test_tabs {
  play(() => {
    Depot { sue, sam, fitter_id, .. } = open_depot()
    office = sue.client().open_tab("/people")
    for name in ["Bo", "Cy"] {
      office.click("Invite someone")
      office.type("Their name", name)
      office.type("Their email", "{login_of(name)}@example.com")
      office.type("Their job", fitter_id)
      office.click("Invite")
    }

    sam.client().send(Server.counter.issue(id_of(sue.client(), "bo"), :boots, "9", 1))
    for name in ["Cy", "Bo"] {
      office.click("Change {name}")
      office.click("Withdraw the invitation")
    }

    expect office.has_text(css("body"), "They have a record at the store, so mark them as left")
    office.click("Change Supervisor")
    office.click("Rename")
    office.type("Their name", "Sue")
    office.click("Save")
    expect rows_of(office, "People") == [
      "A Ann | ann@example.com | Worker | Active",
      "B Bo | bo@example.com | Worker | Invited",
      "S Sam | sam@example.com | Storekeeper | Active",
      "S Sue | admin@example.com | Supervisor | Active",
    ]
  })
}

test "someone whose invitation is withdrawn is no longer at the counter" with scenarios {
  play(() => {
    office = signed_in("admin")
    office.send(Server.people.invite("Bo", "bo@example.com", :worker))
    office.send(Server.people.withdraw(id_of(office, "bo")))
    expect office.send(Server.workers.list()).map(it => it.name) == ["Supervisor"]
  })
}

test "inviting another person at an invitee's address doesn't hand them that record"
    with scenarios, test_tabs {
  play(() => {
    Depot { sue, fitter_id, .. } = open_depot()
    office = sue.client()
    office.send(Server.people.invite("Bo", "bo@example.com", :worker, fitter_id))
    bo_id = id_of(office, "bo")
    office.send(Server.counter.issue(bo_id, :shirts, "M", 3))

    tab = office.open_tab("/people")
    tab.click("Invite someone")
    tab.type("Their name", "Cy")
    tab.type("Their email", "BO@example.com")
    tab.type("Their role", "storekeeper")
    tab.click("Invite")
    expect office.send(Server.workers.one(bo_id)).record.name == "Bo"
    expect office.send(Server.people.list()).first_where(it => it.id == bo_id)?.role == :worker
    expect tab.is_visible("Bo has already been invited at that address.")
  })
}

test "someone who is invited again gets a new link, and keeps their record" with scenarios {
  play(() => {
    Depot { sue, fitter_id, .. } = open_depot()
    (office, at_first) = (sue.client(), checkpoint())
    office.send(Server.people.invite("Bo", "bo@example.com", :worker, fitter_id))
    _ = mailed_code("bo", at_first)
    office.send(Server.counter.issue(id_of(office, "bo"), :shirts, "M", 2))

    since = checkpoint()
    office.send(Server.people.invite("BO ", "bo@example.com", :worker))
    anonymous().send(Server.reset.set_password(mailed_code("bo", since), "a-password"))
    record = signed_in("bo").send(Server.records.mine())
    expect record.name == "Bo" and record.standings[0].left == 1
  })
}

import test_tabs { css }
import server/scenarios
import ./account { signed_in }
import ./depot { Depot, fitter, hire, open_depot, rows_of }
import ./main { play }
import ./people
import ./workers { Terms }

test "a supervisor adds a job, and changes its allowance" with scenarios, test_tabs {
  play(() => {
    tab = signed_in("admin").open_tab("/allowances")
    tab.click("Add a job")
    tab.type("Name of the job", "Welder")
    tab.type("Shirts a year", "5")
    tab.type("Trousers a year", "3")
    tab.type("Boots a year", "100")
    tab.click("Save")
    expect tab.is_visible("Enter a number from 0 to 99.")
    tab.type("Boots a year", "2")
    tab.click("Save")
    expect tab.texts(css("tbody td"))[..4] == ["Welder", "5", "3", "2"]

    tab.click("Edit Welder")
    tab.type("Trousers a year", "4")
    tab.click("Save")
    expect tab.texts(css("tbody td"))[..4] == ["Welder", "5", "4", "2"]
  })
}

test "two jobs can't share a name, however it's spelled" with scenarios {
  play(() => {
    sue = signed_in("admin")
    _ = sue.send(Server.jobs.add(fitter))
    expect sue.send(Server.jobs.add(Job { ..fitter, name: " FITTER " })) fails e
      and e.message == "There's already a job with that name."
  })
}

test "an edit from a screen that's out of date doesn't undo another's" with scenarios {
  play(() => {
    sue = signed_in("admin")
    id = sue.send(Server.jobs.add(fitter))
    _ = sue.send(Server.jobs.update(id, Edit.of(fitter, Job { ..fitter, name: "Rigger" })))
    late = Edit.of(fitter, Job { ..fitter, name: "Joiner" })
    expect sue.send(Server.jobs.update(id, late)) fails e and e.code == "changed_elsewhere"
  })
}

test "a job can be removed only when everyone who had it has left" with scenarios, test_tabs {
  play(() => {
    Depot { sue, fitter_id, .. } = open_depot()
    office = sue.client()
    di = hire("Di", office.send(Server.jobs.add(Job { ..fitter, name: "Driver" })))
    sue.mark_as_left(di)

    tab = office.open_tab("/allowances")
    tab.click("Remove Driver")
    tab.click("Remove it")
    expect rows_of(tab, "Jobs") == ["Fitter | 3 | 2 | 1 | 4"] and tab.is_disabled("Remove Fitter")
    expect office.send(Server.jobs.remove(fitter_id)) fails e and e.kind is :invalid
    expect office.send(Server.workers.one(di.id)).terms.job_id is none
  })
}

test "why a job can't be removed is shown without a mouse" with scenarios, test_tabs {
  play(() => {
    tab = open_depot().sue.client().open_tab("/allowances")
    expect tab.is_disabled("Remove Fitter")
    expect tab.is_visible("A job can be removed once nobody has it.")
  })
}

test "nobody can be given a job that has just been removed" with scenarios {
  play(() => {
    Depot { sue, ann, fitter_id, .. } = open_depot()
    office = sue.client()
    job_id = office.send(Server.jobs.add(Job { ..fitter, name: "Driver" }))
    office.send(Server.jobs.remove(job_id))
    change = Edit.of(Terms { job_id: fitter_id }, Terms { job_id })
    expect office.send(Server.workers.set_terms(ann.id, change)) fails e
      and e.message == "That job has been removed."
    expect office.send(Server.people.invite("Di", "di@example.com", :worker, job_id)) fails e
      and e.message == "That job has been removed."
  })
}

test "all of a job's pencil edits it, in any window, by mouse or by touch"
    with scenarios, test_tabs {
  set_time_limit(2m)
  is_touch = each(false, true)
  play(() => {
    sue = open_depot().sue
    _ = sue.client().send(Server.jobs.add(Job { ..fitter, name: "Driver" }))
    tab = sue.open_on_device("/allowances", is_touch)
    for width in [390, 700, 1280] {
      tab.resize(width, 900)
      for job in ["Driver", "Fitter"] {
        pencil = tab.bounding_box("Edit {job}")
        expect not pencil.overlaps(tab.bounding_box("Remove {job}"))
        for x in [2.0, pencil.width / 2.0, pencil.width - 2.0] {
          if is_touch {
            tab.finger_down("Edit {job}", x, pencil.height / 2.0)
            tab.finger_up()
          } else {
            tab.point_at("Edit {job}", x, pencil.height / 2.0)
            tab.pointer_down()
            tab.pointer_up()
          }

          expect tab.is_visible("Edit this job") and tab.value("Name of the job") == job
          tab.click("Cancel")
        }
      }
    }
  })
}

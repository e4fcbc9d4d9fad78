import server/scenarios
import ./depot { Depot, go_to, hire, open_depot }
import ./main { play }
import ./people { invited }
import ./shelf { stock_in }

test "each shirt comes back on its own anniversary, and no sooner" with scenarios {
  play(() => {
    Depot { sam, ann, .. } = open_depot()
    sam.issue(ann, :shirts, "M")
    go_to("2027-07-10")
    expect sam.issue(ann, :shirts, "M", 3) fails e
      and e.message == "Ann can draw only 2 shirts today."
    sam.issue(ann, :shirts, "L", 2)

    go_to("2028-02-29")
    expect sam.issue(ann, :shirts, "M") fails e
      and e.message == "Ann can't draw more shirts until March 1, 2028."
    go_to("2028-03-01")
    sam.issue(ann, :shirts, "M")
    expect sam.issue(ann, :shirts, "M") fails e
      and e.message == "Ann can't draw more shirts until July 10, 2028."
    expect stock_in(sam.client(), "M").on_shelf == 8 and stock_in(sam.client(), "L").on_shelf == 2
  })
}

test "nobody issues to themselves, but a supervisor can serve the storekeeper" with scenarios {
  play(() => {
    Depot { sue, sam, ann, .. } = open_depot()
    for keeper in [copy sam, copy sue] {
      expect keeper.issue(keeper, :shirts, "M") fails e
        and e.message.starts_with("You can't serve yourself.")
    }

    expect ann.issue(ann, :shirts, "M") fails e and e.kind is :forbidden
    expect ann.issue(sam, :shirts, "M") fails e and e.kind is :forbidden
    sue.issue(sam, :shirts, "M")
  })
}

test "what isn't on the shelf isn't issued, and uses no allowance" with scenarios {
  play(() => {
    Depot { sam, ann, fitter_id, .. } = open_depot()
    bo = hire("Bo", fitter_id)
    sam.issue(bo, :shirts, "L", 3)
    sam.issue(bo, :boots, "9")
    expect sam.issue(ann, :shirts, "L", 2) fails e
      and e.message == "The shelf has only 1 shirt in size L."
    expect sam.issue(ann, :boots, "9") fails e and e.message == "The shelf has no boots in size 9."
    expect sam.issue(ann, :shirts, "9") fails e
      and e.message == "The shelf has no shirts in size 9."
    sam.issue(ann, :shirts, "M", 3)
  })
}

test "nothing is issued to someone who has no job, or has left" with scenarios {
  play(() => {
    Depot { sue, sam, ann, .. } = open_depot()
    (_, bo_id) = invited("Bo")
    expect sam.client().send(Server.counter.issue(bo_id, :shirts, "M", 1)) fails e
      and e.message == "Bo has no allowance for shirts."
    sue.client().send(Server.people.set_disabled(ann.id, true))
    expect sam.issue(ann, :shirts, "M") fails e and e.message.starts_with("Ann has left")
  })
}

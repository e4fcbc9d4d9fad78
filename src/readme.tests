// The example in README.md, button by button. slow/start.py tries its command and its links.
import test_tabs { css }
import server/scenarios { checkpoint }
import ./account { mailed_code, sign_in_by_form, signed_in }
import ./main { play }

test "README.md's steps lead from an empty store to what Ann sees" with scenarios, test_tabs {
  play(() => {
    (tab, since) = (signed_in("admin").open_tab("/"), checkpoint())
    expect tab.is_visible("Set up your store")
    for label in ["Allowances", "Add a job"] { tab.click(label) }
    tab.type("Name of the job", "Fitter")
    tab.type("Shirts a year", "3")
    tab.type("Trousers a year", "2")
    tab.type("Boots a year", "1")
    tab.click("Save")

    for label in ["Shelf", "Add sizes of shirts", "Add these sizes", "Delivery of shirts"] {
      tab.click(label)
    }

    tab.type("Size M", "10")
    tab.click("Add to the shelf")

    for label in ["People", "Invite someone"] { tab.click(label) }
    tab.type("Their name", "Ann")
    tab.type("Their email", "ann@example.com")
    tab.type("Their job", "Fitter")
    tab.click("Invite")

    tab.click("Counter")
    tab.click(css("a.person", showing: "Ann"))
    for label in ["Issue shirts", "M 10 in stock"] { tab.click(label) }
    tab.type("How many", "2")
    tab.click("Record issue")

    tab.visit("/reset#{mailed_code("ann", since)}")
    tab.type("Password", "anns-password")
    for label in ["Set password", "Sign in with it"] { tab.click(label) }
    sign_in_by_form(tab, "ann", "anns-password")
    expect tab.is_visible("Today you can draw 1 shirt, 2 pairs of trousers, and 1 pair of boots.")
    expect tab.texts(css(".left"))[0] == "1 of 3 to draw today"
    expect tab.texts(css(".next"))[0] == "2 more on Mar 1, 2028, in 1 year"
    expect tab.count(css(".piece")) == 2
  })
}

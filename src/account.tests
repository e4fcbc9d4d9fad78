// Scenes get their users from `signed_in`, and from `invited` in people.tests.
import test_tabs { BrowserTab, css, open_tab }
import server/scenarios {
  Checkpoint, TestClient, anonymous, as_user, becomes_true, checkpoint, last_as_reply, wait,
}
import ./depot { Depot, open_depot }
import ./main { play }
import ./people { invited }

// Returns the code at the end of the link that the newest mail to them starts with.
pub fn mailed_code(name: Str, since: Checkpoint) -> Text {
  to_them: Text = "MAIL {name.lower_ascii()}@example.com"
  expect becomes_true(20s, () => not since.outgoing_calls(to_them).is_empty())
  line = copy last_as_reply(since.outgoing_calls(to_them)).body.lines()[0]
  Text(line.cut('#').1 else panic("the mail has no link"))
}

// The settings in `play` add a supervisor, who is `signed_in("admin")`.
//
// `Server.FILE.NAME(…)` makes the call that the page would. A client's `send` sends it and returns
// the result, or fails as it would on the page. `post_call` returns the whole reply.
pub fn signed_in(name: Str) -> TestClient {
  signing_in = Server.account.sign_in("{name}@example.com", "a-password")
  as_user(name).with_login(anonymous().post_call(signing_in))
}

pub fn sign_in_by_form(tab: BrowserTab, name: Str, password: Str) {
  tab.type("Email", "{name}@example.com")
  tab.type("Password", password)
  tab.click("Sign in")
}

test "signing in takes the right password, which its owner can change" with scenarios, test_tabs {
  play(() => {
    (_, tab) = (invited("ann"), open_tab("/"))
    sign_in_by_form(tab, "ann", "a-wrong-one")
    expect tab.is_visible("Those details don't match an account.")
    sign_in_by_form(tab, "ann", "a-password")
    tab.visit("/account")
    tab.type("Current password", "a-password")
    tab.type("New password", "another-password")
    tab.click("Change password")
    expect tab.is_visible("Your password has been changed.")
  })
}

test "nobody joins without an invitation" with scenarios, test_tabs {
  play(() => {
    (tab, since) = (open_tab("/"), checkpoint())
    expect tab.is_visible("No account? Ask a supervisor to invite you.")
    expect tab.texts(css("button")) == ["Sign in"]

    joining =
      Server.account.join("ann", "ann@example.com", "a-password", each(none, some("123456")))
    expect anonymous().send(joining) fails e and e.message == "You need an invitation to join."
    wait(1m)
    expect since.outgoing_calls("MAIL ann@example.com").is_empty()
    expect signed_in("admin").send(Server.people.list()).map(it => it.name) == ["Supervisor"]
    expect anonymous().send(Server.account.sign_in("ann@example.com", "a-password")) fails _

    _ = invited("ann")
    sign_in_by_form(tab, "ann", "a-password")
    expect tab.is_visible("Sign out")
  })
}

test "a session that ends hides the screen, and signing in again keeps what was typed"
    with scenarios, test_tabs {
  play(() => {
    Depot { sue, sam, ann, .. } = open_depot()
    tab = sam.client().open_tab("/counter/{ann.id}")
    tab.click("Issue shirts")
    tab.click("M 10 in stock")
    tab.type("How many", "2")
    for has_left in [true, false] {
      _ = sue.client().send(Server.people.set_disabled(sam.id, has_left))
    }

    expect becomes_true(1m, () => tab.is_visible("Your session has ended."))
    expect tab.is_visible("No account? Ask a supervisor to invite you.")
    expect not tab.screen().contains("Ann")
    sign_in_by_form(tab, "sam", "a-password")
    expect tab.is_checked("M 10 in stock") and tab.value("How many") == "2"
    tab.click("Record issue")
    expect ann.record().pieces.map(it => it.size) == ["M", "M"]
  })
}

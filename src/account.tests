// Scenes get their users from `signed_in`, and from `invited` in people.tests.
import test_tabs { BrowserTab, css, open_tab }
import server/scenarios { Checkpoint, TestClient, anonymous, as_user, becomes_true, last_as_reply }
import ./main { play }
import ./people { invited }

pub fn address_of(name: Str) -> Text { "{name.lower_ascii().replace(" ", ".")}@example.com" }

// Returns the code at the end of the link in the newest mail to them.
pub fn mailed_code(name: Str, since: Checkpoint) -> Text {
  to_them: Text = "MAIL {address_of(name)}"
  expect becomes_true(20s, () => not since.outgoing_calls(to_them).is_empty())
  line = copy last_as_reply(since.outgoing_calls(to_them)).body.lines()[0]
  Text(line.cut('#').1 else panic("that mail has no link"))
}

// The settings in `play` add an admin, who is `signed_in("admin")`.
pub fn signed_in(name: Str) -> TestClient {
  signing_in = Server.account.sign_in(address_of(name), "a-password")
  as_user(name).with_login(anonymous().post_call(signing_in))
}

pub fn sign_in_by_form(tab: BrowserTab, name: Str, password: Str) {
  tab.type("Email", address_of(name))
  tab.type("Password", password)
  tab.click("Sign in")
}

test "signing in takes the right password, which its owner can change" with scenarios, test_tabs {
  play(() => {
    (_, tab) = (invited("ann"), open_tab("/"))
    sign_in_by_form(tab, "ann", "a-wrong-one")
    expect tab.is_visible("Those details don't match an account.")
    sign_in_by_form(tab, "ann", "a-password")
    tab.visit("/account")
    tab.type("Current password", "a-password")
    tab.type("New password", "another-password")
    tab.click("Change password")
    expect tab.is_visible("Your password has been changed.")
  })
}

test "a visitor can sign in or reset a password, but not create an account"
    with scenarios, test_tabs {
  play(() => {
    tab = open_tab("/")
    expect tab.texts(css("main button, main a")) == ["Sign in", "Forgot your password?"]
    expect tab.is_visible("No account yet? Ask the engineer or an admin to invite you.")
  })
}

test "a call to join is refused, and adds no account" with scenarios {
  play(() => {
    for code in [none, some(""), some("123456")] {
      joining = Server.account.join("Ann", "ann@example.com", "a-password", code)
      expect anonymous().send(joining) fails e
        and e.kind is :forbidden
        and e.message == "You need an invitation to join."
    }

    // `Server` would follow a change to the arguments' names, and an outside caller wouldn't.
    by_hand = `{"name": "Ann", "email": "ann@example.com", "password": "a-password"}`
    expect anonymous().post("/_calls/account/join", by_hand).contains("You need an invitation")
    expect anonymous().send(Server.account.sign_in("ann@example.com", "a-password")) fails _
  })
}

test "the first admin puts their own name in place of Admin" with scenarios, test_tabs {
  play(() => {
    tab = signed_in("admin").open_tab("/account")
    tab.type("Your name", "Dana Whitlock")
    tab.click("Change name")
    expect signed_in("admin").send(Server.account.me()).name == "Dana Whitlock"
  })
}

// Scenes get their users from `signed_in`, and invite new ones through people.tests.
//
// `Server.FILE.NAME(…)` makes the call that the page would. A client's `send` sends it and returns
// the result, or fails as it would on the page. `post_call` returns the whole reply.
import calls { Edit }
import test_tabs { BrowserTab, open_tab }
import server/scenarios {
  Checkpoint, TestClient, anonymous, as_user, becomes_true, last_as_reply, start,
}
import ./main { play }
import ./people { invited, invited_member }
import ./races { race, rival }

// Returns the code in the newest mail to them, which starts with that or with a link that ends in
// it.
pub fn mailed_code(name: Str, since: Checkpoint) -> Text {
  to_them: Text = "MAIL {name.lower_ascii()}@example.com"
  expect becomes_true(20s, () => not since.outgoing_calls(to_them).is_empty())
  line = copy last_as_reply(since.outgoing_calls(to_them)).body.lines()[0]
  Text(line.cut('#').1 else line)
}

// The settings in `play` add an admin, who is `signed_in("admin")`.
pub fn signed_in(name: Str) -> TestClient {
  signing_in = Server.account.sign_in("{name}@example.com", "a-password")
  as_user(name).with_login(anonymous().post_call(signing_in))
}

pub fn sign_in_by_form(tab: BrowserTab, name: Str, password: Str) {
  tab.type("Email", "{name}@example.com")
  tab.type("Password", password)
  tab.click("Sign in")
}

test "signing in takes the right password, which its owner can change" with scenarios, test_tabs {
  play(() => {
    (_, tab) = (invited_member("ann"), open_tab("/"))
    sign_in_by_form(tab, "ann", "a-wrong-one")
    expect tab.is_visible("Those details don't match an account.")
    sign_in_by_form(tab, "ann", "a-password")
    tab.visit("/account")
    tab.type("Current password", "a-password")
    tab.type("New password", "another-password")
    tab.click("Change password")
    expect tab.is_visible("Your password has been changed.")
  })
}

test "nobody joins without an invitation, with a code or without one" with scenarios {
  code = each<Text?>(none, "", "123456")
  play(() => {
    expect anonymous().send(Server.account.join("bo", "bo@example.com", "a-password", code)) fails e
      and e.kind is :forbidden
      and e.message == "You need an invitation to join."
    expect anonymous().send(Server.account.sign_in("bo@example.com", "a-password")) fails _
  })
}

test "the first director gives their own name" with scenarios, test_tabs {
  play(() => {
    tab = signed_in("admin").open_tab("/account")
    tab.type("Name on your bookings", "Salima Farouk")
    tab.click("Change name")
    expect tab.has_text("Your account", "Salima Farouk")
  })
}

test "nobody can take the name that's on someone else's bookings" with scenarios {
  play(() => {
    (ann, (deputy, _)) = (invited_member("ann"), invited("dee", :deputy))
    expect ann.send(Server.account.rename(Edit.of("ann", "Director"))) fails e
      and e.message == "Someone else has that name. Add something that tells the two apart."
    expect deputy.send(Server.people.invite(" ANN", "other@example.com", :member)) fails e
      and e.kind is :invalid
    expect ann.send(Server.account.rename(Edit.of("ann", "Ann"))) == "Ann"
  })
}

test "of two people who take one name at once, exactly one gets it" with scenarios {
  play(() => {
    rivals = ["ann", "bo"].map(
      it => rival(invited_member(it), Server.account.rename(Edit.of(it, "Salima")))
    )
    expect race(rivals).map(it => it.status()).sorted() == [200, 400]
  })
}

test "each director who is added by the settings has a name of their own" with scenarios {
  play(() => {
    for name in ["second", "third"] { start(["ADMIN_EMAIL={name}@example.com"]) }
    expect ["admin", "second", "third"].map(name => signed_in(name).send(Server.account.my_name()))
      == ["Director", "Director 2", "Director 3"]
  })
}

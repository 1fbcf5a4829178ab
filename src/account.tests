import test_tabs { BrowserTab, open_tab }
import server/scenarios { anonymous, checkpoint }
import ./cast { email_of, invited }
import ./main { play }
import ./reading { mails, read }

pub fn sign_in_by_form(tab: BrowserTab, name: Str, password: Str) {
  tab.type("Email", email_of(name))
  tab.type("Password", password)
  tab.click("Sign in")
}

test "signing in takes the right password, which its owner can change" with scenarios, test_tabs {
  play(() => {
    (_, tab) = (invited("ann"), open_tab("/"))
    sign_in_by_form(tab, "ann", "a-wrong-one")
    expect tab.is_visible("Those details don't match an account.")
    sign_in_by_form(tab, "ann", "a-password")
    tab.visit("/account")
    tab.type("Current password", "a-password")
    tab.type("New password", "another-password")
    tab.click("Change password")
    expect tab.is_visible("Your password has been changed.")
  })
}

test "nobody joins without an invitation" with scenarios, test_tabs {
  play(() => {
    (tab, since) = (open_tab("/"), checkpoint())
    expect read(tab, "label") == ["Email", "Password"] and read(tab, "button") == ["Sign in"]
    expect read(tab, "a") == ["Forgot your password?"]
    expect tab.is_visible("New here? The home's staff will send you an invitation.")

    joining = Server.account.join("Bo", "bo@example.com", "a-password", each(none, "", "123456"))
    expect anonymous().post_call(joining).status() == 403
    expect anonymous().send(joining) fails e and e.message == "You need an invitation to join."
    expect mails(since).is_empty()
    expect anonymous().send(Server.account.sign_in("bo@example.com", "a-password")) fails _
  })
}

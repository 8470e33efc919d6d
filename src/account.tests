import test_tabs { css, open_tab }
import server/scenarios { anonymous, checkpoint, wait }
import ./club { joined, sign_in_by_form, signed_in }
import ./main { play }
import ./people

test "signing in takes the right password, which its owner can change" with scenarios, test_tabs {
  play(() => {
    (_, tab) = (joined("ann"), open_tab("/"))
    sign_in_by_form(tab, "ann", "a-wrong-one")
    expect tab.is_visible("Those details don't match an account.")
    sign_in_by_form(tab, "ann", "a-password")
    tab.visit("/account")
    tab.type("Current password", "a-password")
    tab.type("New password", "another-password")
    tab.click("Change password")
    expect tab.is_visible("Your password has been changed.")
  })
}

test "a visitor is told to ask for an invitation, and can't create an account"
    with scenarios, test_tabs {
  play(() => {
    (tab, since) = (open_tab("/"), checkpoint())
    expect tab.is_visible("Not a member yet? Ask the keeper for an invitation.")
    expect tab.texts(css("main button, main a")) == ["Sign in", "Forgot your password?"]

    for body in [
      `{"name":"cy","email":"cy@example.com","password":"a-password","code":null}`,
      `{"name":"cy","email":"cy@example.com","password":"a-password","code":""}`,
      `{"name":"cy","email":"cy@example.com","password":"a-password","code":"123456"}`,
    ] {
      reply = anonymous().post("/_calls/account/join", body)
      expect reply.status() == 403 and reply.contains("You need an invitation")
    }

    wait(1h)
    expect since.outgoing_calls("MAIL").is_empty()
    expect anonymous().send(Server.account.sign_in("cy@example.com", "a-password")) fails _
    expect signed_in("admin").send(Server.people.list()).size == 1
  })
}

import test_tabs { css, open_tab }
import server/scenarios { becomes_true, checkpoint }
import ./club { mailed_code, sign_in_by_form }
import ./main { play }

test "the first loan in README.md goes as it's shown there" with scenarios, test_tabs {
  set_time_limit(2m)
  play(() => {
    (keeper, since) = (open_tab("/"), checkpoint())
    sign_in_by_form(keeper, "admin", "a-password")
    keeper.click("Load the sample collection")

    keeper.click("Desk")
    keeper.click("People")
    keeper.type("Their name", "Ann")
    keeper.type("Their email", "ann@example.com")
    keeper.click("Invite")

    ann = open_tab("/reset#{mailed_code("ann", since)}", browser: "private")
    ann.type("Password", "her-password")
    ann.click("Set password")
    ann.click("Sign in with it")
    sign_in_by_form(ann, "ann", "her-password")

    ann.click("Harbor Blue")
    ann.click("Reserve LC-0002")
    expect ann.is_visible("Collect by Mar 8, 2027")

    keeper.click("Desk")
    keeper.click("Hand over LC-0002")
    keeper.click("Lend it")
    expect becomes_true(15s, () => ann.is_visible("Due Mar 29, 2027"))

    ann.click("Register daughters of LC-0002")
    ann.click("Register them")
    expect ann.is_visible("Write LC-0050, LC-0051 on the lids.")

    expect becomes_true(15s, () => keeper.is_visible("Pass LC-0050"))
    keeper.click("Pass LC-0050")
    keeper.click("Pass LC-0051")

    expect becomes_true(15s, () => ann.is_visible("Lent and repaid"))
    ann.click("LC-0002")
    expect ann.texts(css(".dish .code")).count(it => it is "LC-0050" | "LC-0051") == 2
    ann.visit("/notices")
    expect ann.texts(css(".notice"))[0].contains("Your loan of LC-0002 is repaid. Thank you!")
  })
}

import test_tabs { css, open_tab }
import server/scenarios { anonymous, checkpoint }
import ./club { id_of, invited, mailed_code, one_spare_plate, place_of, sign_in_by_form, signed_in }
import ./main { play }
import ./people
import ./reset

test "the keeper invites another keeper, demotes them, and disables them"
    with scenarios, test_tabs {
  play(() => {
    (office, since) = (signed_in("admin").open_tab("/account"), checkpoint())
    office.click("People")
    office.type("Their name", "ann")
    office.type("Their email", "ann@example.com")
    office.type("Their role", "keeper")
    office.click("Invite")
    anonymous().send(Server.reset.set_password(mailed_code("ann", since), "a-password"))

    ann = signed_in("ann")
    expect ann.send(Server.people.list()).size == 2
    office.click("Make ann@example.com member")
    expect ann.send(Server.people.list()) fails e and e.kind is :forbidden
    office.click("Disable ann@example.com")
    expect ann.send(Server.people.list()) fails e and e.kind is :signed_out
  })
}

test "someone who is invited chooses a password, signs in and joins a list"
    with scenarios, test_tabs {
  play(() => {
    ((keeper, _, bo), since) = (one_spare_plate(), checkpoint())
    keeper.send(Server.people.invite("Cy", "cy@example.com", :member))
    tab = open_tab("/reset#{mailed_code("cy", since)}")
    tab.type("Password", "a-password")
    tab.click("Set password")
    tab.click("Sign in with it")
    sign_in_by_form(tab, "cy", "a-password")
    tab.visit("/strains/1")
    tab.click("Join the waiting list")
    expect tab.has_text(css(".lending"), "You're number 2 of 2") and place_of(bo) == 1
  })
}

test "a member can't invite anyone, give a role or disable anyone" with scenarios {
  play(() => {
    ((ann, ann_id), (_, bo_id)) = (invited("ann"), invited("bo"))
    inviting = Server.people.invite("cy", "cy@example.com", :keeper)
    expect ann.send(inviting) fails e and e.kind is :forbidden
    expect ann.send(Server.people.set_role(ann_id, :keeper)) fails e and e.kind is :forbidden
    expect ann.send(Server.people.set_disabled(bo_id, true)) fails e and e.kind is :forbidden
  })
}

test "a keeper can disable another, even the first, but not themselves" with scenarios {
  play(() => {
    ((ann, ann_id), first) = (invited("ann", :keeper), signed_in("admin"))
    ann.send(Server.people.set_disabled(id_of(ann, "admin"), true))
    expect first.send(Server.people.list()) fails e and e.kind is :signed_out
    expect ann.send(Server.people.set_disabled(ann_id, true)) fails e and e.kind is :forbidden
  })
}

// What a condemned plate means for other holds, and for the loan that it was grown to repay.
import server/scenarios { checkpoint, TestClient, wait }
import ./bench
import ./club {
  batch, condemned, confirm, forecast_counts, held, lend, reservations, set_disabled,
  signed_in_after, status_of, told,
}
import ./desk
import ./holds
import ./main { play }
import ./moldy_line { Club, due_day, grown_line, held_line, lid }
import ./register
import ./repayments

with scenarios

// The marks of the plate's stamps that are about a hold, each with that hold's number.
fn findings(viewer: TestClient, number: Int) -> List<Text> {
  viewer.send(Server.register.record(number)).stamps
    .filter_map(it => some(Text("{it.mark.name} {try it.hold}")))
}

test "lifting a wider hold leaves condemned plates condemned, and doesn't call them clear" {
  play(() => {
    Club { keeper, cy, di, .. } = held_line()
    confirm(keeper, keeper.send(Server.holds.place(lid.d, "Mites")))
    expect keeper.send(Server.desk.overview()).holds.map(it => (it.id, it.plate_count)) == [(1, 5)]
    earlier = told(cy)
    keeper.send(Server.holds.lift(1, ""))
    expect condemned(cy) == [lid.d, lid.g, lid.h] and told(cy) == earlier
    expect reservations(di) == [(lid.a, 24h * 7)]
  })
}

test "a condemned plate can't be cleared, by itself or with its branch" {
  play(() => {
    Club { keeper, ann, .. } = held_line()
    confirm(keeper, keeper.send(Server.holds.place(lid.e, "Mites")))
    expect keeper.send(Server.holds.clear(1, lid.e, "Clean")) fails e
      and e.message.contains("is condemned")
    keeper.send(Server.holds.clear(1, lid.b, "Clean"))
    expect told(ann).last()
      == "The keeper has taken a branch out of hold 1, which clears LC-0003, LC-0009."
    expect condemned(ann) == [lid.e] and findings(ann, lid.e) == ["condemned 2"]
  })
}

test "a second confirmation neither stamps nor announces a plate that's already condemned" {
  play(() => {
    Club { keeper, cy, .. } = held_line()
    confirm(keeper, keeper.send(Server.holds.place(lid.d, "Mites")))
    expect forecast_counts(keeper, 1) == [2, 2, 1, 2, 1]
    earlier = told(cy)
    confirm(keeper, 1)
    expect told(cy) == earlier and findings(cy, lid.d) == ["condemned 2"]
    expect findings(cy, lid.a) == ["condemned 1"]
  })
}

test "a new hold's notice doesn't take back the advice to destroy a condemned plate" {
  play(() => {
    Club { keeper, cy, .. } = held_line()
    confirm(keeper, 1)
    _ = keeper.send(Server.holds.place(lid.o, "Mites"))
    expect told(cy).last()?.contains("A condemned plate should still be destroyed.") == true
    expect held(cy) == [lid.o]
  })
}

const setback =
  "LC-0008 is condemned, so it can't count towards your loan of LC-0003, which stays open."

test "a condemned daughter has to be replaced, and her grower gets 14 days" {
  play(() => {
    grown_line().keeper.send(Server.repayments.pass(lid.e))
    (keeper, ann) = signed_in_after(24h * 27)
    hold = keeper.send(Server.holds.place(lid.e, "Mold"))
    expect forecast_counts(keeper, hold) == [1, 0, 0, 1, 5]
    earlier = told(ann).size
    confirm(keeper, hold)
    expect status_of(ann, lid.e) is :discarded and condemned(ann) == [lid.e] and due_day(ann) == 41
    expect told(ann)[earlier..] == [
      "{setback} It has to be replaced.",
      "To give you time to recover, LC-0003 is now due in 14 days, on 2027-04-11 (UTC).",
    ]

    keeper.send(Server.repayments.pass(lid.f))
    expect status_of(ann, lid.b) is :lent
    expect ann.send(Server.repayments.register(lid.b, batch(1))) == [10]
    keeper.send(Server.repayments.pass(10))
    expect ann.send(Server.register.record(lid.b)).repaid_with == [lid.f, 10]
  })
}

test "a condemned daughter that has gone out neither counts nor puts off her grower's loan" {
  play(() => {
    Club { keeper, ann, bo, .. } = grown_line()
    keeper.send(Server.repayments.pass(lid.e))
    lend(keeper, bo, lid.e)
    confirm(keeper, keeper.send(Server.holds.place(lid.e, "Mold")))
    expect status_of(bo, lid.e) is :written_off
      and told(ann).last() == "{setback} It has to be replaced."
    keeper.send(Server.repayments.pass(lid.f))
    listed = signed_in_after(24h * 30).1.send(Server.bench.mine()).loans[0]
    expect listed.loan.status is :lent and listed.credits == 1 and listed.is_overdue
  })
}

test "a grower who still has the daughter hears it all in one notice, and a spare needs no replacing" {
  play(() => {
    Club { keeper, ann, .. } = grown_line()
    has_spare = each(false, true)
    if has_spare { _ = ann.send(Server.repayments.register(lid.b, batch(1))) }
    hold = keeper.send(Server.holds.place(lid.e, "Mold"))
    expect forecast_counts(keeper, hold) == [0, 1, 0, 1, 5]
    confirm(keeper, hold)
    expect told(ann).size == 2 and told(ann)[1].contains("LC-0008 has been rejected. {setback}")
    expect told(ann)[1].contains("replaced") != has_spare and due_day(ann) == 28
  })
}

test "a debt that a daughter has settled stays settled when she's condemned" {
  play(() => {
    Club { keeper, cy, .. } = grown_line()
    earlier = told(cy)
    confirm(keeper, keeper.send(Server.holds.place(lid.g, "Mold")))
    expect cy.send(Server.register.record(lid.d)).repaid_with == [lid.g, lid.h]
    expect status_of(cy, lid.d) is :repaid and told(cy) == earlier
  })
}

test "a disabled grower isn't mailed about a daughter that has left their hands" {
  play(() => {
    keeper = grown_line().keeper
    keeper.send(Server.repayments.pass(lid.e))
    set_disabled(keeper, "ann", true)
    wait(1m)
    since = checkpoint()
    confirm(keeper, keeper.send(Server.holds.place(lid.e, "Mold")))
    wait(1m)
    expect since.outgoing_calls("MAIL ann@example.com").is_empty()
  })
}

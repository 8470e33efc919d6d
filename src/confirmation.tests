import tasks
import test_tabs { css }
import server/scenarios { checkpoint, last_as_reply, wait }
import ../share/plate { Status }
import ./club {
  batch, box, condemned, confirm, discard, forecast_counts, held, loan, place_of, printed,
  reservations, set_disabled, status_of, told,
}
import ./desk
import ./holds
import ./main { play }
import ./moldy_line { Club, grown_line, held_line, lid }
import ./register
import ./waiting
import ./repayments
import ./reports

with scenarios

const ending = "Destroy any of these that you have at home, and anything grown from them that wasn't cleared. The keeper's finding: Trichoderma"

test "confirming a hold condemns its eight plates, and ends what was pending on each" {
  play(() => {
    Club { keeper, bo, di, .. } = held_line()
    expect forecast_counts(keeper, 1) == [4, 2, 1, 3, 1]
    confirm(keeper, 1)
    expect condemned(di) == List.filled_by(8, i => i + 2) and held(di).is_empty()
    expect [lid.a, lid.c, lid.g, lid.h].all(number => status_of(di, number) is :discarded)
    expect [lid.e, lid.f, lid.b, lid.d, lid.o].map(number => status_of(di, number))
      == [Status.rejected, :rejected, :written_off, :repaid, :shelved]
    expect place_of(bo) == 1 and place_of(di) == 2
    overview = keeper.send(Server.desk.overview())
    expect overview.holds.is_empty() and overview.held_count == 0

    marks = [lid.b, lid.c, lid.d, lid.e].map(number => {
      di.send(Server.register.record(number)).stamps[1..].map(it => it.mark.name).join(" ")
    })

    expect marks == [
      "lent written_off condemned",
      "discarded condemned",
      "lent repaid condemned",
      "rejected condemned",
    ]
  })
}

test "each member gets one notice, of their own plates, which is mailed even if they're disabled" {
  play(() => {
    Club { keeper, ann, bo, di, .. } = held_line()
    set_disabled(keeper, "cy", true)
    wait(1m)
    since = checkpoint()
    confirm(keeper, 1)
    beginning = "Hold 1 has been confirmed, which condemns"
    expect told(ann)[1..] == [
      "{beginning} LC-0003, LC-0008, LC-0009. Your loan of LC-0003 is written off, so you owe nothing for it. LC-0008 has been rejected. LC-0009 has been rejected. {ending}",
    ]
    expect told(bo)[1..] == [
      "{beginning} LC-0004. Your reservation of LC-0004 has ended. You've kept your turn on the waiting list. {ending}",
    ]
    expect told(di).is_empty() and told(keeper).is_empty()

    wait(1m)
    letters = since.outgoing_calls("MAIL cy@example.com")
    expect letters.size == 1
    expect last_as_reply(letters)
      .contains("{beginning} LC-0005. Your loan of LC-0005 stays repaid. {ending}")
  })
}

test "only the keeper confirms, with a finding, and a hold that has ended takes no more decisions" {
  play(() => {
    Club { keeper, ann, .. } = held_line()
    seen = Seen.of(keeper.send(Server.holds.review(1)).forecast)
    expect ann.send(Server.confirmation.confirm(seen, "Mold")) fails e and e.kind is :forbidden
    expect condemned(ann).is_empty()

    way = each("confirmed", "lifted")
    if way == "lifted" { keeper.send(Server.holds.lift(1, "")) } else { confirm(keeper, 1) }
    for reply in [
      keeper.post_call(Server.holds.lift(1, "")),
      keeper.post_call(Server.holds.clear(1, lid.d, "Clean")),
      keeper.post_call(Server.confirmation.confirm(seen, "Mold")),
    ] {
      expect 400 <= reply.status() < 500 and reply.contains("already been {way}")
    }
  })
}

test "a confirmation is refused, and changes nothing, if what it would do has changed" {
  play(() => {
    Club { keeper, ann, bo, .. } = held_line()
    seen = Seen.of(keeper.send(Server.holds.review(1)).forecast)
    if each(true, false) {
      _ = ann.send(Server.repayments.register(lid.b, batch(1)))
    } else {
      discard(keeper, lid.g)
      _ = keeper.send(Server.accession.transfer(lid.h, batch(1)))
      expect forecast_counts(keeper, 1) == [4, 2, 1, 3, 1]
    }

    expect keeper.send(Server.confirmation.confirm(seen, "Mold")) fails e
      and e.message.contains("has changed")
    expect condemned(ann).is_empty() and held(ann).size == 9 and told(ann).size == 1
    expect reservations(bo).size == 1
  })
}

test "cleared daughters and the debt that they settled outlast the confirmation" {
  play(() => {
    Club { keeper, ann, bo, .. } = held_line()
    for number in [lid.e, lid.f] { keeper.send(Server.holds.clear(1, number, "Clean")) }
    for number in [lid.e, lid.f] { keeper.send(Server.repayments.pass(number)) }
    expect forecast_counts(keeper, 1) == [4, 0, 0, 3, 3]
    confirm(keeper, 1)
    expect condemned(ann) == [lid.a, lid.b, lid.c, lid.d, lid.g, lid.h]
    expect status_of(ann, lid.b) is :repaid and reservations(bo) == [(lid.f, 24h * 7)]
  })
}

test "one cleared daughter can still pass after her parent is condemned" {
  play(() => {
    Club { keeper, ann, .. } = held_line()
    keeper.send(Server.holds.clear(1, lid.e, "Clean"))
    confirm(keeper, 1)
    expect status_of(ann, lid.b) is :written_off and status_of(ann, lid.f) is :rejected
    keeper.send(Server.repayments.pass(lid.e))
  })
}

test "confirming one hold leaves another standing on a branch that was cleared from it" {
  play(() => {
    Club { keeper, bo, di, .. } = held_line()
    _ = keeper.send(Server.holds.place(lid.d, "Mites"))
    keeper.send(Server.holds.clear(1, lid.d, "Clean"))
    confirm(keeper, 1)
    expect condemned(di) == [lid.a, lid.b, lid.c, lid.e, lid.f]
    expect held(di) == [lid.d, lid.g, lid.h]
    keeper.send(Server.holds.lift(2, ""))
    expect reservations(bo) == [(lid.h, 24h * 7)] and reservations(di) == [(lid.g, 24h * 7)]
  })
}

test "turns are kept by the earliest reservation, and not by the plate's number" {
  play(() => {
    Club { keeper, bo, di, .. } = grown_line()
    di.send(Server.loans.reserve(lid.h))
    wait(24h)
    bo.send(Server.loans.reserve(lid.c))
    confirm(keeper, keeper.send(Server.holds.place(lid.a, "Mold")))
    expect place_of(di) == 1 and place_of(bo) == 2
  })
}

test "reservations that were made in one change keep their turns by the lowest plate number" {
  play(() => {
    Club { keeper, bo, cy, di, .. } = held_line()
    cy.send(Server.waiting.join(1))
    keeper.send(Server.holds.lift(1, ""))
    expect reservations(di)[0].0 == lid.h and reservations(cy)[0].0 == lid.g
    confirm(keeper, keeper.send(Server.holds.place(lid.a, "Mold")))
    expect [bo, cy, di].map(member => place_of(member)) == [some(1), 2, 3]
  })
}

test "of a confirmation and a call that would change it, just one goes through" {
  set_time_limit(5m)
  play(() => {
    Club { keeper, ann, bo, .. } = held_line()
    seen = Seen.of(keeper.send(Server.holds.review(1)).forecast)
    rivals = [
      keeper.new_call(Server.confirmation.confirm(seen, "Another finding")),
      keeper.new_call(Server.holds.lift(1, "")),
      keeper.new_call(Server.holds.clear(1, lid.d, "Clean")),
      ann.new_call(Server.repayments.register(lid.b, batch(1))),
      bo.new_call(Server.loans.cancel(loan(bo, lid.c))),
    ]

    rival = each(0..5)
    racing = [keeper.new_call(Server.confirmation.confirm(seen, "Mold")), copy rivals[rival]]
    simulate(only: [], () => {
      statuses = tasks.map_index(2, i => racing[i].send().status())
      expect statuses.count(it => it == 200) == 1 and statuses.all(it => it < 500)
      expect condemned(ann).size == if statuses[0] == 200 or rival == 0 { 8 } else { 0 }
    })
  })
}

test "a confirmation is saved whole and once, even if the server crashes" {
  set_time_limit(5m)
  play(() => {
    Club { keeper, ann, bo, .. } = held_line()
    seen = Seen.of(keeper.send(Server.holds.review(1)).forecast)
    same_call = keeper.with_header("idempotency-key", "confirmation")
    _ = simulate(() => same_call.post_call(Server.confirmation.confirm(seen, "Mold")))
    same_call.send(Server.confirmation.confirm(seen, "Mold"))
    expect condemned(ann).size == 8 and told(ann).size == 2 and place_of(bo) == 1
  })
}

test "the keeper sees what confirming would do, afresh if it changes, and confirms" with test_tabs {
  play(() => {
    Club { keeper, ann, .. } = held_line()
    (tab, figures) = (keeper.open_tab("/holds/1"), css(".stats dd"))
    expect tab.texts(figures) == ["4", "2", "1", "3", "1"] and tab.count(css(".alert")) == 0
    tab.type("Your finding", " ")
    tab.click("Confirm and condemn")
    expect tab.screen().contains("Say why") and condemned(ann).is_empty()

    // The daughter comes either while the call is on its way, or before the press.
    tab.type("Your finding", "Trichoderma")
    is_racing = each(true, false)
    if is_racing {
      tab.set_network(:late_request(2s))
      tab.click("Confirm and condemn")
    }

    _ = ann.send(Server.repayments.register(lid.b, batch(1)))
    tab.set_network(:ok)
    wait(20s)
    if not is_racing { tab.click("Confirm and condemn") }
    expect condemned(ann).is_empty() and tab.screen().contains("changed")
    expect tab.texts(figures) == ["4", "3", "1", "3", "1"]

    tab.click("Confirm and condemn")
    expect tab.is_visible("Nothing is on hold.") and tab.texts(figures) == ["1", "0", "0", "0"]
    expect condemned(ann).size == 9
  })
}

test "the keeper is warned if no clean plate would be left" with test_tabs {
  play(() => {
    keeper = held_line().keeper
    discard(keeper, lid.o)
    tab = keeper.open_tab("/holds/1")
    expect tab.is_visible("This leaves the strain with no clean plate in the library.")
  })
}

test "a plate reads “Condemned” wherever it read “On hold”, though another hold stands"
    with test_tabs {
  play(() => {
    Club { keeper, ann, cy, .. } = held_line()
    cy.send(Server.reports.send(lid.d, "Green"))
    confirm(keeper, keeper.send(Server.holds.place(lid.d, "Mites")))

    tab = cy.open_tab("/plates/{lid.d}")
    expect box(tab, "Status") == "Lent and repaid with LC-0006, LC-0007, condemned"
    expect tab.texts(css(".dish.condemned .caption")) == ["Condemned", "Condemned", "Condemned"]
    expect tab.texts(css(".ink-condemned")) == ["Condemned Hold 2 · Mar 1, 2027"]
    paper = printed(ann, lid.g)
    expect paper.contains("Hold 2 · Mar 1, 2027")
      and paper.contains("Condemned, hold 2: Trichoderma")

    badges = css(".badge.danger")
    tab.visit("/bench")
    expect tab.texts(badges) == ["Condemned"]
    tab.visit("/notices")
    expect tab.texts(css(".urgent h2"))[0] == "Contamination confirmed New"
    tab.visit("/plates")
    expect tab.texts(badges).count(it => it == "On hold") == 5
    tab.click(css("button", text: "Hold"))
    tab.click(css("[role=option], [role=menuitemcheckbox], label", showing: "Condemned"))
    expect tab.texts(css("tbody .plate-code")) == ["LC-0007", "LC-0006", "LC-0005"]

    desk = keeper.open_tab("/desk")
    expect desk.texts(css("[aria-label='Reports'] .badge.danger")) == ["Condemned"]
    expect desk.texts(css(".stats dd"))[3] == "5"
    desk.click("Review hold 1")
    expect desk.has_text(css("tr", showing: "cy@example.com"), "Condemned")
    expect not desk.is_visible("Clear LC-0005 and its descendants")
  })
}

// The keeper clears a tested branch from a hold.
import test_tabs { css }
import server/scenarios { checkpoint, last_as_reply, wait }
import ./accession
import ./club { batch, box, held, printed, reservations, set_disabled, status_of, told }
import ./desk
import ./holds
import ./main { play }
import ./moldy_line { Club, held_line, lid }
import ./register
import ./repayments

with scenarios

const clean = "Clean on two test plates"
const taken_out = "The keeper has taken a branch out of hold 1"

test "a clearing takes the keeper, a finding, and a covered plate other than the suspect" {
  play(() => {
    Club { keeper, cy, .. } = held_line()
    expect cy.send(Server.holds.clear(1, lid.d, clean)) fails e and e.kind is :forbidden
    expect keeper.send(Server.holds.clear(1, lid.a, clean)) fails e
      and e.message.contains("suspect")
    expect keeper.send(Server.holds.clear(1, lid.o, clean)) fails e and e.message.contains("cover")
    expect keeper.post("/_calls/holds/clear", `{"id":1,"number":5,"finding":" "}`)
      .contains("Say why")
    expect held(cy).size == 8

    keeper.send(Server.holds.lift(1, ""))
    expect keeper.send(Server.holds.clear(1, lid.d, clean)) fails e and e.message.contains("lifted")
  })
}

test "a cleared branch leaves that hold, with its later plates, and serves the waiting list" {
  play(() => {
    Club { keeper, ann, bo, cy, di } = held_line()
    earlier = (told(ann), told(bo))
    keeper.send(Server.holds.clear(1, lid.d, clean))
    expect held(di) == [lid.a, lid.b, lid.c, lid.e, lid.f]
    expect keeper.send(Server.holds.review(1)).covered.map(it => it.plate.number) == held(di)
    overview = keeper.send(Server.desk.overview())
    expect overview.holds[0].plate_count == 5 and overview.held_count == 5
    expect reservations(di) == [(lid.h, 24h * 7)]
    expect told(cy).last() == "{taken_out}, which clears LC-0005."
      and (told(ann), told(bo)) == earlier
    expect keeper.send(Server.holds.clear(1, lid.g, clean)) fails e and e.message.contains("cover")

    wait(1m)
    expect keeper.send(Server.accession.transfer(lid.g, batch(1))) == [10]
    expect keeper.send(Server.accession.transfer(lid.a, batch(1))) == [11]
    expect not held(di).has(10) and held(di).has(11)
    expect di.send(Server.register.record(10)).holds.is_empty()

    _ = keeper.send(Server.holds.place(lid.a, "Mites"))
    expect held(di) == List.filled_by(10, i => i + 2)
  })
}

test "the keeper clears a branch on the hold's page, and its records say so, on paper too"
    with test_tabs {
  play(() => {
    Club { keeper, bo, .. } = held_line()
    tab = keeper.open_tab("/holds/1")
    expect not tab.is_visible("Clear LC-0002 and its descendants")
    tab.click("Clear LC-0005 and its descendants")
    tab.type("What you found", clean)
    tab.click("Clear the branch")
    expect tab.is_visible("It covers 5 plates") and tab.count(css("dialog")) == 0

    // What then becomes of the hold is no part of this plate's story.
    keeper.send(Server.holds.lift(1, "The rest was clean too"))
    record = bo.open_tab("/plates/{lid.g}")
    expect record.texts(css(".ink-cleared")) == ["Cleared Hold 1 · Mar 1, 2027"]
    expect record.count(css(".ink-hold, .ink-lifted")) == 0
    expect box(record, "Keeper's remarks").ends_with("Cleared, hold 1: {clean}")
    paper = printed(bo, lid.g)
    expect paper.contains("Hold 1 · Mar 1, 2027") and paper.contains(clean)
  })
}

test "a plate that has already been cleared isn't stamped or announced again" {
  play(() => {
    Club { keeper, cy, .. } = held_line()
    keeper.send(Server.holds.clear(1, lid.g, "First"))
    keeper.send(Server.holds.clear(1, lid.d, "Second"))
    records = [lid.a, lid.d, lid.g, lid.h].map(number => cy.send(Server.register.record(number)))
    expect records.map(record => record.stamps.count(it => it.hold == 1)) == [0, 1, 1, 1]
    expect records.map(record => record.holds[0].ending?.finding else "")
      == ["", "Second", "First", "Second"]
    earlier = told(cy)
    keeper.send(Server.holds.lift(1, ""))
    expect told(cy) == earlier
  })
}

test "cleared daughters pass and repay a loan while their parent is still held" {
  play(() => {
    Club { keeper, ann, di, .. } = held_line()
    for number in [lid.e, lid.f] { keeper.send(Server.holds.clear(1, number, clean)) }
    expect told(ann).last() == "{taken_out}, which clears LC-0009."
    for number in [lid.e, lid.f] { keeper.send(Server.repayments.pass(number)) }
    expect status_of(ann, lid.b) is :repaid and held(ann).has(lid.b)
    expect reservations(di).map(it => it.0) == [lid.e]
  })
}

test "clearing a daughter that had passed repays the loan at once" {
  play(() => {
    Club { keeper, ann, .. } = held_line()
    keeper.send(Server.holds.clear(1, lid.e, clean))
    keeper.send(Server.repayments.pass(lid.e))
    second = keeper.send(Server.holds.place(lid.a, "Mites"))
    for id in [1, second] { keeper.send(Server.holds.clear(id, lid.f, clean)) }
    keeper.send(Server.repayments.pass(lid.f))
    expect status_of(ann, lid.b) is :lent
    keeper.send(Server.holds.clear(second, lid.e, clean))
    expect status_of(ann, lid.b) is :repaid
  })
}

test "another hold still covers a cleared branch, and either notice is mailed to a disabled member" {
  play(() => {
    Club { keeper, di, .. } = held_line()
    set_disabled(keeper, "cy", true)
    has_other = each(true, false)
    if has_other { _ = keeper.send(Server.holds.place(lid.d, "Mites")) }
    wait(1m)
    since = checkpoint()
    keeper.send(Server.holds.clear(1, lid.d, clean))
    expect [lid.d, lid.g, lid.h].all(number => held(di).has(number) == has_other)

    wait(1m)
    ending = if has_other { "but another hold still covers" } else { "which clears" }
    letters = since.outgoing_calls("MAIL cy@example.com")
    expect letters.size == 1 and last_as_reply(letters).contains("{taken_out}, {ending} LC-0005.")
  })
}

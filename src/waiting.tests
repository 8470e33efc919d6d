import test_tabs { css }
import server/scenarios { TestClient, wait }
import ../share/strain
import ./accession
import ./bench
import ./club {
  batch, day, invited, joined, lend, loan, oyster, signed_in, status_of, stocked_library, told,
}
import ./holds
import ./loans
import ./main { play }
import ./people
import ./repayments
import ./strains

with scenarios

fn plates_of(member: TestClient) -> List<Int> {
  member.send(Server.bench.mine()).loans.map(it => it.number)
}

// Returns the keeper, and Ann, who has reserved plate 3. Hold 1 covers 2 and 4, so none is to lend.
fn nothing_to_lend() -> (TestClient, TestClient) {
  (keeper, ann) = (stocked_library(), joined("ann"))
  ann.send(Server.loans.reserve(3))
  _ = keeper.send(Server.holds.place(2, "Mold"))
  (keeper, ann)
}

test "a member joins the list, sees their place, and gets the next plate" with test_tabs {
  play(() => {
    ((keeper, ann), bo, cy) = (nothing_to_lend(), joined("bo"), joined("cy"))
    cy.send(Server.waiting.join(1))
    tab = bo.open_tab("/strains/1")
    tab.click("Join the waiting list")
    expect tab.has_text(css(".lending"), "You're number 2 of 2")
    expect keeper.open_tab("/desk").has_text(
      css("[aria-label='Running low']"),
      "Waiting: cy@example.com (cy), bo@example.com (bo)",
    )

    // Joining again doesn't cost Cy their place.
    cy.send(Server.waiting.join(1))
    ann.send(Server.loans.cancel(loan(ann, 3)))
    expect plates_of(cy) == [3]
      and told(cy) == ["LC-0003 is reserved for you. Collect it within 7 days."]
    expect ann.send(Server.loans.reserve(3)) fails e and e.message.contains("already promised")

    tab.visit("/bench")
    expect tab.has_text(css("[aria-label='Waiting lists']"), "You're number 1")
    tab.click("Stop waiting for Harbor Blue")
    _ = keeper.send(Server.accession.transfer(1, batch(1)))
    expect plates_of(bo).is_empty() and status_of(bo, 5) is :shelved
  })
}

test "a lifted hold serves the list in order, and leaves a clean plate" {
  play(() => {
    (keeper, ann) = nothing_to_lend()
    members = ["di", "bo", "cy"].map(name => joined(name))
    for member in members { member.send(Server.waiting.join(1)) }
    expect ann.send(Server.waiting.join(1)) fails e and e.message.contains("already have")
    keeper.send(Server.holds.lift(1, ""))
    expect members.map(member => plates_of(member)) == [[4], [2], []]
  })
}

test "a daughter that passes, or a reservation that lapses, goes to whoever is next" {
  play(() => {
    ((keeper, ann), bo, cy) = (nothing_to_lend(), joined("bo"), joined("cy"))
    for member in [copy bo, copy cy] { member.send(Server.waiting.join(1)) }
    keeper.send(Server.loans.hand_over(loan(keeper, 3)))
    _ = ann.send(Server.repayments.register(3, batch(1)))
    keeper.send(Server.repayments.pass(5))
    expect plates_of(bo) == [5] and plates_of(cy).is_empty()
    wait(24h * 9)
    expect plates_of(signed_in("bo")).is_empty() and plates_of(signed_in("cy")) == [5]
  })
}

test "someone who is overdue is passed over, and is served once they aren't" {
  play(() => {
    (first_keeper, late) = (stocked_library(), joined("ann"))
    id = first_keeper.send(Server.strains.add(strain.Strain { ..oyster, name: "Rare" }))
    expect first_keeper.send(Server.accession.add_original(id, :malt, day("2027-01-01"), "")) == 5
    lend(first_keeper, late, 3)
    for member in [late, joined("bo")] { member.send(Server.waiting.join(id)) }

    wait(24h * 30)
    (keeper, ann, bo) = (signed_in("admin"), signed_in("ann"), signed_in("bo"))
    expect keeper.send(Server.accession.transfer(5, batch(2))) == [6, 7]
    expect plates_of(bo) == [7] and plates_of(ann) == [3]
    keeper.send(Server.loans.extend(loan(keeper, 3)))
    expect plates_of(ann) == [6, 3]
  })
}

test "a member who is disabled loses their place" {
  play(() => {
    ((keeper, _), (bo, bo_id)) = (nothing_to_lend(), invited("bo"))
    bo.send(Server.waiting.join(1))
    keeper.send(Server.people.set_disabled(bo_id, true))
    keeper.send(Server.holds.lift(1, ""))
    expect status_of(keeper, 4) is :shelved
  })
}

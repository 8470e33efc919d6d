import test_tabs { css }
import server/scenarios { becomes_true, TestClient }
import ./bench
import ./club {
  batch, discard, is_overdue, joined, lend, loan, loan_with_daughters, signed_in_after, status_of,
  stocked_library, told,
}
import ./holds
import ./loans
import ./main { play }
import ./register

with scenarios

test "a member repays a loan, and a rejected daughter doesn't count" with test_tabs {
  play(() => {
    (keeper, ann) = (stocked_library(), joined("ann"))
    lend(keeper, ann, 3)
    tab = ann.open_tab("/bench")
    expect tab.is_visible("Due Mar 29, 2027") and tab.is_visible("0 of 2 repaid")
    tab.click("Register daughters of LC-0003")
    tab.type("Number of plates", "7")
    tab.click("Register them")
    expect tab.is_visible("Enter from 1 to 6 plates.")
    tab.type("Number of plates", "4")
    tab.click("Register them")
    expect tab.is_visible("Write LC-0005, LC-0006, LC-0007, LC-0008 on the lids.")

    keeper.send(Server.repayments.pass(5))
    keeper.send(Server.repayments.reject(6, "Wet spot"))
    states: List<Text> = ["On the shelf", "Rejected", "Awaiting inspection", "Awaiting inspection"]
    expect becomes_true(15s, () => tab.texts(css(".daughters .badge")) == states)
    expect tab.is_visible("1 of 2 repaid") and tab.count(css(".credits .filled")) == 1

    keeper.send(Server.repayments.pass(7))
    expect becomes_true(15s, () => tab.is_visible("Lent and repaid"))
    keeper.send(Server.repayments.pass(8))
    expect ann.send(Server.register.record(3)).repaid_with == [5, 7]
    expect ann.send(Server.repayments.register(3, batch(1))) fails e and e.kind is :forbidden
  })
}

test "only its borrower registers a plate's daughters, and only the keeper inspects them, once" {
  play(() => {
    ((keeper, ann), bo) = (loan_with_daughters(), joined("bo"))
    bo.send(Server.loans.reserve(3))
    for other in [copy bo, copy keeper] {
      expect other.send(Server.repayments.register(2, batch(1))) fails e and e.kind is :forbidden
    }

    expect bo.send(Server.repayments.register(3, batch(1))) fails e and e.kind is :forbidden
    expect ann.send(Server.repayments.register(2, batch(5))) fails e
      and e.message.contains("Only six")
    expect ann.send(Server.repayments.pass(4)) fails e and e.kind is :forbidden
    expect ann.send(Server.repayments.reject(4, "Oops")) fails e and e.kind is :forbidden
    expect joined("cy").send(Server.loans.reserve(4)) fails e
      and e.message.contains("isn't on the shelf")

    keeper.send(Server.repayments.reject(4, "Mold"))
    expect keeper.send(Server.repayments.pass(4)) fails e and e.message.contains("isn't waiting")
  })
}

test "a held daughter can't pass until the hold is lifted" {
  play(() => {
    (keeper, ann) = loan_with_daughters()
    hold = keeper.send(Server.holds.place(each(1, 2, 4), "Mold"))
    expect keeper.send(Server.repayments.pass(4)) fails e and e.message.contains("on hold")
    keeper.send(Server.holds.lift(hold, ""))
    for number in [4, 5] { keeper.send(Server.repayments.pass(number)) }
    expect status_of(ann, 2) is :repaid
  })
}

test "a daughter that's held after it passed settles nothing, until its last hold is lifted" {
  play(() => {
    (keeper, ann) = loan_with_daughters()
    keeper.send(Server.repayments.pass(4))
    (first, second) =
      (keeper.send(Server.holds.place(4, "Mold")), keeper.send(Server.holds.place(4, "Mites")))
    keeper.send(Server.repayments.pass(5))
    keeper.send(Server.holds.lift(first, ""))
    expect status_of(ann, 2) is :lent and ann.send(Server.bench.mine()).loans[0].credits == 1

    is_discarded = each(false, true)
    if is_discarded {
      discard(keeper, 4)
      expect told(ann).last()
        == "LC-0004 has been discarded, so it no longer counts towards your loan."
    }

    keeper.send(Server.holds.lift(second, ""))
    expect status_of(ann, 2) == if is_discarded { :lent } else { :repaid }
  })
}

test "the keeper's own transfers from a plate don't pay its borrower's debt" {
  play(() => {
    (keeper, ann) = (stocked_library(), joined("ann"))
    lend(keeper, ann, 1)
    expect ann.send(Server.repayments.register(1, batch(1))) == [5]
    keeper.send(Server.repayments.pass(5))
    expect status_of(ann, 1) is :lent
    keeper.send(Server.loans.write_off(loan(keeper, 1), "Moved away"))
    expect status_of(ann, 1) is :written_off
  })
}

test "a borrower isn't overdue while they're waiting for the keeper" {
  play(() => {
    _ = loan_with_daughters()
    (keeper, ann) = signed_in_after(24h * 30)
    expect not is_overdue(ann)
    keeper.send(Server.repayments.reject(4, "Mold"))
    expect is_overdue(ann)
    _ = keeper.send(Server.holds.place(2, "Mold"))
    expect not is_overdue(ann)
  })
}

// Returns the keeper, and Ann. Her daughter 4 has passed, gone out to Bo, and gone on hold.
fn one_daughter_out_and_held() -> (TestClient, TestClient) {
  (keeper, ann) = loan_with_daughters()
  keeper.send(Server.repayments.pass(4))
  lend(keeper, joined("bo"), 4)
  _ = keeper.send(Server.holds.place(4, "Mold"))
  (keeper, ann)
}

test "a borrower is told when a hold stops one of their daughters from counting" {
  play(() => {
    (_, ann) = one_daughter_out_and_held()
    expect told(ann).last()
      == "LC-0004 is on hold, so it doesn't count towards your loan of LC-0002 unless that's lifted."
  })
}

test "a held daughter that has left the library doesn't excuse a late loan" {
  play(() => {
    one_daughter_out_and_held().0.send(Server.repayments.pass(5))
    (keeper, ann) = signed_in_after(24h * 30)
    expect is_overdue(ann)
    expect told(ann).last() == "LC-0002 is nearly due. Please register 1 more daughter."
    keeper.send(Server.holds.lift(1, ""))
    expect status_of(ann, 2) is :repaid
  })
}

test "the inspection that settles a loan is saved whole and once, even if the server crashes" {
  set_time_limit(5m)
  play(() => {
    (keeper, ann) = loan_with_daughters()
    keeper.send(Server.repayments.pass(4))
    same_call = keeper.with_header("idempotency-key", "second-pass")
    _ = simulate(() => same_call.post_call(Server.repayments.pass(5)))
    same_call.send(Server.repayments.pass(5))
    expect status_of(ann, 2) is :repaid and status_of(ann, 5) is :shelved
    expect told(ann).size == 3
  })
}

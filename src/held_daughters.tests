// A held daughter that awaits inspection stays sealed at home, so her grower can't bring her in.
import test_tabs
import server/scenarios { TestClient, wait }
import ./club {
  add_strain, advice, batch, confirm, is_overdue, lend, loan_with_daughters, replace_her,
  signed_in_after, status_of, told,
}
import ./holds
import ./loans
import ./main { play }
import ./repayments

with scenarios, test_tabs

// Of Ann's daughters, 4 has passed and 5 is under hold 1.
fn one_passed_one_held() -> (TestClient, TestClient) {
  (keeper, ann) = loan_with_daughters()
  keeper.send(Server.repayments.pass(4))
  _ = keeper.send(Server.holds.place(5, "Mold"))
  (keeper, ann)
}

const bring_the_rest = "Bring in only the daughters that aren't on hold, for the keeper to inspect. There's no need to register more."

const replacement_refusal = "You have an overdue loan, and one of its daughters is on hold. Register a replacement before you borrow again."

test "a borrower whose daughter is held is asked for a replacement, which repays the loan" {
  play(() => {
    expect advice(one_passed_one_held().1) == [replace_her("1 more daughter")]
    wait(1m)
    expect told(signed_in_after(24h * 21).1).last()
      == "LC-0002 is nearly due. Please register 1 more daughter."
    expect not is_overdue(signed_in_after(24h * 21).1)

    (keeper, ann) = signed_in_after(24h * 2)
    expect is_overdue(ann) and advice(ann) == [replace_her("1 more daughter")]
    expect ann.send(Server.loans.reserve(7)) fails e and e.message == replacement_refusal

    expect ann.send(Server.repayments.register(2, batch(1))) == [9]
    expect advice(ann) == [bring_the_rest]
    expect ann.send(Server.loans.reserve(7)) fails e
      and e.message.contains("Bring in only its daughters that aren't on hold")

    keeper.send(Server.repayments.pass(9))
    expect status_of(ann, 2) is :repaid and advice(ann).is_empty()
  })
}

test "once that hold is lifted, she's asked to bring her daughters in again" {
  play(() => {
    (keeper, ann) = one_passed_one_held()
    keeper.send(Server.holds.lift(1, ""))
    expect advice(ann) == [
      "Bring this plate's daughters in for the keeper to inspect. There's no need to register more.",
    ]
  })
}

test "two held daughters need two replacements, but none while the borrowed plate is held" {
  play(() => {
    (keeper, ann) = loan_with_daughters()
    for number in [4, 5] { _ = keeper.send(Server.holds.place(number, "Mold")) }
    expect advice(ann) == [replace_her("2 more daughters")]

    _ = keeper.send(Server.holds.place(2, "Mold"))
    expect advice(ann)[0].starts_with("This plate is on hold.") and advice(ann).size == 1
    earlier = told(ann)
    expect told(signed_in_after(24h * 22).1) == earlier
  })
}

test "a refusal asks for the replacement, whatever her other overdue loan lacks" {
  play(() => {
    (keeper, ann) = one_passed_one_held()
    lend(keeper, ann, 7)
    _ = add_strain(keeper, "Third")
    _ = ann.send(Server.repayments.register(7, batch(each(1, 2))))
    expect signed_in_after(24h * 44).1.send(Server.loans.reserve(10)) fails e
      and e.message == replacement_refusal
  })
}

test "a held daughter doesn't stand in for one that's condemned" {
  play(() => {
    (keeper, ann) = one_passed_one_held()
    expect ann.send(Server.repayments.register(2, batch(1))) == [9]
    confirm(keeper, keeper.send(Server.holds.place(9, "Mold")))
    expect told(ann).last()?.contains("which stays open. It has to be replaced.") == true
    expect advice(ann) == [replace_her("1 more daughter")]
  })
}

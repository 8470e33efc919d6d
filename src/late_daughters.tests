// Daughters that await inspection put off a late loan for 14 days at most.
import test_tabs { css }
import server/scenarios { wait }
import ./bench
import ./club {
  add_strain, batch, is_overdue, joined, lend, loan, loan_with_daughters, signed_in_after,
  status_of,
}
import ./holds
import ./loans
import ./main { play }
import ./repayments

with scenarios, test_tabs

const request =
  "Bring this plate's daughters in for the keeper to inspect. There's no need to register more."

const refusal = "You have an overdue loan. Bring its daughters in for inspection before you borrow again. There's no need to register more."

test "a borrower who never brings their daughters in is overdue, and is asked to bring them" {
  play(() => {
    _ = loan_with_daughters()
    (keeper, ann) = signed_in_after(1_031h)
    early = ann.open_tab("/bench")
    expect early.texts(css(".deadline")) == ["Due Mar 29, 2027"] and early.is_visible(request)
    early.close()

    wait(2h)
    tab = ann.open_tab("/bench")
    expect tab.is_visible("Overdue since Mar 29, 2027") and tab.is_visible(request)
    tab.visit("/plates/7")
    expect tab.is_visible(refusal) and not tab.is_visible("Reserve LC-0007")
    expect ann.send(Server.loans.reserve(7)) fails e and e.message == refusal

    desk = keeper.open_tab("/desk")
    expect desk.is_visible("Overdue since Mar 29, 2027") and desk.texts(css(".stats dd"))[2] == "1"
  })
}

test "registering other daughters doesn't restart the time" {
  play(() => {
    _ = loan_with_daughters()
    (keeper, ann) = signed_in_after(1_033h)
    for number in [4, 5] { keeper.send(Server.repayments.reject(number, "Never came")) }
    expect ann.send(Server.loans.reserve(7)) fails e
      and e.message.contains("Register its daughters")
    expect not ann.open_tab("/bench").is_visible(request)

    _ = ann.send(Server.repayments.register(2, batch(2)))
    expect is_overdue(ann)
    expect ann.send(Server.loans.reserve(7)) fails e and e.message == refusal
  })
}

test "late daughters still repay the loan, once both have passed" {
  play(() => {
    _ = loan_with_daughters()
    (keeper, ann) = signed_in_after(1_033h)
    keeper.send(Server.repayments.pass(4))
    joined("bo").send(Server.loans.reserve(4))
    expect is_overdue(ann)
    expect ann.send(Server.loans.reserve(7)) fails e and e.message == refusal
    keeper.send(Server.repayments.pass(5))
    expect status_of(ann, 2) is :repaid
    ann.send(Server.loans.reserve(7))
  })
}

test "an extension moves the due date, and the limit with it" {
  play(() => {
    _ = loan_with_daughters()
    (keeper, ann) = signed_in_after(1_033h)
    keeper.send(Server.loans.extend(loan(keeper, 2)))
    tab = ann.open_tab("/bench")
    expect tab.texts(css(".deadline")) == ["Due Apr 27, 2027"]
    tab.close()
    expect not is_overdue(signed_in_after(24h * 29 - 1h).1)
    expect is_overdue(signed_in_after(2h).1)
  })
}

test "a hold on the borrowed plate still excuses the loan, but one on a late daughter doesn't" {
  play(() => {
    _ = loan_with_daughters()
    (keeper, ann) = signed_in_after(1_033h)
    _ = keeper.send(Server.holds.place(4, "Mold"))
    expect is_overdue(ann)
    _ = keeper.send(Server.holds.place(2, "Mold"))
    listed = ann.send(Server.bench.mine()).loans[0]
    expect not listed.is_overdue and listed.next_step is none
  })
}

test "a daughter that has passed, and is held in the library, puts off the loan with no limit" {
  play(() => {
    (keeper, _) = loan_with_daughters()
    keeper.send(Server.repayments.pass(4))
    joined("bo").send(Server.loans.reserve(4))
    _ = keeper.send(Server.holds.place(4, "Mold"))
    keeper.send(Server.repayments.pass(5))
    expect not is_overdue(signed_in_after(24h * 90).1)
  })
}

test "someone with two overdue loans is asked to register if either is short of daughters" {
  play(() => {
    (keeper, early) = loan_with_daughters()
    lend(keeper, early, 7)
    _ = add_strain(keeper, "Third")
    (_, ann) = signed_in_after(1_033h)
    expect ann.send(Server.loans.reserve(10)) fails e
      and e.message.contains("Register its daughters")
    expect ann.send(Server.bench.mine()).loans.map(it => it.next_step)
      == [some(:bring_all), some(:register(2))]
  })
}

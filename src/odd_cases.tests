// Cases in which several rules meet.
import test_tabs { css }
import server/scenarios { TestClient, wait }
import ../share/topic { Topic }
import ./club {
  advice, batch, box, confirm, discard, is_overdue, loan, loan_with_daughters, replace_her,
  signed_in_after, status_of, told,
}
import ./desk
import ./holds
import ./loans
import ./main { play }
import ./notices
import ./repayments
import ./reports

with scenarios, test_tabs

// The number on each plate's lid. Ann has borrowed A, C and D are its daughters, and X is free.
const o = 1
const a = 2
const b = 3
const c = 4
const d = 5
const x = 7

fn plates_on_hold(keeper: TestClient) -> Text {
  keeper.open_tab("/desk").texts(css(".stats dd"))[3]
}

fn deadlines(member: TestClient) -> List<Text> { member.open_tab("/bench").texts(css(".deadline")) }

test "held daughters count towards the six that can await inspection" {
  play(() => {
    (keeper, ann) = loan_with_daughters()
    more = ann.send(Server.repayments.register(a, batch(4)))
    for number in [c] + more { _ = keeper.send(Server.holds.place(number, "Mold")) }
    expect advice(ann) == [replace_her("1 more daughter")]
    expect ann.send(Server.repayments.register(a, batch(1))) fails e
      and e.message == "Only six daughters of a plate can wait for inspection at once."

    keeper.send(Server.repayments.reject(c, "Mold"))
    _ = ann.send(Server.repayments.register(a, batch(1)))
    expect advice(ann) == [
      "Bring in only the daughters that aren't on hold, for the keeper to inspect. There's no need to register more.",
    ]
  })
}

test "a held daughter puts off the loan, until she's rejected" {
  play(() => {
    (early_keeper, early_ann) = loan_with_daughters()
    for number in [c, d] { _ = early_keeper.send(Server.holds.place(number, "Mold")) }
    early_keeper.send(Server.holds.lift(1, ""))
    expect advice(early_ann) == [replace_her("1 more daughter")]

    (keeper, ann) = signed_in_after(24h * 30)
    expect not is_overdue(ann)
    keeper.send(Server.repayments.reject(d, "Mold"))
    expect is_overdue(ann) and advice(ann).is_empty()
    expect ann.send(Server.loans.reserve(x)) fails e
      and e.message == "You have an overdue loan. Register its daughters before you borrow again."
  })
}

test "an overdue member collects a plate that she reserved in time" {
  play(() => {
    _ = loan_with_daughters()
    (_, early_ann) = signed_in_after(24h * 42)
    expect not is_overdue(early_ann)
    early_ann.send(Server.loans.reserve(x))

    (keeper, ann) = signed_in_after(24h * 2)
    expect is_overdue(ann)
    keeper.send(Server.loans.hand_over(loan(keeper, x)))
    expect deadlines(ann) == ["Overdue since Mar 29, 2027", "Due May 12, 2027"]  // days 28 and 72
  })
}

test "discarding a daughter that was held in the library makes a late loan overdue at once" {
  play(() => {
    (early_keeper, _) = loan_with_daughters()
    early_keeper.send(Server.repayments.pass(c))
    _ = early_keeper.send(Server.holds.place(c, "Mold"))
    early_keeper.send(Server.repayments.pass(d))

    (keeper, ann) = signed_in_after(24h * 40)
    expect not is_overdue(ann)
    discard(keeper, c)
    expect told(ann).last()
      == "LC-0004 has been discarded, so it no longer counts towards your loan."
    expect deadlines(ann) == ["Overdue since Mar 29, 2027"]
  })
}

test "a lifting first names the plates that are clear, and then those that another hold covers" {
  play(() => {
    (keeper, ann) = loan_with_daughters()
    for number in [o, c] { _ = keeper.send(Server.holds.place(number, "Mold")) }
    keeper.send(Server.holds.lift(1, ""))
    expect ann.send(Server.notices.mine()).reversed()[2..].map(it => it.topic)
      == [Topic.hold_lifted, :hold]
    expect told(ann)[2..] == [
      "Hold 1 has been lifted, which clears LC-0002, LC-0005.",
      "Hold 1 has been lifted, but another hold still covers LC-0004.",
    ]
    expect plates_on_hold(keeper) == "1"
  })
}

test "a plate that's cleared from one hold and condemned by another shows both findings" {
  play(() => {
    (keeper, ann) = loan_with_daughters()
    _ = keeper.send(Server.holds.place(o, "Mites"))
    _ = keeper.send(Server.holds.place(a, "Mold"))
    keeper.send(Server.holds.clear(1, d, "Tested clean"))
    confirm(keeper, 2)

    record = ann.open_tab("/plates/{d}")
    expect record.texts(css(".stamp b")).map(it => it.lower_ascii())
      == ["registered", "cleared", "rejected", "condemned"]
    expect box(record, "Status") == "Rejected, condemned"
    expect record.texts(css(".ruled p")) == [
      "Hold 1, from LC-0001: Mites",
      "Cleared, hold 1: Tested clean",
      "Hold 2, from LC-0002: Mold",
      "Condemned, hold 2: Trichoderma",
    ]

    expect plates_on_hold(keeper) == "2"
    page = keeper.open_tab("/holds/1")
    expect page.texts(css("tbody .plate-code")) == [o, a, b, c].map(it => Text("LC-000{it}"))
    expect page.texts(css("tbody .badge.danger"))
      == ["On hold", "Condemned", "On hold", "Condemned"]
  })
}

test "a plate that was already condemned shows a second confirmation's finding, with no stamp" {
  play(() => {
    (keeper, ann) = loan_with_daughters()
    for number in [o, a] { _ = keeper.send(Server.holds.place(number, "Mold")) }
    for id in [2, 1] { confirm(keeper, id) }

    record = ann.open_tab("/plates/{c}")
    expect record.texts(css(".ink-condemned")) == ["Condemned Hold 2 · Mar 1, 2027"]
    expect record.texts(css(".ruled p")) == [
      "Hold 1, from LC-0001: Mold",
      "Hold 1 confirmed: Trichoderma",
      "Hold 2, from LC-0002: Mold",
      "Condemned, hold 2: Trichoderma",
    ]
  })
}

test "a reported daughter repays a loan, and the hold that answers the report doesn't reopen it" {
  play(() => {
    (keeper, ann) = loan_with_daughters()
    ann.send(Server.reports.send(c, "Green"))
    for number in [c, d] { keeper.send(Server.repayments.pass(number)) }
    open = keeper.send(Server.desk.overview()).reports
    expect status_of(ann, a) is :repaid and open.size == 1

    earlier = told(ann).size
    _ = keeper.send(Server.holds.place(c, "Mold", open[0].id))
    expect status_of(ann, a) is :repaid
    expect told(ann)[earlier..]
      == ["About LC-0004: Thank you. The keeper has placed hold 1 on LC-0004 and its descendants."]
  })
}

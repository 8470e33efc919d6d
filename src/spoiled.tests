// A clearing or a lifting says nothing of a plate that's already rejected, discarded or condemned.
import test_tabs { css }
import server/scenarios { checkpoint, wait }
import ./accession
import ./club {
  batch, box, condemned, confirm, discard, held, loan_with_daughters, records_with, stamped_cleared,
  status_of, told,
}
import ./holds
import ./main { play }
import ./repayments

with scenarios, test_tabs

test "a rejected daughter leaves the hold with her branch, but isn't called clear" {
  set_time_limit(2m)
  play(() => {
    (keeper, ann) = loan_with_daughters()
    keeper.send(Server.repayments.reject(4, "Green mold"))
    keeper.send(Server.holds.clear(keeper.send(Server.holds.place(1, "Mites")), 2, "Tested clean"))
    expect told(ann).last()
      == "The keeper has taken a branch out of hold 1, which clears LC-0002, LC-0005."
    expect stamped_cleared(ann) == [2, 5] and records_with(ann, "Tested clean") == [2, 5]

    record = ann.open_tab("/plates/4")
    expect held(ann) == [1, 3] and box(record, "Status") == "Rejected"
    expect record.count(css(".stamp")) == 2 and not record.screen().lower_ascii().contains("clear")
  })
}

test "nor does a lifting call her clear, though its finding stays on a plate that's rejected later" {
  set_time_limit(2m)
  play(() => {
    (keeper, ann) = loan_with_daughters()
    keeper.send(Server.repayments.reject(4, "Green mold"))
    keeper.send(Server.holds.lift(keeper.send(Server.holds.place(1, "Mites")), "Tested clean"))
    expect told(ann).last() == "Hold 1 has been lifted, which clears LC-0002, LC-0005."
    keeper.send(Server.repayments.reject(5, "Dropped"))
    expect held(ann).is_empty() and records_with(ann, "Tested clean") == [1, 2, 3, 5]
  })
}

test "a branch can be cleared from a discarded plate, and neither it nor a condemned one is clear" {
  set_time_limit(2m)
  play(() => {
    (keeper, ann) = loan_with_daughters()
    expect keeper.send(Server.accession.transfer(3, batch(1))) == [9]
    discard(keeper, 3)
    keeper.send(Server.holds.clear(keeper.send(Server.holds.place(1, "Mites")), 3, "Tested clean"))
    expect held(ann) == [1, 2, 4, 5] and stamped_cleared(ann) == [9]

    confirm(keeper, keeper.send(Server.holds.place(2, "Mold")))
    keeper.send(Server.holds.lift(1, "Safe to use"))
    expect condemned(ann) == [2, 4, 5] and records_with(ann, "Safe to use") == [1]
  })
}

test "someone who has only a rejected plate there hears nothing, even if another hold covers it" {
  play(() => {
    (keeper, ann) = loan_with_daughters()
    keeper.send(Server.repayments.reject(4, "Green mold"))
    is_lifted = each(true, false)
    id = keeper.send(Server.holds.place(if is_lifted { 4 } else { 1 }, "Mold"))
    if each(false, true) { _ = keeper.send(Server.holds.place(4, "Mites")) }
    wait(1m)

    (earlier, since) = (told(ann), checkpoint())
    if is_lifted {
      keeper.send(Server.holds.lift(id, "Tested clean"))
    } else {
      keeper.send(Server.holds.clear(id, 4, "Tested clean"))
    }

    wait(1m)
    expect told(ann) == earlier and since.outgoing_calls("MAIL").is_empty()
    expect status_of(ann, 4) is :rejected and stamped_cleared(ann).is_empty()
  })
}

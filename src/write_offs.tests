// A write-off's reason is only for the borrower and the keeper.
import test_tabs { css }
import server/scenarios { anonymous, checkpoint, wait }
import server/two_worlds
import ./club {
  batch, box, joined, lend, loan, one_spare_plate, stocked_library, try_keepers_calls,
}
import ./holds
import ./loans
import ./main { play }
import ./register
import ./repayments

with scenarios

test "the borrower and the keeper read a write-off's reason, but not on paper" with test_tabs {
  play(() => {
    ((keeper, ann, bo), since) = (one_spare_plate(), checkpoint())
    keeper.send(Server.loans.hand_over(loan(keeper, 2)))
    expect ann.send(Server.repayments.register(2, batch(1))) == [3]
    keeper.send(Server.repayments.reject(3, "Wet spot"))
    desk = keeper.open_tab("/desk")
    desk.click("Write off LC-0002")
    expect desk.has_text(css("dialog"), "Only the borrower and the keeper can read this")
    desk.type("Reason", "Moved away")
    desk.click("Forgive the debt")

    for (viewer, remarks) in [
      (keeper, "Written off: Moved away"),
      (ann, "Written off: Moved away"),
      (copy bo, ""),
    ] {
      tab = viewer.open_tab("/plates/2")
      expect box(tab, "Keeper's remarks") == remarks
      tab.set_printing(true)
      expect not tab.screen().contains("Moved away")
      expect tab.has_text(css(".ink-written_off"), "1, 2027")
    }

    expect box(bo.open_tab("/plates/3"), "Keeper's remarks") == "Rejected: Wet spot"
    expect not bo.post_call(Server.register.record(2)).contains("Moved away")
    wait(1m)
    expect since.places_reached("Moved away") == [:mail("ann@example.com")]
  })
}

test "nothing that's sent to another member depends on a write-off's reason" {
  set_time_limit(5m)
  two_worlds.run(play, worlds => {
    (keeper, ann, bo) = (stocked_library(), joined("ann"), joined("bo"))
    lend(keeper, ann, 3)
    _ = ann.send(Server.repayments.register(3, batch(2)))
    seen = loan(keeper, 3)
    _ = worlds.secretly_either(
      owner: ann,
      outsiders: [bo, anonymous()],
      () => keeper.post_call(Server.loans.write_off(seen, "Moved away")),
      () => keeper.post_call(Server.loans.write_off(seen, "In the hospital")),
    )

    bo.send(Server.loans.reserve(4))
    bo.send(Server.loans.cancel(loan(bo, 4)))

    // Bo borrows a daughter of that plate, and a hold then covers both.
    keeper.send(Server.repayments.pass(5))
    lend(keeper, bo, 5)
    _ = keeper.send(Server.holds.place(3, "Mold"))
    for outsider in [copy bo, anonymous()] {
      try_keepers_calls(outsider)
      expect 400 <= outsider.post_call(Server.loans.cancel(seen)).status() < 500
    }
  })
}

// Disabling a member ends their reservations, and most of their mail.
import tasks
import server/scenarios { checkpoint, TestClient, last_as_reply, wait }
import ./bench
import ./club {
  add_strain, batch, discard, id_of, lend, loan, one_spare_plate, place_of, reservations,
  set_disabled, signed_in, status_of, told,
}
import ./desk
import ./holds
import ./loans
import ./main { play }
import ./notices
import ./people
import ./repayments
import ./reports
import ./waiting

with scenarios

// As in `one_spare_plate`, and Ann also has plate 4 of strain 2 on loan.
fn with_a_loan() -> (TestClient, TestClient, TestClient) {
  (keeper, ann, bo) = one_spare_plate()
  _ = add_strain(keeper, "Other")
  lend(keeper, ann, 4)
  (keeper, ann, bo)
}

test "a disabled member's reservations end for good, and their loan stands" {
  play(() => {
    (keeper, ann, bo) = with_a_loan()
    _ = add_strain(keeper, "Third")
    ann.send(Server.loans.reserve(7))
    set_disabled(keeper, "ann", true)
    expect reservations(bo) == [(2, 24h * 7)]
    expect status_of(bo, 4) is :lent and status_of(bo, 7) is :shelved

    set_disabled(keeper, "ann", false)
    returned = signed_in("ann")
    hers = returned.send(Server.bench.mine())
    expect hers.loans.map(it => it.number) == [4] and hers.waits.is_empty()
    expect told(returned) == [
      "Your reservation of LC-0002 ended when your account was disabled.",
      "Your reservation of LC-0007 ended when your account was disabled.",
    ]
  })
}

test "a disabled member keeps no turn, even if their plate was held" {
  play(() => {
    (keeper, _, bo) = with_a_loan()
    _ = keeper.send(Server.holds.place(2, "Mold"))
    set_disabled(keeper, "ann", true)
    expect status_of(bo, 2) is :shelved
    expect keeper.send(Server.desk.overview()).shortages[0].waiting_ids == [id_of(keeper, "bo")]
  })
}

test "a member who was signed in when they were disabled can do nothing more" {
  play(() => {
    (keeper, ann, _) = with_a_loan()
    set_disabled(keeper, "ann", true)
    for reply in [
      ann.post_call(Server.bench.mine()),
      ann.post_call(Server.notices.mine()),
      ann.post_call(Server.repayments.register(4, batch(1))),
      ann.post_call(Server.loans.reserve(5)),
      ann.post_call(Server.waiting.join(1)),
      ann.post_call(Server.reports.send(4, "Green")),
    ] {
      expect reply.status() == 401
    }
  })
}

test "a disabled member is mailed only a hold and its lifting, until they're enabled" {
  play(() => {
    ((keeper, _, _), since) = (with_a_loan(), checkpoint())
    set_disabled(keeper, "ann", true)
    wait(24h * 22)
    hold = keeper.send(Server.holds.place(4, "Mold"))
    wait(1m)
    keeper.send(Server.holds.lift(hold, ""))
    keeper.send(Server.loans.extend(loan(keeper, 4)))
    set_disabled(keeper, "ann", false)
    keeper.send(Server.loans.write_off(loan(keeper, 4), "Lost"))
    wait(1h)

    letters = since.outgoing_calls("MAIL ann@example.com")
    expect letters.map(letter => Text(last_as_reply([letter]).body.cut('.').0)) == [
      "Hold 1 covers LC-0004",
      "Hold 1 has been lifted, which clears LC-0004",
      "You owe nothing more for LC-0004",
    ]
    expect told(signed_in("ann")).has("LC-0004 is nearly due. Please register 2 more daughters.")
  })
}

test "a member gains nothing by what's under way as they're disabled" {
  play(() => {
    (keeper, ann, bo) = one_spare_plate()
    _ = add_strain(keeper, "Other")
    discard(keeper, 1)
    racing = [
      keeper.new_call(Server.people.set_disabled(id_of(keeper, "ann"), true)),
      keeper.new_call(Server.loans.cancel(loan(keeper, 2))),
      ann.new_call(Server.loans.reserve(4)),
      ann.new_call(Server.waiting.join(add_strain(keeper, "Rare", daughters: 0))),
    ]

    simulate(only: [], () => {
      replies = tasks.map_index(4, i => racing[i].send())
      expect replies[0].status() == 200 and replies.all(reply => reply.status() < 500)
      overview = keeper.send(Server.desk.overview())
      expect overview.pickups.is_empty() and place_of(bo) == 1
      expect overview.shortages.sum(it => it.waiting_ids.size) == 1
    })
  })
}

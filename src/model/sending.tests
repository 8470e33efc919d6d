// Takes a step on the real server.
import calls { Seen }
import server/scenarios { move_clock, Reply, TestClient, wait }
import ../accession { Specimen }
import ../club { batch, day, forecast_counts, set_disabled, signed_in }
import ../confirmation
import ../holds
import ../loans { Loan }
import ../masters
import ../register
import ../repayments
import ../waiting
import ./library { Model }
import ./step { names, Step, the_keeper }

pub fn pass_days(edit members: List<TestClient>, count: Int) {
  move_clock(24h * count)
  wait(5s)                                      // for the jobs that are now due
  members = names.map(name => signed_in(name))  // A session lasts only 30 days.
}

pub fn leave_and_return(edit members: List<TestClient>, member: Int) {
  for is_disabled in [true, false] {
    set_disabled(members[the_keeper], names[member], is_disabled)
  }

  members[member] = signed_in(names[member])
}

// For any other step, which is one call and may be refused.
pub fn send(model: Model, members: [TestClient], step: Step) -> Reply {
  (keeper, member, number) = (members[the_keeper], members[step.member], step.plate)
  record = keeper.send(Server.register.record(number))
  (status, strain) = (record.plate.status, record.strain_id)
  loan = Seen.of(record.loan else Loan { number, status, borrower_id: "", deadline: none })
  match step.action {
    :reserve => member.post_call(Server.loans.reserve(number))
    :cancel => member.post_call(Server.loans.cancel(loan))
    :hand_over => keeper.post_call(Server.loans.hand_over(loan))
    :extend => keeper.post_call(Server.loans.extend(loan))
    :write_off => keeper.post_call(Server.loans.write_off(loan, "Lost"))
    :register => member.post_call(Server.repayments.register(number, batch(1)))
    :pass => keeper.post_call(Server.repayments.pass(number))
    :reject => keeper.post_call(Server.repayments.reject(number, "Wet"))
    :original =>
      keeper.post_call(Server.accession.add_original(strain, :malt, day("2027-01-01"), ""))
    :transfer => keeper.post_call(Server.accession.transfer(number, batch(1)))
    :discard =>
      keeper.post_call(Server.accession.discard(Seen.of(Specimen { number, status }), "Dry"))
    :choose_master => keeper.post_call(Server.masters.choose(number))
    :make_ordinary => keeper.post_call(Server.masters.make_ordinary(number))
    :hold => keeper.post_call(Server.holds.place(number, "Mold"))
    :lift => keeper.post_call(Server.holds.lift(step.hold_id(), "Clean"))
    :clear => keeper.post_call(Server.holds.clear(step.hold_id(), number, "Clean"))
    :confirm => {
      id = step.hold_id()
      if not model.holds.has(id) { return keeper.post_call(Server.holds.review(id)) }
      expect forecast_counts(keeper, id) == model.forecast(id)
      seen = Seen.of(keeper.send(Server.holds.review(id)).forecast)
      keeper.post_call(Server.confirmation.confirm(seen, "Mold"))
    }
    :wait => member.post_call(Server.waiting.join(strain))
    :stop_waiting => member.post_call(Server.waiting.leave(strain))
    :leave_and_return | :next_day | :next_week => panic("that isn't one call")
  }
}

// A loan that a hold has set back gets time to recover.
import server/scenarios { TestClient }
import ./club { is_overdue, signed_in_after, status_of, told }
import ./holds
import ./main { play }
import ./moldy_line { due_day, held_line, lid }
import ./register
import ./repayments

with scenarios

fn extension_count(viewer: TestClient) -> Int {
  viewer.send(Server.register.record(lid.b)).stamps.count(it => it.mark is :extended)
}

fn free_b(keeper: TestClient, id: Int) {
  if each("lifted", "cleared") == "lifted" {
    keeper.send(Server.holds.lift(id, ""))
  } else {
    keeper.send(Server.holds.clear(id, lid.b, "Clean"))
  }
}

test "a loan that's already due later keeps its date" {
  play(() => {
    _ = held_line()
    (keeper, ann) = signed_in_after(24h * 10)
    free_b(keeper, 1)
    expect due_day(ann) == 28 and extension_count(ann) == 0
    expect not told(ann).any(it => it.contains("now due"))
  })
}

test "a plate that's freed on day 40 is due on day 54, with a stamp, a notice and a reminder" {
  play(() => {
    held_line().keeper.send(Server.repayments.reject(lid.f, "Wet"))
    (keeper, ann) = signed_in_after(24h * 40)
    free_b(keeper, 1)
    expect due_day(ann) == 54 and extension_count(ann) == 1
    expect not is_overdue(ann)
    moved = "To give you time to recover, LC-0003 is now due in 14 days, on 2027-04-24 (UTC)."
    expect told(ann).last() == moved
    expect told(signed_in_after(24h * 6).1).last() == moved
    expect told(signed_in_after(24h * 2).1).last()
      == "LC-0003 is nearly due. Please register 1 more daughter."
  })
}

test "the date doesn't move until the last hold on the plate is lifted" {
  play(() => {
    second = held_line().keeper.send(Server.holds.place(lid.b, "Mites"))
    free_b(signed_in_after(24h * 40).0, 1)
    (keeper, ann) = signed_in_after(24h * 5)
    expect due_day(ann) == 28
    keeper.send(Server.holds.lift(second, ""))
    expect due_day(ann) == 59 and extension_count(ann) == 1
  })
}

test "lifting a hold gives no time to a plate that was cleared from it earlier" {
  play(() => {
    held_line().keeper.send(Server.holds.clear(1, lid.b, "Clean"))
    (keeper, ann) = signed_in_after(24h * 40)
    keeper.send(Server.holds.lift(1, ""))
    expect due_day(ann) == 28
  })
}

test "freeing just a daughter gives no time, and nor does a lifting that repays the loan" {
  play(() => {
    _ = held_line()
    (keeper, ann) = signed_in_after(24h * 40)
    keeper.send(Server.holds.clear(1, lid.e, "Clean"))
    keeper.send(Server.repayments.pass(lid.e))
    expect due_day(ann) == 28

    second = keeper.send(Server.holds.place(lid.b, "Mites"))
    keeper.send(Server.holds.lift(1, ""))
    keeper.send(Server.holds.clear(second, lid.f, "Clean"))
    keeper.send(Server.repayments.pass(lid.f))
    keeper.send(Server.holds.lift(second, ""))
    expect status_of(ann, lid.b) is :repaid and extension_count(ann) == 0
  })
}

// These scenes start on a store that was saved by the last release before invitations (e3e3a4c).
//
// In it, Ann, Bo and Cy created their own accounts. Strain 1 has an original and the plates 2 to 4.
// Ann's loan of 2 was written off with "Moved away", and she has reserved 3. Cy reserved 4, and
// still has it though he was then disabled. Bo is on the waiting list.
import server/scenarios { wait }
import ./account { signed_in }
import ./club { loan, place_of, status_of }
import ./holds
import ./kept_turns { discard }
import ./loans
import ./main { play_on }
import ./notices { told }
import ./people { id_of }
import ./register

with scenarios

const rows: [u8] = embed "../test/earlier_release/state.0"
const log: [u8] = embed "../test/earlier_release/state.1"
const repeats: [u8] = embed "../test/earlier_release/state.repeats"

fn play_after_upgrade(scene: fn()) {
  play_on([("data/state.0", rows), ("data/state.1", log), ("data/state.repeats", repeats)], () => {
    // Every scene sends the same idempotency keys, so those in the store have to expire first.
    wait(48h)
    scene()
  })
}

test "members who created their own accounts sign in, and an earlier write-off is private" {
  play_after_upgrade(() => {
    for (name, remark) in [("admin", "Moved away"), ("ann", "Moved away"), ("bo", "")] {
      stamp = signed_in(name).send(Server.register.record(2)).stamps[2]
      expect stamp.mark is :written_off and stamp.remark == remark
    }
  })
}

test "a kept turn goes ahead of a place that was saved earlier" {
  play_after_upgrade(() => {
    discard(signed_in("admin"), 3)
    expect place_of(signed_in("ann")) == 1 and place_of(signed_in("bo")) == 2
  })
}

test "someone who was disabled earlier keeps no turn, and isn't told that they have" {
  play_after_upgrade(() => {
    keeper = signed_in("admin")
    expect status_of(keeper, 4) is :reserved
    _ = keeper.send(Server.holds.place(4, "Mold"))
    match each("discarded", "canceled", "lapsed") {
      "discarded" => discard(keeper, 4)
      "canceled" => keeper.send(Server.loans.cancel(loan(keeper, 4)))
      else => wait(193h)
    }

    expect status_of(keeper, 4) is not :reserved
    keeper.send(Server.people.set_disabled(id_of(keeper, "cy"), false))
    cy = signed_in("cy")
    expect place_of(cy) is none and told(cy).size == 2 and not told(cy)[1].contains("turn")
  })
}

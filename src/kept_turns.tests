// A member who couldn't collect their plate keeps their turn.
import calls
import tasks
import server/scenarios { kill, start, wait }
import ./accession
import ./club {
  batch, discard, joined, loan, one_spare_plate, place_of, reservations, status_of, stocked_library,
  told,
}
import ./holds
import ./loans
import ./main { play }
import ./waiting

with scenarios

const kept = "You've kept your turn on the waiting list."

test "a member whose plate is discarded is told, and gets the next one" {
  play(() => {
    (keeper, ann, bo) = one_spare_plate()
    discard(keeper, 2)
    expect place_of(ann) == 1 and place_of(bo) == 2
    expect told(ann) == [
      "LC-0002 has been discarded, which ends your reservation. The keeper's reason: “Dry”. {kept}",
    ]

    expect keeper.send(Server.accession.transfer(1, batch(1))) == [3]
    expect reservations(ann) == [(3, 24h * 7)] and place_of(ann) is none and place_of(bo) == 1
  })
}

test "a reservation that lapses under a hold is made afresh when that's lifted" {
  play(() => {
    (keeper, ann, bo) = one_spare_plate()
    hold = keeper.send(Server.holds.place(2, "Mold"))
    wait(193h)
    expect reservations(ann).is_empty() and place_of(ann) == 1 and place_of(bo) == 2
    expect told(ann)[1..] == ["Your reservation has lapsed while LC-0002 was on hold. {kept}"]

    keeper.send(Server.holds.lift(hold, ""))
    expect reservations(ann) == [(2, 24h * 7)] and place_of(bo) == 1
  })
}

test "no turn is kept if the hold was lifted before the reservation lapsed or was canceled" {
  play(() => {
    (keeper, ann, bo) = one_spare_plate()
    hold = keeper.send(Server.holds.place(2, "Mold"))
    wait(48h)
    keeper.send(Server.holds.lift(hold, ""))
    if each(true, false) {
      wait(145h)
      expect told(ann).last() == "LC-0002 wasn't collected in time, so your reservation has lapsed."
    } else {
      keeper.send(Server.loans.cancel(loan(keeper, 2)))
      expect told(ann).last() == "The keeper has canceled your reservation of LC-0002."
    }

    expect reservations(bo).map(it => it.0) == [2] and place_of(ann) is none
  })
}

test "a turn is kept when the last clean plate's reservation lapses or the keeper cancels it" {
  play(() => {
    (keeper, ann, bo) = one_spare_plate()
    discard(keeper, 1)
    ending = "was the strain's last clean plate, which can't go out. {kept}"
    if each(true, false) {
      wait(193h)
      expect told(ann) == ["Your reservation has lapsed while LC-0002 {ending}"]
    } else {
      keeper.send(Server.loans.cancel(loan(keeper, 2)))
      expect told(ann) == ["The keeper has canceled your reservation of LC-0002. It {ending}"]
    }

    expect status_of(ann, 2) is :shelved and place_of(ann) == 1 and place_of(bo) == 2
  })
}

test "canceling your own reservation keeps no turn, even for the keeper" {
  play(() => {
    (keeper, ann, bo) = one_spare_plate()
    discard(keeper, 1)
    ann.send(Server.loans.cancel(loan(ann, 2)))
    expect place_of(ann) is none and place_of(bo) == 1 and told(ann).is_empty()

    _ = keeper.send(Server.accession.transfer(2, batch(2)))
    keeper.send(Server.loans.reserve(3))
    _ = keeper.send(Server.holds.place(3, "Mold"))
    keeper.send(Server.loans.cancel(loan(keeper, 3)))
    expect place_of(keeper) is none and reservations(keeper).is_empty()
  })
}

test "kept turns go in order, ahead of the others, and one that's given up is lost" {
  play(() => {
    keeper = stocked_library()
    members = ["ann", "bo", "cy", "di", "ed"].map(name => joined(name))
    for index in 0..3 { members[index].send(Server.loans.reserve(index + 2)) }
    for index in [4, 3] { members[index].send(Server.waiting.join(1)) }
    discard(keeper, 3)
    kill()
    start([])
    for number in [4, 2] { discard(keeper, number) }
    expect members.map(member => place_of(member)) == [some(3), 1, 2, 5, 4]

    members[2].send(Server.waiting.join(1))
    members[1].send(Server.waiting.leave(1))
    members[1].send(Server.waiting.join(1))
    expect members.map(member => place_of(member)) == [some(2), 5, 1, 4, 3]
  })
}

test "a kept turn gets a free plate at once, with a full week, even after ten turns that day" {
  play(() => {
    (keeper, ann) = (stocked_library(), joined("ann"))
    for _ in 0..10 {
      ann.send(Server.waiting.join(1))
      ann.send(Server.loans.cancel(loan(ann, 4)))
    }

    ann.send(Server.loans.reserve(3))
    wait(12h)
    expect ann.send(Server.waiting.join(1)) fails e and e.message.contains("Try again tomorrow")
    _ = keeper.send(Server.holds.place(3, "Mold"))
    keeper.send(Server.loans.cancel(loan(keeper, 3)))
    expect reservations(ann) == [(4, 24h * 7)] and place_of(ann) is none
    expect told(ann)[11..] == [
      "The keeper has canceled your reservation of LC-0003. It was on hold. {kept}",
      "LC-0004 is reserved for you. Collect it within 7 days.",
    ]
  })
}

test "if a member and the keeper both cancel at once, the turn is kept only if the keeper wins" {
  play(() => {
    (keeper, ann, _) = one_spare_plate()
    discard(keeper, 1)
    (cancelers, seen) = ([copy keeper, copy ann], loan(ann, 2))
    simulate(only: [], () => {
      replies = tasks.map_index(2, i => cancelers[i].post_call(Server.loans.cancel(seen)))
      expect replies.count(reply => reply.status() == 200) == 1
      expect place_of(ann) == if replies[0].status() == 200 { some(1) } else { none }
    })
  })
}

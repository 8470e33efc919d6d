import tasks
import server/scenarios { kill, start, TestClient, wait }
import ../share/strain
import ./accession { Specimen }
import ./club {
  batch, day, joined, lend, loan, oyster, signed_in, signed_in_after, status_of, stocked_library,
}
import ./holds
import ./main { play }
import ./strains

with scenarios

fn refusal(member: TestClient, call: calls.ExportCall<()>) -> Text {
  member.send(call) catch e { return e.message }
  ""
}

const last_clean = "A strain's last clean plate stays in the library."

test "of four members who race for one plate, exactly one gets it" {
  play(() => {
    _ = stocked_library()
    members = ["ann", "bo", "cy", "di"].map(name => joined(name))
    simulate(only: [], () => {
      replies = tasks.map_index(4, i => members[i].post_call(Server.loans.reserve(3)))
      expect replies.count(reply => reply.status() == 200) == 1
      expect replies.count(reply => reply.contains("already promised")) == 3
    })
  })
}

test "four members race for a strain's four plates, and one plate stays" {
  play(() => {
    _ = stocked_library()
    members = ["ann", "bo", "cy", "di"].map(name => joined(name))
    simulate(only: [], () => {
      replies = tasks.map_index(4, i => members[i].post_call(Server.loans.reserve(i + 1)))
      expect replies.count(reply => reply.status() == 200) == 3
      expect replies.count(reply => reply.contains("last clean plate")) == 1
    })
  })
}

test "a held plate can't be reserved or go out, and doesn't count as the one that stays" {
  play(() => {
    (keeper, ann, bo) = (stocked_library(), joined("ann"), joined("bo"))
    ann.send(Server.loans.reserve(4))
    hold = keeper.send(Server.holds.place(2, "Mold"))
    expect refusal(keeper, Server.loans.hand_over(loan(keeper, 4))).contains("on hold")
    expect refusal(bo, Server.loans.reserve(2)).contains("on hold")

    _ = keeper.send(Server.holds.place(3, "Mites"))
    expect refusal(bo, Server.loans.reserve(1)) == last_clean
    keeper.send(Server.holds.lift(hold, ""))
    keeper.send(Server.loans.hand_over(loan(keeper, 4)))
    expect status_of(ann, 4) is :lent
  })
}

test "a reserved plate doesn't go out if it has since become the last clean one" {
  play(() => {
    (keeper, ann, bo) = (stocked_library(), joined("ann"), joined("bo"))
    ann.send(Server.loans.reserve(1))
    bo.send(Server.loans.reserve(3))
    _ = keeper.send(Server.holds.place(2, "Mold"))
    keeper.send(Server.loans.hand_over(loan(keeper, 3)))
    expect refusal(keeper, Server.loans.hand_over(loan(keeper, 1))) == last_clean

    _ = keeper.send(Server.accession.transfer(1, batch(1)))
    keeper.send(Server.loans.hand_over(loan(keeper, 1)))
  })
}

test "only its borrower or the keeper cancels a reservation, and only the keeper does the rest" {
  play(() => {
    (keeper, ann, bo) = (stocked_library(), joined("ann"), joined("bo"))
    ann.send(Server.loans.reserve(3))
    expect bo.send(Server.loans.cancel(loan(keeper, 3))) fails e and e.kind is :forbidden
    expect ann.send(Server.loans.hand_over(loan(ann, 3))) fails e and e.kind is :forbidden
    (if each(true, false) { copy ann } else { copy keeper }).send(Server.loans.cancel(loan(ann, 3)))

    lend(keeper, bo, 3)
    expect refusal(bo, Server.loans.cancel(loan(bo, 3))) == "LC-0003 is now marked “On loan”."
    expect bo.send(Server.loans.extend(loan(bo, 3))) fails e and e.kind is :forbidden
    expect bo.send(Server.loans.write_off(loan(bo, 3), "Please")) fails e and e.kind is :forbidden
  })
}

test "a screen that's out of date can't hand over or discard what's now someone else's" {
  play(() => {
    (keeper, ann, bo) = (stocked_library(), joined("ann"), joined("bo"))
    ann.send(Server.loans.reserve(3))
    anns = loan(keeper, 3)
    ann.send(Server.loans.cancel(loan(ann, 3)))
    bo.send(Server.loans.reserve(3))
    expect keeper.send(Server.loans.hand_over(anns)) fails e and e.code == "changed_elsewhere"

    on_shelf = Seen.of(Specimen { number: 3, status: :shelved })
    expect keeper.send(Server.accession.discard(on_shelf, "Dry")) fails e
      and e.code == "changed_elsewhere"
    keeper.send(Server.accession.discard(Seen.of(Specimen { number: 3, status: :reserved }), "Dry"))
    expect loan(bo, 4).value.status is :reserved  // Bo has kept his turn.
  })
}

test "a reservation lasts through a restart, and lapses after its seventh day" {
  play(() => {
    (_, ann) = (stocked_library(), joined("ann"))
    ann.send(Server.loans.reserve(3))
    kill()
    start([])
    wait(24h * 8 - 1m)
    expect status_of(signed_in("ann"), 3) is :reserved
    wait(2m)
    expect status_of(signed_in("ann"), 3) is :shelved
  })
}

test "a member has one plate of a strain, and three in all, and none while they're overdue" {
  play(() => {
    (keeper, ann) = (stocked_library(), joined("ann"))
    for name in ["B", "C", "D"] {
      id = keeper.send(Server.strains.add(strain.Strain { ..oyster, name }))
      for _ in 0..2 {
        _ = keeper.send(Server.accession.add_original(id, :malt, day("2027-01-01"), ""))
      }
    }

    lend(keeper, ann, 3)
    expect refusal(ann, Server.loans.reserve(4)).contains("a plate of this strain")
    for number in [5, 7] { ann.send(Server.loans.reserve(number)) }
    expect refusal(ann, Server.loans.reserve(9)).contains("three plates")

    (keeper_again, ann_again) = signed_in_after(24h * 29 + 1m)
    expect refusal(ann_again, Server.loans.reserve(9)).contains("overdue")
    keeper_again.send(Server.loans.extend(loan(keeper_again, 3)))
    ann_again.send(Server.loans.reserve(9))
  })
}

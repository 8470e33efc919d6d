// These scenes start on stores that earlier releases saved.
import calls { Edit }
import test_tabs
import server/scenarios { TestClient, wait }
import ../share/strain { Strain }
import ./club {
  accept, condemned, confirm, discard, held, id_of, invite, loan, manes, masters_shown,
  people_listed, place_of, records_with, Removal, remove, saved_strain, set_disabled, signed_in,
  stamped_cleared, status_of, told,
}
import ./holds
import ./loans
import ./main { play_on }
import ./masters
import ./moldy_line { lid }
import ./people
import ./register
import ./strains

with scenarios

fn play_after_upgrade(store: [(Str, [u8])], scene: fn()) {
  paths = store.map(((name, _)) => Text("data/{name}"))
  play_on(List.filled_by(store.size, i => (paths[i][..], store[i].1)), () => {
    // Every scene sends the same idempotency keys, so those in the store have to expire first.
    wait(72h)
    scene()
  })
}

// The last release before invitations (e3e3a4c) saved this one.
//
// In it, Ann, Bo and Cy created their own accounts. Strain 1 has an original and the plates 2 to 4.
// Ann's loan of 2 was written off with "Moved away", and she has reserved 3. Cy reserved 4, and
// still has it though he was then disabled. Bo is on the waiting list.
const before_invitations = embed "../test/before_invitations/"

test "members who created their own accounts sign in, and an earlier write-off is private" {
  play_after_upgrade(before_invitations, () => {
    for (name, remark) in [("admin", "Moved away"), ("ann", "Moved away"), ("bo", "")] {
      stamp = signed_in(name).send(Server.register.record(2)).stamps[2]
      expect stamp.mark is :written_off and stamp.remark == remark
    }
  })
}

test "a kept turn goes ahead of a place that was saved earlier" {
  play_after_upgrade(before_invitations, () => {
    discard(signed_in("admin"), 3)
    expect place_of(signed_in("ann")) == 1 and place_of(signed_in("bo")) == 2
  })
}

test "someone who was disabled earlier keeps no turn, and isn't told that they have" {
  play_after_upgrade(before_invitations, () => {
    keeper = signed_in("admin")
    expect status_of(keeper, 4) is :reserved
    _ = keeper.send(Server.holds.place(4, "Mold"))
    match each("discarded", "canceled", "lapsed") {
      "discarded" => discard(keeper, 4)
      "canceled" => keeper.send(Server.loans.cancel(loan(keeper, 4)))
      else => wait(193h)
    }

    expect status_of(keeper, 4) is not :reserved
    keeper.send(Server.people.set_disabled(id_of(keeper, "cy"), false))
    cy = signed_in("cy")
    expect place_of(cy) is none and told(cy).size == 2 and not told(cy)[1].contains("turn")
  })
}

test "a strain that was saved earlier has no master until the keeper chooses one" {
  play_after_upgrade(before_invitations, () => {
    keeper = signed_in("admin")
    expect masters_shown(keeper).is_empty()
    keeper.send(Server.masters.choose(1))
    expect masters_shown(keeper) == [1]
  })
}

// The last release before holds could be confirmed (280b020) saved this one. It has the family in
// moldy_line.tests. Di reserved H a day before Bo reserved C, and hold 1 was then placed on A.
const before_confirmations = embed "../test/before_confirmations/"

test "a hold that was saved earlier can be cleared and confirmed, and keeps the turns in order" {
  play_after_upgrade(before_confirmations, () => {
    keeper = signed_in("admin")
    expect held(keeper).size == 8 and condemned(keeper).is_empty()
    keeper.send(Server.holds.clear(1, lid.e, "Clean"))
    confirm(keeper, 1)
    expect condemned(keeper) == [lid.a, lid.b, lid.c, lid.d, lid.g, lid.h, lid.f]
    expect place_of(signed_in("di")) == 1 and place_of(signed_in("bo")) == 2
  })
}

// The last release before invitations had senders (6c901a6) saved this one. Kay, a keeper, has
// invited Xi as a keeper, and the first keeper has invited Wen. Neither has accepted.
//
// Strain 1 has an original, and the transfers 2 and 3. Ann borrowed 2, and registered 4 and 5. The
// keeper rejected 4, discarded 3, held the original, cleared 2 with "Tested clean", and lifted the
// hold with "Safe to use". Strains 2 to 4 are of one species, each in its own spelling, and 2 and 3
// have the same name.
const before_senders = embed "../test/before_senders/"

const link_of_xi = "82acb00ffaa47d801a3a43a309b2494n"
const link_of_wen = "25893e6e6f4622251debd03046ee4a9n"

test "an invitation with no known sender is withdrawn when any keeper is disabled or demoted" {
  removal = each(Removal.disabled, :demoted)
  play_after_upgrade(before_senders, () => {
    keeper = signed_in("admin")
    expect accept(invite(keeper, "lee", :keeper))
    newer = invite(keeper, "yo")
    remove(keeper, each("kay", "lee"), removal)
    expect not accept(link_of_xi) and not accept(link_of_wen) and accept(newer)
    expect people_listed(keeper) == ["Keeper", "ann", "kay", "lee", "yo"]
  })
}

test "such an invitation outlasts any other change to an account" {
  play_after_upgrade(before_senders, () => {
    keeper = signed_in("admin")
    for (name, removal) in [("ann", Removal.disabled), ("ann", :demoted), ("xi", :demoted)] {
      remove(keeper, name, removal)
    }

    set_disabled(keeper, "kay", false)
    keeper.send(Server.people.set_role(id_of(keeper, "kay"), :keeper))
    expect accept(link_of_xi) and accept(link_of_wen)
  })
}

test "an earlier Cleared stamp stays, but an earlier lifting doesn't vouch for a discarded plate"
    with test_tabs {
  set_time_limit(2m)
  play_after_upgrade(before_senders, () => {
    ann = signed_in("ann")
    expect stamped_cleared(ann) == [2, 4, 5] and records_with(ann, "Tested clean") == [2, 4, 5]
    expect records_with(ann, "Safe to use") == [1]
  })
}

test "a species that was split has one button, and one search finds all its strains"
    with test_tabs {
  play_after_upgrade(before_senders, () => {
    keeper = signed_in("admin")
    _ = keeper.send(Server.strains.add(Strain { ..saved_strain(keeper, 3), name: "Ash Grove" }))
    expect saved_strain(keeper, 5).species == "Lion's mane"
    expect manes(keeper) == ["Lion's mane: Ash Grove, Beech Hanger, Beech Hanger, Oak Ridge"]

    tab = keeper.open_tab("/")
    tab.type("Search", "lion‘s\u{a0}mane")
    expect tab.is_visible("4 of 5 strains")
  })
}

fn change(keeper: TestClient, id: Int, edited: fn(Strain) -> Strain) -> Bool {
  saved = saved_strain(keeper, id)
  keeper.post_call(Server.strains.update(id, Edit.of(saved, edited(saved)))).status() == 200
}

test "twin strains stay, and can be edited, respelled and renamed, but gain no third" {
  play_after_upgrade(before_senders, () => {
    keeper = signed_in("admin")
    expect change(keeper, 3, it => Strain { ..it, notes: "Slow" })
    expect saved_strain(keeper, 3).species == "Lion’s mane"
    expect not change(keeper, 4, it => Strain { ..it, name: "Beech Hanger" })

    expect change(keeper, 3, it => Strain { ..it, species: "Lion's Mane" })
    expect [2, 3, 4].all(id => saved_strain(keeper, id).species == "Lion's Mane")
    expect change(keeper, 3, it => Strain { ..it, name: "Beech Hanger II" })
    expect not change(keeper, 3, it => Strain { ..it, name: "Beech  Hanger" })
  })
}

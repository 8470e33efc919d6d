import test_tabs { css }
import server/scenarios { wait }
import ./accession
import ./club { batch, box, discard, held, joined, stocked_library }
import ./main { play }
import ./moldy_line { Club, held_line, lid }
import ./register

with scenarios

test "a hold covers the suspect and its descendants, even later ones, and nothing else" {
  play(() => {
    keeper = stocked_library()
    _ = keeper.send(Server.holds.place(2, "Green mold"))
    expect held(keeper) == [2, 4]
    _ = keeper.send(Server.accession.transfer(4, batch(1)))
    _ = keeper.send(Server.accession.transfer(1, batch(1)))
    expect held(keeper) == [2, 4, 5]
  })
}

test "lifting one hold leaves the others standing, whichever is lifted first" {
  play(() => {
    keeper = stocked_library()
    wide = keeper.send(Server.holds.place(1, "Bacteria"))
    narrow = keeper.send(Server.holds.place(2, "Green mold"))
    twin = keeper.send(Server.holds.place(2, "Mites"))
    (first, second, left) = each((wide, narrow, [2, 4].list()), (narrow, wide, [1, 2, 3, 4].list()))
    keeper.send(Server.holds.lift(first, ""))
    expect held(keeper) == left
    keeper.send(Server.holds.lift(second, ""))
    expect held(keeper) == [2, 4]
    keeper.send(Server.holds.lift(twin, ""))
    expect held(keeper).is_empty()
    expect keeper.send(Server.holds.lift(twin, "")) fails e
      and e.message.contains("already been lifted")
  })
}

test "a member can't place or lift a hold" {
  play(() => {
    (keeper, ann) = (stocked_library(), joined("ann"))
    id = keeper.send(Server.holds.place(4, "Green mold"))
    expect ann.send(Server.holds.place(1, "Spite")) fails e and e.kind is :forbidden
    expect ann.send(Server.holds.lift(id, "")) fails e and e.kind is :forbidden
    expect held(ann) == [4]
  })
}

test "the keeper traces a plate back, sees what a hold would do, and later lifts it"
    with test_tabs {
  play(() => {
    keeper = stocked_library()
    tab = keeper.open_tab("/plates/4")
    tab.click("Place a hold")
    expect tab.texts(css(".choice .plate-code")) == ["LC-0001", "LC-0002", "LC-0004"]
    expect tab.has_text(css(".alert"), "holds 1 plate, and leaves the strain with 3 clean plates")
    tab.click(css("input[aria-label='LC-0002']"))
    expect tab.has_text(css(".alert"), "holds 2 plates, and leaves the strain with 2 clean plates")
    expect tab.texts(css(".dish.marked .code")) == ["LC-0002", "LC-0004"]
    tab.type("Reason", "Green mold")
    tab.click("Place the hold")
    expect tab.has_text(css("[aria-label='Standing holds']"), "2 plates")

    record = joined("ann").open_tab("/plates/4")
    expect box(record, "Status") == "On the shelf, on hold" and record.count(css(".ink-hold")) == 1
    expect record.texts(css(".dish.held .code")) == ["LC-0002", "LC-0004"]

    tab.click("Lift hold 1")
    tab.type("What you found", "Clean at 14 days")
    tab.click("Lift the hold")
    expect tab.is_visible("Nothing is on hold.")
    record.reload()
    expect box(record, "Status") == "On the shelf" and record.count(css(".ink-lifted")) == 1
    expect box(record, "Keeper's remarks").contains("Hold 1 lifted: Clean at 14 days")

    // That hold isn't part of a later daughter's story.
    wait(1m)
    expect keeper.send(Server.accession.transfer(4, batch(1))) == [5]
    expect keeper.send(Server.register.record(5)).holds.is_empty()
  })
}

test "a hold's page lists its plates and who has each, for the keeper alone" with test_tabs {
  play(() => {
    Club { keeper, ann, .. } = held_line()
    tab = keeper.open_tab("/desk")
    tab.click("Review hold 1")
    expect tab.is_visible("It covers 8 plates") and tab.is_visible("Green mold")
    (by_ann, library) = ("ann@example.com (ann)", "The library")
    expect tab.texts(css("tbody .plate-code")) == List.filled_by(8, i => Text("LC-000{i + 2}"))
    expect tab.texts(css("tbody .badge:first-child")) == [
      "On the shelf", "On loan", "Reserved", "Lent and repaid", "On the shelf", "On the shelf",
      "Awaiting inspection", "Awaiting inspection",
    ]
    expect tab.texts(css("tbody td:nth-child(4)")) == [
      library,
      by_ann,
      "bo@example.com (bo)",
      "cy@example.com (cy)",
      library,
      library,
      by_ann,
      by_ann,
    ]

    discard(keeper, lid.g)
    tab.reload()
    expect tab.has_text(css("tr", showing: "LC-0006"), "Nobody")
    expect ann.send(Server.holds.review(1)) fails e and e.kind is :forbidden
    expect ann.open_tab("/holds/1").count(css("table")) == 0

    keeper.send(Server.holds.lift(1, ""))
    tab.reload()
    expect tab.is_visible("That hold has already been lifted.")
    expect keeper.send(Server.holds.review(2)) fails e and e.kind is :not_found
  })
}

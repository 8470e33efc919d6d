import server/scenarios
import ./club { batch, day, joined, stocked_library }
import ./main { play }

with scenarios

test "plates are numbered in order, and one that's refused takes no number" {
  play(() => {
    keeper = stocked_library()
    expect keeper.send(Server.accession.transfer(99, batch(1))) fails e and e.kind is :not_found
    expect keeper.send(Server.accession.add_original(9, :malt, day("2027-01-01"), "")) fails e
      and e.kind is :not_found
    expect keeper.send(Server.accession.transfer(4, batch(3))) == [5, 6, 7]
  })
}

test "a plate can't be dated in the future, or before its parent" {
  play(() => {
    keeper = stocked_library()
    late = Batch { ..batch(1), plated_on: day(each("2027-03-02", "9999-12-31")) }
    expect keeper.send(Server.accession.transfer(1, late)) fails e
      and e.message == "That date hasn't come yet."
    early = Batch { ..batch(1), plated_on: day("2027-01-09") }
    expect keeper.send(Server.accession.transfer(1, early)) fails e
      and e.message == "A plate can't be older than its parent."
  })
}

test "only the keeper adds or discards plates, and a discarded one has no more daughters" {
  play(() => {
    (keeper, ann) = (stocked_library(), joined("ann"))
    discarding = Server.accession.discard(Seen.of(Specimen { number: 3, status: :shelved }), "Dry")
    expect ann.send(discarding) fails e and e.kind is :forbidden
    expect ann.send(Server.accession.transfer(3, batch(1))) fails e and e.kind is :forbidden
    expect ann.send(Server.accession.add_original(1, :malt, day("2027-01-01"), "")) fails e
      and e.kind is :forbidden

    keeper.send(discarding)
    expect keeper.send(Server.accession.transfer(3, batch(1))) fails e
      and e.message == "LC-0003 isn't in the library."
  })
}

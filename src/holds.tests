import server/scenarios { TestClient }
import ./accession
import ./account { joined }
import ./catalog
import ./club { batch, stocked_library }
import ./main { play }

with scenarios

fn held(member: TestClient) -> List<Int> {
  member.send(Server.catalog.strain(1)).plates.filter(it => it.is_held).map(it => it.number)
}

test "a hold covers the suspect and its descendants, even later ones, and nothing else" {
  play(() => {
    keeper = stocked_library()
    _ = keeper.send(Server.holds.place(2, "Green mold"))
    expect held(keeper) == [2, 4]
    _ = keeper.send(Server.accession.transfer(4, batch(1)))
    _ = keeper.send(Server.accession.transfer(1, batch(1)))
    expect held(keeper) == [2, 4, 5]
  })
}

test "lifting one hold leaves the others standing, whichever is lifted first" {
  play(() => {
    keeper = stocked_library()
    wide = keeper.send(Server.holds.place(1, "Bacteria"))
    narrow = keeper.send(Server.holds.place(2, "Green mold"))
    twin = keeper.send(Server.holds.place(2, "Mites"))
    (first, second, left) = each((wide, narrow, [2, 4].list()), (narrow, wide, [1, 2, 3, 4].list()))
    keeper.send(Server.holds.lift(first, ""))
    expect held(keeper) == left
    keeper.send(Server.holds.lift(second, ""))
    expect held(keeper) == [2, 4]
    keeper.send(Server.holds.lift(twin, ""))
    expect held(keeper).is_empty()
    expect keeper.send(Server.holds.lift(twin, "")) fails e
      and e.message.contains("already been lifted")
  })
}

test "a member can't place or lift a hold" {
  play(() => {
    (keeper, ann) = (stocked_library(), joined("ann"))
    id = keeper.send(Server.holds.place(4, "Green mold"))
    expect ann.send(Server.holds.place(1, "Spite")) fails e and e.kind is :forbidden
    expect ann.send(Server.holds.lift(id, "")) fails e and e.kind is :forbidden
    expect held(ann) == [4]
  })
}

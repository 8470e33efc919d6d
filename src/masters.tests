// The keeper keeps a master plate back.
import tasks
import test_tabs { BrowserTab, css }
import server/scenarios { kill, start, TestClient, wait }
import ./accession
import ./catalog
import ./club {
  add_strain, batch, confirm, discard, joined, lend, loan, masters_shown, place_of, reservations,
  signed_in, status_of, told,
}
import ./holds
import ./loans
import ./main { play }
import ./register
import ./repayments
import ./samples
import ./waiting

with scenarios

// The number on each plate's lid.
const original = 1
const older = 2
const newer = 3

const kept_back = "This plate is the strain's master, so it stays in the library."

// Returns the keeper, Ann and Bo. Strain 1 has an original and two transfers from it.
fn three_plates() -> (TestClient, TestClient, TestClient) {
  keeper = signed_in("admin")
  _ = add_strain(keeper, "Harbor Blue")
  (keeper, joined("ann"), joined("bo"))
}

fn to_lend(viewer: TestClient) -> Int {
  count = viewer.send(Server.catalog.strain(1)).to_lend
  expect viewer.send(Server.catalog.list())[0].to_lend == count
  count
}

fn reserved_for(member: TestClient) -> List<Int> { reservations(member).map(it => it.0) }

test "a master can't be reserved, and both of the other plates can go out" {
  play(() => {
    (keeper, ann, bo) = three_plates()
    stamps = ann.send(Server.register.record(original)).stamps
    keeper.send(Server.masters.choose(original))
    expect ann.send(Server.register.record(original)).stamps == stamps
    expect ann.send(Server.loans.reserve(original)) fails e and e.message == kept_back
    expect to_lend(ann) == 2 and ann.send(Server.catalog.strain(1)).reservable == [older, newer]

    ann.send(Server.loans.reserve(older))
    bo.send(Server.loans.reserve(newer))
    for number in [older, newer] { keeper.send(Server.loans.hand_over(loan(keeper, number))) }
    expect to_lend(ann) == 0

    // Ann's own loan would stop her too, but repaying it wouldn't get her this plate.
    expect ann.send(Server.loans.reserve(original)) fails e and e.message == kept_back
  })
}

test "a transfer from the master is an ordinary plate, and goes to whoever is waiting" {
  play(() => {
    ((keeper, ann, bo), cy) = (three_plates(), joined("cy"))
    keeper.send(Server.masters.choose(original))
    lend(keeper, ann, older)
    lend(keeper, bo, newer)
    cy.send(Server.waiting.join(1))
    expect place_of(cy) == 1

    expect keeper.send(Server.accession.transfer(original, batch(1))) == [4]
    expect reserved_for(cy) == [4] and masters_shown(cy) == [original]
  })
}

test "the waiting list skips the master, and gives the newest of the other plates" {
  play(() => {
    ((keeper, ann, bo), cy) = (three_plates(), joined("cy"))
    keeper.send(Server.masters.choose(newer))
    for member in [copy ann, copy bo, copy cy] { member.send(Server.waiting.join(1)) }
    expect reserved_for(ann) == [older] and reserved_for(bo) == [original]
    expect reserved_for(cy).is_empty() and place_of(cy) == 1
  })
}

test "choosing another master makes the earlier one ordinary, in that strain alone" {
  play(() => {
    (keeper, ann, bo) = three_plates()
    _ = add_strain(keeper, "Another")
    for number in [5, original, older] { keeper.send(Server.masters.choose(number)) }
    expect masters_shown(ann) == [older, 5]
    kill()
    start([])
    expect masters_shown(ann) == [older, 5]
    expect ann.send(Server.loans.reserve(older)) fails e and e.message == kept_back
    ann.send(Server.loans.reserve(original))

    keeper.send(Server.masters.make_ordinary(older))
    bo.send(Server.loans.reserve(older))
    expect masters_shown(ann) == [5]
  })
}

test "only the keeper chooses a master, from the library, and a refusal changes nothing" {
  play(() => {
    (keeper, ann, _) = three_plates()
    keeper.send(Server.masters.choose(original))
    expect ann.send(Server.masters.choose(older)) fails e and e.kind is :forbidden
    expect ann.send(Server.masters.make_ordinary(original)) fails e and e.kind is :forbidden

    lend(keeper, ann, older)
    discard(keeper, newer)
    expect ann.send(Server.repayments.register(older, batch(2))) == [4, 5]
    keeper.send(Server.repayments.reject(5, "Wet"))
    for number in [older, newer, 4, 5] {
      expect keeper.send(Server.masters.choose(number)) fails e
        and e.message == "LC-000{number} isn't in the library."
      expect keeper.send(Server.masters.make_ordinary(number)) fails e
        and e.message == "LC-000{number} isn't its strain's master."
    }

    expect keeper.send(Server.masters.choose(6)) fails e and e.kind is :not_found
    expect masters_shown(ann) == [original]
  })
}

test "a reserved plate can't be the master until its reservation has ended" {
  play(() => {
    (keeper, ann, _) = three_plates()
    keeper.send(Server.masters.choose(original))
    ann.send(Server.loans.reserve(older))
    expect keeper.send(Server.masters.choose(older)) fails e
      and e.message.contains("Cancel the reservation first")
    expect reserved_for(ann) == [older] and told(ann).is_empty()
    expect masters_shown(ann) == [original]

    keeper.send(Server.loans.cancel(loan(keeper, older)))
    keeper.send(Server.masters.choose(older))
    expect masters_shown(ann) == [older]
  })
}

test "a master that's discarded or condemned leaves the strain with none" {
  play(() => {
    (keeper, ann, _) = three_plates()
    keeper.send(Server.masters.choose(original))
    discard(keeper, original)
    expect masters_shown(ann).is_empty()

    keeper.send(Server.masters.choose(older))
    expect keeper.send(Server.accession.transfer(older, batch(2))) == [4, 5]
    discard(keeper, 4)
    confirm(keeper, keeper.send(Server.holds.place(5, "Mold")))
    expect masters_shown(ann) == [older]

    confirm(keeper, keeper.send(Server.holds.place(each(original, older), "Mold")))
    expect status_of(ann, older) is :discarded and masters_shown(ann).is_empty()
  })
}

test "while the master is on hold, one of the other plates stays as the last clean one" {
  play(() => {
    (keeper, ann, bo) = three_plates()
    hold = keeper.send(Server.holds.place(newer, "Mold"))
    keeper.send(Server.masters.choose(newer))
    expect to_lend(ann) == 1
    lend(keeper, ann, older)
    expect bo.send(Server.loans.reserve(original)) fails e and e.message.contains("last clean")
    expect bo.send(Server.loans.reserve(newer)) fails e and e.message == kept_back

    bo.send(Server.waiting.join(1))
    keeper.send(Server.holds.lift(hold, ""))
    expect reserved_for(bo) == [original] and masters_shown(bo) == [newer]
  })
}

test "the sample collection has no master" {
  play(() => {
    keeper = signed_in("admin")
    keeper.send(Server.samples.load())
    expect masters_shown(keeper).is_empty()
  })
}

test "of choosing a master and reserving that plate at once, just one goes through" {
  play(() => {
    (keeper, ann, _) = three_plates()
    racing = [
      keeper.new_call(Server.masters.choose(newer)),
      ann.new_call(Server.loans.reserve(newer)),
    ]
    simulate(only: [], () => {
      statuses = tasks.map_index(2, i => racing[i].send().status())
      expect statuses.count(it => it == 200) == 1 and statuses.all(it => it < 500)
      expect (masters_shown(ann) == [newer]) == (statuses[0] == 200)
      expect (reserved_for(ann) == [newer]) == (statuses[1] == 200)
    })
  })
}

test "three choices at once leave the strain with one master" {
  play(() => {
    (keeper, ann, _) = three_plates()
    simulate(only: [], () => {
      replies = tasks.map_index(3, i => keeper.post_call(Server.masters.choose(i + 1)))
      expect replies.all(reply => reply.status() == 200) and masters_shown(ann).size == 1
    })
  })
}

// The rows of the screen's table that read “Master”, by their first cell.
fn marked_rows(tab: BrowserTab) -> List<Text> {
  tab.texts(css("tbody td:first-child")).filter(it => it.contains("Master"))
}

test "everyone sees “Master” beside the plate, in print too, and no button to reserve it"
    with test_tabs {
  play(() => {
    (keeper, ann, _) = three_plates()
    keeper.send(Server.masters.choose(original))
    tab = (if each(true, false) { keeper } else { ann }).open_tab("/")
    expect tab.texts(css(".availability")) == ["2 plates to lend"]
    tab.visit("/strains/1")
    expect tab.has_text(css(".lending"), "2 plates to lend")
    expect not tab.is_visible("Reserve LC-0001")
      and tab.is_visible("Reserve LC-0002")
      and tab.is_visible("Reserve LC-0003")
    tab.visit("/plates/1")
    expect tab.is_visible(kept_back) and not tab.is_visible("Reserve LC-0001")

    for is_printing in [false, true] {
      tab.set_printing(is_printing)
      for address in ["/strains/1", "/plates"] {
        tab.visit(address)
        expect marked_rows(tab) == ["LC-0001 Master"]
      }

      tab.visit("/plates/1")
      expect tab.is_visible("Master") and tab.has_text(css(".serial"), "Master")
      tab.visit("/plates/2")
      expect not tab.screen().contains("Master")
    }
  })
}

test "a member whose page is older than the choice is told that it's the master" with test_tabs {
  play(() => {
    (keeper, ann, _) = three_plates()
    tab = ann.open_tab("/strains/1")
    tab.set_network(:late_request(2s))
    tab.click("Reserve LC-0001")
    keeper.send(Server.masters.choose(original))
    tab.set_network(:ok)
    wait(3s)
    expect tab.screen().contains(kept_back) and reserved_for(ann).is_empty()
  })
}

test "the keeper makes a plate the master, ordinary again or discarded, from its record"
    with test_tabs {
  play(() => {
    (keeper, ann, _) = three_plates()
    tab = keeper.open_tab("/plates/1")
    tab.click("Make master")
    expect tab.is_visible("Master") and masters_shown(ann) == [original]
    expect not ann.open_tab("/plates/1").is_visible("Make ordinary")
    expect not ann.open_tab("/plates/2").is_visible("Make master")
    tab.click("Make ordinary")
    expect not tab.is_visible("Master") and masters_shown(ann).is_empty()

    tab.click("Make master")
    tab.click("Discard LC-0001")
    tab.type("Reason", "Dried out")
    tab.click("Discard it")
    expect status_of(ann, original) is :discarded and not tab.screen().contains("Master")
    expect not tab.is_visible("Make master")

    ann.send(Server.loans.reserve(newer))
    tab.visit("/plates/3")
    tab.click("Make master")
    expect tab.screen().contains("LC-0003 is reserved, so it can't be the master.")
    tab.visit("/plates/2")
    tab.click("Make master")
    expect masters_shown(ann) == [older]
  })
}

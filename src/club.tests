// What the scenes share: a small collection, and the calls that people make over and over.
import calls { Edit, Seen }
import time
import server/scenarios { TestClient }
import ../share/plate { Status }
import ../share/strain { Strain }
import ./accession { Batch }
import ./account { joined, signed_in }
import ./catalog
import ./holds
import ./loans { Loan }
import ./register
import ./repayments
import ./reports
import ./reset
import ./samples
import ./strains { oyster }
import ./waiting

// A scene starts on March 1, 2027.
pub fn day(text: Str) -> time.Date { time.Date.parse(text) else panic("not a date") }

pub fn batch(count: Int) -> Batch { Batch { count, medium: :malt, plated_on: day("2027-03-01") } }

// Returns the keeper of a library whose strain 1 has this family, all on the shelf:
//
//     1 ─┬─ 2 ─── 4
//        └─ 3
pub fn stocked_library() -> TestClient {
  keeper = signed_in("admin")
  id = keeper.send(Server.strains.add(oyster))
  _ = keeper.send(Server.accession.add_original(id, :potato, day("2027-01-10"), "Wild, on alder"))
  _ = keeper.send(Server.accession.transfer(1, batch(2)))
  _ = keeper.send(Server.accession.transfer(2, batch(1)))
  keeper
}

// Adds a strain with an original and its daughters, and returns the strain's id.
pub fn add_strain(keeper: TestClient, name: Str, daughters: Int = 2) -> Int {
  id = keeper.send(Server.strains.add(Strain { ..oyster, name }))
  original = keeper.send(Server.accession.add_original(id, :malt, day("2027-01-01"), ""))
  if daughters > 0 {
    _ = keeper.send(Server.accession.transfer(original, batch(daughters)))
  }

  id
}

// Returns the keeper, Ann and Bo. Strain 1 has only its original, 1, and a transfer, 2. Ann has
// just reserved 2, and Bo is on the waiting list.
pub fn one_spare_plate() -> (TestClient, TestClient, TestClient) {
  (keeper, ann, bo) = (signed_in("admin"), joined("ann"), joined("bo"))
  id = add_strain(keeper, "Scarce", daughters: 1)
  ann.send(Server.loans.reserve(2))
  bo.send(Server.waiting.join(id))
  (keeper, ann, bo)
}

// Returns the keeper and Ann, who has just borrowed 2. Its daughters await inspection.
//
//     1 ─┬─ 2 ─── 4, 5
//        └─ 3
pub fn loan_with_daughters() -> (TestClient, TestClient) {
  (keeper, ann) = (signed_in("admin"), joined("ann"))
  _ = add_strain(keeper, "Harbor Blue")
  lend(keeper, ann, 2)
  expect ann.send(Server.repayments.register(2, batch(2))) == [4, 5]
  (keeper, ann)
}

// Their place on strain 1's waiting list.
pub fn place_of(member: TestClient) -> Int? { member.send(Server.catalog.strain(1)).place_in_queue }

// The plate's loan, as this person's screen would show it now.
pub fn loan(viewer: TestClient, number: Int) -> Seen<Loan> {
  Seen.of(viewer.send(Server.register.record(number)).loan else panic("they can't see a loan"))
}

pub fn lend(keeper: TestClient, member: TestClient, number: Int) {
  member.send(Server.loans.reserve(number))
  keeper.send(Server.loans.hand_over(loan(keeper, number)))
}

pub fn status_of(viewer: TestClient, number: Int) -> Status {
  viewer.send(Server.register.record(number)).plate.status
}

// These are the calls that `two_worlds` can't make up arguments for.
pub fn try_keepers_calls(outsider: TestClient) {
  for reply in [
    outsider.post_call(Server.strains.add(oyster)),
    outsider.post_call(Server.strains.update(1, Edit.of(oyster, oyster))),
    outsider.post_call(Server.samples.load()),
    outsider.post_call(
      Server.accession.discard(Seen.of(accession.Specimen { number: 4, status: :reserved }), "Dry")
    ),
    outsider.post_call(Server.repayments.reject(6, "Wet")),
    outsider.post_call(Server.holds.clear(1, 4, "Clean")),
    outsider.post_call(Server.reports.close("1", "No")),
    outsider.post_call(Server.reset.set_password("a-guess", "a-password")),
  ] {
    expect 400 <= reply.status() < 500
  }
}

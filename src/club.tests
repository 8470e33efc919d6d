// What the scenes share: a small collection, and the calls that people make over and over.
import calls { Seen }
import time
import server/scenarios { TestClient }
import ../share/plate { Status }
import ./accession { Batch }
import ./account { signed_in }
import ./loans { Loan }
import ./register
import ./strains { oyster }

// A scene starts on March 1, 2027.
pub fn day(text: Str) -> time.Date { time.Date.parse(text) else panic("not a date") }

pub fn batch(count: Int) -> Batch { Batch { count, medium: :malt, plated_on: day("2027-03-01") } }

// Returns the keeper of a library whose strain 1 has this family, all on the shelf:
//
//     1 ─┬─ 2 ─── 4
//        └─ 3
pub fn stocked_library() -> TestClient {
  keeper = signed_in("admin")
  id = keeper.send(Server.strains.add(oyster))
  _ = keeper.send(Server.accession.add_original(id, :potato, day("2027-01-10"), "Wild, on alder"))
  _ = keeper.send(Server.accession.transfer(1, batch(2)))
  _ = keeper.send(Server.accession.transfer(2, batch(1)))
  keeper
}

// The plate's loan, as this person's screen would show it now.
pub fn loan(viewer: TestClient, number: Int) -> Seen<Loan> {
  Seen.of(viewer.send(Server.register.record(number)).loan else panic("they can't see a loan"))
}

pub fn lend(keeper: TestClient, member: TestClient, number: Int) {
  member.send(Server.loans.reserve(number))
  keeper.send(Server.loans.hand_over(loan(keeper, number)))
}

pub fn status_of(viewer: TestClient, number: Int) -> Status {
  viewer.send(Server.register.record(number)).plate.status
}

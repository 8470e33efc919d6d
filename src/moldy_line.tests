// The library that the scenes about clearing and confirming a hold start from.
//
//     O ─── A ─┬─ B ─── E, F    Ann has just collected B, and E and F await inspection.
//              ├─ C             Bo has reserved C.
//              └─ D ─── G, H    Cy borrowed D, and repaid it with G and H.
import calls { Seen }
import server/scenarios { TestClient, wait }
import ./accession
import ./account { joined, signed_in }
import ./club { add_strain, batch, lend }
import ./confirmation
import ./holds
import ./loans
import ./repayments
import ./waiting
import ./register

pub data Family { o: Int, a: Int, b: Int, c: Int, d: Int, e: Int, f: Int, g: Int, h: Int }

// The number on each plate's lid.
pub const lid = Family { o: 1, a: 2, b: 3, c: 4, d: 5, g: 6, h: 7, e: 8, f: 9 }

pub data Club {
  keeper: TestClient,
  ann: TestClient,
  bo: TestClient,
  cy: TestClient,
  di: TestClient,
}

// Bo hasn't reserved C yet.
pub fn grown_line() -> Club {
  (keeper, ann, cy) = (signed_in("admin"), joined("ann"), joined("cy"))
  _ = add_strain(keeper, "Harbor Blue", daughters: 1)
  expect keeper.send(Server.accession.transfer(lid.a, batch(3))) == [lid.b, lid.c, lid.d]
  lend(keeper, cy, lid.d)
  expect cy.send(Server.repayments.register(lid.d, batch(2))) == [lid.g, lid.h]
  for number in [lid.g, lid.h] { keeper.send(Server.repayments.pass(number)) }
  lend(keeper, ann, lid.b)
  expect ann.send(Server.repayments.register(lid.b, batch(2))) == [lid.e, lid.f]
  Club { keeper, ann, bo: joined("bo"), cy, di: joined("di") }
}

// The keeper has placed hold 1 on A, and Di has then joined the waiting list.
pub fn held_line() -> Club {
  club = grown_line()
  club.bo.send(Server.loans.reserve(lid.c))
  expect club.keeper.send(Server.holds.place(lid.a, "Green mold")) == 1
  club.di.send(Server.waiting.join(1))
  club
}

// Signs everyone in again, since a session lasts only 30 days.
pub fn days_later(count: Int) -> Club {
  wait(24h * count)
  (keeper, ann, bo) = (signed_in("admin"), signed_in("ann"), signed_in("bo"))
  Club { keeper, ann, bo, cy: signed_in("cy"), di: signed_in("di") }
}

pub fn confirm(keeper: TestClient, id: Int) {
  seen = Seen.of(keeper.send(Server.holds.review(id)).forecast)
  keeper.send(Server.confirmation.confirm(seen, "Trichoderma"))
}

pub fn condemned(viewer: TestClient) -> List<Int> {
  viewer.send(Server.register.list()).filter(it => it.plate.is_condemned).map(it => it.plate.number)
}

// The library that the scenes about clearing and confirming a hold start from.
//
//     O ─── A ─┬─ B ─── E, F    Ann has just collected B, and E and F await inspection.
//              ├─ C             Bo has reserved C.
//              └─ D ─── G, H    Cy borrowed D, and repaid it with G and H.
import calls
import server/scenarios { TestClient }
import ./accession
import ./club { add_strain, batch, joined, lend, loan, signed_in }
import ./holds
import ./loans
import ./repayments
import ./waiting
import ./register

pub data Family { o: Int, a: Int, b: Int, c: Int, d: Int, e: Int, f: Int, g: Int, h: Int }

// The number on each plate's lid.
pub const lid = Family { o: 1, a: 2, b: 3, c: 4, d: 5, g: 6, h: 7, e: 8, f: 9 }

pub data Club {
  keeper: TestClient,
  ann: TestClient,
  bo: TestClient,
  cy: TestClient,
  di: TestClient,
}

// Bo hasn't reserved C yet.
pub fn grown_line() -> Club {
  (keeper, ann, cy) = (signed_in("admin"), joined("ann"), joined("cy"))
  _ = add_strain(keeper, "Harbor Blue", daughters: 1)
  expect keeper.send(Server.accession.transfer(lid.a, batch(3))) == [lid.b, lid.c, lid.d]
  lend(keeper, cy, lid.d)
  expect cy.send(Server.repayments.register(lid.d, batch(2))) == [lid.g, lid.h]
  for number in [lid.g, lid.h] { keeper.send(Server.repayments.pass(number)) }
  lend(keeper, ann, lid.b)
  expect ann.send(Server.repayments.register(lid.b, batch(2))) == [lid.e, lid.f]
  Club { keeper, ann, bo: joined("bo"), cy, di: joined("di") }
}

// The keeper has placed hold 1 on A, and Di has then joined the waiting list.
pub fn held_line() -> Club {
  club = grown_line()
  club.bo.send(Server.loans.reserve(lid.c))
  expect club.keeper.send(Server.holds.place(lid.a, "Green mold")) == 1
  club.di.send(Server.waiting.join(1))
  club
}

// The day that Ann's loan of B is due, counting from its handover.
pub fn due_day(viewer: TestClient) -> Int {
  stamps = viewer.send(Server.register.record(lid.b)).stamps
  lent = stamps.first_where(it => it.mark is :lent) else panic("it has been lent")
  due = loan(viewer, lid.b).value.deadline else panic("it's still on loan")
  (due - lent.at).ms() / 24h.ms()
}

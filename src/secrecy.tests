// Only the keeper sees who has someone else's plate, whatever has become of the loan. These tests
// play one month twice with different people in its parts, and compare all that outsiders are sent.
import calls { Seen }
import server/scenarios { anonymous, move_clock, Reply, TestClient, wait }
import server/two_worlds
import ../share/plate { Status }
import ./accession
import ./bench
import ./catalog
import ./club {
  add_strain, batch, confirm, discard, joined, lend, loan, status_of, stocked_library, told,
  try_keepers_calls,
}
import ./desk
import ./holds
import ./loans { Loan }
import ./main { play }
import ./people
import ./repayments
import ./reports
import ./waiting

with scenarios

data Cast {
  repayer: TestClient,
  forgiven: TestClient,
  extended: TestClient,
  late: TestClient,
  no_show: TestClient,
  next_in_line: TestClient,
}

// Nobody has the same part in both worlds. Ann has most of the parts in one, and they all go to
// different people in the other, so this also fails if a reply shows that two loans are one
// person's.
test "a member can't tell whose loan was repaid, written off, extended, overdue or lapsed" {
  set_time_limit(10m)
  two_worlds.run(play, worlds => {
    keeper = stocked_library()
    for name in ["Second", "Third", "Fourth"] { _ = add_strain(keeper, name) }
    (ann, bo, cy) = (joined("ann"), joined("bo"), joined("cy"))
    (di, ed, flo) = (joined("di"), joined("ed"), joined("flo"))
    _ = worlds.secretly_either(
      owner: keeper,
      outsiders: [cy, anonymous()],
      () => play_a_month(keeper, cy, Cast {
        repayer: ann,
        forgiven: ann,
        extended: ann,
        late: ann,
        no_show: ann,
        next_in_line: bo,
      }),
      () => play_a_month(keeper, cy, Cast {
        repayer: bo,
        forgiven: di,
        extended: keeper,
        late: ed,
        no_show: flo,
        next_in_line: ann,
      }),
    )

    for outsider in [copy cy, anonymous()] { try_keepers_calls(outsider) }
    for number in [3, 4, 6, 9, 12] { try_anothers_loan(keeper, cy, number) }
  })
}

// Strains 2, 3 and 4 have the plates from 5, 8 and 11. Cy's part is the same in both worlds.
fn play_a_month(keeper: TestClient, cy: TestClient, cast: Cast) -> Reply {
  // Plate 3 is repaid when the hold on one of its daughters is lifted, and Cy borrows the other.
  lend(keeper, cast.repayer, 3)
  expect cast.repayer.send(Server.repayments.register(3, batch(3))) == [14, 15, 16]
  keeper.send(Server.repayments.pass(14))
  on_daughter = keeper.send(Server.holds.place(14, "Mold"))
  keeper.send(Server.repayments.pass(15))
  keeper.send(Server.repayments.reject(16, "Wet"))
  lend(keeper, cy, 15)
  keeper.send(Server.holds.lift(on_daughter, "Clean"))

  // Plate 4 is reported, held for good and written off.
  lend(keeper, cast.forgiven, 4)
  cast.forgiven.send(Server.reports.send(4, "Green at the cut"))
  report = keeper.send(Server.desk.overview()).reports[0].id
  _ = keeper.send(Server.holds.place(2, "Trichoderma", report))
  keeper.send(Server.loans.write_off(loan(keeper, 4), "It was contaminated"))

  // Plate 6 is extended, and 9 falls overdue with one daughter waiting for inspection.
  lend(keeper, cast.extended, 6)
  keeper.send(Server.loans.extend(loan(keeper, 6)))
  lend(keeper, cast.late, 9)
  expect cast.late.send(Server.repayments.register(9, batch(1))) == [17]

  // The reservation of 12 lapses, and it goes to the member who is ahead of Cy on the list.
  discard(keeper, 13)
  cast.no_show.send(Server.loans.reserve(12))
  for member in [copy cast.next_in_line, copy cy] { member.send(Server.waiting.join(4)) }
  _ = cy.send(Server.repayments.register(15, batch(2)))  // so that Cy is never overdue
  move_clock(24h * 29)
  wait(1m)

  // The member who is overdue is passed over for Cy, who joined the list after them.
  rare = add_strain(keeper, "Rare", daughters: 0)
  for member in [copy cast.late, copy cy] { member.send(Server.waiting.join(rare)) }
  expect keeper.send(Server.accession.transfer(20, batch(1))) == [21]

  // A hold over nearly all of strain 1 tells Cy too, and so does its lifting.
  keeper.send(Server.holds.lift(keeper.send(Server.holds.place(1, "Mites")), "None found"))
  check_ending(keeper, cy)
  cast.extended.post_call(Server.reports.send(6, "Slow to grow"))
}

// Without this, a change could leave the story passing, but no longer about what it says.
fn check_ending(keeper: TestClient, cy: TestClient) {
  expect [3, 4, 12].map(number => status_of(keeper, number))
    == [Status.repaid, :written_off, :reserved]
  desk = keeper.send(Server.desk.overview())
  expect desk.loans.filter(it => it.is_overdue).map(it => it.number) == [9]
  expect desk.holds.map(it => it.suspect) == [2]
  expect cy.send(Server.bench.mine()).loans.map(it => it.number).sorted() == [15, 21]
  expect cy.send(Server.catalog.strain(4)).place_in_queue == 1
  expect told(cy)[2..] == [
    "Hold 3 has been lifted, which clears LC-0015, LC-0018, LC-0019.",
    "To give you time to recover, LC-0015 is now due in 14 days, on 2027-04-13 (UTC).",
  ]
}

test "a member can't tell whose plates were cleared or condemned, or whose turn was kept" {
  set_time_limit(10m)
  two_worlds.run(play, worlds => {
    keeper = stocked_library()
    (ann, bo, cy, di) = (joined("ann"), joined("bo"), joined("cy"), joined("di"))
    _ = worlds.secretly_either(
      owner: keeper,
      outsiders: [cy, anonymous()],
      () => see_holds_through(keeper, cy, ann, bo, di),
      () => see_holds_through(keeper, cy, bo, di, ann),
    )

    for outsider in [copy cy, anonymous()] { try_keepers_calls(outsider) }
    try_anothers_loan(keeper, cy, 5)
  })
}

// Cy's daughter 5 goes out to someone else, and is condemned. So is the rest of Cy's line, but for
// the daughter 6.
fn see_holds_through(
  keeper: TestClient,
  cy: TestClient,
  borrower: TestClient,
  reserver: TestClient,
  other: TestClient,
) -> Reply {
  cy.send(Server.loans.reserve(3))
  cy.send(Server.loans.cancel(loan(cy, 3)))
  lend(keeper, cy, 4)
  expect cy.send(Server.repayments.register(4, batch(2))) == [5, 6]
  keeper.send(Server.repayments.pass(5))
  lend(keeper, borrower, 5)
  reserver.send(Server.loans.reserve(2))
  lend(keeper, other, 3)
  confirm(keeper, keeper.send(Server.holds.place(5, "Mold")))

  wide = keeper.send(Server.holds.place(1, "Mites"))
  for branch in [3, 6] { keeper.send(Server.holds.clear(wide, branch, "Clean")) }
  confirm(keeper, wide)
  cy.send(Server.waiting.join(1))
  expect cy.send(Server.catalog.strain(1)).place_in_queue == 2 and told(cy).size == 6
  other.post_call(Server.reports.send(3, "Slow to grow"))
}

// Cy guesses at every member as the borrower, with the rest of the loan exactly right.
fn try_anothers_loan(keeper: TestClient, cy: TestClient, number: Int) {
  real = loan(keeper, number).value
  for guess in keeper.send(Server.people.list()) {
    guessed = Seen.of(Loan { ..real, borrower_id: guess.id })
    expect 400 <= cy.post_call(Server.loans.cancel(guessed)).status() < 500
  }

  expect cy.send(Server.repayments.register(number, batch(1))) fails e and e.kind is :forbidden
}

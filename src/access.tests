import calls { Seen }
import server/access_test { Customer }
import server/scenarios { anonymous, Reply, TestClient }
import server/two_worlds
import ../share/strain { Strain }
import ./accession
import ./club {
  batch, day, invited, joined, lend, loan, oyster, signed_in, stocked_library, try_keepers_calls,
}
import ./desk
import ./holds
import ./loans { Loan }
import ./main { play }
import ./masters
import ./people
import ./register
import ./repayments
import ./reports
import ./strains
import ./waiting

// This fails if a member can see or change what's another's, or use what's only for the keeper. It
// finds each export by itself, so only what's meant to be shared is listed.
test "each route keeps users apart" with scenarios {
  set_time_limit(5m)
  access_test.run(play, set_up_users, [
    :shared("/_calls/account/join"),
    :shared("/_calls/reset/*"),
    :shared("/_calls/catalog/*"),
    :shared("/_calls/register/*"),
    :shared_input("/_calls/loans/reserve /_calls/reports/send", "number"),
    :shared_input("/_calls/waiting/*", "strain_id"),
  ])
}

// The test above lets a `:shared` route send anything. This one plays a scene twice, changing only
// a secret, and fails if any route then sends an outsider something different.
test "only the keeper can tell what a member's email address is" with scenarios {
  set_time_limit(5m)
  two_worlds.run(play, worlds => {
    (admin, (bo, _)) = (signed_in("admin"), invited("bo"))
    _ = worlds.secretly_either(
      owner: admin,
      outsiders: [bo, anonymous()],
      () => admin.post_call(Server.people.invite("Ann", "ann@example.com", :member)),
      () => admin.post_call(Server.people.invite("Ann", "amy@example.com", :member)),
    )
    for outsider in [bo, anonymous()] { try_keepers_calls(outsider) }
  })
}

test "a member can't tell who borrowed, grew, reported or is waiting" with scenarios {
  set_time_limit(5m)
  two_worlds.run(play, worlds => {
    (keeper, ann, bo, cy) = (stocked_library(), joined("ann"), joined("bo"), joined("cy"))
    _ = worlds.secretly_either(
      owner: keeper,
      outsiders: [cy, anonymous()],
      () => use_the_library(keeper, ann, bo),
      () => use_the_library(keeper, bo, ann),
    )

    // Cy takes the daughter that one of them grew, and it then goes on hold.
    cy.send(Server.loans.reserve(5))
    _ = keeper.send(Server.holds.place(1, "Mold"))

    for outsider in [copy cy, anonymous()] { try_keepers_calls(outsider) }

    // A right guess at the borrower is refused just as a wrong one is.
    record = cy.send(Server.register.record(4))
    for guess in keeper.send(Server.people.list()) {
      guessed = Loan {
        number: 4,
        status: record.plate.status,
        borrower_id: guess.id,
        deadline: none,
      }

      expect cy.send(Server.loans.cancel(Seen.of(guessed))) fails e and e.kind is :forbidden
    }
  })
}

fn use_the_library(keeper: TestClient, grower: TestClient, other: TestClient) -> Reply {
  lend(keeper, grower, 3)
  _ = grower.send(Server.repayments.register(3, batch(2)))
  keeper.send(Server.repayments.pass(5))
  other.send(Server.loans.reserve(4))
  other.send(Server.waiting.join(keeper.send(Server.strains.add(Strain {
    ..oyster,
    name: "Rare",
  }))))

  grower.post_call(Server.reports.send(3, "Green at the cut"))
}

const only_for_keepers = """
  /_calls/accession/* /_calls/desk/* /_calls/holds/* /_calls/people/* /_calls/samples/* /_calls/strains/*
  /_calls/confirmation/* /_calls/loans/hand_over /_calls/loans/extend /_calls/loans/write_off
  /_calls/masters/* /_calls/repayments/pass /_calls/repayments/reject /_calls/reports/close
  """

// This is called for each of two users, on one server. If the test can't make an export work, it
// prints a line to add here, and a release waits for that.
fn set_up_users(name: Str) -> Customer {
  (user, signed_out, admin) = (joined(name), joined("old-{name}"), signed_in("admin"))
  expect signed_out.post("/_calls/sign_out", "").status() == 204
  (leaver, leaver_id) = invited("left-{name}", :keeper)
  give_plates(admin, user, name)
  Customer {
    people: [user],
    staff: [copy admin],  // They may see every user's data.
    staff_only: [only_for_keepers],
    refused: [(signed_out, "/_calls/account/me")],
    leavers: [(leaver, admin.new_call(Server.people.set_disabled(leaver_id, true)))],
  }
}

// Gives the member a loan with a daughter, a reservation, a report and a notice. Strains
// are public, so they mustn't have the member's name in them, which the test takes for a leak.
fn give_plates(keeper: TestClient, member: TestClient, name: Str) {
  (lent, reserved) =
    (new_plate(keeper, "First {name.size}"), new_plate(keeper, "Second {name.size}"))
  lend(keeper, member, lent)
  daughters = member.send(Server.repayments.register(lent, batch(1)))
  keeper.send(Server.repayments.reject(daughters[0], "Wet spot"))
  member.send(Server.reports.send(daughters[0], "Wet"))
  report = keeper.send(Server.desk.overview()).reports.last() else panic("it has just been sent")
  _ = keeper.send(Server.holds.place(daughters[0], "Bacteria", report.id))
  member.send(Server.reports.send(lent, "Seen by {name}"))
  member.send(Server.loans.reserve(reserved))
  member.send(Server.loans.cancel(loan(member, reserved)))
  member.send(Server.loans.reserve(reserved))
  member.send(Server.waiting.join(keeper.send(Server.strains.add(Strain {
    ..oyster,
    name: "Rare {name.size}",
  }))))

  // This leaves a hold for the test to decide on.
  branch = new_plate(keeper, "Moldy {name.size}")
  keeper.send(
    Server.holds.clear(keeper.send(Server.holds.place(branch - 1, "Mold")), branch, "Clean")
  )

  keeper.send(Server.masters.choose(branch))

  // A handover works only once, so the test can try it as someone else only if it comes last, and
  // is followed by a read of a reservation that still stands.
  lend(keeper, member, new_plate(keeper, "Third {name.size}"))
  _ = loan(keeper, reserved)
}

// Adds a strain with three plates, and returns the number of one.
fn new_plate(keeper: TestClient, name: Str) -> Int {
  id = keeper.send(Server.strains.add(Strain { ..oyster, name }))
  original = keeper.send(Server.accession.add_original(id, :malt, day("2027-01-01"), ""))
  keeper.send(Server.accession.transfer(original, batch(2)))[0]
}

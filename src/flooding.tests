// Anyone can join, so no member may be able to bury the keeper's desk or use up the club's mail.
import server/scenarios { TestClient }
import ./accession
import ./account { joined }
import ./bench
import ./club { batch, loan, stocked_library }
import ./desk
import ./loans
import ./main { play }
import ./notices { told }
import ./reports
import ./waiting

with scenarios

fn cancel_all(member: TestClient) {
  for listed in member.send(Server.bench.mine()).loans {
    member.send(Server.loans.cancel(loan(member, listed.number)))
  }
}

// Returns the keeper of a library whose one strain has 64 plates.
fn large_library() -> TestClient {
  keeper = stocked_library()
  for _ in 0..10 { _ = keeper.send(Server.accession.transfer(1, batch(6))) }
  keeper
}

test "joining a list and canceling, over and over, brings only ten notices in a day" {
  play(() => {
    (_, ann) = (stocked_library(), joined("ann"))
    for _ in 0..40 {
      _ = ann.post_call(Server.waiting.join(1))
      cancel_all(ann)
    }

    expect told(ann).size == 10
  })
}

test "a member who reports every plate leaves only thirty reports on the desk" {
  play(() => {
    (keeper, ann) = (large_library(), joined("ann"))
    for number in 1..=64 { _ = ann.post_call(Server.reports.send(number, "Green")) }
    expect keeper.send(Server.desk.overview()).reports.size == 30
  })
}

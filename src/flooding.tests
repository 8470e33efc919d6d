// No member may be able to bury the keeper's desk or use up the club's mail.
import calls { Seen }
import random
import server/scenarios { TestClient, wait }
import ./accession
import ./bench
import ./club { add_strain, batch, joined, lend, stocked_library, told }
import ./desk
import ./loans
import ./main { play }
import ./notices
import ./repayments
import ./reports
import ./waiting

with scenarios

fn cancel_all(member: TestClient) {
  for listed in member.send(Server.bench.mine()).loans {
    if listed.loan.status is :reserved { member.send(Server.loans.cancel(Seen.of(listed.loan))) }
  }
}

// Returns the keeper of a library whose one strain has 64 plates.
fn large_library() -> TestClient {
  keeper = stocked_library()
  for _ in 0..10 { _ = keeper.send(Server.accession.transfer(1, batch(6))) }
  keeper
}

test "joining a list and canceling, over and over, brings only ten notices in a day" {
  play(() => {
    (_, ann) = (stocked_library(), joined("ann"))
    for _ in 0..40 {
      _ = ann.post_call(Server.waiting.join(1))
      cancel_all(ann)
    }

    expect told(ann).size == 10
  })
}

test "a member who reports every plate leaves only thirty reports on the desk" {
  play(() => {
    (keeper, ann) = (large_library(), joined("ann"))
    for number in 1..=64 { _ = ann.post_call(Server.reports.send(number, "Green")) }
    expect keeper.send(Server.desk.overview()).reports.size == 30
  })
}

test "someone who is waiting for twelve strains gets every turn, and can join again the next day" {
  play(() => {
    (keeper, ann) = (stocked_library(), joined("ann"))
    for index in 0..12 {
      ann.send(Server.waiting.join(add_strain(keeper, "Rare {index}", daughters: 0)))
    }

    for original in 5..=16 {
      _ = keeper.send(Server.accession.transfer(original, batch(1)))
      cancel_all(ann)
    }

    expect told(ann).size == 12
    expect ann.send(Server.waiting.join(1)) fails e and e.message.contains("Try again tomorrow")
    ann.send(Server.loans.reserve(3))
    wait(24h)
    ann.send(Server.waiting.join(2))
  })
}

test "a member can report all that three loans put in their hands, and more once answered" {
  play(() => {
    (keeper, ann) = (large_library(), joined("ann"))

    // Three borrowed plates with six daughters each would be 21.
    for number in 1..=30 { ann.send(Server.reports.send(number, "Green")) }
    expect ann.send(Server.reports.send(31, "Green")) fails e and e.message.contains("in person")
    joined("bo").send(Server.reports.send(31, "Green"))
    keeper.send(Server.reports.close(keeper.send(Server.desk.overview()).reports[0].id, "Clean"))
    ann.send(Server.reports.send(31, "Green"))
  })
}

// All that a member can change. Give a new mutation for members a case here.
type Act = reserve | cancel | join | leave | report | register | mark_read

test "whatever members do in a day with no keeper, each adds only so much" {
  set_time_limit(5m)
  var rng = random.new(u64(each(1..=3)))
  play(() => {
    keeper = large_library()
    scarce = add_strain(keeper, "Scarce", daughters: 1)  // so that they can pass its plate around
    members = ["ann", "bo", "cy"].map(name => joined(name))
    lend(keeper, members[0], 3)

    for _ in 0..1_500 {
      (member, strain, number) = (members[rng.below(3)], 1 + rng.below(scarce), 1 + rng.below(66))
      match Act.all[rng.below(Act.all.size)] {
        :reserve => _ = member.post_call(Server.loans.reserve(number))
        :cancel => cancel_all(member)
        :join => _ = member.post_call(Server.waiting.join(strain))
        :leave => member.send(Server.waiting.leave(strain))
        :report => _ = member.post_call(Server.reports.send(number, "Green"))
        :register => _ = member.post_call(Server.repayments.register(3, batch(1)))
        :mark_read => member.send(Server.notices.mark_read(Int.max_value()))
      }
    }

    // Someone who has had their ten turns keeps the places that they have, one for each strain.
    for member in members { expect told(member).size <= 10 + 2 }
    desk = keeper.send(Server.desk.overview())
    expect desk.reports.size == 3 * 30 and desk.inspections.size == 6
  })
}

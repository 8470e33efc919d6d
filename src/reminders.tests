import server/scenarios { wait }
import ./club { batch, joined, lend, loan, signed_in, stocked_library, told }
import ./loans
import ./main { play }
import ./repayments

with scenarios

test "a borrower is reminded once, a week ahead, of what they still have to grow" {
  play(() => {
    (keeper, ann, bo, cy) = (stocked_library(), joined("ann"), joined("bo"), joined("cy"))
    for (member, number) in [(copy ann, 2), (copy bo, 3), (copy cy, 4)] {
      lend(keeper, member, number)
    }

    _ = ann.send(Server.repayments.register(2, batch(1)))
    _ = bo.send(Server.repayments.register(3, batch(2)))
    keeper.send(Server.loans.extend(loan(keeper, 4)))

    wait(24h * 21 - 1h)
    expect told(signed_in("ann")).is_empty()
    wait(2h)
    expect told(signed_in("ann")) == ["LC-0002 is nearly due. Please register 1 more daughter."]
    expect told(signed_in("bo")).is_empty() and told(signed_in("cy")).size == 1

    wait(24h * 14)
    expect told(signed_in("cy"))[1] == "LC-0004 is nearly due. Please register 2 more daughters."
    expect told(signed_in("ann")).size == 1
  })
}

// What a borrower has to do next about a loan. src/debts.stet works it out.
import ./terms { Obstacle }

// A daughter that's held while she awaits inspection has to stay at home, and so can't be used.
pub type NextStep =
  | replace(count: Int)   // register this many daughters, since a held one leaves them short
  | register(count: Int)  // register this many, with no held one at home
  | bring_unheld          // they have enough, but have to leave a held one at home
  | bring_all

pub table NextStep.count_to_register(self) -> Int {
  :replace(count) or :register(count) => count
  :bring_unheld or :bring_all         => 0
}

table NextStep.refusal(self) -> Obstacle {
  :replace(_)   => :not_replaced
  :register(_)  => :overdue
  :bring_unheld => :rest_not_brought
  :bring_all    => :not_brought_in
}

const most_pressing_first: List<Obstacle> = [
  :not_replaced, :overdue, :rest_not_brought, :not_brought_in,
]

// What a member is told when they try to borrow, if their overdue loans call for these steps.
pub fn refusal_for(steps: [NextStep]) -> Obstacle? {
  claim (result is none) == steps.is_empty()

  most_pressing_first.first_where(obstacle => steps.any(step => step.refusal() == obstacle))
}

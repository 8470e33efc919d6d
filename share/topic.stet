// What a notice can be about.

pub table Topic | title: Str {
  hold          | "Contamination hold"
  hold_lifted   | "Hold lifted"
  turn          | "It's your turn"
  reservation   | "Your reservation"
  inspection    | "Inspection"
  report        | "Your report"
  loan          | "Your loan"
  cleared       | "Cleared from a hold"
  condemned     | "Contamination confirmed"
}

pub fn Topic.is_about_hold(self) -> Bool { self is :hold | :hold_lifted | :cleared | :condemned }

// What a notice can be about.

pub table Topic | title: Str {
  hold          | "Contamination hold"
  hold_lifted   | "Hold lifted"
  turn          | "It's your turn"
  reservation   | "Your reservation"
  inspection    | "Inspection"
  report        | "Your report"
  loan          | "Your loan"
}

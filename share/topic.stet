// What a notice can be about.

pub table Topic | title: Str {
  hold          | "Contamination hold"
  hold_lifted   | "Hold lifted"
  reservation   | "Your reservation"
  inspection    | "Inspection"
  loan          | "Your loan"
}

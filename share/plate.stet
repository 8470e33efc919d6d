// The words for plates, which the server and the page both use.

pub table Status | label: Str {
  awaiting       | "Awaiting inspection"
  rejected       | "Rejected"
  shelved        | "On the shelf"
  reserved       | "Reserved"
  lent           | "On loan"
  repaid         | "Lent and repaid"
  written_off    | "Lent and written off"
  discarded      | "Discarded"
}

pub fn Status.is_in_library(self) -> Bool { self is :shelved | :reserved }

pub fn Status.is_open_loan(self) -> Bool { self is :reserved | :lent }

pub fn Status.has_borrower(self) -> Bool { self is :reserved | :lent | :repaid | :written_off }

// Whether a daughter got through inspection, and hasn't been thrown away since.
pub fn Status.has_passed(self) -> Bool { self is :shelved or @has_borrower() }

pub table Source | label: Str {
  original       | "Original culture"
  transfer       | "Library transfer"
  repayment      | "Repayment of a loan"
}

pub table Medium | label: Str {
  malt           | "Malt extract agar"
  potato         | "Potato dextrose agar"
  yeast          | "Malt yeast agar"
  charcoal       | "Charcoal agar"
  water          | "Water agar"
  other          | "Other medium"
}

// What can be stamped on a plate's record.
pub table Mark | label: Str {
  accessioned  | "Accessioned"
  registered   | "Registered"
  passed       | "Passed"
  rejected     | "Rejected"
  lent         | "Lent"
  extended     | "Extended"
  repaid       | "Repaid"
  written_off  | "Written off"
  discarded    | "Discarded"
  cleared      | "Cleared"
  condemned    | "Condemned"
}

// Whether the remark on such a stamp is only for the plate's borrower and the keeper.
pub fn Mark.has_private_remark(self) -> Bool { self is :written_off }

pub const largest_batch = 6

pub type Count = Int where 1 <= it <= largest_batch, "Enter from 1 to 6 plates."
pub type Remark = Text where it.char_count() <= 500, "Keep this to 500 characters."

pub type Reason = Text
  where not it.is_blank() and it.char_count() <= 500, "Say why, in up to 500 characters."

// What's written on the plate's lid.
pub fn code(number: Int) -> Text { "LC-{number.zero_pad(4)}" }

pub fn codes(numbers: [Int]) -> Text { numbers.map(code).join(", ") }

// The library's terms of lending.

pub const days_to_collect = 7
pub const days_on_loan = 28
pub const days_per_extension = 14
pub const days_of_warning = 7
pub const days_to_bring_in = 14  // from the due date, for daughters that have been registered
pub const days_to_recover = 14   // from when a plate is freed, or a daughter is condemned
pub const plates_owed = 2
pub const most_open_loans = 3

// These are well above what anyone needs, and keep one member from flooding the mail or the desk.
pub const most_turns_a_day = 10
pub const most_open_reports = 30

// A deadline is shown as a date. With this long to spare, all of that day counts in any time zone.
pub const grace = 24h

pub fn has_passed(deadline: Moment, now: Moment) -> Bool { now - deadline >= grace }

// What can stop a plate from being reserved or handed over.
pub table Obstacle | message: Str {
  held             | "This plate is on hold, so it can't go out."
  master           | "This plate is the strain's master, so it stays in the library."
  promised         | "This plate is already promised to someone."
  off_shelf        | "This plate isn't on the shelf."
  last_clean       | "A strain's last clean plate stays in the library."
  overdue          | "You have an overdue loan. Register its daughters before you borrow again."
  not_brought_in   | "You have an overdue loan. Bring its daughters in for inspection before you borrow again. There's no need to register more."
  not_replaced     | "You have an overdue loan, and one of its daughters is on hold. Register a replacement before you borrow again."
  rest_not_brought | "You have an overdue loan. Bring in only its daughters that aren't on hold, for inspection, before you borrow again. There's no need to register more."
  has_strain       | "You already have a plate of this strain reserved or on loan."
  at_limit         | "You already have three plates reserved or on loan."
}

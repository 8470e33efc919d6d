// What a story may come upon. The stories expect these, so that they can't quietly stop being
// tried.

pub type Subject = lending | holds | masters | advice

pub table Event           | subject: Subject {
  repaid                  | :lending
  warned                  | :lending
  refused_at_limit        | :lending
  refused_as_overdue      | :lending
  lapsed                  | :lending
  served_after_lapse      | :lending
  extended_early          | :lending
  extended_late           | :lending
  passed_over             | :lending
  overtaken               | :lending
  kept_turn               | :lending
  not_brought_in          | :lending
  cleared_but_held        | :holds
  recovered               | :holds
  turns_kept_together     | :holds
  condemned_twice         | :holds
  grower_set_back         | :holds
  master_replaced         | :masters
  master_refused          | :masters
  master_skipped          | :masters
  master_held_with_others | :masters
  master_discarded        | :masters
  master_condemned        | :masters
  told_to_replace         | :advice
  told_to_register        | :advice
  told_to_bring_unheld    | :advice
  told_to_bring           | :advice
}

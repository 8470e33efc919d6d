// The rules that run after every change, whichever mutation or job made it. If one is broken,
// nothing is saved. A mutation still checks first, so that it can say what's wrong in plain words.
part of state

pub State is saved_state.Stored {
  keeps_members = true
  keeps_jobs = true
  staff_role = Role.keeper.rank()

  fn rules(before: State, after: State, edit tx: saved_state.Tx) {
    // A new table won't compile until it's listed here.
    State { names, strains } = after
    is_keeper = roles.is_keeper(tx.role)

    only_own_name = names.all_changes(before.names, (member_id, _, _) => member_id == tx.user_id)
    tx.guard_rule("only the keeper can set someone else's name", only_own_name or is_keeper)

    keeper_edits_strains =
      strains.all_changes(before.strains, (_, _, strain) => is_keeper and strain is not none)
    kept_strains =
      tx.keeps_rule("only the keeper edits strains, and none is deleted", keeper_edits_strains)
    proved require kept_strains
  }
}

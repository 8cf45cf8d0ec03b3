// The rules that every change to the stored data has to follow. Each subject has a function in one
// of the files named *_rules.stet. How a rule is written there says how it's kept:
// - Proved of every route, and run at every change: `tx.keeps_rule`, then `proved require`.
// - Only run: `tx.guard_rule`.
// - Only proved, since it would read whole tables: `proved require`, under `not tx.skips_proof`.
part of state

pub State is saved_state.Stored {
  keeps_members = true

  // If a change breaks several, the first is the one that's reported.
  fn rules(before: State, after: State, edit tx: Tx) {
    // A new table won't compile until it's listed here.
    State { labs: _, open_lab: _, tickets: _, visits: _, topics: _, class_list: _ } = after

    lab_rules(before, after, edit tx)
    class_rules(before, after, edit tx)
    ticket_rules(before, after, edit tx)
    topic_rules(before, after, edit tx)
    visit_rules(before, after, edit tx)
    minute_rules(before, after, edit tx)
    being_helped_rules(before, after, edit tx)
    turn_rules(before, after, edit tx)
    quota_rules(after, edit tx)

    // Only a function with such a line of its own passes its helpers' proofs on to the routes.
    proved require true
  }
}

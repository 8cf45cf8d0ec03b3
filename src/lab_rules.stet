// The rules on labs and on the class list. rules.stet says how each kind of rule is kept.
part of state

fn lab_rules(before: State, after: State, edit tx: Tx) {
  keeps_open_lab = after.open_lab == before.open_lab
  tx.guard_rule(
    "only an instructor opens, changes or closes a lab",
    (keeps_open_lab and after.labs.all_changes(before.labs, (_, _, _) => false))
      or tx.role >= instructor_role,
  )

  stays_closed = tx.keeps_rule(
    "a closed lab is never opened again",
    keeps_open_lab or not (after.open_lab is some(id) and before.labs.has(id)),
  )
  proved require stays_closed

  shows_if_open = after.labs.all_changes(before.labs, (id, _, new_lab) => {
    new_lab is some(lab) and (lab.closed_at is none) == (after.open_lab == id)
  })

  shows_closing =
    keeps_open_lab or not (before.open_lab is some(id) and after.labs.get(id)?.closed_at is none)
  is_open_until_closed = tx.keeps_rule(
    "a lab is kept, and is open just until it has a closing time",
    shows_if_open and shows_closing,
  )
  proved require is_open_until_closed
}

fn class_rules(before: State, after: State, edit tx: Tx) {
  tx.guard_rule(
    "only an instructor changes the class list",
    after.class_list == before.class_list or tx.role >= instructor_role,
  )

  askers_are_listed = tx.keeps_rule(
    "nobody who's off the class list makes a ticket",
    after.tickets.all_changes(before.tickets, ((_, student, _), was, _) => {
      was is not none or before.may_ask(tx.members, student)
    }),
  )
  proved require askers_are_listed
}

// The rules on how a visit may change, on who is being helped, and on whose turn it is.
// minute_rules.stet has what a visit charges, and rules.stet says how each kind of rule is kept.
part of state

// ## Visits

fn visit_rules(before: State, after: State, edit tx: Tx) {
  tx.guard_rule(
    "only an assistant makes a visit",
    tx.role >= assistant_role or after.visits.all_changes(before.visits, (_, _, _) => false),
  )

  respect_privacy = tx.keeps_rule(
    "a private student is never grouped",
    after.visits.all_new_values(
      before.visits,
      visit => visit.tickets,
      keys => {
        keys.size == 1 or keys.all(key => before.tickets.get(key)?.is_private == false)
      },
    ),
  )
  proved require respect_privacy

  only_grow_or_finish = tx.keeps_rule(
    "a visit only changes by gaining a student, or by finishing once",
    after.visits.all_changes(before.visits, (_, was, new) => starts_grows_or_finishes(was, new)),
  )
  proved require only_grow_or_finish
}

fn starts_grows_or_finishes(old_visit: Visit?, new_visit: Visit?) -> Bool {
  new = new_visit else return false
  was = old_visit else return new.is_under_way() and not new.tickets.is_empty()
  was.is_under_way() and (new == Visit { ..was, minutes: new.minutes } or gains_one(was, new))
}

// The newcomer is listed last, there's room for them, and nothing else changes.
fn gains_one(was: Visit, new: Visit) -> Bool {
  newcomer = new.tickets.last() else return false
  new.tickets.size <= 6
    and not was.tickets.has(newcomer)
    and new == Visit { ..was, tickets: was.tickets + [newcomer] }
}

// ## Who is being helped

fn being_helped_rules(before: State, after: State, edit tx: Tx) {
  were_waiting = tx.keeps_rule(
    "a visit takes its students out of the queue",
    after.visits.all_changes(before.visits, (_, was, new) => {
      visit = new else return true
      visit.tickets.all(
        key => was?.tickets.has(key) == true
          or (before.tickets.get(key)?.status == :waiting
            and after.tickets.get(key)?.status == :being_helped)
      )
    }),
  )
  proved require were_waiting

  being_helped = after.tickets.total_change(
    before.tickets,
    ticket => if ticket.status is :being_helped { 1 } else { 0 },
  )
  in_visits = after.visits.total_change(before.visits, visit => if visit.is_under_way() {
    visit.tickets.size
  } else {
    0
  })

  tx.guard_rule("a student is being helped just while their visit lasts", being_helped == in_visits)

  // Only proved: no ticket is in two visits at once.
  if not tx.skips_proof {
    proved require if before.has_no_double_visit() { after.has_no_double_visit() }
  }
}

// ## Turns

fn turn_rules(before: State, after: State, edit tx: Tx) {
  may_go_out_of_turn = tx.keeps_rule(
    "a visit only goes out of turn under a limit, and never twice in a row",
    after.visits.all_changes(before.visits, ((lab, _), was, new) => {
      was is not none
        or new?.is_out_of_turn != true
        or (before.labs.get(lab)?.wait_limit is not none and not before.last_was_out_of_turn(lab))
    }),
  )
  proved require may_go_out_of_turn

  are_last = after.visits.all_changes(before.visits, (key, was, _) => {
    was is not none or after.visits.all().under(key.0).after(key).count() == 0
  })

  tx.guard_rule("a new visit has its lab's highest id", are_last)

  // Only proved: a new visit goes to the students whom fairness.stet says that it must.
  if not tx.skips_proof {
    proved require every key: VisitKey {
      if before.visits.row(key) is none and after.visits.row(key) is some(visit) {
        before.open_lab == key.0
          and visit.started_at == tx.now
          and fairness.is_next_visit(before, key.0, visit)
      }
    }
  }
}

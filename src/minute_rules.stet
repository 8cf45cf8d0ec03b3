// The rules on the minutes that a visit charges. rules.stet says how each kind of rule is kept.
part of state

fn minute_rules(before: State, after: State, edit tx: Tx) {
  add_up = tx.keeps_rule(
    "students are charged just what visits took",
    after.tickets.total_change(before.tickets, minutes_charged)
      == after.visits.total_change(before.visits, visit => visit.minutes else 0),
  )
  proved require add_up

  are_shared = tx.keeps_rule(
    "a visit charges each of its students their share",
    after.visits.all_changes(before.visits, (_, _, new) => {
      visit = new else return true
      charges_shares(before, after, visit, visit.minutes else return true)
    }),
  )
  proved require are_shared

  are_for_own_visit = tx.keeps_rule(
    "only its own visit charges a ticket",
    after.tickets.all_changes(before.tickets, (key, was, new) => {
      not is_charged_or_released(was, new) or is_in_finished_visit(before, after, key)
    }),
  )
  proved require are_for_own_visit

  // Only proved: in each lab, the tickets' minutes add up to the visits'.
  if not tx.skips_proof {
    proved require if before.is_balanced() { after.is_balanced() }
  }
}

// A proof about a total is much quicker if the rule and the route name the same function.
pub fn minutes_charged(ticket: Ticket) -> Int { ticket.minutes }

fn charges_shares(before: State, after: State, visit: Visit, length: Size) -> Bool {
  claim result == every at, key in visit.tickets {
    is_charged(before, after, key, share_of(length, visit.tickets.size, visit.lead_rank, at))
  }

  for at, key in visit.tickets {
    share = share_of(length, visit.tickets.size, visit.lead_rank, at)
    if not is_charged(before, after, key, share) { return false }
  }

  true
}

// The odd minutes go to the original members by the usual order, and then to those who were added,
// in the order of adding. This checks `minutes.divide_as_listed`, so it doesn't call it.
fn share_of(length: Size, members: Size, lead_rank: Size, at: Size) -> Size {
  require at < members

  rank = if at == 0 { lead_rank } else if at <= lead_rank { at - 1 } else { at }
  length / members + if rank < length % members { 1 } else { 0 }
}

// Whether a ticket has been visited, and charged just this share.
pub fn is_charged(before: State, after: State, key: TicketKey, share: Size) -> Bool {
  was = before.tickets.get(key) else return false
  new = after.tickets.get(key) else return false
  was.status is :being_helped and new.status is :visited and new.minutes - was.minutes == share
}

fn is_charged_or_released(old_ticket: Ticket?, new_ticket: Ticket?) -> Bool {
  was = old_ticket else return false
  new = new_ticket else return false
  new.minutes != was.minutes or (was.status is :being_helped and new.status is not :being_helped)
}

// Whether this change finishes a visit that the ticket is in.
fn is_in_finished_visit(before: State, after: State, key: TicketKey) -> Bool {
  not after.visits.all_changes(before.visits, (_, _, new) => {
    not (new is some(visit) and not visit.is_under_way() and visit.tickets.has(key))
  })
}

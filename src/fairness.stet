// Who a visit has to go to, and who is added to one, in terms of the saved tickets alone.
// `State.rules` requires the first of every route. None of it runs, and it shares only
// `Problem.matches` and `unicode.name_key` with the code that chooses.
import unicode
import ./state { State, Visit, VisitKey }
import ./ticket { TicketKey }

pub spec fn is_waiting(state: State, lab: Str, key: TicketKey) -> Bool {
  key.0 == lab and state.tickets.row(key)?.status == :waiting
}

pub spec fn is_overdue(state: State, lab: Str, key: TicketKey, now: Moment) -> Bool {
  ticket = state.tickets.row(key) else return false
  seconds = state.labs.row(lab)?.wait_limit else return false
  stretch_began = ticket.requeued_at else ticket.asked_at
  is_waiting(state, lab, key) and now.micros() - stretch_began.micros() >= seconds * 1_000_000
}

// A tie goes to the earlier ticket, which has the lower id.
spec fn has_waited_as_long(state: State, one: TicketKey, other: TicketKey) -> Bool {
  first = state.tickets.row(one) else return false
  second = state.tickets.row(other) else return false
  first.asked_at < second.asked_at or (first.asked_at == second.asked_at and one.2 <= other.2)
}

// The usual order: whether one ticket's student has had less help than the other's, or as much and
// no shorter a wait.
spec fn deserves_as_much(state: State, lab: Str, one: TicketKey, other: TicketKey) -> Bool {
  state.help_had(lab, one.1) < state.help_had(lab, other.1)
    or (state.help_had(lab, one.1) == state.help_had(lab, other.1)
      and has_waited_as_long(state, one, other))
}

pub spec fn may_share_visit(state: State, one: TicketKey, other: TicketKey) -> Bool {
  first = state.tickets.row(one) else return false
  second = state.tickets.row(other) else return false
  not first.is_private and not second.is_private and first.problem.matches(second.problem)
}

// The group has one to six different tickets from the queue. After the first, they're in the usual
// order.
pub spec fn is_from_queue(state: State, lab: Str, group: [TicketKey]) -> Bool {
  1 <= group.size <= 6
    and group.all_distinct(key => key)
    and (every key in group { is_waiting(state, lab, key) })
    and every later in 1..group.size {
      every earlier in 1..later { deserves_as_much(state, lab, group[earlier], group[later]) }
    }
}

// `lead_rank` is the first ticket's place among them in that order, which decides the odd minutes.
pub spec fn is_ranked(state: State, lab: Str, group: [TicketKey], lead_rank: Size) -> Bool {
  lead_rank < group.size and every at in 1..group.size {
    if at <= lead_rank {
      deserves_as_much(state, lab, group[at], group[0])
    } else {
      deserves_as_much(state, lab, group[0], group[at])
    }
  }
}

// If `other` could share the first student's visit, they're left out only if the five other places
// went to students who deserve them as much.
pub spec fn is_not_left_out(state: State, lab: Str, group: [TicketKey], other: TicketKey) -> Bool {
  lead = group.first() else return false
  if may_share_visit(state, lead, other) and not group.has(other) {
    group.size == 6 and every at in 1..6 { deserves_as_much(state, lab, group[at], other) }
  } else {
    true
  }
}

// Whether a visit that starts now has to be for this student, and is rightly marked.
spec fn is_next_student(
  state: State,
  lab: Str,
  key: TicketKey,
  now: Moment,
  is_out_of_turn: Bool,
) -> Bool {
  is_anyone_overdue = any other: TicketKey { is_overdue(state, lab, other, now) }
  is_right_student = if is_anyone_overdue and not state.last_was_out_of_turn(lab) {
    is_overdue(state, lab, key, now) and every other: TicketKey {
      if is_overdue(state, lab, other, now) { has_waited_as_long(state, key, other) }
    }
  } else {
    not is_out_of_turn
  }

  is_right_student
    and if is_out_of_turn {
      any other: TicketKey {
        other != key and is_waiting(state, lab, other) and deserves_as_much(state, lab, other, key)
      }
    } else {
      every other: TicketKey {
        if is_waiting(state, lab, other) { deserves_as_much(state, lab, key, other) }
      }
    }
}

pub spec fn is_next_visit(state: State, lab: Str, visit: Visit) -> Bool {
  group = visit.tickets
  is_from_queue(state, lab, group)
    and is_ranked(state, lab, group, visit.lead_rank)
    and is_next_student(state, lab, group[0], visit.started_at, visit.is_out_of_turn)
    and (every at in 1..group.size { may_share_visit(state, group[0], group[at]) })
    and every other: TicketKey {
      if is_waiting(state, lab, other) { is_not_left_out(state, lab, group, other) }
    }
}

pub spec fn is_waiting_at(state: State, lab: Str, key: TicketKey, seat: Str) -> Bool {
  ticket = state.tickets.row(key) else return false
  is_waiting(state, lab, key) and unicode.name_key(ticket.seat) == unicode.name_key(seat)
}

// Whether this is the student whom a visit gains when that seat is added to it.
pub spec fn is_first_at(state: State, lab: Str, key: TicketKey, seat: Str) -> Bool {
  is_waiting_at(state, lab, key, seat) and every other: TicketKey {
    if is_waiting_at(state, lab, other, seat) { deserves_as_much(state, lab, key, other) }
  }
}

// Whether a visit is for `me`, or for an overdue student who has waited at least as long.
spec fn respects(state: State, lab: Str, visit: Visit, me: TicketKey) -> Bool {
  lead = visit.tickets.first() else return false
  is_overdue(state, lab, lead, visit.started_at) and has_waited_as_long(state, lead, me)
}

// While I'm overdue, two visits in a row can't both pass me over. `first` starts in the state
// `one`, and is still the lab's last visit when `second` starts in `two`. Anything else may have
// changed.
pub proof fn nobody_overdue_is_passed_over_twice(
  one: State,
  first: Visit,
  two: State,
  second: Visit,
  lab: Str,
  first_key: VisitKey,
  me: TicketKey,
) {
  require is_next_visit(one, lab, first) and is_next_visit(two, lab, second)
  require two.is_last_visit(lab, first_key)
  require two.visits.row(first_key)?.is_out_of_turn == first.is_out_of_turn
  require is_overdue(one, lab, me, first.started_at) and is_overdue(two, lab, me, second.started_at)
  claim respects(one, lab, first, me) or respects(two, lab, second, me)
}

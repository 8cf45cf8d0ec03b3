// Who a visit has to go to, in terms of the saved tickets alone. `State.rules` requires this of
// every route. None of it runs, and it shares only `Problem.matches` with the code that chooses.
import ./state { State }
import ./ticket { TicketKey }

pub spec fn is_waiting(state: State, lab: Str, key: TicketKey) -> Bool {
  key.0 == lab and state.tickets.row(key)?.status == :waiting
}

// Whether one ticket's student has had less help than the other's, or as much and no shorter a
// wait.
spec fn deserves_as_much(state: State, lab: Str, one: TicketKey, other: TicketKey) -> Bool {
  first = state.tickets.row(one) else return false
  second = state.tickets.row(other) else return false
  state.help_had(lab, one.1) < state.help_had(lab, other.1)
    or (state.help_had(lab, one.1) == state.help_had(lab, other.1)
      and first.asked_at <= second.asked_at)
}

pub spec fn may_share_visit(state: State, one: TicketKey, other: TicketKey) -> Bool {
  first = state.tickets.row(one) else return false
  second = state.tickets.row(other) else return false
  not first.is_private and not second.is_private and first.problem.matches(second.problem)
}

// The group has one to six different tickets from the queue, with the most deserving first.
pub spec fn is_from_queue(state: State, lab: Str, group: [TicketKey]) -> Bool {
  1 <= group.size <= 6
    and group.all_distinct(key => key)
    and (every key in group { is_waiting(state, lab, key) })
    and every later in 0..group.size {
      every earlier in 0..later { deserves_as_much(state, lab, group[earlier], group[later]) }
    }
}

// The group's first student deserves the visit as much as `other`. If the two could share it,
// `other` is left out only of a full group whose members all deserve it as much.
pub spec fn is_not_passed_over(
  state: State,
  lab: Str,
  group: [TicketKey],
  other: TicketKey,
) -> Bool {
  lead = group.first() else return false
  deserves_as_much(state, lab, lead, other)
    and if may_share_visit(state, lead, other) and not group.has(other) {
      group.size == 6 and every member in group { deserves_as_much(state, lab, member, other) }
    }
}

pub spec fn is_next_group(state: State, lab: Str, group: [TicketKey]) -> Bool {
  is_from_queue(state, lab, group)
    and (every at in 1..group.size { may_share_visit(state, group[0], group[at]) })
    and every other: TicketKey {
      if is_waiting(state, lab, other) { is_not_passed_over(state, lab, group, other) }
    }
}

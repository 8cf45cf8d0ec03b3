// Whose turn it is, and who is helped along with them.
import ./state { WaitLimit }
import ./ticket { Ticket, TicketKey }

pub const largest_group = 6

// A ticket in the queue. `minutes_had` is all the help that its student has had in this lab.
pub data Waiting { key: TicketKey, ticket: Ticket, minutes_had: Int, is_overdue: Bool }

// For a ticket that's waiting.
pub fn is_overdue(ticket: Ticket, limit: WaitLimit?, now: Moment) -> Bool {
  limit is some(seconds) and now - ticket.queued_at() >= Duration.from_seconds(seconds)
}

spec fn has_waited_as_long(one: Waiting, other: Waiting) -> Bool {
  one.ticket.asked_at < other.ticket.asked_at
    or (one.ticket.asked_at == other.ticket.asked_at and one.key.2 <= other.key.2)
}

spec fn is_as_deserving(one: Waiting, other: Waiting) -> Bool {
  one.minutes_had < other.minutes_had
    or (one.minutes_had == other.minutes_had and has_waited_as_long(one, other))
}

// Returns the queue in the usual order, with the most deserving first. Ids rise with time, so they
// settle a tie.
pub fn in_order(waiting: [Waiting]) -> List<Waiting> {
  claim is_permutation(result, waiting)
  claim every later in 0..result.size {
    every earlier in 0..later { is_as_deserving(result[earlier], result[later]) }
  }

  waiting.sorted_by(one => (one.minutes_had, one.ticket.asked_at, one.key.2[..]))
}

fn may_join(lead: Waiting, other: Waiting) -> Bool {
  not lead.ticket.is_private
    and not other.ticket.is_private
    and lead.ticket.problem.matches(other.ticket.problem)
}

spec fn is_oldest_overdue(waiting: [Waiting], one: Waiting) -> Bool {
  one.is_overdue and every other in waiting {
    if other.is_overdue { has_waited_as_long(one, other) }
  }
}

// Returns the place of the student whom the next visit is for, in a queue that's in the usual
// order.
pub fn next_place(queue: [Waiting], last_was_out_of_turn: Bool) -> Size? {
  claim (result is none) == queue.is_empty()
  claim if result is some(place) {
    place < queue.size
      and if queue.any(one => one.is_overdue) and not last_was_out_of_turn {
        is_oldest_overdue(queue, queue[place])
      } else {
        place == 0
      }
  }

  oldest = try queue.find_min_by(one => (not one.is_overdue, one.ticket.asked_at, one.key.2[..]))
  if queue[oldest].is_overdue and not last_was_out_of_turn { oldest } else { 0 }
}

// `members` has the student whom the visit is for, and then those who match them. `lead_rank` of
// those are ahead of that student in the usual order.
pub data Group { members: List<Waiting>, lead_rank: Size, is_out_of_turn: Bool }

// Returns the students for the next visit.
pub fn next_group(waiting: [Waiting], last_was_out_of_turn: Bool) -> Group? {
  claim (result is none) == waiting.is_empty()
  claim if result is some(group) {
    is_drawn_from(waiting, group.members)
      and is_for_next_student(waiting, group, last_was_out_of_turn)
      and is_filled_fairly(waiting, group.members)
      and is_ranked(group)
  }

  // Nobody who asked for private help is grouped.
  claim if result is some(group) {
    every member in group.members {
      if member.ticket.is_private { group.members.size == 1 }
    }
  }

  queue = in_order(waiting)
  proof permutation_distinct(queue, waiting, one => one.key)
  place = try next_place(queue, last_was_out_of_turn)
  lead = queue[place]
  var members: List<Waiting> = [lead], lead_rank: Size = 0
  for at, other in queue {
    invariant 1 <= members.size <= 6 and members[0] == lead
    invariant lead_rank < members.size and if at <= place { lead_rank == members.size - 1 }
    invariant every joined in 1..members.size {
      if joined <= lead_rank {
        is_as_deserving(members[joined], lead)
      } else {
        is_as_deserving(lead, members[joined])
      }
    }

    invariant every joined in 1..members.size {
      every later in at..queue.size { is_as_deserving(members[joined], queue[later]) }
    }

    invariant if queue.all_distinct(one => one.key) {
      members.all_distinct(one => one.key) and every joined in 1..members.size {
        every later in at..queue.size { members[joined].key != queue[later].key }
      }
    }

    invariant every seen in 0..at {
      if may_join(lead, queue[seen]) and not members.has(queue[seen]) {
        members.size == 6 and every joined in 1..6 { is_as_deserving(members[joined], queue[seen]) }
      }
    }

    if at != place and members.size < largest_group and may_join(lead, other) {
      members.push(other)
      if at < place { lead_rank += 1 }
    }
  }

  Group { members, lead_rank, is_out_of_turn: place != 0 }
}

spec fn is_drawn_from(waiting: [Waiting], members: [Waiting]) -> Bool {
  1 <= members.size <= 6
    and (every member in members {
      any one in waiting { identical(one, member) }
    })
    and if waiting.all_distinct(one => one.key) { members.all_distinct(one => one.key) }
}

spec fn is_for_next_student(waiting: [Waiting], group: Group, last_was_out_of_turn: Bool) -> Bool {
  lead = group.members.first() else return false
  is_right_student = if waiting.any(one => one.is_overdue) and not last_was_out_of_turn {
    is_oldest_overdue(waiting, lead)
  } else {
    not group.is_out_of_turn
  }

  is_right_student
    and if group.is_out_of_turn {
      any other in waiting {
        is_as_deserving(other, lead)
          and if waiting.all_distinct(one => one.key) { other.key != lead.key }
      }
    } else {
      every other in waiting { is_as_deserving(lead, other) }
    }
}

// The rest match the first, and are in the usual order. A student who matches is left out only if
// the five other places went to students who deserve them as much.
spec fn is_filled_fairly(waiting: [Waiting], members: [Waiting]) -> Bool {
  lead = members.first() else return false
  (every at in 1..members.size { lead.ticket.problem.matches(members[at].ticket.problem) })
    and (every later in 1..members.size {
      every earlier in 1..later { is_as_deserving(members[earlier], members[later]) }
    })
    and every other in waiting {
      if not lead.ticket.is_private
          and not other.ticket.is_private
          and lead.ticket.problem.matches(other.ticket.problem)
          and not members.has(other) {
        members.size == 6 and every at in 1..6 { is_as_deserving(members[at], other) }
      }
    }
}

// The first member's place in the usual order decides who is charged an odd minute.
spec fn is_ranked(group: Group) -> Bool {
  group.lead_rank < group.members.size and every at in 1..group.members.size {
    if at <= group.lead_rank {
      is_as_deserving(group.members[at], group.members[0])
    } else {
      is_as_deserving(group.members[0], group.members[at])
    }
  }
}

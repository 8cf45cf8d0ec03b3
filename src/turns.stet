// Whose turn it is, and who is helped along with them.
import ./state { WaitLimit }
import ./ticket { Ticket, TicketKey }

pub const largest_group = 6

// A ticket in the queue. `minutes_had` is all the help that its student has had in this lab.
pub data Waiting { key: TicketKey, ticket: Ticket, minutes_had: Int, is_overdue: Bool }

// For a ticket that's waiting.
pub fn is_overdue(ticket: Ticket, limit: WaitLimit?, now: Moment) -> Bool {
  limit is some(seconds) and now - ticket.queued_at() >= Duration.from_seconds(seconds)
}

spec fn is_as_deserving(one: Waiting, other: Waiting) -> Bool {
  one.minutes_had < other.minutes_had
    or (one.minutes_had == other.minutes_had and one.ticket.asked_at <= other.ticket.asked_at)
}

// Returns the queue with the most deserving first. Ids rise with time, so they settle a tie.
pub fn in_order(waiting: [Waiting]) -> List<Waiting> {
  claim is_permutation(result, waiting)
  claim every later in 0..result.size {
    every earlier in 0..later { is_as_deserving(result[earlier], result[later]) }
  }

  waiting.sorted_by(one => (one.minutes_had, one.ticket.asked_at, one.key.2[..]))
}

fn may_join(lead: Waiting, other: Waiting) -> Bool {
  not lead.ticket.is_private
    and not other.ticket.is_private
    and lead.ticket.problem.matches(other.ticket.problem)
}

// Returns the students for the next visit: the most deserving, and then those who match them.
pub fn next_group(waiting: [Waiting]) -> List<Waiting> {
  claim result.is_empty() == waiting.is_empty()
  claim result.size <= 6
  claim every member in result {
    any one in waiting { identical(one, member) }
  }

  claim if waiting.all_distinct(one => one.key) { result.all_distinct(one => one.key) }

  // Nobody who asked for private help is grouped.
  claim every member in result {
    if member.ticket.is_private { result.size == 1 }
  }

  // The visit goes to the most deserving student, and everyone else in it matches them.
  claim every other in waiting { is_as_deserving(result[0], other) }
  claim every at in 1..result.size { result[0].ticket.problem.matches(result[at].ticket.problem) }

  // The group is in the same order, which decides who is charged an odd minute.
  claim every later in 0..result.size {
    every earlier in 0..later { is_as_deserving(result[earlier], result[later]) }
  }

  // A student who matches is left out only if the group is full of students who deserve it as much.
  claim every other in waiting {
    if not result[0].ticket.is_private
        and not other.ticket.is_private
        and result[0].ticket.problem.matches(other.ticket.problem)
        and not result.has(other) {
      result.size == 6 and every member in result { is_as_deserving(member, other) }
    }
  }

  queue = in_order(waiting)
  proof permutation_distinct(queue, waiting, one => one.key)
  lead = queue.first() else return []
  var group: List<Waiting> = [lead]
  for at in 1..queue.size {
    invariant 1 <= group.size <= 6 and group[0] == lead
    invariant every member in group {
      every later in at..queue.size { is_as_deserving(member, queue[later]) }
    }

    invariant if queue.all_distinct(one => one.key) {
      group.all_distinct(one => one.key) and every member in group {
        every later in at..queue.size { member.key != queue[later].key }
      }
    }

    invariant every seen in 0..at {
      if may_join(lead, queue[seen]) and not group.has(queue[seen]) {
        group.size == 6 and every member in group { is_as_deserving(member, queue[seen]) }
      }
    }

    other = queue[at]
    if group.size < largest_group and may_join(lead, other) { group.push(other) }
  }

  group
}

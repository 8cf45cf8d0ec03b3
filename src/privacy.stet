// Proves that what a student is told, as they list, answer or withdraw their tickets, depends only
// on those tickets, the time and which lab is open. Nothing calls this code.
import error
import ./state { State }
import ./ticket { Answer, TicketKey }
import ./tickets { TicketView }

// Two states may differ in anything else: other students' tickets, the visits and the report.
spec fn have_same_tickets(one: State, other: State, student: Str) -> Bool {
  one.open_lab == other.open_lab and every key: TicketKey {
    if key.1 == student { identical(one.tickets.row(key), other.tickets.row(key)) }
  }
}

pub proof fn list_tells_nothing_of_others(one: State, other: State, student: Str) {
  require have_same_tickets(one, other, student)
  claim identical(tickets.list_for(one, student), tickets.list_for(other, student))

  if one.open_lab is some(lab) { rows_agree(one, other, lab, student) }
}

proof fn rows_agree(one: State, other: State, lab: Str, student: Str) {
  require have_same_tickets(one, other, student)
  claim identical(one.rows_of(lab, student), other.rows_of(lab, student))

  spec ours = one.rows_of(lab, student)
  spec theirs = other.rows_of(lab, student)
  prove ours.strictly_sorted((a, b) => a.0 < b.0)
  prove theirs.strictly_sorted((a, b) => a.0 < b.0)

  // Both are in order, so it's enough that each has the other's rows.
  prove every row in ours {
    any same in theirs { identical(same, row) }
  }

  prove every row in theirs {
    any same in ours { identical(same, row) }
  }

  same_members_sorted(ours, theirs, (a, b) => a.0 < b.0)
}

type Outcome = replied(TicketView) | refused(error.Error)

fn outcome_of(edit state: State, student: Str, id: Str, said: Answer, now: Moment) -> Outcome {
  reply = tickets.answer_for(edit state, student, id, said, now) catch refusal {
    return :refused(refusal)
  }

  :replied(reply)
}

// `id` may be anyone's. A refusal could tell as much as a reply, so those are compared too.
pub fn answer_tells_nothing_of_others(
  edit one: State,
  edit other: State,
  student: Str,
  id: Str,
  said: Answer,
  now: Moment,
) -> ProofOnly<Bool> fails nothing {
  claim result

  spec are_alike = have_same_tickets(one, other, student)
  first = outcome_of(edit one, student, id, said, now)
  second = outcome_of(edit other, student, id, said, now)
  proof_only(not are_alike or identical(first, second))
}

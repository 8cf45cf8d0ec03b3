// What's always true of the saved data. A new server starts out this way, and `State.rules`
// requires every change to keep it so. None of this runs.
part of state

pub spec fn State.minutes_charged_in(self, lab: Str) -> Int {
  @tickets.entries().sum(row => if row.0.0 == lab { row.1.minutes } else { 0 })
}

pub spec fn State.minutes_visited_in(self, lab: Str) -> Int {
  @visits.entries().sum(row => if row.0.0 == lab { row.1.minutes else 0 } else { 0 })
}

// In each lab, the tickets have been charged just what its visits took.
pub spec fn State.is_balanced(self) -> Bool {
  every lab: Text { @minutes_charged_in(lab) == @minutes_visited_in(lab) }
}

pub proof fn new_state_is_balanced() { claim State {}.is_balanced() }

spec fn State.is_visiting(self, visit: VisitKey, ticket: TicketKey) -> Bool {
  @visits.row(visit) is some(found) and found.is_under_way() and found.tickets.has(ticket)
}

// A ticket that's in a visit is out of the queue, and isn't in a second one.
spec fn State.has_no_double_visit(self) -> Bool {
  every visit: VisitKey {
    every ticket: TicketKey {
      if @is_visiting(visit, ticket) {
        @tickets.row(ticket)?.status == :being_helped
          and every other: VisitKey { other == visit or not @is_visiting(other, ticket) }
      }
    }
  }
}

pub proof fn new_state_has_no_double_visit() { claim State {}.has_no_double_visit() }

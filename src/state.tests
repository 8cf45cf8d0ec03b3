// The states and edits with which the files named *_rules.tests break each rule on purpose. The
// routes never break one, so nothing else would notice if a rule were weakened or removed.
import ./samples { new_ticket }

// Returns the name or the message of the rule that an edit breaks, or none if it's allowed.
fn broken_by(before: State, user_id: Str, role: Int, make_edit: fn(edit State)) -> Text? {
  var after = copy before, tx = saved_state.fake_tx(user_id, Moment.epoch(), role: role)
  make_edit(edit after)
  saved_state.run_rules(before, after, edit tx)
  tx.broken_rule.map(broken => "{broken.text()}")
}

fn open_monday(edit state: State) {
  state.labs.put("monday", Lab { title: "Monday", opened_at: Moment.epoch() })
  state.open_lab = "monday"
}

fn set_limit(edit state: State) {
  expect state.labs.update("monday", lab => lab.wait_limit = 60)
}

fn key_of(student: Str) -> TicketKey { ("monday", student, "1") }

// Ann, Bo and Pia are waiting, and Pia has asked for private help.
fn monday() -> State {
  var state = State {}
  open_monday(edit state)
  state.topics.put(("monday", "1"), new_ticket().problem)
  for student in ["ann", "bo", "pia"] {
    state.tickets.put(key_of(student), new_ticket(is_private: student == "pia"))
  }

  state
}

fn edit_ticket(edit state: State, student: Str, change: fn(edit Ticket)) {
  expect state.tickets.update(key_of(student), change)
}

fn add_old_tickets(edit state: State, student: Str, count: Int) {
  ticket = Ticket { ..new_ticket(), status: :withdrawn }
  for number in 0..count {
    state.tickets.put(("monday", student, "old {number}"), ticket)
  }
}

fn start_visit(edit state: State, id: Str, students: [Str]) {
  tickets = students.map(student => key_of(student))
  state.visits.put(("monday", id), Visit { assistant: id, started_at: Moment.epoch(), tickets })
  for student in students {
    edit_ticket(edit state, student, ticket => ticket.status = :being_helped)
  }
}

// Tom is with Ann and Bo, and Uma is with Pia.
fn busy_monday() -> State {
  var state = monday()
  start_visit(edit state, "tom", ["ann", "bo"])
  start_visit(edit state, "uma", ["pia"])
  state
}

fn edit_visit(edit state: State, id: Str, change: fn(edit Visit)) {
  expect state.visits.update(("monday", id), change)
}

// Finishes Tom's visit after five minutes, and charges these students.
fn finish_toms_visit(edit state: State, shares: [(Str, Size)]) {
  edit_visit(edit state, "tom", visit => visit.minutes = 5)
  for (student, share) in shares {
    edit_ticket(edit state, student, ticket => {
      ticket.status = :visited
      ticket.minutes += share
    })
  }
}

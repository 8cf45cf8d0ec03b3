// These tests break each rule on purpose, with the helpers in state.tests.
import ./access { student_role }
import ./samples { new_ticket }

// ## Tickets

fn withdraw_ann(edit state: State) {
  edit_ticket(edit state, "ann", ticket => ticket.status = :withdrawn)
}

test "a closed lab's tickets don't change" {
  closed = State { ..monday(), open_lab: none }
  expect broken_by(closed, "ann", student_role, withdraw_ann)
    == "a closed lab's tickets don't change"
}

test "only a ticket's status, minutes and stretches change" {
  broken = broken_by(monday(), "pia", student_role, state => match each(0..8) {
    0 => edit_ticket(edit state, "pia", ticket => ticket.asked_at += 1s)
    1 => edit_ticket(edit state, "pia", ticket => ticket.is_private = false)
    2 => edit_ticket(edit state, "pia", ticket => ticket.seat = "B2")
    3 => edit_ticket(edit state, "pia", ticket => ticket.exercise = "4")
    4 => edit_ticket(edit state, "pia", ticket => ticket.error_text = Frozen.of("EOFError"))
    5 => edit_ticket(edit state, "pia", ticket => ticket.problem = Frozen.of(Problem("3", "EOF")))
    6 => edit_ticket(edit state, "pia", ticket => ticket.topic = "2")
    else => state.tickets.remove(key_of("pia"))
  })

  expect broken == "only a ticket's status, minutes and stretches change"
}

fn broken_by_asking(ticket: Ticket) -> Text? {
  broken_by(monday(), "cy", student_role, state => state.tickets.put(key_of("cy"), ticket))
}

test "a new ticket starts to wait now" {
  rule = "a new ticket starts to wait now"
  expect broken_by_asking(new_ticket()) is none
  expect broken_by_asking(Ticket { ..new_ticket(), asked_at: Moment.epoch() - 1s }) == rule
  expect broken_by_asking(Ticket { ..new_ticket(), status: :visited }) == rule
  expect broken_by_asking(Ticket { ..new_ticket(), minutes: 1 }) == rule
}

test "a student can withdraw or answer, and make no other change of status" {
  (was, now) = (each(Status.all), each(Status.all))
  var before = monday()
  edit_ticket(edit before, "ann", ticket => ticket.status = was)
  broken = broken_by(before, "ann", student_role, state => {
    edit_ticket(edit state, "ann", ticket => if now != was { ticket.move_to(now, Moment.epoch()) })
  })

  match (was, now) {
    (:waiting, :withdrawn) | (:visited, :waiting | :unstuck | :withdrawn) => expect broken is none
    (:waiting, :being_helped) => {
      expect broken == "a student is being helped just while their visit lasts"
    }
    (:being_helped, :visited) => expect broken == "only its own visit charges a ticket"
    _ if was == now => expect broken is none
    else => expect broken == "a ticket's status moves one step at a time"
  }
}

test "a stretch begins just when a ticket joins the queue" {
  (rule, earlier) = ("a ticket times each of its stretches", Moment.epoch() - 1h)
  expect broken_by_asking(Ticket { ..new_ticket(), requeued_at: earlier }) == rule

  var before = monday()
  edit_ticket(edit before, "ann", ticket => ticket.status = :visited)
  broken = broken_by(before, "ann", student_role, state => match each(0..3) {
    0 => edit_ticket(edit state, "ann", ticket => ticket.status = :waiting)
    1 => edit_ticket(edit state, "ann", ticket => ticket.move_to(:waiting, earlier))
    else => edit_ticket(edit state, "bo", ticket => ticket.requeued_at = Moment.epoch())
  })

  expect broken == rule
}

test "a stretch is counted just when its ticket leaves the queue" {
  rule = "a ticket times each of its stretches"
  expect broken_by_asking(Ticket { ..new_ticket(), longest_ended_stretch: 1s }) == rule

  var before = monday()
  edit_ticket(edit before, "ann", ticket => ticket.requeued_at = Moment.epoch() - 9s)
  (status, counted) = (each(Status.waiting, Status.withdrawn), each(0s, 9s, 10s))
  broken = broken_by(
    before,
    "ann",
    student_role,
    state => edit_ticket(edit state, "ann", ticket => {
      ticket.status = status
      ticket.longest_ended_stretch = counted
    }),
  )

  expect broken == if counted == (if status is :waiting { 0s } else { 9s }) { none } else { rule }
}

test "only its student speaks for a ticket" {
  rule = "only its student speaks for a ticket"
  expect broken_by(monday(), "ann", student_role, withdraw_ann) is none
  expect broken_by(monday(), "bo", student_role, withdraw_ann) == rule
  expect broken_by(monday(), "ida", instructor_role, withdraw_ann) == rule
  expect broken_by(
    monday(),
    "bo",
    student_role,
    state => state.tickets.put(key_of("cy"), new_ticket()),
  ) == rule
}

// ## Topics

test "a ticket is filed under a problem like its own" {
  rule = "a ticket is filed under a problem like its own"
  expect broken_by_asking(Ticket { ..new_ticket(), topic: "2" }) == rule
  expect broken_by_asking(Ticket { ..new_ticket(), problem: Frozen.of(Problem("3", "EOFError")) })
    == rule
}

test "a line of the report keeps its problem" {
  broken = broken_by(monday(), "ann", student_role, state => if each(true, false) {
    state.topics.put(("monday", "1"), Frozen.of(Problem("3", "EOFError")))
  } else {
    state.topics.remove(("monday", "1"))
  })

  expect broken == "a line of the report keeps its problem"
}

// ## Quotas

test "a student has at most 100 tickets in a lab" {
  var before = monday()
  add_old_tickets(edit before, "cy", 99)
  ask = new_ticket()
  expect broken_by(before, "cy", student_role, state => state.tickets.put(key_of("cy"), ask))
    is none
  add_old_tickets(edit before, "cy", 100)
  expect broken_by(before, "cy", student_role, state => state.tickets.put(key_of("cy"), ask))
    == "You have too many tickets in this lab."
}

test "a lab has at most 5,000 tickets" {
  var before = monday()
  add_old_tickets(edit before, "dee", 4_996)
  ask = new_ticket()
  expect broken_by(before, "cy", student_role, state => state.tickets.put(key_of("cy"), ask))
    is none
  add_old_tickets(edit before, "dee", 4_997)
  expect broken_by(before, "cy", student_role, state => state.tickets.put(key_of("cy"), ask))
    == "This lab has too many tickets."
}

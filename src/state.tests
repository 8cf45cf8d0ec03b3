// These tests break each rule in `State.rules` on purpose. The routes never do, so nothing else
// would notice if a rule were weakened or removed.
import ./samples { new_ticket }

// Returns the name or the message of the rule that an edit breaks, or none if it's allowed.
fn broken_by(before: State, user_id: Str, role: Int, make_edit: fn(edit State)) -> Text? {
  var after = copy before, tx = saved_state.fake_tx(user_id, Moment.epoch(), role: role)
  make_edit(edit after)
  saved_state.run_rules(before, after, edit tx)
  tx.broken_rule.map(broken => "{broken.text()}")
}

fn open_monday(edit state: State) {
  state.labs.put("monday", Lab { title: "Monday", opened_at: Moment.epoch() })
  state.open_lab = "monday"
}

test "only an instructor opens, changes or closes a lab" {
  expect broken_by(State {}, "ida", instructor_role, open_monday) is none
  expect broken_by(State {}, "ann", 0, open_monday)
    == "only an instructor opens, changes or closes a lab"
}

fn set_limit(edit state: State) {
  expect state.labs.update("monday", lab => lab.wait_limit = 60)
}

test "only an instructor changes a lab's wait limit" {
  expect broken_by(monday(), "ida", instructor_role, set_limit) is none
  expect broken_by(monday(), "tom", assistant_role, set_limit)
    == "only an instructor opens, changes or closes a lab"
}

fn list_ann(edit state: State) { state.class_list = Frozen.of(["ann"]) }

test "only an instructor changes the class list" {
  expect broken_by(State {}, "ida", instructor_role, list_ann) is none
  expect broken_by(State {}, "tom", assistant_role, list_ann)
    == "only an instructor changes the class list"
}

fn key_of(student: Str) -> TicketKey { ("monday", student, "1") }

// Ann, Bo and Pia are waiting, and Pia has asked for private help.
fn monday() -> State {
  var state = State {}
  open_monday(edit state)
  state.topics.put(("monday", "1"), new_ticket().problem)
  for student in ["ann", "bo", "pia"] {
    state.tickets.put(key_of(student), new_ticket(is_private: student == "pia"))
  }

  state
}

fn edit_ticket(edit state: State, student: Str, change: fn(edit Ticket)) {
  expect state.tickets.update(key_of(student), change)
}

fn withdraw_ann(edit state: State) {
  edit_ticket(edit state, "ann", ticket => ticket.status = :withdrawn)
}

test "a closed lab is never opened again" {
  closed = State { ..monday(), open_lab: none }
  expect broken_by(closed, "ida", instructor_role, open_monday)
    == "a closed lab is never opened again"
}

fn give_closing_time(edit state: State) {
  expect state.labs.update("monday", lab => lab.closed_at = Moment.epoch())
}

test "a lab is kept, and is open just until it has a closing time" {
  closing = broken_by(monday(), "ida", instructor_role, state => {
    give_closing_time(edit state)
    state.open_lab = none
  })

  expect closing is none
  broken = broken_by(monday(), "ida", instructor_role, state => match each(0..4) {
    0 => give_closing_time(edit state)
    1 => state.open_lab = none
    2 => state.labs.remove("monday")
    else => state.labs.put("tuesday", Lab { title: "Tuesday", opened_at: Moment.epoch() })
  })

  expect broken == "a lab is kept, and is open just until it has a closing time"
}

test "a closed lab's tickets don't change" {
  closed = State { ..monday(), open_lab: none }
  expect broken_by(closed, "ann", 0, withdraw_ann) == "a closed lab's tickets don't change"
}

test "only a ticket's status, minutes and stretches change" {
  broken = broken_by(monday(), "pia", 0, state => match each(0..8) {
    0 => edit_ticket(edit state, "pia", ticket => ticket.asked_at += 1s)
    1 => edit_ticket(edit state, "pia", ticket => ticket.is_private = false)
    2 => edit_ticket(edit state, "pia", ticket => ticket.seat = "B2")
    3 => edit_ticket(edit state, "pia", ticket => ticket.exercise = "4")
    4 => edit_ticket(edit state, "pia", ticket => ticket.error_text = Frozen.of("EOFError"))
    5 => edit_ticket(edit state, "pia", ticket => ticket.problem = Frozen.of(Problem("3", "EOF")))
    6 => edit_ticket(edit state, "pia", ticket => ticket.topic = "2")
    else => state.tickets.remove(key_of("pia"))
  })

  expect broken == "only a ticket's status, minutes and stretches change"
}

fn broken_by_asking(ticket: Ticket) -> Text? {
  broken_by(monday(), "cy", 0, state => state.tickets.put(key_of("cy"), ticket))
}

test "a new ticket starts to wait now" {
  rule = "a new ticket starts to wait now"
  expect broken_by_asking(new_ticket()) is none
  expect broken_by_asking(Ticket { ..new_ticket(), asked_at: Moment.epoch() - 1s }) == rule
  expect broken_by_asking(Ticket { ..new_ticket(), status: :visited }) == rule
  expect broken_by_asking(Ticket { ..new_ticket(), minutes: 1 }) == rule
}

test "nobody who's off the class list makes a ticket" {
  var before = monday()
  list_ann(edit before)
  expect broken_by(before, "cy", 0, state => state.tickets.put(key_of("cy"), new_ticket()))
    == "nobody who's off the class list makes a ticket"
  expect broken_by(before, "bo", 0, state => {
    edit_ticket(edit state, "bo", ticket => ticket.status = :withdrawn)
  }) is none
}

test "a ticket is filed under a problem like its own" {
  rule = "a ticket is filed under a problem like its own"
  expect broken_by_asking(Ticket { ..new_ticket(), topic: "2" }) == rule
  expect broken_by_asking(Ticket { ..new_ticket(), problem: Frozen.of(Problem("3", "EOFError")) })
    == rule
}

test "a line of the report keeps its problem" {
  broken = broken_by(monday(), "ann", 0, state => if each(true, false) {
    state.topics.put(("monday", "1"), Frozen.of(Problem("3", "EOFError")))
  } else {
    state.topics.remove(("monday", "1"))
  })

  expect broken == "a line of the report keeps its problem"
}

test "a student can withdraw or answer, and make no other change of status" {
  (was, now) = (each(Status.all), each(Status.all))
  var before = monday()
  edit_ticket(edit before, "ann", ticket => ticket.status = was)
  broken = broken_by(before, "ann", 0, state => {
    edit_ticket(edit state, "ann", ticket => if now != was { ticket.move_to(now, Moment.epoch()) })
  })

  match (was, now) {
    (:waiting, :withdrawn) | (:visited, :waiting | :unstuck | :withdrawn) => expect broken is none
    (:waiting, :being_helped) => {
      expect broken == "a student is being helped just while their visit lasts"
    }
    (:being_helped, :visited) => expect broken == "only its own visit charges a ticket"
    _ if was == now => expect broken is none
    else => expect broken == "a ticket's status moves one step at a time"
  }
}

test "a stretch begins just when a ticket joins the queue" {
  (rule, earlier) = ("a ticket times each of its stretches", Moment.epoch() - 1h)
  expect broken_by_asking(Ticket { ..new_ticket(), requeued_at: earlier }) == rule

  var before = monday()
  edit_ticket(edit before, "ann", ticket => ticket.status = :visited)
  broken = broken_by(before, "ann", 0, state => match each(0..3) {
    0 => edit_ticket(edit state, "ann", ticket => ticket.status = :waiting)
    1 => edit_ticket(edit state, "ann", ticket => ticket.move_to(:waiting, earlier))
    else => edit_ticket(edit state, "bo", ticket => ticket.requeued_at = Moment.epoch())
  })

  expect broken == rule
}

test "a stretch is counted just when its ticket leaves the queue" {
  rule = "a ticket times each of its stretches"
  expect broken_by_asking(Ticket { ..new_ticket(), longest_ended_stretch: 1s }) == rule

  var before = monday()
  edit_ticket(edit before, "ann", ticket => ticket.requeued_at = Moment.epoch() - 9s)
  (status, counted) = (each(Status.waiting, Status.withdrawn), each(0s, 9s, 10s))
  broken = broken_by(before, "ann", 0, state => edit_ticket(edit state, "ann", ticket => {
    ticket.status = status
    ticket.longest_ended_stretch = counted
  }))

  expect broken == if counted == (if status is :waiting { 0s } else { 9s }) { none } else { rule }
}

test "only its student speaks for a ticket" {
  rule = "only its student speaks for a ticket"
  expect broken_by(monday(), "ann", 0, withdraw_ann) is none
  expect broken_by(monday(), "bo", 0, withdraw_ann) == rule
  expect broken_by(monday(), "ida", instructor_role, withdraw_ann) == rule
  expect broken_by(monday(), "bo", 0, state => state.tickets.put(key_of("cy"), new_ticket()))
    == rule
}

fn add_old_tickets(edit state: State, student: Str, count: Int) {
  ticket = Ticket { ..new_ticket(), status: :withdrawn }
  for number in 0..count {
    state.tickets.put(("monday", student, "old {number}"), ticket)
  }
}

test "a student has at most 100 tickets in a lab" {
  var before = monday()
  add_old_tickets(edit before, "cy", 99)
  ask = new_ticket()
  expect broken_by(before, "cy", 0, state => state.tickets.put(key_of("cy"), ask)) is none
  add_old_tickets(edit before, "cy", 100)
  expect broken_by(before, "cy", 0, state => state.tickets.put(key_of("cy"), ask))
    == "You have too many tickets in this lab."
}

test "a lab has at most 5,000 tickets" {
  var before = monday()
  add_old_tickets(edit before, "dee", 4_996)
  ask = new_ticket()
  expect broken_by(before, "cy", 0, state => state.tickets.put(key_of("cy"), ask)) is none
  add_old_tickets(edit before, "dee", 4_997)
  expect broken_by(before, "cy", 0, state => state.tickets.put(key_of("cy"), ask))
    == "This lab has too many tickets."
}

fn start_visit(edit state: State, id: Str, students: [Str]) {
  tickets = students.map(student => key_of(student))
  state.visits.put(("monday", id), Visit { assistant: id, started_at: Moment.epoch(), tickets })
  for student in students {
    edit_ticket(edit state, student, ticket => ticket.status = :being_helped)
  }
}

fn broken_by_visit(before: State, students: [Str]) -> Text? {
  broken_by(before, "tom", assistant_role, state => start_visit(edit state, "tom", students))
}

test "a private student is never grouped" {
  expect broken_by_visit(monday(), ["ann", "bo"]) is none
  expect broken_by_visit(monday(), ["pia"]) is none
  expect broken_by_visit(monday(), ["ann", "pia"]) == "a private student is never grouped"
  expect broken_by_visit(monday(), ["pia", "ann"]) == "a private student is never grouped"
}

test "two assistants are never sent to one student" {
  var before = monday()
  start_visit(edit before, "uma", ["ann"])
  expect broken_by_visit(before, ["ann"]) == "a visit takes its students out of the queue"
}

test "only an assistant makes a visit" {
  expect broken_by(monday(), "bo", 0, state => start_visit(edit state, "bo", ["ann"]))
    == "only an assistant makes a visit"
}

test "a student is being helped just while their visit lasts" {
  rule = "a student is being helped just while their visit lasts"
  expect broken_by(monday(), "bo", 0, state => {
    edit_ticket(edit state, "ann", ticket => ticket.status = :being_helped)
  }) == rule

  expect broken_by_visit(monday(), ["ann", "ann"]) == rule
}

test "a new visit has its lab's highest id" {
  (earlier, broken) = each(("sam", none), ("uma", some("a new visit has its lab's highest id")))
  var before = monday()
  start_visit(edit before, earlier, ["pia"])
  expect broken_by_visit(before, ["ann"]) == broken
}

fn start_out_of_turn(edit state: State, id: Str, student: Str) {
  start_visit(edit state, id, [student])
  edit_visit(edit state, id, visit => visit.is_out_of_turn = true)
}

test "a visit only goes out of turn under a limit, and never twice in a row" {
  rule = "a visit only goes out of turn under a limit, and never twice in a row"
  (has_limit, is_second) = (each(false, true), each(false, true))
  var before = monday()
  if has_limit { set_limit(edit before) }
  if is_second { start_out_of_turn(edit before, "sam", "pia") }
  broken =
    broken_by(before, "tom", assistant_role, state => start_out_of_turn(edit state, "tom", "bo"))
  expect broken == if has_limit and not is_second { none } else { rule }
}

// Tom is with Ann and Bo, and Uma is with Pia.
fn busy_monday() -> State {
  var state = monday()
  start_visit(edit state, "tom", ["ann", "bo"])
  start_visit(edit state, "uma", ["pia"])
  state
}

fn edit_visit(edit state: State, id: Str, change: fn(edit Visit)) {
  expect state.visits.update(("monday", id), change)
}

// Finishes Tom's visit after five minutes, and charges these students.
fn finish_toms_visit(edit state: State, shares: [(Str, Size)]) {
  edit_visit(edit state, "tom", visit => visit.minutes = 5)
  for (student, share) in shares {
    edit_ticket(edit state, student, ticket => {
      ticket.status = :visited
      ticket.minutes += share
    })
  }
}

fn broken_by_charging(shares: [(Str, Size)]) -> Text? {
  broken_by(busy_monday(), "tom", assistant_role, state => finish_toms_visit(edit state, shares))
}

test "students are charged just what visits took" {
  rule = "students are charged just what visits took"
  expect broken_by_charging([("ann", 3), ("bo", 2)]) is none
  expect broken_by_charging([("ann", 2), ("bo", 2)]) == rule
  expect broken_by_charging([("ann", 3), ("bo", 3)]) == rule
}

// In the tests below, the totals always agree.

test "a visit charges each of its students their share" {
  rule = "a visit charges each of its students their share"
  expect broken_by_charging([("ann", 5), ("bo", 0)]) == rule
  expect broken_by_charging([("ann", 2), ("bo", 3)]) == rule
  expect broken_by_charging([("ann", 3), ("pia", 2)]) == rule
}

test "the odd minute goes by the usual order, and not to whoever is listed first" {
  var before = busy_monday()
  edit_visit(edit before, "tom", visit => visit.lead_rank = 1)
  (anns, bos) = each((2, 3), (3, 2))
  broken = broken_by(before, "tom", assistant_role, state => {
    finish_toms_visit(edit state, [("ann", anns), ("bo", bos)])
  })

  expect broken == if bos == 3 { none } else { "a visit charges each of its students their share" }
}

test "only its own visit charges a ticket" {
  rule = "only its own visit charges a ticket"
  var before = busy_monday()
  add_old_tickets(edit before, "ann", 1)
  edit_ticket(edit before, "ann", ticket => ticket.minutes = 4)
  expect broken_by(before, "ann", 0, state => {
    edit_ticket(edit state, "ann", ticket => ticket.minutes = 0)
    expect state.tickets.update(("monday", "ann", "old 0"), ticket => ticket.minutes = 4)
  }) == rule

  // Pia is let go in the middle of Uma's visit.
  expect broken_by_charging([("ann", 3), ("bo", 2), ("pia", 0)]) == rule
}

const only_grows_or_finishes = "a visit only changes by gaining a student, or by finishing once"

test "a visit only changes by gaining a student, or by finishing once" {
  var before = busy_monday()
  finish_toms_visit(edit before, [("ann", 0), ("bo", 0)])
  edit_visit(edit before, "tom", visit => visit.minutes = 0)
  to_nobody = Visit { assistant: "vic", started_at: Moment.epoch(), tickets: [] }
  broken = broken_by(before, "tom", assistant_role, state => match each(0..5) {
    0 => edit_visit(edit state, "uma", visit => visit.assistant = "vic")
    1 => edit_visit(edit state, "uma", visit => visit.started_at -= 1m)
    2 => edit_visit(edit state, "tom", visit => visit.minutes = none)
    3 => state.visits.put(("monday", "vic"), to_nobody)
    else => state.visits.remove(("monday", "tom"))
  })

  expect broken == only_grows_or_finishes
}

// Tom is with these students. Ann and Bo are waiting, unless they're among them, and so is Pia.
fn tom_is_with(students: [Str]) -> State {
  var state = monday()
  for student in students {
    if not state.tickets.has(key_of(student)) { state.tickets.put(key_of(student), new_ticket()) }
  }

  start_visit(edit state, "tom", students)
  state
}

fn add_to_toms_visit(edit state: State, student: Str) {
  edit_visit(edit state, "tom", visit => visit.tickets.push(key_of(student)))
  edit_ticket(edit state, student, ticket => ticket.status = :being_helped)
}

fn broken_by_adding(before: State, student: Str) -> Text? {
  broken_by(before, "tom", assistant_role, state => add_to_toms_visit(edit state, student))
}

test "a private student is never added, and nobody is added to their visit" {
  expect broken_by_adding(tom_is_with(["ann"]), "bo") is none
  expect broken_by_adding(tom_is_with(["ann"]), "pia") == "a private student is never grouped"
  expect broken_by_adding(tom_is_with(["pia"]), "ann") == "a private student is never grouped"
}

test "a student is only added from the queue, and leaves it" {
  rule = "a visit takes its students out of the queue"
  var before = tom_is_with(["ann"])
  expect broken_by(before, "tom", assistant_role, state => {
    edit_visit(edit state, "tom", visit => visit.tickets.push(key_of("bo")))
  }) == rule

  start_visit(edit before, "uma", ["bo"])
  expect broken_by_adding(before, "bo") == rule
}

test "nobody is added to a visit that has finished, is full or has them already" {
  var finished = tom_is_with(["ann"])
  finish_toms_visit(edit finished, [("ann", 5)])
  expect broken_by_adding(finished, "bo") == only_grows_or_finishes
  expect broken_by_adding(tom_is_with(["1", "2", "3", "4", "5"]), "bo") is none
  expect broken_by_adding(tom_is_with(["1", "2", "3", "4", "5", "6"]), "bo")
    == only_grows_or_finishes
  expect broken_by_adding(tom_is_with(["ann"]), "ann") == only_grows_or_finishes
}

test "adding a student changes nothing else about a visit" {
  var before = tom_is_with(["ann", "cy"])
  set_limit(edit before)
  broken = broken_by(before, "tom", assistant_role, state => {
    add_to_toms_visit(edit state, "bo")
    edit_visit(edit state, "tom", visit => match each(0..7) {
      0 => visit.tickets.swap(0, 1)
      1 => visit.tickets.swap(1, 2)
      2 => _ = visit.tickets.remove(1)
      3 => visit.started_at += 1s
      4 => visit.is_out_of_turn = true
      5 => visit.lead_rank = 2
      else => visit.assistant = "uma"
    })
  })

  expect broken == only_grows_or_finishes
}

// These tests break each rule on purpose, with the helpers in state.tests.
import ./access { student_role }
import ./samples { new_ticket }

fn broken_by_visit(before: State, students: [Str]) -> Text? {
  broken_by(before, "tom", assistant_role, state => start_visit(edit state, "tom", students))
}

// Tom is with these students. Ann and Bo are waiting, unless they're among them, and so is Pia.
fn tom_is_with(students: [Str]) -> State {
  var state = monday()
  for student in students {
    if not state.tickets.has(key_of(student)) { state.tickets.put(key_of(student), new_ticket()) }
  }

  start_visit(edit state, "tom", students)
  state
}

fn add_to_toms_visit(edit state: State, student: Str) {
  edit_visit(edit state, "tom", visit => visit.tickets.push(key_of(student)))
  edit_ticket(edit state, student, ticket => ticket.status = :being_helped)
}

fn broken_by_adding(before: State, student: Str) -> Text? {
  broken_by(before, "tom", assistant_role, state => add_to_toms_visit(edit state, student))
}

// ## Visits

test "only an assistant makes a visit" {
  expect broken_by(monday(), "bo", student_role, state => start_visit(edit state, "bo", ["ann"]))
    == "only an assistant makes a visit"
}

test "a private student is never grouped" {
  expect broken_by_visit(monday(), ["ann", "bo"]) is none
  expect broken_by_visit(monday(), ["pia"]) is none
  expect broken_by_visit(monday(), ["ann", "pia"]) == "a private student is never grouped"
  expect broken_by_visit(monday(), ["pia", "ann"]) == "a private student is never grouped"
}

test "a private student is never added, and nobody is added to their visit" {
  expect broken_by_adding(tom_is_with(["ann"]), "bo") is none
  expect broken_by_adding(tom_is_with(["ann"]), "pia") == "a private student is never grouped"
  expect broken_by_adding(tom_is_with(["pia"]), "ann") == "a private student is never grouped"
}

const only_grows_or_finishes = "a visit only changes by gaining a student, or by finishing once"

test "a visit only changes by gaining a student, or by finishing once" {
  var before = busy_monday()
  finish_toms_visit(edit before, [("ann", 0), ("bo", 0)])
  edit_visit(edit before, "tom", visit => visit.minutes = 0)
  to_nobody = Visit { assistant: "vic", started_at: Moment.epoch(), tickets: [] }
  broken = broken_by(before, "tom", assistant_role, state => match each(0..5) {
    0 => edit_visit(edit state, "uma", visit => visit.assistant = "vic")
    1 => edit_visit(edit state, "uma", visit => visit.started_at -= 1m)
    2 => edit_visit(edit state, "tom", visit => visit.minutes = none)
    3 => state.visits.put(("monday", "vic"), to_nobody)
    else => state.visits.remove(("monday", "tom"))
  })

  expect broken == only_grows_or_finishes
}

test "nobody is added to a visit that has finished, is full or has them already" {
  var finished = tom_is_with(["ann"])
  finish_toms_visit(edit finished, [("ann", 5)])
  expect broken_by_adding(finished, "bo") == only_grows_or_finishes
  expect broken_by_adding(tom_is_with(["1", "2", "3", "4", "5"]), "bo") is none
  expect broken_by_adding(tom_is_with(["1", "2", "3", "4", "5", "6"]), "bo")
    == only_grows_or_finishes
  expect broken_by_adding(tom_is_with(["ann"]), "ann") == only_grows_or_finishes
}

test "adding a student changes nothing else about a visit" {
  var before = tom_is_with(["ann", "cy"])
  set_limit(edit before)
  broken = broken_by(before, "tom", assistant_role, state => {
    add_to_toms_visit(edit state, "bo")
    edit_visit(edit state, "tom", visit => match each(0..7) {
      0 => visit.tickets.swap(0, 1)
      1 => visit.tickets.swap(1, 2)
      2 => _ = visit.tickets.remove(1)
      3 => visit.started_at += 1s
      4 => visit.is_out_of_turn = true
      5 => visit.lead_rank = 2
      else => visit.assistant = "uma"
    })
  })

  expect broken == only_grows_or_finishes
}

// ## Who is being helped

test "two assistants are never sent to one student" {
  var before = monday()
  start_visit(edit before, "uma", ["ann"])
  expect broken_by_visit(before, ["ann"]) == "a visit takes its students out of the queue"
}

test "a student is only added from the queue, and leaves it" {
  rule = "a visit takes its students out of the queue"
  var before = tom_is_with(["ann"])
  expect broken_by(before, "tom", assistant_role, state => {
    edit_visit(edit state, "tom", visit => visit.tickets.push(key_of("bo")))
  }) == rule

  start_visit(edit before, "uma", ["bo"])
  expect broken_by_adding(before, "bo") == rule
}

test "a student is being helped just while their visit lasts" {
  rule = "a student is being helped just while their visit lasts"
  expect broken_by(monday(), "bo", student_role, state => {
    edit_ticket(edit state, "ann", ticket => ticket.status = :being_helped)
  }) == rule

  expect broken_by_visit(monday(), ["ann", "ann"]) == rule
}

// ## Turns

fn start_out_of_turn(edit state: State, id: Str, student: Str) {
  start_visit(edit state, id, [student])
  edit_visit(edit state, id, visit => visit.is_out_of_turn = true)
}

test "a visit only goes out of turn under a limit, and never twice in a row" {
  rule = "a visit only goes out of turn under a limit, and never twice in a row"
  (has_limit, is_second) = (each(false, true), each(false, true))
  var before = monday()
  if has_limit { set_limit(edit before) }
  if is_second { start_out_of_turn(edit before, "sam", "pia") }
  broken =
    broken_by(before, "tom", assistant_role, state => start_out_of_turn(edit state, "tom", "bo"))
  expect broken == if has_limit and not is_second { none } else { rule }
}

test "a new visit has its lab's highest id" {
  (earlier, broken) = each(("sam", none), ("uma", some("a new visit has its lab's highest id")))
  var before = monday()
  start_visit(edit before, earlier, ["pia"])
  expect broken_by_visit(before, ["ann"]) == broken
}

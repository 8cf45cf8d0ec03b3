// These tests break each rule on purpose, with the helpers in state.tests.
import ./access { student_role }
import ./samples { new_ticket }

// ## Labs

test "only an instructor opens, changes or closes a lab" {
  expect broken_by(State {}, "ida", instructor_role, open_monday) is none
  expect broken_by(State {}, "ann", student_role, open_monday)
    == "only an instructor opens, changes or closes a lab"
}

test "only an instructor changes a lab's wait limit" {
  expect broken_by(monday(), "ida", instructor_role, set_limit) is none
  expect broken_by(monday(), "tom", assistant_role, set_limit)
    == "only an instructor opens, changes or closes a lab"
}

test "a closed lab is never opened again" {
  closed = State { ..monday(), open_lab: none }
  expect broken_by(closed, "ida", instructor_role, open_monday)
    == "a closed lab is never opened again"
}

fn give_closing_time(edit state: State) {
  expect state.labs.update("monday", lab => lab.closed_at = Moment.epoch())
}

test "a lab is kept, and is open just until it has a closing time" {
  closing = broken_by(monday(), "ida", instructor_role, state => {
    give_closing_time(edit state)
    state.open_lab = none
  })

  expect closing is none
  broken = broken_by(monday(), "ida", instructor_role, state => match each(0..4) {
    0 => give_closing_time(edit state)
    1 => state.open_lab = none
    2 => state.labs.remove("monday")
    else => state.labs.put("tuesday", Lab { title: "Tuesday", opened_at: Moment.epoch() })
  })

  expect broken == "a lab is kept, and is open just until it has a closing time"
}

// ## The class list

fn list_ann(edit state: State) { state.class_list = Frozen.of(["ann"]) }

test "only an instructor changes the class list" {
  expect broken_by(State {}, "ida", instructor_role, list_ann) is none
  expect broken_by(State {}, "tom", assistant_role, list_ann)
    == "only an instructor changes the class list"
}

test "nobody who's off the class list makes a ticket" {
  var before = monday()
  list_ann(edit before)
  expect broken_by(
    before,
    "cy",
    student_role,
    state => state.tickets.put(key_of("cy"), new_ticket()),
  ) == "nobody who's off the class list makes a ticket"
  expect broken_by(before, "bo", student_role, state => {
    edit_ticket(edit state, "bo", ticket => ticket.status = :withdrawn)
  }) is none
}

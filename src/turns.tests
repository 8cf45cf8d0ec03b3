import ./samples { new_ticket }

fn student(
  name: Str,
  asked_minute: Int,
  minutes_had: Int = 0,
  error_text: Str = "KeyError: 'x'",
  is_private: Bool = false,
  is_overdue: Bool = false,
) -> Waiting {
  asked_at = Moment.epoch() + 1m * asked_minute
  ticket = Ticket { ..new_ticket(error_text, is_private), asked_at }
  Waiting { key: ("lab", name, name), ticket, minutes_had, is_overdue }
}

fn names(queue: [Waiting]) -> Text { queue.map(one => one.key.1).join(" ") }

fn visited(waiting: [Waiting], last_was_out_of_turn: Bool = false) -> Text {
  group = next_group(waiting, last_was_out_of_turn) else return "nobody"
  names(group.members) + if group.is_out_of_turn { ", out of turn" } else { "" }
}

expect visited([]) == "nobody"

test "the least help comes first, and then the longest wait" {
  waiting = [student("ann", 1, minutes_had: 5), student("bo", 9), student("cy", 4)]
  expect names(in_order(waiting)) == "cy bo ann"
}

test "of two who asked at the same moment, the earlier ticket comes first" {
  expect names(in_order([student("bo", 1), student("ann", 1)])) == "ann bo"
}

test "a student is overdue once their present stretch has lasted the limit" {
  var ticket = student("ann", 0).ticket
  asked = ticket.asked_at
  expect is_overdue(ticket, 5, asked + 5s) and not is_overdue(ticket, 5, asked + 4_999ms)
  expect not is_overdue(ticket, none, asked + 1_000h)
  expect not is_overdue(ticket, 5, asked - 1h)  // The clock was set back.

  ticket.requeued_at = asked + 1m
  expect is_overdue(ticket, 5, asked + 65s) and not is_overdue(ticket, 5, asked + 64s)
}

test "a group has the students who match its first" {
  waiting = [student("cy", 3), student("bo", 2, error_text: "EOFError"), student("ann", 1)]
  expect visited(waiting) == "ann cy"
}

test "a large group doesn't go ahead of one student who has had less help" {
  waiting = [student("ann", 1, 2), student("bo", 2, 2), student("cy", 3, 1, "EOFError")]
  expect visited(waiting) == "cy"
}

test "a private student neither leads a group nor joins one" {
  (ann, bo) = (student("ann", 2), student("bo", 4))
  expect visited([ann, bo, student("pia", 1, is_private: true)]) == "pia"
  expect visited([ann, bo, student("pia", 3, is_private: true)]) == "ann bo"
}

test "a full group has the six who deserve it most" {
  waiting = List.filled_by(8, at => student("s{at}", at, minutes_had: if at == 2 { 1 } else { 0 }))
  expect visited(waiting) == "s0 s1 s3 s4 s5 s6"
}

test "of overdue students who asked at the same moment, the earlier ticket goes out of turn" {
  // Bo's ticket is the earlier, though Ann has had less help and has the lower account id.
  ann = Waiting { ..student("ann", 1, 1, "EOFError", is_overdue: true), key: ("lab", "ann", "2") }
  bo = Waiting { ..student("bo", 1, 2, "OSError", is_overdue: true), key: ("lab", "bo", "1") }
  expect visited([ann, bo, student("cy", 5)]) == "bo, out of turn"
  expect visited([ann, bo, student("cy", 5)], last_was_out_of_turn: true) == "cy"
}

test "a student who has waited longer, but isn't overdue, doesn't go out of turn" {
  (ann, bo) = (student("ann", 1, 1, "EOFError"), student("bo", 2, 2, "OSError", is_overdue: true))
  expect visited([ann, bo, student("cy", 5)]) == "bo, out of turn"
}

// These tests break each rule on purpose, with the helpers in state.tests.
import ./access { student_role }

fn broken_by_charging(shares: [(Str, Size)]) -> Text? {
  broken_by(busy_monday(), "tom", assistant_role, state => finish_toms_visit(edit state, shares))
}

test "students are charged just what visits took" {
  rule = "students are charged just what visits took"
  expect broken_by_charging([("ann", 3), ("bo", 2)]) is none
  expect broken_by_charging([("ann", 2), ("bo", 2)]) == rule
  expect broken_by_charging([("ann", 3), ("bo", 3)]) == rule
}

// In the tests below, the totals always agree.

test "a visit charges each of its students their share" {
  rule = "a visit charges each of its students their share"
  expect broken_by_charging([("ann", 5), ("bo", 0)]) == rule
  expect broken_by_charging([("ann", 2), ("bo", 3)]) == rule
  expect broken_by_charging([("ann", 3), ("pia", 2)]) == rule
}

test "the odd minute goes by the usual order, and not to whoever is listed first" {
  var before = busy_monday()
  edit_visit(edit before, "tom", visit => visit.lead_rank = 1)
  (anns, bos) = each((2, 3), (3, 2))
  broken = broken_by(before, "tom", assistant_role, state => {
    finish_toms_visit(edit state, [("ann", anns), ("bo", bos)])
  })

  expect broken == if bos == 3 { none } else { "a visit charges each of its students their share" }
}

test "only its own visit charges a ticket" {
  rule = "only its own visit charges a ticket"
  var before = busy_monday()
  add_old_tickets(edit before, "ann", 1)
  edit_ticket(edit before, "ann", ticket => ticket.minutes = 4)
  expect broken_by(before, "ann", student_role, state => {
    edit_ticket(edit state, "ann", ticket => ticket.minutes = 0)
    expect state.tickets.update(("monday", "ann", "old 0"), ticket => ticket.minutes = 4)
  }) == rule

  // Pia is let go in the middle of Uma's visit.
  expect broken_by_charging([("ann", 3), ("bo", 2), ("pia", 0)]) == rule
}

import ./samples { new_ticket }

// The fields that the lab and the ticket leave out have the defaults that older rows are read with.
test "a lab that was saved before stretches were timed has no longest wait" {
  (lab, ticket) = (Lab { title: "Monday", opened_at: Moment.epoch() }, new_ticket())
  var state = State {}
  state.labs.put("monday", lab)
  expect json.encode(report_on(state, "monday", lab, Moment.epoch()))
    .ends_with(`"out_of_turn_visits":0,"minutes":0,"longest_wait_seconds":null,"problems":[]}`)

  state.topics.put(("monday", "1"), ticket.problem)
  state.tickets.put(("monday", "ann", "1"), ticket)
  report = report_on(state, "monday", lab, Moment.epoch() + 1h)
  expect report.longest_wait_seconds is none
  expect json.encode(report.problems).ends_with(`"still_open":1,"longest_wait_seconds":null}]`)
}

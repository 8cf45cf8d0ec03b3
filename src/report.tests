import ./problem { Problem }
import ./ticket { Ticket }

// The fields that are left out here have the defaults that older rows are read with.
test "a lab that was saved before stretches were timed has no longest wait" {
  (lab, problem) = (Lab { title: "Monday", opened_at: Moment.epoch() }, Problem("3", "KeyError"))
  var state = State {}
  state.labs.put("monday", lab)
  expect json.encode(report_on(state, "monday", lab, Moment.epoch()))
    .ends_with(`"out_of_turn_visits":0,"minutes":0,"longest_wait_seconds":null,"problems":[]}`)

  state.topics.put(("monday", "1"), Frozen.of(problem))
  state.tickets.put(("monday", "ann", "1"), Ticket {
    seat: "A1",
    exercise: "3",
    error_text: Frozen.of("KeyError"),
    problem: Frozen.of(problem),
    topic: "1",
    is_private: false,
    asked_at: Moment.epoch(),
  })

  report = report_on(state, "monday", lab, Moment.epoch() + 1h)
  expect report.longest_wait_seconds is none
  expect json.encode(report.problems).ends_with(`"still_open":1,"longest_wait_seconds":null}]`)
}

// Shows the instructor which problems consumed a lab.
import error
import json { Json }
import server/http { Request }
import server/verbs { Verbs }
import ./access { Instructor }
import ./labs { LabView }
import ./state { database, Lab, State, TicketRow }
import ./ticket { Ticket }

pub fn add_routes(edit router: http.Router<Text>) { router.read("GET /labs/:id/report", show) }

// `unstuck`, `withdrawn` and `still_open` count tickets. In a closed lab, the last are those that
// it ended on.
data Line {
  exercise: Text,
  problem: Text,
  minutes: Int,
  students: Int,
  unstuck: Int,
  withdrawn: Int,
  still_open: Int,
  longest_wait_seconds: Int?,
}

Line is Json { writes_null = true }

spec fn tickets_counted(line: Line) -> Int { line.unstuck + line.withdrawn + line.still_open }

// `visits`, `out_of_turn_visits` and `minutes` leave out the visits that are under way.
data Report {
  lab: LabView,
  visits: Int,
  out_of_turn_visits: Int,
  minutes: Int,
  longest_wait_seconds: Int?,
  problems: List<Line>,
}

Report is Json { writes_null = true }

fn show(_: Instructor, request: Request, id: Str) -> Report {
  now = Clock.now()
  database.read(request, state => report_on(state, id, error.found(state.labs.get(id)), now))
}

fn report_on(state: State, id: Str, lab: Lab, now: Moment) -> Report {
  // Each of the lab's tickets is counted once, and so are its minutes.
  claim result.problems.sum(line => tickets_counted(line)) == state.rows_in(id).size
  claim result.problems.sum(line => line.minutes) == state.rows_in(id).sum(row => row.1.minutes)

  claim if state.is_balanced() { result.problems.sum(line => line.minutes) == result.minutes }

  claim is_longest_wait(result.longest_wait_seconds, lab, state.rows_in(id), now)

  claim every at in 1..result.problems.size {
    result.problems[at - 1].minutes >= result.problems[at].minutes
  }

  claim every at in 1..result.problems.size {
    if result.problems[at - 1].minutes == result.problems[at].minutes {
      result.problems[at - 1].students >= result.problems[at].students
    }
  }

  visits = state.visits_in(id)
  finished = visits.count(row => not row.1.is_under_way())
  minutes = visits.sum(row => row.1.minutes else 0)
  prove minutes == state.minutes_visited_in(id)
  prove state.rows_in(id).sum(row => row.1.minutes) == state.minutes_charged_in(id)
  problems = ranked(tally_topics(state, id, now)).map(tally => tally.line)
  Report {
    lab: labs.view(id, lab),
    visits: finished,
    out_of_turn_visits: visits.count(row => row.1.is_out_of_turn and not row.1.is_under_way()),
    minutes,
    longest_wait_seconds: longest_wait_seconds(lab, state.tickets_in(id), now),
    problems,
  }
}

// Whether any of a ticket's stretches has lasted this many seconds.
spec fn has_waited(seconds: Int, ticket: Ticket, lab: Lab, now: Moment) -> Bool {
  (began, until) = (ticket.requeued_at else ticket.asked_at, lab.closed_at else now)
  ticket.longest_ended_stretch.micros() >= seconds * 1_000_000
    or (ticket.status is :waiting and until.micros() - began.micros() >= seconds * 1_000_000)
}

// Somebody has waited that long, and nobody a second longer.
spec fn is_longest_wait(reported: Int?, lab: Lab, rows: [TicketRow], now: Moment) -> Bool {
  seconds = reported else return not lab.times_stretches
  lab.times_stretches
    and (seconds <= 0 or any row in rows { has_waited(seconds, row.1, lab, now) })
    and every row in rows { not has_waited(seconds + 1, row.1, lab, now) }
}

// Closing a lab leaves its tickets as they were, so their stretches are ended here.
fn longest_wait_seconds(lab: Lab, rows: [TicketRow], now: Moment) -> Int? {
  claim is_longest_wait(result, lab, rows, now)

  if not lab.times_stretches { return none }
  until = lab.closed_at else now
  rows.map(row => row.1.longest_stretch(until).seconds()).max() else 0
}

data Tally { topic: Text, line: Line }

// Topics' ids rise with time, so comparing them puts the problem that came up first ahead.
spec fn may_come_before(one: Tally, other: Tally) -> Bool {
  if one.line.minutes != other.line.minutes { return one.line.minutes > other.line.minutes }
  if one.line.students != other.line.students { return one.line.students > other.line.students }
  one.topic <= other.topic
}

fn ranked(tallies: [Tally]) -> List<Tally> {
  claim is_permutation(result, tallies)
  claim every later in 0..result.size {
    every earlier in 0..later { may_come_before(result[earlier], result[later]) }
  }

  tallies.sorted_by(tally => (-tally.line.minutes, -tally.line.students, tally.topic[..]))
}

// Whether a line has the minutes and the statuses of just these tickets.
spec fn adds_up(line: Line, rows: [TicketRow]) -> Bool {
  line.minutes == rows.sum(row => row.1.minutes)
    and line.unstuck == rows.count(row => row.1.status is :unstuck)
    and line.withdrawn == rows.count(row => row.1.status is :withdrawn)
    and tickets_counted(line) == rows.size
}

fn tally_topics(state: State, lab: Str, now: Moment) -> List<Tally> {
  claim every tally in result {
    adds_up(tally.line, state.rows_in(lab).filter(row => row.1.topic == tally.topic))
  }

  claim result.all_distinct(tally => tally.topic)
  claim result.sum(tally => tally.line.minutes) == state.rows_in(lab).sum(row => row.1.minutes)
  claim result.sum(tally => tickets_counted(tally.line)) == state.rows_in(lab).size

  tickets = state.tickets_in(lab)
  by_topic = tickets.group_by(row => copy row.1.topic)
  proof sum_by_groups(tickets, row => row.1.topic, by_topic, row => row.1.minutes)
  proof sum_by_groups(tickets, row => row.1.topic, by_topic, _ => 1)
  groups = by_topic.entry_list()
  prove every group in groups {
    identical(group.value, tickets.filter(row => row.1.topic == group.key))
  }

  prove groups.sum(group => group.value.sum(row => row.1.minutes))
    == tickets.sum(row => row.1.minutes)
  prove groups.sum(group => group.value.size) == tickets.size
  var tallies = List<Tally>()
  for done, group in groups {
    invariant tallies.size == done
    invariant every at in 0..done {
      tallies[at].topic == groups[at].key and adds_up(tallies[at].line, groups[at].value)
    }

    invariant tallies.sum(tally => tally.line.minutes)
      == groups[..done].sum(one => one.value.sum(row => row.1.minutes))
    invariant tallies.sum(tally => tickets_counted(tally.line))
      == groups[..done].sum(one => one.value.size)

    tallies.push(Tally {
      topic: group.key,
      line: line_for(state, lab, group.key, group.value, now),
    })
  }

  tallies
}

fn line_for(state: State, lab: Str, topic: Str, rows: [TicketRow], now: Moment) -> Line {
  claim adds_up(result, rows)

  problem = state.topics.get((lab, topic)) else panic("a topic is never removed")
  Line {
    exercise: problem.exercise,
    problem: problem.gist.text,
    minutes: rows.sum(row => row.1.minutes),
    students: Set.of(rows.map(row => copy row.0.1)).size,
    unstuck: rows.count(row => row.1.status is :unstuck),
    withdrawn: rows.count(row => row.1.status is :withdrawn),
    still_open: rows.count(row => row.1.status.is_open),
    longest_wait_seconds: longest_wait_seconds(state.lab(lab), rows, now),
  }
}

// Shows the instructor which problems consumed a lab.
import error
import json { Json }
import server/http { Request }
import server/verbs { Verbs }
import ./access { Instructor }
import ./labs { LabView }
import ./state { database, State, TicketRow }

pub fn add_routes(edit router: http.Router<Text>) { router.read("GET /labs/:id/report", show) }

// The last three are counts of tickets. In a closed lab, `still_open` are those that it ended on.
data Line is Json {
  exercise: Text,
  problem: Text,
  minutes: Int,
  students: Int,
  unstuck: Int,
  withdrawn: Int,
  still_open: Int,
}

// `visits` and `minutes` leave out the visits that are under way.
data Report is Json { lab: LabView, visits: Int, minutes: Int, problems: List<Line> }

fn show(_: Instructor, request: Request, id: Str) -> Report {
  database.read(request, state => {
    lab = error.found(state.labs.get(id))
    lengths = state.visits.all().under(id).values().filter_map(visit => visit.minutes)
    problems = ranked(tally_topics(state, id)).map(tally => tally.line)
    Report { lab: labs.view(id, lab), visits: lengths.size, minutes: lengths.sum(), problems }
  })
}

data Tally { topic: Text, line: Line }

// Topics' ids rise with time, so the last test puts the problem that came up first ahead.
spec fn may_come_before(one: Tally, other: Tally) -> Bool {
  if one.line.minutes != other.line.minutes { return one.line.minutes > other.line.minutes }
  if one.line.students != other.line.students { return one.line.students > other.line.students }
  one.topic <= other.topic
}

fn ranked(tallies: [Tally]) -> List<Tally> {
  claim is_permutation(result, tallies)
  claim every later in 0..result.size {
    every earlier in 0..later { may_come_before(result[earlier], result[later]) }
  }

  tallies.sorted_by(tally => (-tally.line.minutes, -tally.line.students, tally.topic[..]))
}

fn tally_topics(state: State, lab: Str) -> List<Tally> {
  by_topic = state.tickets.all().under(lab).to_list().group_by(row => copy row.1.topic)
  by_topic.map((topic, rows) => Tally { topic, line: line(state, lab, topic, rows) })
}

fn line(state: State, lab: Str, topic: Str, rows: [TicketRow]) -> Line {
  problem = state.topics.get((lab, topic)) else panic("a topic is never removed")
  Line {
    exercise: problem.exercise,
    problem: problem.gist.text,
    minutes: rows.sum(row => row.1.minutes),
    students: Set.of(rows.map(row => copy row.0.1)).size,
    unstuck: rows.count(row => row.1.status is :unstuck),
    withdrawn: rows.count(row => row.1.status is :withdrawn),
    still_open: rows.count(row => row.1.status.is_open),
  }
}

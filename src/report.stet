// Shows the instructor which problems consumed a lab.
import error
import json { Json }
import server/http { Request }
import server/verbs { Verbs }
import ./access { Instructor }
import ./labs { LabView }
import ./state { database, State }
import ./ticket { Status }

pub fn add_routes(edit router: http.Router<Text>) { router.read("GET /labs/:id/report", show) }

// The tickets that were filed under one topic.
data Tally { minutes: Int = 0, students: Set<Text> = Set(), statuses: List<Status> = [] }

// The last three are counts of tickets. In a closed lab, `still_open` are those that it ended on.
data Line is Json {
  exercise: Text,
  problem: Text,
  minutes: Int,
  students: Int,
  unstuck: Int,
  withdrawn: Int,
  still_open: Int,
}

// `visits` and `minutes` leave out the visits that are under way.
data Report is Json { lab: LabView, visits: Int, minutes: Int, problems: List<Line> }

fn show(_: Instructor, request: Request, id: Str) -> Report {
  database.read(request, state => {
    lab = error.found(state.labs.get(id))
    lengths = state.visits.all().under(id).values().filter_map(visit => visit.minutes)
    var problems = tally_topics(state, id).map((topic, tally) => line(state, id, topic, tally))
    problems.sort_by(problem => (-problem.minutes, -problem.students))
    Report { lab: labs.view(id, lab), visits: lengths.size, minutes: lengths.sum(), problems }
  })
}

fn tally_topics(state: State, lab: Str) -> Map<Text, Tally> {
  var tallies = Map<Text, Tally>()
  for row in state.tickets.all().under(lab) {
    ticket = row.value()
    edit tally = tallies.get_or_insert(ticket.topic, Tally {})
    tally.minutes += ticket.minutes
    tally.students.add(row.key().1)
    tally.statuses.push(ticket.status)
  }

  tallies
}

fn line(state: State, lab: Str, topic: Str, tally: Tally) -> Line {
  problem = state.topics.get((lab, topic)) else panic("a topic is never removed")
  Line {
    exercise: problem.exercise,
    problem: problem.gist.text,
    minutes: tally.minutes,
    students: tally.students.size,
    unstuck: tally.statuses.count(status => status is :unstuck),
    withdrawn: tally.statuses.count(status => status is :withdrawn),
    still_open: tally.statuses.count(status => status.is_open),
  }
}

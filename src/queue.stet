// The queue of the open lab, which assistants look at and take their work from.
import json { Json }
import server/http { Request }
import server/verbs { Verbs }
import ./access { Assistant }
import ./fairness
import ./state { database, State }
import ./ticket { TicketKey }
import ./turns { Waiting }

pub fn add_routes(edit router: http.Router<Text>) { router.read("GET /queue", show) }

// Returns the tickets for the next visit, which are none only if nobody is waiting.
pub fn next_in(state: State, lab: Str, now: Moment) -> List<TicketKey> {
  claim if result.is_empty() {
    every key: TicketKey { not fairness.is_waiting(state, lab, key) }
  } else {
    fairness.is_next_group(state, lab, result)
  }

  waiting = waiting_in(state, lab, now)
  group = turns.next_group(waiting)
  keys = group.map(one => one.key)
  if group.is_empty() { return keys }

  prove every one in group { is_as_saved(state, lab, one) }
  prove fairness.is_from_queue(state, lab, keys)
  prove every at in 1..keys.size { fairness.may_share_visit(state, keys[0], keys[at]) }
  prove every one in waiting { fairness.is_not_passed_over(state, lab, keys, one.key) }
  keys
}

spec fn is_as_saved(state: State, lab: Str, one: Waiting) -> Bool {
  one.key.0 == lab
    and one.ticket.status is :waiting
    and identical(state.tickets.row(one.key), some(one.ticket))
    and one.minutes_had == state.help_had(lab, one.key.1)
}

// Returns the tickets that are waiting in a lab, in no useful order.
fn waiting_in(state: State, lab: Str, now: Moment) -> List<Waiting> {
  claim every one in result { is_as_saved(state, lab, one) }
  claim result.all_distinct(one => one.key)

  // Nobody who is waiting is overlooked.
  claim every key: TicketKey {
    if key.0 == lab and state.tickets.row(key)?.status == :waiting {
      any one in result { one.key == key }
    }
  }

  limit = state.lab(lab).wait_limit
  keys = state.tickets.keys_in(:under(lab))
  var waiting = List<Waiting>()
  for done, key in keys {
    invariant every one in waiting { is_as_saved(state, lab, one) }
    invariant every one in waiting {
      every later in done..keys.size { one.key != keys[later] }
    }

    invariant waiting.all_distinct(one => one.key)
    invariant every at in 0..done {
      if state.tickets.row(keys[at])?.status == :waiting {
        any one in waiting { one.key == keys[at] }
      }
    }

    ticket = state.ticket(key)
    if ticket.status is :waiting {
      waiting.push(Waiting {
        key,
        ticket,
        minutes_had: minutes_had(state, lab, key.1),
        is_overdue: turns.is_overdue(ticket, limit, now),
      })
    }
  }

  waiting
}

fn minutes_had(state: State, lab: Str, student: Str) -> Int {
  claim result == state.help_had(lab, student)

  state.tickets_of(lab, student).sum(row => row.1.minutes)
}

data Place is Json {
  seat: Text,
  exercise: Text,
  problem: Text,
  private: Bool,
  waiting_since: Moment,
  minutes_had: Int,
  queued_at: Moment,
  overdue: Bool,
}

data QueueView is Json { queue: List<Place> }

fn show(_: Assistant, request: Request) -> QueueView {
  now = Clock.now()
  database.read(request, state => {
    lab = state.open_lab else return QueueView { queue: [] }
    QueueView { queue: turns.in_order(waiting_in(state, lab, now)).map(one => place(one)) }
  })
}

fn place(one: Waiting) -> Place {
  Place {
    seat: one.ticket.seat,
    exercise: one.ticket.exercise,
    problem: one.ticket.problem.gist.text,
    private: one.ticket.is_private,
    waiting_since: one.ticket.asked_at,
    minutes_had: one.minutes_had,
    queued_at: one.ticket.queued_at(),
    overdue: one.is_overdue,
  }
}

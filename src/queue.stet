// The queue of the open lab, which assistants look at and take their work from.
import json { Json }
import server/http { Request }
import server/verbs { Verbs }
import ./access { Assistant }
import ./state { database, State }
import ./ticket { TicketKey }
import ./turns { Waiting }

pub fn add_routes(edit router: http.Router<Text>) { router.read("GET /queue", show) }

// Returns the tickets that are waiting in a lab, in no useful order.
pub fn waiting_in(state: State, lab: Str) -> List<Waiting> {
  claim every one in result {
    one.key.0 == lab
      and one.ticket.status is :waiting
      and state.tickets.row(one.key) is some(ticket)
      and identical(ticket, one.ticket)
  }

  claim every one in result { one.minutes_had == state.help_had(lab, one.key.1) }
  claim result.all_distinct(one => one.key)

  // Nobody who is waiting is overlooked.
  claim every key: TicketKey {
    if key.0 == lab and state.tickets.row(key)?.status == :waiting {
      any one in result { one.key == key }
    }
  }

  keys = state.tickets.keys_in(:under(lab))
  var waiting = List<Waiting>()
  for done, key in keys {
    invariant every one in waiting { one.minutes_had == state.help_had(lab, one.key.1) }
    invariant every one in waiting {
      every later in done..keys.size { one.key != keys[later] }
    }

    invariant waiting.all_distinct(one => one.key)
    invariant every at in 0..done {
      if state.tickets.row(keys[at])?.status == :waiting {
        any one in waiting { one.key == keys[at] }
      }
    }

    ticket = state.ticket(key)
    if ticket.status is :waiting {
      waiting.push(Waiting { key, ticket, minutes_had: minutes_had(state, lab, key.1) })
    }
  }

  waiting
}

fn minutes_had(state: State, lab: Str, student: Str) -> Int {
  claim result == state.help_had(lab, student)

  state.tickets_of(lab, student).sum(row => row.1.minutes)
}

data Place is Json {
  seat: Text,
  exercise: Text,
  problem: Text,
  private: Bool,
  waiting_since: Moment,
  minutes_had: Int,
}

data QueueView is Json { queue: List<Place> }

fn show(_: Assistant, request: Request) -> QueueView {
  database.read(request, state => {
    lab = state.open_lab else return QueueView { queue: [] }
    QueueView { queue: turns.in_order(waiting_in(state, lab)).map(one => place(one)) }
  })
}

fn place(one: Waiting) -> Place {
  Place {
    seat: one.ticket.seat,
    exercise: one.ticket.exercise,
    problem: one.ticket.problem.gist.text,
    private: one.ticket.is_private,
    waiting_since: one.ticket.asked_at,
    minutes_had: one.minutes_had,
  }
}

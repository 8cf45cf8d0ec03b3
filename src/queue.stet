// The queue of the open lab, which assistants look at and take their work from.
import json { Json }
import unicode
import server/http { Request }
import server/verbs { Verbs }
import ./access { Assistant }
import ./fairness
import ./state { database, State, Visit }
import ./ticket { TicketKey }
import ./turns { Waiting }

pub fn add_routes(edit router: http.Router<Text>) { router.read("GET /queue", show) }

// Returns the visit that an assistant would start now, which is none only if nobody is waiting.
pub fn next_visit(state: State, lab: Str, assistant: Str, now: Moment) -> Visit? {
  claim if result is some(visit) {
    fairness.is_next_visit(state, lab, visit) and visit.started_at == now and visit.is_under_way()
  } else {
    every key: TicketKey { not fairness.is_waiting(state, lab, key) }
  }

  waiting = waiting_in(state, lab, now)
  group = try turns.next_group(waiting, state.last_was_out_of_turn(lab))
  keys = group.members.map(one => one.key)
  prove every one in group.members { is_as_saved(state, lab, one, now) }
  prove fairness.is_from_queue(state, lab, keys)
  prove every at in 1..keys.size { fairness.may_share_visit(state, keys[0], keys[at]) }
  prove every one in waiting { fairness.is_not_left_out(state, lab, keys, one.key) }
  Visit {
    assistant,
    started_at: now,
    tickets: keys,
    lead_rank: group.lead_rank,
    is_out_of_turn: group.is_out_of_turn,
  }
}

// Returns the first in the usual order of those who are waiting at a seat.
pub fn first_at_seat(state: State, lab: Str, seat: Str, now: Moment) -> TicketKey? {
  claim if result is some(key) {
    fairness.is_first_at(state, lab, key, seat)
  } else {
    every key: TicketKey { not fairness.is_waiting_at(state, lab, key, seat) }
  }

  wanted = unicode.name_key(seat)
  queue = turns.in_order(waiting_in(state, lab, now))
  queue.first_where(one => unicode.name_key(one.ticket.seat) == wanted)?.key
}

spec fn is_as_saved(state: State, lab: Str, one: Waiting, now: Moment) -> Bool {
  one.key.0 == lab
    and one.ticket.status is :waiting
    and identical(state.tickets.row(one.key), some(one.ticket))
    and one.minutes_had == state.help_had(lab, one.key.1)
    and one.is_overdue == fairness.is_overdue(state, lab, one.key, now)
}

// Returns the tickets that are waiting in a lab, in no useful order.
fn waiting_in(state: State, lab: Str, now: Moment) -> List<Waiting> {
  claim every one in result { is_as_saved(state, lab, one, now) }
  claim result.all_distinct(one => one.key)

  // Nobody who is waiting is overlooked.
  claim every key: TicketKey {
    if key.0 == lab and state.tickets.row(key)?.status == :waiting {
      any one in result { one.key == key }
    }
  }

  limit = state.lab(lab).wait_limit
  keys = state.tickets.keys_in(:under(lab))
  var waiting = List<Waiting>()
  for done, key in keys {
    invariant every one in waiting { is_as_saved(state, lab, one, now) }
    invariant every one in waiting {
      every later in done..keys.size { one.key != keys[later] }
    }

    invariant waiting.all_distinct(one => one.key)
    invariant every at in 0..done {
      if state.tickets.row(keys[at])?.status == :waiting {
        any one in waiting { one.key == keys[at] }
      }
    }

    ticket = state.ticket(key)
    if ticket.status is :waiting {
      waiting.push(Waiting {
        key,
        ticket,
        minutes_had: minutes_had(state, lab, key.1),
        is_overdue: turns.is_overdue(ticket, limit, now),
      })
    }
  }

  waiting
}

fn minutes_had(state: State, lab: Str, student: Str) -> Int {
  claim result == state.help_had(lab, student)

  state.tickets_of(lab, student).sum(row => row.1.minutes)
}

data Place is Json {
  seat: Text,
  exercise: Text,
  problem: Text,
  private: Bool,
  waiting_since: Moment,
  minutes_had: Int,
  queued_at: Moment,
  overdue: Bool,
  next: Bool,
}

data QueueView is Json { queue: List<Place> }

fn show(_: Assistant, request: Request) -> QueueView {
  now = Clock.now()
  database.read(request, state => {
    lab = state.open_lab else return QueueView { queue: [] }
    queue = turns.in_order(waiting_in(state, lab, now))
    next = turns.next_place(queue, state.last_was_out_of_turn(lab))
    QueueView { queue: List.filled_by(queue.size, at => place(queue[at], is_next: next == at)) }
  })
}

fn place(one: Waiting, is_next: Bool) -> Place {
  Place {
    seat: one.ticket.seat,
    exercise: one.ticket.exercise,
    problem: one.ticket.problem.gist.text,
    private: one.ticket.is_private,
    waiting_since: one.ticket.asked_at,
    minutes_had: one.minutes_had,
    queued_at: one.ticket.queued_at(),
    overdue: one.is_overdue,
    next: is_next,
  }
}

// An assistant's routes for visiting a student or a group.
import error
import json { Json }
import server/http { Created, Reply, Request, Response }
import server/verbs { Verbs }
import ./access { Assistant }
import ./minutes
import ./options
import ./queue
import ./state { database, is_charged, minutes_charged, State, Visit }
import ./ticket { Label, TicketKey }
import ./tickets { TicketView }
import ./turns { largest_group }

pub fn add_routes(edit router: http.Router<Text>) {
  router.read("GET /visits", list)
  router.write("POST /visits", start)
  router.write("POST /visits/:id/add", add)
  router.write("POST /visits/:id/finish", finish)
}

// `minutes` and `shares` are left out until the visit finishes. The shares are what it charged, in
// the tickets' order.
data VisitView is Json {
  id: Text,
  assistant: Text,
  started_at: Moment,
  out_of_turn: Bool,
  minutes: Size?,
  shares: List<Size>?,
  tickets: List<TicketView>,
}

fn view(state: State, id: Str, visit: Visit, take shares: List<Size>? = none) -> VisitView {
  VisitView {
    id,
    assistant: visit.assistant,
    started_at: visit.started_at,
    out_of_turn: visit.is_out_of_turn,
    minutes: visit.minutes,
    shares,
    tickets: visit.tickets.map(key => tickets.view(key.2, state.ticket(key))),
  }
}

data VisitList is Json { visits: List<VisitView> }

// Lists the visits that are under way, oldest first.
fn list(_: Assistant, request: Request) -> VisitList {
  database.read(request, state => {
    lab = state.open_lab else return VisitList { visits: [] }
    under_way = state.visits.all().under(lab).to_list().filter(((_, visit)) => visit.is_under_way())
    VisitList { visits: under_way.map((((_, id), visit)) => view(state, id, visit)) }
  })
}

fn start(by: Assistant, request: Request) -> Response {
  database.write(request, by.caller, (state, tx) => {
    lab = state.require_open_lab()
    if state.visits.find(it => it.under_way, tx.user_id) is not none {
      fail error.conflict("Finish your visit first.", code: "visit_under_way")
    }

    visit = queue.next_visit(state, lab, tx.user_id, tx.now) else return http.empty(204)
    id = tx.new_id()
    state.visits.insert((lab, id), visit)
    spec unvisited = state.tickets
    for at, key in visit.tickets {
      invariant every other: Text {
        state.minutes_charged_in(other)
          == unvisited.entries().sum(row => if row.0.0 == other { row.1.minutes } else { 0 })
      }

      invariant every done in 0..at {
        state.tickets.row(visit.tickets[done])?.status == :being_helped
      }

      invariant every other: TicketKey {
        state.tickets.row(other)?.status == :being_helped
          or unvisited.row(other)?.status != :being_helped
      }

      var ticket = state.ticket(key)
      ticket.move_to(:being_helped, tx.now)
      state.tickets.put(key, ticket)
    }

    Created(view(state, id, visit)).respond()
  })
}

fn visit_to_change(state: State, by: Assistant, lab: Str, id: Str) -> Visit {
  visit = error.found(state.visits.get((lab, id)))
  if not access.may_change_visit(by, visit.assistant) {
    fail error.forbidden("That's another assistant's visit.", code: "not_your_visit")
  }

  if not visit.is_under_way() {
    fail error.conflict("That visit has finished.", code: "visit_finished")
  }

  visit
}

data Newcomer is Json { seat: Label }

fn add(by: Assistant, request: Request, id: Str, newcomer: Newcomer) -> Response {
  options.check_query(request)
  database.write(request, by.caller, (state, tx) => {
    lab = state.require_open_lab()
    var visit = visit_to_change(state, by, lab, id)
    if visit.tickets.size >= largest_group {
      fail error.conflict("That visit is full.", code: "visit_full")
    }

    key = queue.first_at_seat(state, lab, newcomer.seat, tx.now)
      else fail error.conflict("Nobody is waiting at that seat.", code: "nobody_waiting")
    if visit.tickets.any(member => state.ticket(member).is_private) {
      fail error.conflict("That visit's student asked for private help.", code: "private_visit")
    }

    var ticket = state.ticket(key)
    if ticket.is_private {
      fail error.conflict("That seat's student asked for private help.", code: "private_ticket")
    }

    if visit.tickets.has(key) { panic("a waiting ticket isn't in a visit that's under way") }
    ticket.move_to(:being_helped, tx.now)
    state.tickets.put(key, ticket)
    visit.tickets.push(key)
    state.visits.put((lab, id), visit)
    http.json_of(200, view(state, id, visit))
  })
}

// A visit that was left running can be given its true length, so its students aren't overcharged.
data Correction { minutes: Size? }
Correction is http.Query { null_is_none = false }

fn finish(
  by: Assistant,
  request: Request,
  id: Str,
  correction: Correction,
  body: http.TextBody,
) -> Response {
  options.check_query(request, allowed: ["minutes"])
  options.check_no_body(body)
  database.write(request, by.caller, (state, tx) => {
    lab = state.require_open_lab()
    visit = visit_to_change(state, by, lab, id)
    measured = minutes.between(visit.started_at, tx.now)
    length = correction.minutes else measured
    error.check(length <= measured, "minutes can be at most {measured}.", code: "too_long")
    http.json_of(200, end_visit(edit state, lab, id, visit, length, tx.now))
  })
}

// Saves a visit's length, charges its students, and returns the reply.
fn end_visit(
  edit state: State,
  lab: Str,
  id: Str,
  take visit: Visit,
  length: Size,
  now: Moment,
) -> VisitView {
  claim result.minutes == length and state.visits.row((lab, id))?.minutes == length

  // The reply shows each ticket beside what it was charged, and those add up to the length.
  claim result.shares is some(shares)
    and shares.sum() == length
    and shares.size == result.tickets.size == (old visit).tickets.size
    and every at, key in (old visit).tickets {
      result.tickets[at].id == key.2 and is_charged(old state, state, key, shares[at])
    }

  visit.minutes = length
  state.visits.put((lab, id), visit)
  shares = charge_students(edit state, lab, visit.tickets, visit.lead_rank, length, now)
  view(state, id, visit, shares)
}

// Gives each ticket its share of a visit's length, and leaves it for its student to answer. Returns
// the shares.
fn charge_students(
  edit state: State,
  lab: Str,
  keys: [TicketKey],
  lead_rank: Size,
  length: Size,
  now: Moment,
) -> List<Size> {
  shares = minutes.divide_as_listed(length, keys.size, lead_rank)
  for at, key in keys {
    invariant every other: Text {
      state.minutes_charged_in(other)
        == (old state).minutes_charged_in(other) + if other == lab { shares[..at].sum() } else { 0 }
    }

    invariant every done in 0..at { is_charged(old state, state, keys[done], shares[done]) }
    invariant every other: TicketKey {
      keys[..at].has(other) or identical(state.tickets.row(other), (old state).tickets.row(other))
    }

    invariant state.tickets.sum_change(old state.tickets, minutes_charged) == shares[..at].sum()

    var ticket = state.ticket(key)
    if key.0 != lab or ticket.status is not :being_helped {
      panic("a visit's tickets are in its lab, and are being helped until it finishes")
    }

    ticket.move_to(:visited, now)
    ticket.minutes += shares[at]
    state.tickets.put(key, ticket)
  }

  shares
}

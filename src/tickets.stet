// A student's routes. A ticket's key has its student's id in it, and these take that from the
// caller, so they can't reach anyone else's. privacy.stet proves that of `list_for` and
// `answer_for`, so put any new logic in those.
import error
import json { Json }
import server/http { Created, Reply, Request, Response }
import server/verbs { Verbs }
import ./access { Student }
import ./options
import ./problem { Problem }
import ./state { database, State, TicketRow }
import ./ticket { Answer, ErrorText, Label, Status, Ticket }

pub fn add_routes(edit router: http.Router<Text>) {
  router.read("GET /tickets", list)
  router.write("POST /tickets", ask)
  router.write("POST /tickets/:id/answer", answer)
  router.write("POST /tickets/:id/withdraw", withdraw)
}

pub data TicketView is Json {
  id: Text,
  seat: Text,
  exercise: Text,
  error: Text,
  problem: Text,
  private: Bool,
  waiting_since: Moment,
  status: Status,
  minutes: Int,
}

pub fn view(id: Str, ticket: Ticket) -> TicketView {
  TicketView {
    id,
    seat: ticket.seat,
    exercise: ticket.exercise,
    error: ticket.error_text.value,
    problem: ticket.problem.gist.text,
    private: ticket.is_private,
    waiting_since: ticket.asked_at,
    status: ticket.status,
    minutes: ticket.minutes,
  }
}

pub data TicketList is Json { tickets: List<TicketView> }

fn list(caller: Student, request: Request) -> TicketList {
  database.read(request, state => list_for(state, caller.id))
}

// Lists a student's tickets in the open lab, newest first.
pub fn list_for(state: State, student: Str) -> TicketList {
  lab = state.open_lab else return TicketList { tickets: [] }
  TicketList { tickets: newest_first(state.tickets_of(lab, student)) }
}

fn newest_first(rows: [TicketRow]) -> List<TicketView> {
  rows.reversed().map((((_, _, id), ticket)) => view(id, ticket))
}

data NewTicket is Json { seat: Label, exercise: Label, error: ErrorText, private: Bool = false }

fn ask(caller: Student, request: Request, new: NewTicket) -> Response {
  options.check_query(request)
  problem = Frozen.of(Problem(new.exercise, new.error))
  database.write(request, caller, (state, tx) => {
    if not state.may_ask(tx.members, tx.user_id) {
      fail error.forbidden("You aren't on the class list.", code: "not_on_class_list")
    }

    lab = state.require_open_lab()
    if state.tickets.find(it => it.open, (lab, tx.user_id)) is not none {
      fail error.conflict("You already have an open ticket.", code: "ticket_open")
    }

    id = tx.new_id()
    ticket = Ticket {
      seat: new.seat,
      exercise: new.exercise,
      error_text: Frozen.of(new.error),
      problem,
      topic: state.file_under_topic(edit tx, lab, problem),
      is_private: new.private,
      asked_at: tx.now,
    }

    state.tickets.insert((lab, tx.user_id, id), ticket)
    Created(view(id, ticket)).respond()
  })
}

data Outcome is Json { unstuck: Bool }

fn answer(caller: Student, request: Request, id: Str, outcome: Outcome) -> Response {
  // Ignoring this would put a student who is still stuck back among those who may be grouped.
  if options.in_query(request).has("private") {
    fail options.refusal("private", "is only taken in a new ticket's body")
  }

  save_answer(caller, request, id, if outcome.unstuck { :unstuck } else { :still_stuck })
}

fn withdraw(caller: Student, request: Request, id: Str) -> Response {
  save_answer(caller, request, id, :leaving)
}

fn save_answer(caller: Student, request: Request, id: Str, said: Answer) -> Response {
  database.write(request, caller, (state, tx) => {
    http.json_of(200, answer_for(edit state, tx.user_id, id, said, tx.now))
  })
}

pub fn answer_for(
  edit state: State,
  student: Str,
  id: Str,
  said: Answer,
  now: Moment,
) -> TicketView {
  // A student who is still stuck after a visit is always let back in, with their waiting time.
  claim if old state.open_lab is some(lab)
      and (old state).tickets.row((lab, student, id)) is some(was)
      and was.status is :visited
      and said is :still_stuck {
    succeeds
      and state.tickets.row((lab, student, id)) is some(saved)
      and saved.status is :waiting
      and saved.asked_at == was.asked_at
  }

  key = (state.require_open_lab(), copy student, copy id)
  var ticket = error.found(state.tickets.get(key))
  if not ticket.take_answer(said, now) {
    fail error.conflict("That ticket's status is {ticket.status}.", code: "wrong_status")
  }

  state.tickets.put(key, ticket)
  view(id, ticket)
}

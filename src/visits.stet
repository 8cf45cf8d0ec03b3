// An assistant's routes for visiting a student or a group.
import error
import json { Json }
import server/http { Created, Reply, Request, Response }
import server/verbs { Verbs }
import ./access { Assistant }
import ./queue
import ./state { database, State, Visit }
import ./tickets { TicketView }
import ./turns

pub fn add_routes(edit router: http.Router<Text>) {
  router.read("GET /visits", list)
  router.write("POST /visits", start)
}

data VisitView is Json { id: Text, assistant: Text, started_at: Moment, tickets: List<TicketView> }

fn view(state: State, id: Str, visit: Visit) -> VisitView {
  VisitView {
    id,
    assistant: visit.assistant,
    started_at: visit.started_at,
    tickets: visit.tickets.map(key => tickets.view(key.2, state.ticket(key))),
  }
}

data VisitList is Json { visits: List<VisitView> }

// Lists the visits that are under way, oldest first.
fn list(_: Assistant, request: Request) -> VisitList {
  database.read(request, state => {
    lab = state.open_lab else return VisitList { visits: [] }
    under_way = state.visits.all().under(lab).to_list().filter(((_, visit)) => visit.is_under_way())
    VisitList { visits: under_way.map((((_, id), visit)) => view(state, id, visit)) }
  })
}

fn start(by: Assistant, request: Request) -> Response {
  database.write(request, by.caller, (state, tx) => {
    lab = state.require_open_lab()
    if state.visits.find(it => it.under_way, tx.user_id) is not none {
      fail error.conflict("Finish your visit first.", code: "visit_under_way")
    }

    group = turns.next_group(queue.waiting_in(state, lab))
    if group.is_empty() { return http.empty(204) }

    id = tx.new_id()
    visit = Visit { assistant: tx.user_id, started_at: tx.now, tickets: group.map(one => one.key) }
    state.visits.insert((lab, id), visit)
    for key in visit.tickets {
      var ticket = state.ticket(key)
      ticket.status = :being_helped
      state.tickets.put(key, ticket)
    }

    Created(view(state, id, visit)).respond()
  })
}

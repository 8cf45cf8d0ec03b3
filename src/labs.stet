// The instructor's routes for running a lab session.
import error
import json { Json }
import server/http { Created, Reply, Request, Response }
import server/verbs { Verbs }
import ./access { Instructor }
import ./options
import ./state { database, Lab, State, Title, WaitLimit }

pub fn add_routes(edit router: http.Router<Text>) {
  router.read("GET /labs", list)
  router.write("POST /labs", open)
  router.write("PUT /labs/:id/wait-limit", set_wait_limit)
  router.write("POST /labs/:id/close", close)
}

pub data LabView {
  id: Text,
  title: Text,
  opened_at: Moment,
  closed_at: Moment?,
  wait_limit_seconds: Int?,
}

pub LabView is Json { writes_null = true }

pub fn view(id: Str, lab: Lab) -> LabView {
  LabView {
    id,
    title: lab.title,
    opened_at: lab.opened_at,
    closed_at: lab.closed_at,
    wait_limit_seconds: lab.wait_limit,
  }
}

data Cursor is http.Query { from: Text = "" }

data LabPage { labs: List<LabView>, next: Text? }
LabPage is Json { writes_null = true }

const page_size = 100

// Lists the newest first.
fn list(_: Instructor, request: Request, cursor: Cursor) -> LabPage {
  database.read(request, state => {
    page = state.labs.all().reversed().page(cursor.from, page_size, (id, lab) => view(id, lab))
    LabPage { labs: page.items, next: page.next }
  })
}

data NewLab is Json { title: Title, wait_limit_seconds: WaitLimit? }

fn open(caller: Instructor, request: Request, new: NewLab) -> Response {
  options.check_query(request)
  database.write(request, caller, (state, tx) => {
    if state.open_lab is not none {
      fail error.conflict("Close the lab that's open first.", code: "lab_open")
    }

    id = tx.new_id()
    lab = Lab {
      title: new.title,
      opened_at: tx.now,
      wait_limit: new.wait_limit_seconds,
      times_stretches: true,
    }

    state.labs.insert(id, lab)
    state.open_lab = id
    Created(view(id, lab)).respond()
  })
}

fn lab_to_change(state: State, id: Str) -> Lab {
  lab = error.found(state.labs.get(id))
  if state.open_lab != id {
    fail error.conflict("That lab is closed.", code: "lab_closed")
  }

  if lab.closed_at is not none { panic("the open lab has no closing time") }
  lab
}

// `seconds` has to be sent, and null removes the limit.
data NewLimit is Json { seconds: WaitLimit?? }

fn set_wait_limit(caller: Instructor, request: Request, id: Str, new: NewLimit) -> Response {
  options.check_query(request)
  limit = error.check_field("seconds", new.seconds, "is needed")
  database.write(request, caller, (state, _) => {
    var lab = lab_to_change(state, id)
    lab.wait_limit = limit
    state.labs.put(id, lab)
    http.json_of(200, view(id, lab))
  })
}

fn close(caller: Instructor, request: Request, id: Str) -> Response {
  database.write(request, caller, (state, tx) => {
    var lab = lab_to_change(state, id)

    // Finishing them here would charge a forgotten visit's students for the rest of the lab.
    if state.visits.all_by(it => it.under_way).count() > 0 {
      fail error.conflict("Finish the visits that are under way first.", code: "visit_under_way")
    }

    lab.closed_at = tx.now
    state.labs.put(id, lab)
    state.open_lab = none
    http.json_of(200, view(id, lab))
  })
}

// The instructor's routes for running a lab session.
import error
import json { Json }
import server/http { Created, Reply, Request, Response }
import server/verbs { Verbs }
import ./access { Instructor }
import ./state { database, Lab, Title }

pub fn add_routes(edit router: http.Router<Text>) { router.write("POST /labs", open) }

data LabView { id: Text, title: Text, opened_at: Moment, closed_at: Moment? }
LabView is Json { writes_null = true }

fn view(id: Str, lab: Lab) -> LabView {
  LabView { id, title: lab.title, opened_at: lab.opened_at, closed_at: lab.closed_at }
}

data NewLab is Json { title: Title }

fn open(caller: Instructor, request: Request, new: NewLab) -> Response {
  database.write(request, caller, (state, tx) => {
    if state.open_lab is not none {
      fail error.conflict("Close the lab that's open first.", code: "lab_open")
    }

    id = tx.new_id()
    lab = Lab { title: new.title, opened_at: tx.now }
    state.labs.insert(id, lab)
    state.open_lab = id
    Created(view(id, lab)).respond()
  })
}

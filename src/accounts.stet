// Signing up, logging in and out, and appointing assistants.
import error
import server/http { Anyone, NoLimit, Request, Response, SignedIn }
import server/members
import server/verbs { Verbs }
import ./access { assistant_role, Instructor, student_role }
import ./state { database }

pub fn add_routes(edit router: http.Router<Text>) {
  router.write("POST /logout", log_out)
  router.write("PUT /assistants/:name", appoint)
  router.write("DELETE /assistants/:name", dismiss)

  // These hash a password, so they get a longer time limit.
  router.with(members.slow, group => {
    group.write("POST /join", join)
    group.write("POST /login", log_in)
  })
}

// server/members limits the rate of these two itself.
fn join(_: Anyone<NoLimit>, request: Request) -> Response {
  members.sign_up_by_name(request, database)
}

fn log_in(_: Anyone<NoLimit>, request: Request) -> Response {
  members.log_in_by_name(request, database)
}

fn log_out(caller: SignedIn<Text>, request: Request) -> Response {
  members.log_out(request, caller, database)
}

fn appoint(caller: Instructor, request: Request, name: Str) -> Response {
  set_role(caller, request, name, assistant_role)
}

fn dismiss(caller: Instructor, request: Request, name: Str) -> Response {
  set_role(caller, request, name, student_role)
}

// `as_staff` refuses to change an instructor's role, so the server can't be left without one.
fn set_role(caller: Instructor, request: Request, name: Str, role: Int) -> Response {
  database.write(request, caller, (_, tx) => {
    // A name with an @ is only a name here, but `by_name` would take it for an unconfirmed address.
    member = error.found(tx.members.any_by_name(name))
    members.set_role(edit tx, member.id, role, members.as_staff(caller), database)
    http.empty(204)
  })
}

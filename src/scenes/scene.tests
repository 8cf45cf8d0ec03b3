// The server, the people and the requests that the tests of the whole server share. It runs on a
// simulated network, disk and clock.
import json
import server/scenarios { Reply, TestClient, anonymous, as_user }
import ../main
import ../samples { name_error }

// ## The server

// Everyone has this one.
const password = "a password!"

pub fn with_server(scene: fn()) {
  scenarios.run(
    main.main,
    settings: ["INSTRUCTOR_NAME=ida", "INSTRUCTOR_PASSWORD={password}"],
    scene,
  )
}

pub fn with_lab(scene: fn()) {
  with_server(() => {
    _ = open_lab(instructor())
    scene()
  })
}

// ## People

// `route` is "/join" or "/login".
pub fn enter(route: Str, name: Str) -> Reply {
  anonymous().post(route, json.object().put("name", name).put("password", password).finish())
}

pub fn sign_up(name: Str) -> TestClient { as_user(name).with_login(enter("/join", name)) }
pub fn log_in(name: Str) -> TestClient { as_user(name).with_login(enter("/login", name)) }
pub fn instructor() -> TestClient { log_in("ida") }

pub fn assistant(name: Str) -> TestClient {
  member = sign_up(name)
  expect instructor().put("/assistants/{name}", "").status() == 204
  member
}

// ## Requests

// Returns the new lab's id.
pub fn open_lab(ida: TestClient, title: Str = "Week 1") -> Text {
  ida.post("/labs", json.object().put("title", title).finish()).text_at("id")
}

// `seconds` is JSON, here and below.
pub fn open_with_limit(ida: TestClient, seconds: Str) -> Reply {
  ida.post("/labs", `{"title":"Week 1","wait_limit_seconds":` + seconds + "}")
}

pub fn put_limit(client: TestClient, lab: Str, seconds: Str) -> Reply {
  client.put("/labs/{lab}/wait-limit", `{"seconds":` + seconds + "}")
}

pub fn put_class(client: TestClient, names: [Text]) -> Reply {
  client.put("/class", json.object().put("names", names).finish())
}

pub fn ask(
  student: TestClient,
  seat: Str,
  error_text: Str = name_error,
  private: Bool = false,
  exercise: Str = "3",
) -> Reply {
  body = json.object().put("seat", seat).put("exercise", exercise).put("error", error_text)
  student.post("/tickets", body.put("private", private).finish())
}

pub fn answer(student: TestClient, ticket: Reply, unstuck: Bool) -> Reply {
  body = json.object().put("unstuck", unstuck).finish()
  student.post("/tickets/{ticket.text_at("id")}/answer", body)
}

pub fn withdraw(student: TestClient, ticket: Reply) -> Reply {
  student.post("/tickets/{ticket.text_at("id")}/withdraw", "")
}

pub fn visit_by(helper: TestClient) -> Reply { helper.post("/visits", "") }

pub fn add(helper: TestClient, visit: Reply, seat: Str) -> Reply {
  helper.post("/visits/{visit.text_at("id")}/add", json.object().put("seat", seat).finish())
}

pub fn finish(helper: TestClient, visit: Reply, query: Str = "", body: Str = "") -> Reply {
  helper.post("/visits/{visit.text_at("id")}/finish{query}", body)
}

// ## Replies

// Returns the seats in one of a reply's lists, as in "A1 B2".
pub fn seats(reply: Reply, list: Str) -> Text {
  List.filled_by(reply.int_at("{list}.size"), at => reply.text_at("{list}.{at}.seat")).join(" ")
}

pub fn is_refusal_of(reply: Reply, option: Str) -> Bool {
  reply.status() == 400 and reply.text_at("message").contains(option)
}

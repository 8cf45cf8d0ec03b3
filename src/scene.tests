// The people and the steps that the tests of the whole server share.
import json
import server/scenarios { Reply, TestClient, anonymous, as_user }
import ./samples { name_error }

pub const server_settings: List<Str> = ["INSTRUCTOR_NAME=ida", "INSTRUCTOR_PASSWORD=ida password"]

pub fn sign_up(name: Str) -> TestClient {
  as_user(name).with_login(anonymous().post("/join", "name={name}&password={name}+password", :form))
}

pub fn log_in(name: Str) -> TestClient {
  as_user(name)
    .with_login(anonymous().post("/login", "name={name}&password={name}+password", :form))
}

pub fn instructor() -> TestClient { log_in("ida") }

// Returns the new lab's id.
pub fn open_lab(ida: TestClient, title: Str = "Week 1") -> Text {
  ida.post("/labs", json.object().put("title", title).finish()).text_at("id")
}

pub fn ask(
  student: TestClient,
  seat: Str,
  error_text: Str = name_error,
  private: Bool = false,
) -> Reply {
  body = json.object().put("seat", seat).put("exercise", "3").put("error", error_text)
  student.post("/tickets", body.put("private", private).finish())
}

pub fn assistant(name: Str) -> TestClient {
  member = sign_up(name)
  expect instructor().put("/assistants/{name}", "").status() == 204
  member
}

// Returns the seats in one of a reply's lists, as in "A1 B2".
pub fn seats(reply: Reply, list: Str) -> Text {
  List.filled_by(reply.int_at("{list}.size"), at => reply.text_at("{list}.{at}.seat")).join(" ")
}

pub fn add(helper: TestClient, visit: Reply, seat: Str) -> Reply {
  helper.post("/visits/{visit.text_at("id")}/add", json.object().put("seat", seat).finish())
}

pub fn finish(helper: TestClient, visit: Reply, query: Str = "", body: Str = "") -> Reply {
  helper.post("/visits/{visit.text_at("id")}/finish{query}", body)
}

pub fn answer(student: TestClient, ticket: Reply, unstuck: Bool) -> Reply {
  body = json.object().put("unstuck", unstuck).finish()
  student.post("/tickets/{ticket.text_at("id")}/answer", body)
}

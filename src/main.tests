// These tests run the real server, and find each of its routes by themselves. The tests on one
// subject are in scenes/.
import server/access_test { Customer }
import server/request_search
import server/scenarios
import ./scenes/scene {
  add, answer, ask, assistant, finish, instructor, put_class, sign_up, visit_by, with_lab, withdraw,
}

with scenarios

// A customer is one student.
fn set_up_student(name: Str) -> Customer {
  (ida, student) = (instructor(), sign_up(name))
  _ = put_class(ida, [name])
  _ = withdraw(student, ask(student, name))
  ticket = ask(student, name, "{name} is stuck")
  _ = ida.delete("/class")
  helper = assistant("{name}-helper")
  visit = visit_by(helper)
  _ = ask(sign_up("{name}-neighbor"), "next to {name}")
  _ = add(helper, visit, "next to {name}")
  _ = finish(helper, visit)
  _ = answer(student, ticket, unstuck: true)
  Customer {
    people: [student],
    staff: [ida, helper],
    staff_only: ["/labs/*", "/assistants/*", "/class", "/queue", "/visits/*"],
    refused: [(helper, "/labs/*"), (helper, "/assistants/*"), (helper, "/class")],
  }
}

test "each route keeps students apart" {
  set_time_limit(5m)

  // These work only once, so the search can't repeat them. Tests in scenes/ check who may use them.
  access_test.run(with_lab, set_up_student, [
    :untested("POST /tickets"),
    :untested("POST /labs/:id/close"),
  ])
}

test "no sequence of requests breaks a rule" (seed: request_search.Seed) {
  set_time_limit(120s)
  request_search.run(with_lab, seed, set_up_student)
}

// These tests run the real server on a simulated network, disk and clock.
import server/access_test { Customer }
import server/request_search
import server/scenarios { anonymous, kill, start }
import ./scene { instructor, log_in, open_lab, server_settings, sign_up }

with scenarios

fn with_server(scene: fn()) { scenarios.run(main, settings: server_settings, scene) }

// ## Labs

test "only an instructor opens a lab, and only one is open at a time" {
  with_server(() => {
    (ida, body) = (instructor(), `{"title":"Week 2"}`)
    expect anonymous().post("/labs", body).status() == 401
    expect sign_up("ann").post("/labs", body).status() == 403
    expect ida.post("/labs", `{"title":" "}`).status() == 400
    _ = open_lab(ida)

    kill()
    start([])
    expect ida.post("/labs", body).status() == 409
  })
}

test "a lab closes once, and then another can open" {
  with_server(() => {
    ida = instructor()
    first = open_lab(ida)
    expect ida.post("/labs/{first}/close", "").status() == 200
    second = open_lab(ida, "Week 2")
    expect ida.post("/labs/{first}/close", "").text_at("error") == "lab_closed"
    expect ida.post("/labs/unknown/close", "").status() == 404

    labs = ida.get("/labs")
    expect labs.text_at("labs.0.id") == second and labs.json_at("labs.0.closed_at") == "null"
    expect labs.text_at("labs.1.id") == first and labs.json_at("labs.1.closed_at") != "null"
  })
}

// ## Assistants

test "only an instructor appoints an assistant, who doesn't become an instructor" {
  with_server(() => {
    (ida, tom) = (instructor(), sign_up("tom"))
    expect tom.put("/assistants/tom", "").status() == 403
    expect ida.put("/assistants/nobody", "").status() == 404
    expect ida.put("/assistants/tom", "").status() == 204
    expect tom.get("/labs").status() == 403
    expect role_of("tom") == 1

    expect ida.delete("/assistants/tom").status() == 204
    expect role_of("tom") == 0
    expect ida.delete("/assistants/ida").status() == 403
  })
}

fn role_of(name: Str) -> Int {
  anonymous().post("/login", "name={name}&password={name}+password", :form).int_at("role")
}

// ## Every route

// The students share one lab, so it's opened before they're set up.
fn with_lab(scene: fn()) {
  with_server(() => {
    _ = open_lab(instructor())
    scene()
  })
}

// A customer is one student. The tests below find each route by themselves.
fn set_up_student(name: Str) -> Customer {
  Customer {
    people: [sign_up(name), log_in(name)],
    staff: [instructor()],
    staff_only: ["/labs/*", "/assistants/*"],
  }
}

test "each route keeps students apart" {
  set_time_limit(5m)
  access_test.run(with_lab, set_up_student)
}

test "no sequence of requests breaks a rule" (seed: request_search.Seed) {
  request_search.run(with_lab, seed, set_up_student)
}

// These tests run the real server on a simulated network, disk and clock.
import server/access_test { Customer }
import server/request_search
import server/scenarios { anonymous, kill, start }
import ./scene { instructor, log_in, open_lab, server_settings, sign_up }

with scenarios

fn with_server(scene: fn()) { scenarios.run(main, settings: server_settings, scene) }

// ## Labs

test "only an instructor opens a lab, and only one is open at a time" {
  with_server(() => {
    (ida, body) = (instructor(), `{"title":"Week 2"}`)
    expect anonymous().post("/labs", body).status() == 401
    expect sign_up("ann").post("/labs", body).status() == 403
    expect ida.post("/labs", `{"title":" "}`).status() == 400
    _ = open_lab(ida)

    kill()
    start([])
    expect ida.post("/labs", body).status() == 409
  })
}

// ## Every route

// A customer is one student. The tests below find each route by themselves.
fn set_up_student(name: Str) -> Customer {
  Customer { people: [sign_up(name), log_in(name)], staff: [instructor()], staff_only: ["/labs/*"] }
}

test "each route keeps students apart" {
  set_time_limit(5m)
  access_test.run(with_server, set_up_student)
}

test "no sequence of requests breaks a rule" (seed: request_search.Seed) {
  request_search.run(with_server, seed, set_up_student)
}

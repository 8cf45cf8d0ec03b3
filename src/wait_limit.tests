// These tests run the real server, in a lab with a wait limit.
import server/scenarios { Reply, TestClient, anonymous, kill, start }
import ./main
import ./scene { assistant, instructor, open_lab, server_settings, sign_up }

with scenarios

fn with_server(scene: fn()) { scenarios.run(main.main, settings: server_settings, scene) }

// `seconds` is JSON, here and below.
fn open_with_limit(ida: TestClient, seconds: Str) -> Reply {
  ida.post("/labs", `{"title":"Week 1","wait_limit_seconds":` + seconds + "}")
}

fn put_limit(client: TestClient, lab: Str, seconds: Str) -> Reply {
  client.put("/labs/{lab}/wait-limit", `{"seconds":` + seconds + "}")
}

fn listed_limit(ida: TestClient) -> Text { ida.get("/labs").json_at("labs.0.wait_limit_seconds") }

// ## The limit

test "every reply that shows a lab shows its limit, which survives a restart" {
  (first, second) = each(("1", "86400"), ("86400", "null"), ("null", "1"))
  with_server(() => {
    ida = instructor()
    opened = open_with_limit(ida, first)
    expect opened.status() == 201 and opened.json_at("wait_limit_seconds") == first
    lab = opened.text_at("id")
    changed = put_limit(ida, lab, second)
    expect changed.status() == 200 and changed.json_at("wait_limit_seconds") == second

    kill()
    start([])
    expect ida.get("/labs").json_at("labs.0") == changed.body
    expect ida.get("/labs/{lab}/report").json_at("lab") == changed.body
    expect ida.post("/labs/{lab}/close", "").json_at("wait_limit_seconds") == second
    expect ida.post("/labs", `{"title":"Week 2"}`).json_at("wait_limit_seconds") == "null"
  })
}

const invalid_limits: List<Str> = [
  "0",
  "-1",
  "86401",
  "1.5",
  "99999999999999999999",
  `"5"`,
  `""`,
  "true",
  "[5]",
  "\{}",
]

test "an invalid or misplaced limit opens no lab" {
  with_server(() => {
    ida = instructor()
    for seconds in invalid_limits { expect open_with_limit(ida, seconds).status() == 400 }
    for query in ["wait_limit_seconds=5", "x"] {
      expect ida.post("/labs?{query}", `{"title":"Week 1"}`).status() == 400
    }

    expect ida.post("/labs", `{"title":"Week 1","wait_limit":5}`).status() == 400
    expect ida.get("/labs").int_at("labs.size") == 0
  })
}

test "an invalid, missing or misplaced limit leaves the old one" {
  with_server(() => {
    ida = instructor()
    lab = open_with_limit(ida, "5").text_at("id")
    for seconds in invalid_limits { expect put_limit(ida, lab, seconds).status() == 400 }
    for body in ["", "\{}", "null", "9", `{"wait_limit_seconds":9}`, `{"seconds":9,"x":1}`] {
      expect ida.put("/labs/{lab}/wait-limit", body).status() == 400
    }

    for query in ["seconds=9", "x"] {
      expect ida.put("/labs/{lab}/wait-limit?{query}", `{"seconds":9}`).status() == 400
    }

    expect listed_limit(ida) == "5"
  })
}

test "only an instructor changes a limit, and only that of the open lab" {
  with_server(() => {
    ida = instructor()
    lab = open_with_limit(ida, "5").text_at("id")
    expect put_limit(anonymous(), lab, "9").status() == 401
    for other in [assistant("tom"), sign_up("ann")] {
      expect put_limit(other, lab, "9").status() == 403
    }

    expect put_limit(ida, "unknown", "9").status() == 404
    expect ida.post("/labs/{lab}/close", "").json_at("wait_limit_seconds") == "5"
    refused = put_limit(ida, lab, "9")
    expect refused.status() == 409 and refused.text_at("error") == "lab_closed"

    _ = open_lab(ida)
    expect put_limit(ida, lab, "9").text_at("error") == "lab_closed"
    expect listed_limit(ida) == "null"
  })
}

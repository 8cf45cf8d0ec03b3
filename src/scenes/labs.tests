// These tests run the real server, and open, list and close labs.
import json
import server/scenarios { anonymous, kill, start }
import ./scene { assistant, instructor, open_lab, sign_up, with_server }

with scenarios

test "only an instructor opens a lab, and only one is open at a time" {
  with_server(() => {
    (ida, body) = (instructor(), `{"title":"Week 2"}`)
    expect anonymous().post("/labs", body).status() == 401
    expect sign_up("ann").post("/labs", body).status() == 403
    expect ida.post("/labs", `{"title":" "}`).status() == 400
    _ = open_lab(ida)

    kill()
    start([])
    expect ida.post("/labs", body).status() == 409
  })
}

test "a lab closes once, and then another can open" {
  with_server(() => {
    ida = instructor()
    first = open_lab(ida)
    for other in [sign_up("ann"), assistant("tom")] {
      expect other.post("/labs/{first}/close", "").status() == 403
    }

    expect ida.post("/labs/{first}/close", "").status() == 200
    second = open_lab(ida, "Week 2")
    expect ida.post("/labs/{first}/close", "").text_at("error") == "lab_closed"
    expect ida.post("/labs/unknown/close", "").status() == 404

    labs = ida.get("/labs")
    expect labs.text_at("labs.0.id") == second and labs.json_at("labs.0.closed_at") == "null"
    expect labs.text_at("labs.1.id") == first and labs.json_at("labs.1.closed_at") != "null"
  })
}

test "the labs are listed newest first, 100 to a page" {
  with_server(() => {
    ida = instructor()
    for number in 1..=101 {
      expect ida.post("/labs/{open_lab(ida, "Lab {number}")}/close", "").status() == 200
    }

    first = ida.get("/labs")
    titles = List.filled_by(first.int_at("labs.size"), at => first.text_at("labs.{at}.title"))
    expect titles == List.filled_by(100, at => "Lab {101 - at}")

    last = ida.get("/labs?from={first.text_at("next").percent_encode()}")
    expect last.int_at("labs.size") == 1 and last.text_at("labs.0.title") == "Lab 1"
    expect last.json_at("next") == "null"
  })
}

test "a title's limit counts characters, and not bytes" {
  with_server(() => {
    ida = instructor()
    for (size, status) in [(101, 400), (100, 201)] {
      body = json.object().put("title", "é".repeat(size)).finish()
      expect ida.post("/labs", body).status() == status
    }
  })
}

// These tests run the real server, and open, list and close labs.
import server/scenarios { anonymous, kill, start }
import ./scene { assistant, instructor, open_lab, sign_up, with_server }

with scenarios

test "only an instructor opens a lab, and only one is open at a time" {
  with_server(() => {
    (ida, body) = (instructor(), `{"title":"Week 2"}`)
    expect anonymous().post("/labs", body).status() == 401
    expect sign_up("ann").post("/labs", body).status() == 403
    expect ida.post("/labs", `{"title":" "}`).status() == 400
    _ = open_lab(ida)

    kill()
    start([])
    expect ida.post("/labs", body).status() == 409
  })
}

test "a lab closes once, and then another can open" {
  with_server(() => {
    ida = instructor()
    first = open_lab(ida)
    for other in [sign_up("ann"), assistant("tom")] {
      expect other.post("/labs/{first}/close", "").status() == 403
    }

    expect ida.post("/labs/{first}/close", "").status() == 200
    second = open_lab(ida, "Week 2")
    expect ida.post("/labs/{first}/close", "").text_at("error") == "lab_closed"
    expect ida.post("/labs/unknown/close", "").status() == 404

    labs = ida.get("/labs")
    expect labs.text_at("labs.0.id") == second and labs.json_at("labs.0.closed_at") == "null"
    expect labs.text_at("labs.1.id") == first and labs.json_at("labs.1.closed_at") != "null"
  })
}

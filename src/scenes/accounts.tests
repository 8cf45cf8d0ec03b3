// These tests run the real server, and log people in and out and change their roles.
import server/scenarios { anonymous, kill, start }
import ./scene { ask, enter, instructor, log_in, sign_up, with_lab, with_server }

with scenarios

test "a form signs up and logs in, as JSON does" {
  with_server(() => {
    for route in ["/join", "/login"] {
      reply = anonymous().post(route, "name=ann&password=a+long+password", :form)
      expect anonymous().with_login(reply).get("/tickets").status() == 200
    }
  })
}

test "logging out ends that session alone" {
  with_lab(() => {
    (at_home, in_lab) = (sign_up("ann"), log_in("ann"))
    _ = ask(in_lab, "A1")
    expect in_lab.post("/logout", "").status() == 204
    expect in_lab.get("/tickets").status() == 401
    expect at_home.get("/tickets").int_at("tickets.size") == 1
  })
}

test "only an instructor appoints an assistant, who doesn't become an instructor" {
  with_server(() => {
    (ida, tom) = (instructor(), sign_up("tom"))
    expect tom.put("/assistants/tom", "").status() == 403
    expect ida.put("/assistants/nobody", "").status() == 404
    expect ida.put("/assistants/tom", "").status() == 204
    expect tom.get("/labs").status() == 403
    expect enter("/login", "tom").int_at("role") == 1

    expect ida.delete("/assistants/tom").status() == 204
    expect enter("/login", "tom").int_at("role") == 0
    expect ida.delete("/assistants/ida").status() == 403
  })
}

test "someone whose name has an @ is appointed and dismissed" {
  with_lab(() => {
    (ida, tom) = (instructor(), sign_up("tom@uni.example"))
    expect tom.get("/queue").status() == 403
    expect ida.put("/assistants/tom@uni.example", "").status() == 204
    expect tom.get("/queue").status() == 200

    kill()
    start([])
    expect tom.get("/queue").status() == 200
    expect ida.delete("/assistants/TOM%40uni.example").status() == 204
    expect tom.get("/queue").status() == 403
    expect ida.put("/assistants/nobody@uni.example", "").status() == 404
  })
}

// These mean something in an address or a path.
const name_parts: List<Text> = [
  "a", "É", "@", "b@c.de", ".", "/", "\\", "%2F", "+", " ", "?", "#", ";", ":",
]

type NamePicks = List<u8> where 1 <= it.size <= 5

test "anyone who can log in can be appointed and dismissed under that name" (picks: NamePicks) {
  drawn = picks.map(pick => name_parts[Int(pick) % name_parts.size][..]).join("")
  with_lab(() => {
    ida = instructor()
    for name in [copy drawn, "x{drawn}x", "x{drawn}@uni.example"] {
      _ = enter("/join", name)
      login = enter("/login", name)
      route = "/assistants/{name.percent_encode()}"
      if login.status() != 200 { continue }

      member = anonymous().with_login(login)
      expect ida.put(route, "").status() == 204 and member.get("/queue").status() == 200
      expect ida.delete(route).status() == 204 and member.get("/queue").status() == 403
    }
  })
}

// These tests run the real server, and send it options in the wrong place.
import server/scenarios
import ./scene {
  answer, ask, assistant, finish, instructor, is_refusal_of, sign_up, visit_by, with_lab, withdraw,
}

with scenarios

// A ticket's body, without its closing brace.
const ticket_fields = `{"seat":"A1","exercise":"1","error":"KeyError: 'ann'"`

test "asking for private help in the query is refused, and in the body it's granted" {
  with_lab(() => {
    (tom, ann, bo) = (assistant("tom"), sign_up("ann"), sign_up("bo"))
    expect is_refusal_of(ann.post("/tickets?private=true", ticket_fields + "}"), "private")
    expect ann.get("/tickets").int_at("tickets.size") == 0
    expect tom.get("/queue").int_at("queue.size") == 0

    anns = ann.post("/tickets", ticket_fields + `,"private":true}`)
    expect anns.status() == 201 and bo.post("/tickets", ticket_fields + "}").status() == 201
    visit = visit_by(tom)
    expect visit.int_at("tickets.size") == 1 and visit.text_at("tickets.0.id") == anns.text_at("id")
  })
}

test "a visit doesn't finish if its minutes are misplaced or misspelled" {
  with_lab(() => {
    (tom, ann) = (assistant("tom"), sign_up("ann"))
    _ = ask(ann, "A1")
    visit = visit_by(tom)
    expect is_refusal_of(finish(tom, visit, body: `{"minutes": 0}`), "minutes")
    expect is_refusal_of(finish(tom, visit, "?minute=0"), "minute")
    expect is_refusal_of(finish(tom, visit, "?minutes=0&note=x"), "note")
    expect tom.get("/visits").int_at("visits.size") == 1
    tickets = ann.get("/tickets")
    expect tickets.text_at("tickets.0.status") == "being_helped"
    expect tickets.int_at("tickets.0.minutes") == 0

    finished = finish(tom, visit, "?minutes=0", "\{}")
    expect finished.status() == 200
    expect finished.int_at("minutes") == 0 and finished.json_at("shares") == "[0]"
  })
}

// Ways to write an option's name, of which only the first is right everywhere.
fn spellings(name: Str) -> List<Text> {
  escaped = "%{Int(name[0]).hex(2)}{name[1..]}"
  [name, escaped, name.upper_ascii(), name[..name.size - 1], "{name}[]", "is_{name}", ""]
}

// Ways to send an option, as a query and a body. `open_body` is the JSON that the route needs,
// without its closing brace.
fn placements(open_body: Str, name: Str, value: Str) -> List<(Text, Text)> {
  comma = if open_body == "\{" { "" } else { "," }
  all: List<(Text, Text)> = [
    ("?{name}={value}", "{open_body}}"),
    ("?&{name}={value}&", "{open_body}}"),
    ("?{name}", "{open_body}}"),
    ("?a=b;{name}={value}", "{open_body}}"),
    ("", "{open_body}{comma}\"{name}\":{value}}"),
    ("", "{open_body}{comma}\"options\":\{\"{name}\":{value}}}"),
    ("", "{name}={value}"),
    ("", value),
  ]
  all.filter(((query, _)) => query != "?")
}

test "an empty query has no option to refuse" {
  with_lab(() => {
    ida = instructor()
    expect sign_up("ann").post("/tickets?", ticket_fields + "}").status() == 201
    expect finish(ida, visit_by(ida), "?", "\{ }\n").status() == 200
  })
}

test "however I ask for a private ticket, I get one or am refused" {
  with_lab(() => {
    ann = sign_up("ann")
    for name in spellings("private") {
      for (query, body) in placements(ticket_fields, name, "true") {
        before = ann.get("/tickets").body
        reply = ann.post("/tickets{query}", body)
        if reply.status() == 400 {
          expect ann.get("/tickets").body == before
        } else {
          expect reply.status() == 201 and reply.json_at("private") == "true"
          expect withdraw(ann, reply).status() == 200
        }
      }
    }
  })
}

test "if I ask for private help as I say that I'm still stuck, I'm refused" {
  with_lab(() => {
    (ida, ann) = (instructor(), sign_up("ann"))
    path = "/tickets/{ask(ann, "A1").text_at("id")}/answer"
    _ = finish(ida, visit_by(ida))
    expect is_refusal_of(ann.post("{path}?private=true", `{"unstuck":false}`), "private")
    expect is_refusal_of(ann.post(path, `{"unstuck":false,"private":true}`), "private")
    expect ann.get("/tickets").text_at("tickets.0.status") == "visited"
  })
}

test "however I give a visit's length, that's what it charges, or it stays under way" {
  with_lab(() => {
    (tom, ann) = (assistant("tom"), sign_up("ann"))
    ticket = ask(ann, "A1")
    var visit = visit_by(tom)
    for name in spellings("minutes") {
      for (query, body) in placements("\{", name, "0") {
        reply = finish(tom, visit, query, body)
        if reply.status() == 400 {
          expect tom.get("/visits").json_at("visits") == "[{visit.body}]"
        } else {
          expect reply.status() == 200 and reply.int_at("minutes") == 0
          _ = answer(ann, ticket, unstuck: false)
          visit = visit_by(tom)
        }
      }
    }
  })
}

test "the queue, a new visit and an answer ignore a query parameter that they don't know" {
  with_lab(() => {
    (tom, ann) = (assistant("tom"), sign_up("ann"))
    path = "/tickets/{ask(ann, "A1").text_at("id")}/answer"
    expect tom.get("/queue?x=1").status() == 200
    visit = tom.post("/visits?x=1", "")
    expect visit.status() == 201 and finish(tom, visit).status() == 200
    expect is_refusal_of(ann.post("{path}?x=1&private=false", `{"unstuck":false}`), "private")
    answered = ann.post("{path}?x=1", `{"unstuck":false}`)
    expect answered.status() == 200 and answered.text_at("status") == "waiting"
  })
}

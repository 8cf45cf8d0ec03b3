// These tests run the real server with a class list.
import json
import tasks
import server/scenarios { TestClient, kill, start }
import ./scene {
  answer, ask, assistant, enter, finish, instructor, is_refusal_of, log_in, open_lab, put_class,
  seats, sign_up, visit_by, with_lab, with_server, withdraw,
}

with scenarios

fn class_of(ida: TestClient) -> List<Text>? {
  json.decode<List<Text>?>(ida.get("/class").json_at("names"))
}

fn numbered_names(count: Size) -> List<Text> { List.filled_by(count, at => "student{at}") }

test "only an instructor reads, replaces or removes the class list" {
  with_server(() => {
    (ida, tom, ann) = (instructor(), assistant("tom"), sign_up("ann"))
    expect ida.get("/class").body == `{"names":null}`
    expect ida.delete("/class").status() == 204
    expect put_class(ida, ["Ann", "dee", "ann"]).status() == 204
    for other in [tom, ann] {
      expect other.get("/class").status() == 403 and other.delete("/class").status() == 403
      expect put_class(other, ["tom"]).status() == 403
    }

    expect ida.get("/class").body == `{"names":["Ann","dee"]}`
    expect put_class(ida, []).status() == 204 and ida.get("/class").body == `{"names":[]}`
    expect ida.delete("/class").status() == 204 and class_of(ida) is none
  })
}

test "a class list that's refused leaves the old one" {
  with_server(() => {
    ida = instructor()
    expect put_class(ida, ["ann"]).status() == 204
    expect put_class(ida, numbered_names(1_001)).status() == 400
    expect is_refusal_of(put_class(ida, ["bo", ""]), "names[1]: isn't a valid name")
    for body in ["", "\{}", `{"names":null}`, `{"names":[1]}`, `{"names":[],"name":"bo"}`] {
      expect ida.put("/class", body).status() == 400
    }

    expect is_refusal_of(ida.put("/class?add=true", `{"names":["bo"]}`), "add")
    expect is_refusal_of(ida.delete("/class?name=ann"), "name")
    expect is_refusal_of(ida.call("DELETE", "/class", `{"names":["ann"]}`), "names")
    expect ida.get("/class").body == `{"names":["ann"]}`
  })
}

test "a class list takes 1,000 of the longest names, and a repeat isn't counted" {
  with_server(() => {
    (ida, names) = (instructor(), numbered_names(1_000).map(name => name.pad_end(64, 'x')))
    expect put_class(ida, names + [names[0].upper_ascii()]).status() == 204
    expect class_of(ida) == names
  })
}

test "a name may be listed just if someone could sign up with it, and listing it doesn't take it" {
  odd = [
    "",
    " ida",
    "a b",
    "a/b",
    "..",
    "...",
    "a;.",
    "key:a",
    "a@b.c",
    "a\tb",
    "a\u{200b}b",
    "a\0",
  ]
  with_server(() => {
    ida = instructor()
    for name in odd.map(name => copy name) + ["é".repeat(32), "é".repeat(33)] {
      statuses = (put_class(ida, [name]).status(), enter("/join", name).status())
      expect statuses is (204, 200) | (400, 400)
    }
  })
}

// Each has two spellings, and whether they're one name at login.
const alike_names: List<(Text, Text, Bool)> = [
  ("Ann", "aNN", true),
  ("josé", "JOSE\u{301}", true),
  ("ΟΔΟΣ", "οδος", true),
  ("می\u{200c}روم", "میروم", true),
  ("bo@example.com", "Bo@Example.com", true),
  ("strauss", "strauß", false),
  ("ipek", "İpek", false),
  ("sam", "ſam", false),
  ("kim", "\u{212a}im", false),
]

test "listed names are compared as they are at login, both to admit and to find repeats" {
  with_lab(() => {
    ida = instructor()
    for (one, other, are_same) in alike_names {
      expect put_class(ida, [one, other]).status() == 204
      expect class_of(ida)?.size == if are_same { 1 } else { 2 }
      student = sign_up(other)
      expect enter("/login", one).status() == if are_same { 200 } else { 401 }
      expect put_class(ida, [one]).status() == 204
      expect ask(student, "A1").status() == if are_same { 201 } else { 403 }
    }
  })
}

fn is_kept_out(client: TestClient) -> Bool {
  reply = ask(client, "A1")
  reply.status() == 403 and reply.text_at("error") == "not_on_class_list"
}

test "only those on the class list may ask, even if they sign up later, and staff are no exception" {
  with_lab(() => {
    (ida, tom, ann, bo) = (instructor(), assistant("tom"), sign_up("ann"), sign_up("bo"))
    expect put_class(ida, ["Ann", "dee", "ann"]).status() == 204
    expect ask(ann, "A1").status() == 201
    expect is_kept_out(bo) and is_kept_out(tom) and is_kept_out(ida)
    expect ask(bo, " ").status() == 400
    expect ask(sign_up("dee"), "D4").status() == 201
    expect seats(tom.get("/queue"), "queue") == "A1 D4"
  })
}

test "a student who is taken off the class list keeps their ticket, and can't make another" {
  with_lab(() => {
    (ida, tom, ann, bo) = (instructor(), assistant("tom"), sign_up("ann"), sign_up("bo"))
    (_, bos) = (ask(ann, "A1"), ask(bo, "B2"))
    expect seats(finish(tom, visit_by(tom)), "tickets") == "A1 B2"
    expect put_class(ida, ["ann"]).status() == 204

    answered = answer(bo, bos, unstuck: false)
    expect answered.text_at("status") == "waiting"
    expect answered.text_at("waiting_since") == bos.text_at("waiting_since")
    expect is_kept_out(bo)
    expect seats(finish(tom, visit_by(tom)), "tickets") == "B2"
    expect withdraw(bo, bos).status() == 200
    expect is_kept_out(bo)
    expect ida.delete("/class").status() == 204
    expect ask(bo, "B2").status() == 201
  })
}

test "the class list lasts across labs and restarts, and counts even if it's empty" {
  with_server(() => {
    (ida, ann, cy) = (instructor(), sign_up("ann"), sign_up("cy"))
    lab = open_lab(ida)
    expect put_class(ida, ["ann"]).status() == 204
    expect ida.post("/labs/{lab}/close", "").status() == 200
    expect is_kept_out(cy) and ask(ann, "A1").text_at("error") == "no_open_lab"

    kill()
    start([])
    _ = open_lab(ida)
    expect ida.get("/class").body == `{"names":["ann"]}` and is_kept_out(cy)
    expect put_class(ida, []).status() == 204
    expect is_kept_out(ann)
  })
}

test "a student who asks as the list changes either gets a ticket or is kept out" {
  with_lab(() => {
    (ida, bo) = (instructor(), sign_up("bo"))
    statuses = simulate(only: [], () => tasks.map_index(3, at => match at {
      0 => put_class(ida, ["ann", "dee"]).status()
      1 => ask(bo, "B2").status()
      else => enter("/join", "dee").status()
    }))

    expect statuses == [204, 201, 200] or statuses == [204, 403, 200]
    expect ida.get("/queue").int_at("queue.size") == if statuses[1] == 201 { 1 } else { 0 }
    expect is_kept_out(bo)
    expect ask(log_in("dee"), "D4").status() == 201
  })
}

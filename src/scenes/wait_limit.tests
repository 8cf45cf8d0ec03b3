// These tests run the real server, in a lab with a wait limit.
import json
import tasks
import server/scenarios { Reply, TestClient, anonymous, checkpoint, kill, move_clock, start, wait }
import ../samples { index_error, name_error, zero_error }
import ./room { Room, sends, with_room }
import ./scene {
  assistant, finish, instructor, open_lab, open_with_limit, put_limit, seats, sign_up, visit_by,
  with_server,
}

with scenarios

fn listed_limit(ida: TestClient) -> Text { ida.get("/labs").json_at("labs.0.wait_limit_seconds") }

// ## The limit

test "every reply that shows a lab shows its limit, which survives a restart" {
  (first, second) = each(("1", "86400"), ("86400", "null"), ("null", "1"))
  with_server(() => {
    ida = instructor()
    opened = open_with_limit(ida, first)
    expect opened.status() == 201 and opened.json_at("wait_limit_seconds") == first
    lab = opened.text_at("id")
    changed = put_limit(ida, lab, second)
    expect changed.status() == 200 and changed.json_at("wait_limit_seconds") == second

    kill()
    start([])
    expect ida.get("/labs").json_at("labs.0") == changed.body
    expect ida.get("/labs/{lab}/report").json_at("lab") == changed.body
    expect ida.post("/labs/{lab}/close", "").json_at("wait_limit_seconds") == second
    expect ida.post("/labs", `{"title":"Week 2"}`).json_at("wait_limit_seconds") == "null"
  })
}

const invalid_limits: List<Str> = [
  "0",
  "-1",
  "86401",
  "1.5",
  "99999999999999999999",
  `"5"`,
  `""`,
  "true",
  "[5]",
  "\{}",
]

test "an invalid or misplaced limit opens no lab" {
  with_server(() => {
    ida = instructor()
    for seconds in invalid_limits { expect open_with_limit(ida, seconds).status() == 400 }
    for query in ["wait_limit_seconds=5", "x"] {
      expect ida.post("/labs?{query}", `{"title":"Week 1"}`).status() == 400
    }

    expect ida.post("/labs", `{"title":"Week 1","wait_limit":5}`).status() == 400
    expect ida.get("/labs").int_at("labs.size") == 0
  })
}

test "an invalid, missing or misplaced limit leaves the old one" {
  with_server(() => {
    ida = instructor()
    lab = open_with_limit(ida, "5").text_at("id")
    for seconds in invalid_limits { expect put_limit(ida, lab, seconds).status() == 400 }
    for body in ["", "\{}", "null", "9", `{"wait_limit_seconds":9}`, `{"seconds":9,"x":1}`] {
      expect ida.put("/labs/{lab}/wait-limit", body).status() == 400
    }

    for query in ["seconds=9", "x"] {
      expect ida.put("/labs/{lab}/wait-limit?{query}", `{"seconds":9}`).status() == 400
    }

    expect listed_limit(ida) == "5"
  })
}

test "a limit may end in .0, but can't have an exponent" {
  with_room(room => {
    changed = put_limit(room.ida, room.id, "5.0")
    expect changed.status() == 200 and changed.json_at("wait_limit_seconds") == "5"
    expect put_limit(room.ida, room.id, "5e0").status() == 400
  })
}

test "only an instructor changes a limit, and only that of the open lab" {
  with_server(() => {
    ida = instructor()
    lab = open_with_limit(ida, "5").text_at("id")
    expect put_limit(anonymous(), lab, "9").status() == 401
    for other in [assistant("tom"), sign_up("ann")] {
      expect put_limit(other, lab, "9").status() == 403
    }

    expect put_limit(ida, "unknown", "9").status() == 404
    expect ida.post("/labs/{lab}/close", "").json_at("wait_limit_seconds") == "5"
    refused = put_limit(ida, lab, "9")
    expect refused.status() == 409 and refused.text_at("error") == "lab_closed"

    _ = open_lab(ida)
    expect put_limit(ida, lab, "9").text_at("error") == "lab_closed"
    expect listed_limit(ida) == "null"
  })
}

// ## Who is overdue

// She has had a minute of help, and is in the queue again.
fn Room.ann_is_back(self, private: Bool = false) {
  ann = sends("ann", name_error, private: private)
  @visit_and_finish()
  ann.is_still_stuck()
}

// Returns the places and their marks, as in "bo, ann overdue next".
fn Room.queue(self) -> Text {
  reply = @tom.get("/queue")
  places = List.filled_by(reply.int_at("queue.size"), at => {
    var place = reply.text_at("queue.{at}.seat")
    if is_true(reply, "queue.{at}.overdue") { place.add(" overdue") }
    if is_true(reply, "queue.{at}.next") { place.add(" next") }
    place
  })

  places.join(", ")
}

// Returns a visit's students, as in "ann bo" or "ann bo, out of turn".
fn listing(visit: Reply) -> Text {
  seats(visit, "tickets") + if is_true(visit, "out_of_turn") { ", out of turn" } else { "" }
}

fn is_true(reply: Reply, path: Str) -> Bool { json.decode<Bool>(reply.json_at(path)) }

fn time_at(reply: Reply, path: Str) -> Moment { json.decode<Moment>(reply.json_at(path)) }

test "a student is overdue once they've been back in the queue for as long as the limit" {
  (limit, pause, is_overdue) = each(("5", 5s, true), ("5", 4s, false), ("null", 5s, false))
  with_room(limit, room => {
    room.ann_is_back()
    wait(pause)
    _ = sends("bo", index_error)
    expect room.queue() == if is_overdue { "bo, ann overdue next" } else { "bo next, ann" }
    expect listing(visit_by(room.tom)) == if is_overdue { "ann, out of turn" } else { "bo" }
  })
}

test "saying that I'm still stuck begins a new stretch, and keeps my waiting time" {
  with_room(limit: "5", room => {
    ann = sends("ann", name_error)
    asked_at = time_at(ann.ticket, "waiting_since")
    wait(6s)
    expect room.queue() == "ann overdue next"
    expect time_at(room.tom.get("/queue"), "queue.0.queued_at") == asked_at
    expect listing(finish(room.tom, visit_by(room.tom))) == "ann"
    wait(6s)
    sent_at = checkpoint().at
    ann.is_still_stuck()
    answered_at = checkpoint().at
    _ = sends("bo", index_error)

    queue = room.tom.get("/queue")
    expect time_at(queue, "queue.1.waiting_since") == asked_at
    queued_at = time_at(queue, "queue.1.queued_at")
    expect sent_at <= queued_at.ms() <= answered_at and (queued_at - asked_at).seconds() == 12
    expect room.queue() == "bo next, ann"
    expect listing(visit_by(room.tom)) == "bo"
  })
}

test "a change of limit applies at once to those who are waiting" {
  with_room(room => {
    room.ann_is_back()
    wait(6s)
    _ = sends("bo", index_error)
    for (limit, is_overdue) in [("5", true), ("9", false), ("5", true), ("null", false)] {
      expect put_limit(room.ida, room.id, limit).status() == 200
      expect room.queue() == if is_overdue { "bo, ann overdue next" } else { "bo next, ann" }
    }
  })
}

// ## Who goes next

// Both are overdue. Ann asked first, but Cy's present stretch is the longer.
fn Room.two_are_overdue_and_two_are_new(self) {
  ann = sends("ann", name_error)
  @visit_and_finish()
  cy = sends("cy", zero_error)
  @visit_and_finish()
  cy.is_still_stuck()
  wait(1s)
  ann.is_still_stuck()
  wait(6s)
  _ = sends("bo", index_error)
  _ = sends("dee", "KeyboardInterrupt")
}

test "visits go out of turn and in turn alternately, across assistants and restarts" {
  with_room(limit: "5", room => {
    room.two_are_overdue_and_two_are_new()
    expect room.queue() == "bo, dee, ann overdue next, cy overdue"
    toms = visit_by(room.tom)
    expect listing(toms) == "ann, out of turn"

    kill()
    start([])
    expect room.uma.get("/visits").json_at("visits") == "[{toms.body}]"
    expect room.queue() == "bo next, dee, cy overdue"
    umas = visit_by(room.uma)
    expect listing(umas) == "bo"

    // It's the last to start that counts, and not the last to finish.
    expect listing(finish(room.uma, umas)) == "bo"
    expect listing(finish(room.tom, toms)) == "ann, out of turn"
    (toms_next, umas_next) = (visit_by(room.tom), visit_by(room.uma))
    expect listing(toms_next) == "cy, out of turn" and listing(umas_next) == "dee"

    during = room.report()
    expect during.int_at("visits") == 4 and during.int_at("out_of_turn_visits") == 1
    _ = finish(room.tom, toms_next)
    _ = finish(room.uma, umas_next)
    after = room.report()
    expect after.int_at("visits") == 6 and after.int_at("out_of_turn_visits") == 2
  })
}

test "neither a change of limit nor one of the clock lets two visits in a row go out of turn" {
  with_room(limit: "5", room => {
    room.two_are_overdue_and_two_are_new()
    wait(5m)
    move_clock(-2m)
    expect listing(finish(room.tom, visit_by(room.tom))) == "ann, out of turn"
    for limit in ["null", "1"] { expect put_limit(room.ida, room.id, limit).status() == 200 }
    move_clock(-2m)
    expect listing(visit_by(room.tom)) == "bo"
    expect listing(visit_by(room.uma)) == "cy, out of turn"
  })
}

test "of two assistants who ask at once, just one goes out of turn" {
  with_room(limit: "5", room => {
    room.two_are_overdue_and_two_are_new()
    helpers = [room.tom, room.uma]
    visits = simulate(only: [], () => tasks.map_index(2, at => listing(visit_by(helpers[at]))))
    expect visits.sorted() == ["ann, out of turn", "bo"]
  })
}

// They all match Ann.
fn Room.six_come_after_ann(self, private: Bool) {
  @ann_is_back(private)
  wait(6s)
  for number in 1..=6 { _ = sends("s{number}", name_error) }
}

test "a visit that's out of turn lists its student first, and is filled in the usual order" {
  with_room(limit: "5", room => {
    room.six_come_after_ann(private: false)
    visit = visit_by(room.tom)
    expect listing(visit) == "ann s1 s2 s3 s4 s5, out of turn"
    expect room.queue() == "s6 next"

    finished = finish(room.tom, visit)
    expect finished.int_at("minutes") == 1 and finished.json_at("shares") == "[0,1,0,0,0,0]"
  })
}

test "the student whom a visit is for gets an odd minute in their usual place" {
  (length, shares) = each((1, "[0,1,0]"), (2, "[1,1,0]"), (3, "[1,1,1]"))
  with_room(limit: "5", room => {
    (ann, cy) = (sends("ann", name_error), sends("cy", name_error))
    first = visit_by(room.tom)
    wait(90s)
    expect finish(room.tom, first).json_at("shares") == "[1,1]"
    ann.is_still_stuck()
    cy.is_still_stuck()
    wait(6s)
    _ = sends("bo", name_error)

    // The usual order is Bo, Ann, Cy.
    second = visit_by(room.tom)
    expect listing(second) == "ann bo cy, out of turn"
    wait(3m)
    kill()
    start([])
    expect finish(room.tom, second, "?minutes={length}").json_at("shares") == shares
  })
}

test "a private student who is overdue is visited alone" {
  with_room(limit: "5", room => {
    room.six_come_after_ann(private: true)
    expect listing(visit_by(room.tom)) == "ann, out of turn"
    expect listing(visit_by(room.uma)) == "s1 s2 s3 s4 s5 s6"
  })
}

// ## The longest wait

// Returns the lab's, and then each line's.
fn Room.longest_waits(self) -> List<Int> {
  report = @report()
  lines = List.filled_by(report.int_at("problems.size"), at => "problems.{at}.")
  ([""] + lines).map(prefix => report.int_at("{prefix}longest_wait_seconds"))
}

test "a stretch ends with a visit, a withdrawal or the lab, and counts while it lasts" {
  with_room(room => {
    expect room.longest_waits() == [0]
    ann = sends("ann", name_error)
    wait(2s)
    room.visit_and_finish()
    expect room.longest_waits() == [2, 2]
    ann.is_still_stuck()
    wait(4s)
    expect ann.withdraw().status() == 200
    _ = sends("bo", index_error)
    wait(3s)
    expect room.longest_waits() == [4, 4, 3]

    wait(4s)
    expect room.ida.post("/labs/{room.id}/close", "").status() == 200
    wait(1m)
    kill()
    start([])
    expect room.longest_waits() == [7, 4, 7]
  })
}

test "time out of the queue isn't a wait, and a shorter stretch doesn't replace a longer one" {
  with_room(room => {
    ann = sends("ann", name_error)
    wait(3_800ms)
    for leaves in [false, true] {
      visit = visit_by(room.tom)
      wait(10s)
      expect room.longest_waits() == [3, 3]
      _ = finish(room.tom, visit)
      wait(10s)
      if leaves { expect ann.withdraw().status() == 200 } else { ann.is_still_stuck() }
      wait(2s)
      expect room.longest_waits() == [3, 3]
    }
  })
}

test "if the clock is set back, no wait is negative" {
  with_room(limit: "5", room => {
    _ = sends("ann", name_error)
    move_clock(-1h)
    expect room.queue() == "ann next" and room.longest_waits() == [0, 0]
    room.visit_and_finish()
    expect room.longest_waits() == [0, 0]
  })
}

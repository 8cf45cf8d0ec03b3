// These tests run the real server, and add students to visits that are under way.
import tasks
import server/scenarios { Reply, TestClient, kill, start, wait }
import ../samples { index_error, name_error, zero_error }
import ./room { Room, sends, Student, with_room }
import ./scene { add, answer, ask, finish, open_lab, put_limit, seats, visit_by }

with scenarios

// What staff can see of the queue and the visits.
fn Room.overview(self) -> Text { @ida.get("/queue").body + @ida.get("/visits").body }

// Returns a visit's seats, as in "A1 B2", or a refusal, as in "409 visit_full".
fn outcome(reply: Reply) -> Text {
  if reply.status() >= 400 { return "{reply.status()} {reply.text_at("error")}" }
  seats(reply, "tickets")
}

// ## Adding

test "a student with another problem joins the visit, leaves the queue and keeps their line" {
  with_room(room => {
    _ = sends("ann", name_error, seat: "A1", exercise: "1")
    bo = sends("bo", index_error, seat: "B2", exercise: "2")
    visit = visit_by(room.tom)
    expect outcome(visit) == "A1"
    added = add(room.tom, visit, " b2 ")
    expect added.status() == 200 and outcome(added) == "A1 B2"
    for at in 0..2 {
      expect added.text_at("tickets.{at}.status") == "being_helped"
    }

    for field in ["id", "started_at"] { expect added.text_at(field) == visit.text_at(field) }
    expect room.tom.get("/queue").int_at("queue.size") == 0
    expect visit_by(room.uma).status() == 204
    expect bo.withdraw().status() == 409

    kill()
    start([])
    expect room.uma.get("/visits").json_at("visits") == "[{added.body}]"
    wait(4m + 30s)
    finished = finish(room.tom, visit)
    expect finished.int_at("minutes") == 5 and finished.json_at("shares") == "[3,2]"

    report = room.report()
    expect report.int_at("visits") == 1 and report.int_at("minutes") == 5
    expect report.text_at("problems.0.exercise") == "1" and report.int_at("problems.0.minutes") == 3
    expect report.text_at("problems.1.exercise") == "2" and report.int_at("problems.1.minutes") == 2
  })
}

test "the sixth member can be added, and a seventh can't" {
  with_room(room => {
    for number in 1..=5 { _ = sends("s{number}", name_error, seat: "S{number}") }
    _ = sends("bo", index_error, seat: "B2")
    _ = sends("cy", zero_error, seat: "C3")
    visit = visit_by(room.tom)
    expect outcome(visit) == "S1 S2 S3 S4 S5"
    expect outcome(add(room.tom, visit, "B2")) == "S1 S2 S3 S4 S5 B2"
    for seat in ["C3", "Z9"] {
      expect outcome(add(room.tom, visit, seat)) == "409 visit_full"
    }

    expect outcome(visit_by(room.uma)) == "C3"

    _ = finish(room.tom, visit)
    expect outcome(add(room.tom, visit, "Z9")) == "409 visit_finished"
  })
}

test "an assistant may add their own ticket, finish with no minutes, and be sent to it next" {
  with_room(room => {
    _ = sends("ann", name_error, seat: "A1")
    toms = ask(room.tom, "T1", index_error)
    visit = visit_by(room.tom)
    expect outcome(visit) == "A1" and outcome(add(room.tom, visit, "T1")) == "A1 T1"
    expect finish(room.tom, visit, "?minutes=0").json_at("shares") == "[0,0]"
    expect answer(room.tom, toms, unstuck: false).status() == 200
    expect outcome(visit_by(room.tom)) == "T1"
  })
}

// ## Who is at a seat

test "a seat is matched whole, without case or spaces at either end" {
  seats_sent = [
    (" b2\t", "B2", true),
    ("Étage 2", "\u{a0}e\u{301}TAGE 2 ", true),
    ("B 2", "B2", false),
    ("B22", "B2", false),
  ]
  (sat_at, asked_for, is_match) = seats_sent[each(0..seats_sent.size)]
  with_room(room => {
    _ = sends("ann", name_error, seat: "A1")
    _ = sends("bo", index_error, seat: sat_at)
    expect outcome(add(room.tom, visit_by(room.tom), asked_for))
      == if is_match { "A1 {sat_at}" } else { "409 nobody_waiting" }
  })
}

test "of the students at one seat, it's the first in the usual order" {
  with_room(room => {
    bo = sends("bo", index_error, seat: "B2")
    room.visit_and_finish()
    bo.is_still_stuck()
    _ = sends("ann", name_error, seat: "A1")
    cy = sends("cy", zero_error, seat: "B2")
    visit = visit_by(room.tom)
    expect outcome(visit) == "A1"
    expect add(room.tom, visit, "B2").text_at("tickets.1.id") == cy.id()
    expect add(room.tom, visit, "B2").text_at("tickets.2.id") == bo.id()
    expect outcome(add(room.tom, visit, "B2")) == "409 nobody_waiting"
  })
}

test "a private student at a seat isn't passed over for the next one there" {
  with_room(room => {
    _ = sends("ann", name_error, seat: "A1")
    bo = sends("bo", index_error, seat: "B2")
    pia = sends("pia", index_error, seat: "B2", private: true)
    cy = sends("cy", index_error, seat: "B2")
    visit = visit_by(room.tom)
    expect add(room.tom, visit, "B2").text_at("tickets.1.id") == bo.id()
    expect outcome(add(room.tom, visit, "B2")) == "409 private_ticket"
    expect pia.withdraw().status() == 200
    expect add(room.tom, visit, "B2").text_at("tickets.2.id") == cy.id()
  })
}

// ## Minutes and turns

test "those who join late share the whole visit, and get odd minutes in the order of adding" {
  with_room(room => {
    _ = sends("ann", name_error, seat: "A1")
    visit = visit_by(room.tom)
    wait(7m)
    bo = sends("bo", index_error, seat: "B2")
    _ = sends("cy", zero_error, seat: "C3")
    wait(3s)
    expect outcome(add(room.tom, visit, "C3")) == "A1 C3"
    expect outcome(add(room.ida, visit, "B2")) == "A1 C3 B2"
    wait(20s)
    expect finish(room.tom, visit, "?minutes=5").json_at("shares") == "[2,2,1]"

    report = room.report()
    expect report.text_at("problems.2.problem") == index_error
    expect report.int_at("problems.2.longest_wait_seconds") == 3
    bo.is_still_stuck()
    queue = room.tom.get("/queue")
    expect queue.text_at("queue.0.waiting_since") == bo.ticket.text_at("waiting_since")
    expect queue.int_at("queue.0.minutes_had") == 1
  })
}

test "adding to a visit that's out of turn leaves the turns, and the odd minutes, as they were" {
  with_room(room => {
    expect put_limit(room.ida, room.id, "5").status() == 200
    ann = sends("ann", name_error, seat: "A1")
    room.visit_and_finish()
    dee = sends("dee", "KeyboardInterrupt", seat: "D4")
    room.visit_and_finish()
    for student in [ann, dee] { student.is_still_stuck() }
    wait(6s)
    _ = sends("bo", index_error, seat: "B2")
    _ = sends("cy", name_error, seat: "C3")
    _ = sends("eve", zero_error, seat: "E5")

    toms = visit_by(room.tom)
    expect outcome(toms) == "A1 C3" and toms.json_at("out_of_turn") == "true"
    added = add(room.tom, toms, "B2")
    expect outcome(added) == "A1 C3 B2" and added.json_at("out_of_turn") == "true"
    queue = room.uma.get("/queue")
    expect seats(queue, "queue") == "E5 D4" and queue.json_at("queue.1.overdue") == "true"
    umas = visit_by(room.uma)
    expect outcome(umas) == "E5" and umas.json_at("out_of_turn") == "false"

    wait(90s)
    finished = finish(room.tom, toms)
    expect finished.int_at("minutes") == 2 and finished.json_at("shares") == "[1,1,0]"
  })
}

// ## Refusals

test "as with finishing, only the open lab's visits are found" {
  with_room(room => {
    _ = sends("ann", name_error, seat: "A1")
    visit = finish(room.tom, visit_by(room.tom))
    bo = sends("bo", index_error, seat: "B2")
    expect room.ida.post("/labs/{room.id}/close", "").status() == 200
    expect outcome(add(room.tom, visit, "B2")) == "409 no_open_lab"

    _ = open_lab(room.ida)
    expect add(room.tom, visit, "B2").status() == 404

    // Bo's ticket ended with its lab.
    _ = sends("cy", zero_error, seat: "C3")
    expect outcome(add(room.tom, visit_by(room.tom), bo.ticket.text_at("seat")))
      == "409 nobody_waiting"
  })
}

test "a request to add that's refused changes nothing" {
  with_room(room => {
    _ = sends("ann", name_error, seat: "A1")
    _ = sends("bo", index_error, seat: "B2")
    cy = sends("cy", zero_error, seat: "C3")
    visit = visit_by(room.tom)
    expect outcome(visit) == "A1" and outcome(visit_by(room.uma)) == "B2"
    (before, queue) = (room.overview(), room.tom.get("/queue"))

    for seat in ["A1", "B2", "Z9"] {
      expect outcome(add(room.tom, visit, seat)) == "409 nobody_waiting"
    }

    expect outcome(add(room.uma, visit, "C3")) == "403 not_your_visit"
    expect add(cy.client, visit, "C3").status() == 403
    path = "/visits/{visit.text_at("id")}/add"
    for body in [
      "",
      "\{}",
      `{"seat":" "}`,
      `{"seat":null}`,
      `{"seat":3}`,
      `{"seat":"C3","minutes":1}`,
    ] {
      expect room.tom.post(path, body).status() == 400
    }

    expect add(room.tom, visit, "C".repeat(61)).status() == 400
    expect room.tom.post("{path}?seat=C3", `{"seat":"C3"}`).status() == 400
    expect room.tom.post("/visits/unknown/add", `{"seat":"C3"}`).status() == 404
    expect room.overview() == before

    _ = finish(room.tom, visit)
    expect outcome(add(room.tom, visit, "C3")) == "409 visit_finished"
    expect seats(queue, "queue") == "C3" and room.tom.get("/queue").body == queue.body
  })
}

test "a private student isn't added, and nobody is added to their visit" {
  (ann_is_private, bo_is_private, code) = each(
    (false, true, "private_ticket"),
    (true, false, "private_visit"),
    (true, true, "private_visit"),
  )
  with_room(room => {
    _ = sends("ann", name_error, seat: "A1", private: ann_is_private)
    _ = sends("bo", name_error, seat: "B2", private: bo_is_private)
    visit = visit_by(room.tom)
    before = room.overview()
    for helper in [room.tom, room.ida] {
      expect outcome(add(helper, visit, "B2")) == "409 {code}"
      expect outcome(add(helper, visit, "Z9")) == "409 nobody_waiting"
    }

    expect room.overview() == before
    expect outcome(visit_by(room.uma)) == "B2"
  })
}

// ## Races and faults

// Tom is with Ann and Uma with Cy, and Bo is waiting. Returns Bo and the two visits.
fn Room.bo_is_left_over(self) -> (Student, Reply, Reply) {
  _ = sends("ann", name_error, seat: "A1")
  _ = sends("cy", zero_error, seat: "C3")
  (sends("bo", index_error, seat: "B2"), visit_by(@tom), visit_by(@uma))
}

test "whoever goes for a waiting student at the same time, just one of them succeeds" {
  with_room(room => {
    (bo, toms, umas) = room.bo_is_left_over()
    statuses = simulate(only: [], () => tasks.map_index(4, at => match at {
      0 => add(room.tom, toms, "B2").status()
      1 => add(room.uma, umas, "B2").status()
      2 => visit_by(room.ida).status()
      else => bo.withdraw().status()
    }))

    expect statuses is [200, 409, 204, 409]
      | [409, 200, 204, 409]
      | [409, 409, 201, 409]
      | [409, 409, 204, 200]
    expect room.ida.get("/visits").body.count(bo.id()) == if statuses[3] == 200 { 0 } else { 1 }
  })
}

test "a student who is added as the visit finishes either shares it or is still waiting" {
  with_room(room => {
    (bo, toms, _) = room.bo_is_left_over()
    wait(90s)
    replies = simulate(only: [], () => tasks.map_index(2, at => match at {
      0 => add(room.ida, toms, "B2")
      else => finish(room.tom, toms)
    }))

    status = bo.client.get("/tickets").text_at("tickets.0.status")
    expect (outcome(replies[0]), replies[1].json_at("shares"), status) is (
      "A1 B2",
      "[1,1]",
      "visited",
    ) | ("409 visit_finished", "[2]", "waiting")
  })
}

test "whatever fails, a student is in the visit or in the queue, and a retry adds nobody else" {
  set_time_limit(120s)
  with_room(room => {
    (_, toms, _) = room.bo_is_left_over()
    _ = sends("dee", index_error, seat: "B2")
    retrying = room.tom.with_header("idempotency-key", "add")
    first_try = simulate(() => add(retrying, toms, "B2"))

    places =
      (seats(room.tom.get("/visits"), "visits.0.tickets"), seats(room.tom.get("/queue"), "queue"))
    expect places is ("A1 B2", "B2")
      or (places is ("A1", "B2 B2") and first_try.end is not :status(200))

    expect outcome(add(retrying, toms, "B2")) == "A1 B2"
    expect seats(room.tom.get("/queue"), "queue") == "B2"
  })
}

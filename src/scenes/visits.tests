// These tests run the real server, where assistants read the queue, and start and finish visits.
import tasks
import server/scenarios { wait }
import ../samples { name_error }
import ./room { sends, with_room }
import ./scene {
  answer, ask, assistant, finish, instructor, log_in, open_lab, seats, sign_up, visit_by, with_lab,
  with_server, withdraw,
}

with scenarios

// ## The queue

test "assistants see the queue in order, until they're dismissed" {
  with_lab(() => {
    (tom, ann, bo, cy) = (assistant("tom"), sign_up("ann"), sign_up("bo"), sign_up("cy"))
    _ = ask(bo, "B2")
    _ = withdraw(cy, ask(cy, "C3"))
    _ = ask(ann, "A1")
    expect seats(tom.get("/queue"), "queue") == "B2 A1"
    expect ann.get("/queue").status() == 403

    expect instructor().delete("/assistants/tom").status() == 204
    expect tom.get("/queue").status() == 403
  })
}

test "help in an earlier lab doesn't count" {
  with_server(() => {
    (ida, ann) = (instructor(), sign_up("ann"))
    lab = open_lab(ida)
    _ = ask(ann, "A1")
    expect finish(ida, visit_by(ida)).int_at("minutes") == 1
    _ = ida.post("/labs/{lab}/close", "")

    _ = open_lab(ida)
    _ = ask(ann, "A1")
    expect ida.get("/queue").int_at("queue.0.minutes_had") == 0
  })
}

// ## Starting a visit

test "an assistant gets the first student, and those who match and don't mind a group" {
  with_lab(() => {
    (tom, uma, vic) = (assistant("tom"), assistant("uma"), assistant("vic"))
    expect visit_by(tom).status() == 204

    _ = ask(sign_up("ann"), "A1", "line 3\nNameError: name 'n' is not defined")
    _ = ask(sign_up("pia"), "P4", private: true)
    _ = ask(sign_up("bo"), "B2", "ZeroDivisionError: division by zero")
    _ = ask(sign_up("cy"), "C3", "line 70\nNameError: name 'size' is not defined")
    expect seats(visit_by(tom), "tickets") == "A1 C3"
    expect visit_by(tom).text_at("error") == "visit_under_way"
    expect seats(visit_by(uma), "tickets") == "P4"

    expect seats(vic.get("/queue"), "queue") == "B2"
    expect seats(vic.get("/visits"), "visits.0.tickets") == "A1 C3"
    expect log_in("cy").get("/tickets").text_at("tickets.0.status") == "being_helped"
    expect visit_by(log_in("bo")).status() == 403
  })
}

test "of two assistants who ask at once, only one is sent to a student" {
  with_lab(() => {
    assistants = [assistant("tom"), assistant("uma")]
    _ = ask(sign_up("ann"), "A1")
    statuses = simulate(only: [], () => tasks.map_index(2, at => visit_by(assistants[at]).status()))
    expect statuses.sorted() == [201, 204]
  })
}

test "a student who withdraws as an assistant sets off is either visited or withdrawn" {
  with_lab(() => {
    (tom, ann) = (assistant("tom"), sign_up("ann"))
    ticket = ask(ann, "A1")
    statuses = simulate(only: [], () => tasks.map_index(2, at => match at {
      0 => visit_by(tom).status()
      else => withdraw(ann, ticket).status()
    }))

    expect statuses == [201, 409] or statuses == [204, 200]
  })
}

// ## Finishing a visit

test "a visit's minutes are divided among its students, once" {
  with_lab(() => {
    tom = assistant("tom")
    students = ["ann", "bo", "cy"].map(name => sign_up(name))
    for student in students { _ = ask(student, "A1") }
    visit = visit_by(tom)
    wait(9m + 30s)
    finished = finish(tom, visit)
    expect finished.int_at("minutes") == 10 and finished.json_at("shares") == "[4,3,3]"
    expect finish(tom, visit).text_at("error") == "visit_finished"
    expect students.map(student => student.get("/tickets").int_at("tickets.0.minutes")) == [4, 3, 3]

    // They aren't visited again unless they say that they're still stuck.
    expect visit_by(tom).status() == 204
    expect tom.get("/visits").int_at("visits.size") == 0
  })
}

test "a visit's shares are its own, and the odd minute goes to whoever had the least help" {
  with_lab(() => {
    (tom, ann, bo) = (assistant("tom"), sign_up("ann"), sign_up("bo"))
    anns = ask(ann, "A1")
    _ = finish(tom, visit_by(tom))
    _ = answer(ann, anns, unstuck: false)
    _ = ask(bo, "B2")

    visit = visit_by(tom)
    wait(4m + 30s)
    finished = finish(tom, visit)
    expect seats(finished, "tickets") == "B2 A1" and finished.json_at("shares") == "[3,2]"
    expect [bo, ann].map(student => student.get("/tickets").int_at("tickets.0.minutes")) == [3, 3]
  })
}

test "the instructor can finish a forgotten visit with its true length, and then close the lab" {
  with_server(() => {
    (ida, tom, uma) = (instructor(), assistant("tom"), assistant("uma"))
    close = "/labs/{open_lab(ida)}/close"
    _ = ask(sign_up("ann"), "A1")
    visit = visit_by(tom)
    wait(89m + 30s)
    expect ida.post(close, "").text_at("error") == "visit_under_way"
    expect finish(uma, visit).status() == 403
    for minutes in ["91", "-1", "", "soon"] {
      expect finish(ida, visit, "?minutes={minutes}").status() == 400
    }

    expect finish(ida, visit, "?minutes=4").int_at("tickets.0.minutes") == 4
    expect ida.post(close, "").status() == 200
  })
}

test "a dismissed assistant can't finish their visit, which is still theirs when the instructor does" {
  with_room(room => {
    _ = sends("ann", name_error)
    visit = visit_by(room.tom)
    expect room.ida.delete("/assistants/tom").status() == 204
    expect finish(room.tom, visit).status() == 403
    expect room.ida.get("/visits").json_at("visits") == "[{visit.body}]"

    finished = finish(room.ida, visit)
    expect finished.status() == 200 and finished.json_at("shares") == "[1]"
    expect finished.text_at("assistant") == visit.text_at("assistant")
  })
}

// Inside `simulate`, each write and sync in turn meets a crash, a power loss or a full disk.
test "whatever fails, a visit's minutes are charged once, to all of its students" {
  set_time_limit(120s)
  with_lab(() => {
    (tom, students) = (assistant("tom"), [sign_up("ann"), sign_up("bo")])
    for student in students { _ = ask(student, "A1") }
    visit = visit_by(tom)
    wait(10m)
    retrying = tom.with_header("idempotency-key", "finish")
    first_try = simulate(() => finish(retrying, visit, "?minutes=5"))

    charged = students.map(student => student.get("/tickets").int_at("tickets.0.minutes"))
    expect charged == [3, 2] or (charged == [0, 0] and first_try.end is not :status(200))

    expect finish(retrying, visit, "?minutes=5").status() == 200
    expect students.map(student => student.get("/tickets").int_at("tickets.0.minutes")) == [3, 2]
  })
}

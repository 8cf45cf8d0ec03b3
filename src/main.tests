// These tests run the real server on a simulated network, disk and clock.
import json
import random
import tasks
import server/access_test { Customer }
import server/request_search
import server/scenarios { Reply, TestClient, anonymous, kill, start, wait }
import server/two_worlds
import ./scenes/model { desk_count, Model, student_count }
import ./scenes/scene {
  add, answer, ask, assistant, finish, instructor, log_in, open_lab, put_class, put_limit, seats,
  sign_up, visit_by, with_lab, with_server, withdraw,
}

with scenarios

// ## Tickets

test "a ticket shows its stripped error, and survives a crash" {
  with_lab(() => {
    ann = sign_up("ann")
    asked = ask(ann, "A1", "File \"sum.py\", line 9\nNameError: name 'n' is not defined")
    expect asked.status() == 201 and asked.text_at("status") == "waiting"
    expect asked.text_at("problem") == "NameError: name _ is not defined"

    kill()
    start([])
    expect ann.get("/tickets").json_at("tickets") == "[{asked.body}]"
  })
}

test "a ticket needs an open lab, and ends with it" {
  with_server(() => {
    (ida, ann) = (instructor(), sign_up("ann"))
    expect ask(ann, "A1").text_at("error") == "no_open_lab"
    lab = open_lab(ida)
    expect ask(ann, "A1").status() == 201
    expect ida.post("/labs/{lab}/close", "").status() == 200
    expect ann.get("/tickets").int_at("tickets.size") == 0

    _ = open_lab(ida)
    expect ann.get("/tickets").int_at("tickets.size") == 0
    expect ask(ann, "A1").status() == 201
  })
}

test "a blank, oversized or misspelled field is refused" {
  with_lab(() => {
    ann = sign_up("ann")
    expect ask(ann, " ").text_at("field") == "seat"
    expect ask(ann, "A1", "").text_at("field") == "error"
    expect ask(ann, "A1", "e".repeat(10_001)).text_at("field") == "error"
    expect ask(ann, "A1", "e" + "\u{1b}[0m".repeat(2_500)).text_at("field") == "error"

    // Ignoring this would put a student who wanted private help in a group.
    misspelled = `{"seat":"A1","exercise":"3","error":"KeyError","privat":true}`
    expect ann.post("/tickets", misspelled).status() == 400
  })
}

test "a student who asks twice at once gets one ticket" {
  with_lab(() => {
    ann = sign_up("ann")
    statuses = simulate(only: [], () => tasks.map_index(2, _ => ask(ann, "A1").status()))
    expect statuses.sorted() == [201, 409]
  })
}

test "only its student withdraws a ticket, and may then ask again" {
  with_lab(() => {
    (ann, bo) = (sign_up("ann"), sign_up("bo"))
    ticket = ask(ann, "A1")
    expect ask(ann, "A1").text_at("error") == "ticket_open"
    expect withdraw(bo, ticket).status() == 404
    expect withdraw(ann, ticket).text_at("status") == "withdrawn"
    expect withdraw(ann, ticket).status() == 409
    expect ask(ann, "A1").status() == 201
  })
}

// ## The queue

test "assistants see the queue in order, until they're dismissed" {
  with_lab(() => {
    (tom, ann, bo, cy) = (assistant("tom"), sign_up("ann"), sign_up("bo"), sign_up("cy"))
    _ = ask(bo, "B2")
    _ = withdraw(cy, ask(cy, "C3"))
    _ = ask(ann, "A1")
    expect seats(tom.get("/queue"), "queue") == "B2 A1"
    expect ann.get("/queue").status() == 403

    expect instructor().delete("/assistants/tom").status() == 204
    expect tom.get("/queue").status() == 403
  })
}

// ## Visits

test "an assistant gets the first student, and those who match and don't mind a group" {
  with_lab(() => {
    (tom, uma, vic) = (assistant("tom"), assistant("uma"), assistant("vic"))
    expect visit_by(tom).status() == 204

    _ = ask(sign_up("ann"), "A1", "line 3\nNameError: name 'n' is not defined")
    _ = ask(sign_up("pia"), "P4", private: true)
    _ = ask(sign_up("bo"), "B2", "ZeroDivisionError: division by zero")
    _ = ask(sign_up("cy"), "C3", "line 70\nNameError: name 'size' is not defined")
    expect seats(visit_by(tom), "tickets") == "A1 C3"
    expect visit_by(tom).text_at("error") == "visit_under_way"
    expect seats(visit_by(uma), "tickets") == "P4"

    expect seats(vic.get("/queue"), "queue") == "B2"
    expect seats(vic.get("/visits"), "visits.0.tickets") == "A1 C3"
    expect log_in("cy").get("/tickets").text_at("tickets.0.status") == "being_helped"
    expect visit_by(log_in("bo")).status() == 403
  })
}

test "students whose unit tests fail for different reasons are helped and reported apart" {
  with_server(() => {
    ida = instructor()
    lab = open_lab(ida)
    heading = """
      ERROR: test_mean (__main__.MeanTest.test_mean)
      ----------------------------------------------------------------------
      Traceback (most recent call last):
        File "/home/ann/lab/mean.py", line 4, in test_mean
          self.assertEqual(total / count, 2)
      """
    _ = ask(sign_up("ann"), "A1", "{heading}\nZeroDivisionError: division by zero")
    _ = ask(sign_up("bo"), "B2", "{heading}\nNameError: name 'total' is not defined")
    _ = ask(sign_up("cy"), "C3", "ZeroDivisionError: division by zero")
    expect seats(visit_by(ida), "tickets") == "A1 C3"

    report = ida.get("/labs/{lab}/report")
    expect report.text_at("problems.0.problem") == "ZeroDivisionError: division by zero"
    expect report.text_at("problems.1.problem") == "NameError: name _ is not defined"
  })
}

test "C students who each forgot a semicolon are helped and reported together" {
  with_server(() => {
    (ida, tom) = (instructor(), assistant("tom"))
    lab = open_lab(ida)
    _ = ask(sign_up("ann"), "A1", "a.c:3:2: error: expected ‘,’ or ‘;’ before ‘return’")
    _ = ask(sign_up("bo"), "B2", "b.c:3:7: error: expected ‘;’ before ‘}’ token")
    _ = ask(sign_up("cy"), "C3", "c.c:4:9: error: expected ‘)’ before ‘;’ token")
    visit = visit_by(tom)
    expect seats(visit, "tickets") == "A1 B2"
    _ = finish(tom, visit)
    expect seats(visit_by(tom), "tickets") == "C3"

    report = ida.get("/labs/{lab}/report")
    expect report.int_at("problems.size") == 2
    expect report.int_at("problems.0.students") == 2 and report.int_at("problems.1.students") == 1
  })
}

test "an error in color is grouped with the same one without, and is kept as it was sent" {
  samples = [
    (
      "ESC[1;35mNameErrorESC[0m: ESC[35mname 'x' is not definedESC[0m",
      "NameError: name 'n' is not defined",
      "NameError: name _ is not defined",
    ),
    (
      "ESC[01mESC[Kb.c:3:7:ESC[mESC[K ESC[01;31mESC[Kerror: ESC[mESC[Kexpected "
        + "‘ESC[01mESC[K;ESC[mESC[K’ before ‘ESC[01mESC[KreturnESC[mESC[K’",
      "b.c:9:2: error: expected ‘;’ before ‘return’",
      "error: expected ';' before _",
    ),
  ]
  (sample, plain, problem) = samples[each(0..samples.size)]
  colored = sample.replace("ESC", "\u{1b}")
  with_lab(() => {
    (anns, bos) = (ask(sign_up("ann"), "A1", colored), ask(sign_up("bo"), "B2", plain))
    expect anns.text_at("problem") == problem and bos.text_at("problem") == problem
    expect anns.text_at("error") == colored
    expect seats(visit_by(assistant("tom")), "tickets") == "A1 B2"
  })
}

test "of two assistants who ask at once, only one is sent to a student" {
  with_lab(() => {
    assistants = [assistant("tom"), assistant("uma")]
    _ = ask(sign_up("ann"), "A1")
    statuses = simulate(only: [], () => tasks.map_index(2, at => visit_by(assistants[at]).status()))
    expect statuses.sorted() == [201, 204]
  })
}

test "a student who withdraws as an assistant sets off is either visited or withdrawn" {
  with_lab(() => {
    (tom, ann) = (assistant("tom"), sign_up("ann"))
    ticket = ask(ann, "A1")
    statuses = simulate(only: [], () => tasks.map_index(2, at => match at {
      0 => visit_by(tom).status()
      else => withdraw(ann, ticket).status()
    }))

    expect statuses == [201, 409] or statuses == [204, 200]
  })
}

test "a visit's minutes are divided among its students, once" {
  with_lab(() => {
    tom = assistant("tom")
    students = ["ann", "bo", "cy"].map(name => sign_up(name))
    for student in students { _ = ask(student, "A1") }
    visit = visit_by(tom)
    wait(9m + 30s)
    finished = finish(tom, visit)
    expect finished.int_at("minutes") == 10 and finished.json_at("shares") == "[4,3,3]"
    expect finish(tom, visit).text_at("error") == "visit_finished"
    expect students.map(student => student.get("/tickets").int_at("tickets.0.minutes")) == [4, 3, 3]

    // They aren't visited again unless they say that they're still stuck.
    expect visit_by(tom).status() == 204
    expect tom.get("/visits").int_at("visits.size") == 0
  })
}

test "a visit's shares are its own, and the odd minute goes to whoever had the least help" {
  with_lab(() => {
    (tom, ann, bo) = (assistant("tom"), sign_up("ann"), sign_up("bo"))
    anns = ask(ann, "A1")
    _ = finish(tom, visit_by(tom))
    _ = answer(ann, anns, unstuck: false)
    _ = ask(bo, "B2")

    visit = visit_by(tom)
    wait(4m + 30s)
    finished = finish(tom, visit)
    expect seats(finished, "tickets") == "B2 A1" and finished.json_at("shares") == "[3,2]"
    expect [bo, ann].map(student => student.get("/tickets").int_at("tickets.0.minutes")) == [3, 3]
  })
}

test "the instructor can finish a forgotten visit with its true length, and then close the lab" {
  with_server(() => {
    (ida, tom, uma) = (instructor(), assistant("tom"), assistant("uma"))
    close = "/labs/{open_lab(ida)}/close"
    _ = ask(sign_up("ann"), "A1")
    visit = visit_by(tom)
    wait(89m + 30s)
    expect ida.post(close, "").text_at("error") == "visit_under_way"
    expect finish(uma, visit).status() == 403
    for minutes in ["91", "-1", "", "soon"] {
      expect finish(ida, visit, "?minutes={minutes}").status() == 400
    }

    expect finish(ida, visit, "?minutes=4").int_at("tickets.0.minutes") == 4
    expect ida.post(close, "").status() == 200
  })
}

// ## Answers

test "a student answers for themselves, once their visit has finished" {
  with_lab(() => {
    (tom, ann) = (assistant("tom"), sign_up("ann"))
    ticket = ask(ann, "A1")
    expect answer(ann, ticket, unstuck: true).text_at("error") == "wrong_status"
    visit = visit_by(tom)
    expect answer(ann, ticket, unstuck: false).status() == 409
    _ = finish(tom, visit)

    expect ask(ann, "A1").text_at("error") == "ticket_open"
    expect answer(tom, ticket, unstuck: true).status() == 404
    expect answer(ann, ticket, unstuck: true).text_at("status") == "unstuck"
    expect answer(ann, ticket, unstuck: false).status() == 409
    expect visit_by(tom).status() == 204
  })
}

test "a student who is still stuck keeps their waiting time, and one who asks anew keeps only their minutes" {
  with_lab(() => {
    (tom, ann, bo, cy) = (assistant("tom"), sign_up("ann"), sign_up("bo"), sign_up("cy"))
    (anns, bos) = (ask(ann, "A1"), ask(bo, "B2"))
    visit = visit_by(tom)
    wait(5m + 30s)
    _ = finish(tom, visit)

    _ = answer(ann, anns, unstuck: true)
    _ = ask(ann, "A1")
    wait(1m)
    expect answer(bo, bos, unstuck: false).text_at("waiting_since") == bos.text_at("waiting_since")
    _ = ask(cy, "C3")

    // Cy has had no help, and the others have had three minutes each.
    queue = tom.get("/queue")
    expect seats(queue, "queue") == "C3 B2 A1" and queue.int_at("queue.2.minutes_had") == 3
  })
}

test "help in an earlier lab doesn't count" {
  with_server(() => {
    (ida, ann) = (instructor(), sign_up("ann"))
    lab = open_lab(ida)
    _ = ask(ann, "A1")
    expect finish(ida, visit_by(ida)).int_at("minutes") == 1
    _ = ida.post("/labs/{lab}/close", "")

    _ = open_lab(ida)
    _ = ask(ann, "A1")
    expect ida.get("/queue").int_at("queue.0.minutes_had") == 0
  })
}

// ## The report

test "the report ranks a lab's problems by their minutes, and outlasts the lab" {
  with_server(() => {
    (ida, ann, bo, cy) = (instructor(), sign_up("ann"), sign_up("bo"), sign_up("cy"))
    lab = open_lab(ida)
    _ = ask(ann, "A1", "KeyError: 'ann'")
    bos = ask(bo, "B2", "IndexError: list index out of range")
    cys = ask(cy, "C3", "IndexError: string index out of range")
    for length in [90s, 390s] {
      visit = visit_by(ida)
      wait(length)
      _ = finish(ida, visit)
    }

    _ = answer(bo, bos, unstuck: true)
    _ = withdraw(cy, cys)
    _ = ask(cy, "C3", "IndexError: tuple index out of range")
    _ = ida.post("/labs/{lab}/close", "")
    next_lab = open_lab(ida)
    _ = ask(ann, "A1", "KeyError: 'ann'")

    report = ida.get("/labs/{lab}/report")
    expect report.int_at("visits") == 2 and report.int_at("minutes") == 9
    expect report.int_at("problems.size") == 2
    expect report.json_at("problems.0")
      == `{"exercise":"3","problem":"IndexError: list index out of range","minutes":7,`
        + `"students":2,"unstuck":1,"withdrawn":1,"still_open":1,"longest_wait_seconds":90}`
    expect report.json_at("problems.1")
      == `{"exercise":"3","problem":"KeyError: _","minutes":2,`
        + `"students":1,"unstuck":0,"withdrawn":0,"still_open":1,"longest_wait_seconds":0}`

    expect ida.get("/labs/{next_lab}/report").int_at("problems.0.minutes") == 0
    expect ida.get("/labs/unknown/report").status() == 404
    expect assistant("tom").get("/labs/{lab}/report").status() == 403
  })
}

test "of problems with the same minutes, the report puts more students first, and then the older" {
  with_server(() => {
    ida = instructor()
    lab = open_lab(ida)
    students = ["ann", "bo", "cy", "dee", "eve"].map(name => sign_up(name))

    // This isn't the order in which they signed up, or that of the alphabet.
    asks = [(2, "KeyError"), (0, "TypeError"), (1, "EOFError"), (3, "OSError"), (4, "OSError")]
    for (who, error_text) in asks { _ = ask(students[who], "A1", error_text) }
    report = ida.get("/labs/{lab}/report")
    problems = List.filled_by(4, at => report.text_at("problems.{at}.problem"))
    expect problems.join(" ") == "OSError KeyError TypeError EOFError"
  })
}

test "an error with no words left is in nobody's group, and has its own line in the report" {
  with_server(() => {
    ida = instructor()
    lab = open_lab(ida)
    for name in ["ann", "bo"] { expect ask(sign_up(name), name, "42").status() == 201 }
    expect seats(visit_by(ida), "tickets") == "ann"
    expect ida.get("/labs/{lab}/report").int_at("problems.size") == 2
  })
}

// ## A whole lab

// The first mistake is the commonest, so that groups fill up.
fn pick_mistake(edit rng: random.Rng) -> (Int, Text) {
  (name, line) = (["total", "n", "myList"][rng.below(3)], rng.below(200))
  match rng.below(8) {
    0 => (1, "{name}.java:{line}: error: ';' expected")
    1 => (2, "{name}.java:{line}: error: variable {name} might not have been initialized")
    else => (0, "File \"{name}.py\", line {line}\nNameError: name '{name}' is not defined")
  }
}

// The two at a desk write it in different cases, which tells them apart in a reply.
fn seat_of(student: Int) -> Text {
  if student < desk_count { "S{student}" } else { "s{student - desk_count}" }
}

fn seats_of(students: [Int]) -> Text { students.map(student => seat_of(student)).join(" ") }

data VisitUnderWay { reply: Reply, planned: model.Visit, started_minute: Int }

test "a busy lab goes as the plain model says" (seed: u64) {
  set_time_limit(120s)
  with_server(() => {
    ida = instructor()
    lab = open_lab(ida)
    helpers = [assistant("tom"), assistant("uma")]
    students = List.filled_by(student_count, at => sign_up("student{at}"))
    var rng = random.new(seed), expected = Model {}, minute = 0
    var tickets = Map<Int, Reply>(), under_way = Map<Int, VisitUnderWay>()

    // It opens with a rush of tickets.
    for step in 0..90 {
      if step >= 20 and rng.below(15) == 0 {
        listed = List.filled_by(rng.below(2 * student_count), _ => rng.below(student_count))
        expected.class_list = if rng.below(3) == 0 { none } else { listed }
        reply = if expected.class_list is none {
          ida.delete("/class")
        } else {
          put_class(ida, listed.map(student => "Student{student}"))
        }

        expect reply.status() == 204
      }

      // A limit ends in half a minute, so the milliseconds that requests take don't matter.
      if rng.below(12) == 0 {
        expected.limit_seconds = if rng.below(4) == 0 { none } else { 30 + 60 * rng.below(5) }
        expect put_limit(ida, lab, json.encode(expected.limit_seconds)).status() == 200
      }

      if rng.below(4) == 0 {
        minute += 1
        wait(1m)
        expected.pass_minute()
      }

      (who, helper) = (rng.below(student_count), rng.below(helpers.size))
      if edit under_way.get(helper) is some(visit) and rng.below(4) == 0 {
        desk = rng.below(desk_count)
        reply = add(helpers[helper], visit.reply, "S{desk}")
        if expected.add(edit visit.planned, desk) is some(code) {
          expect reply.status() == 409 and reply.text_at("error") == code
        } else {
          expect seats(reply, "tickets") == seats_of(visit.planned.listed)
        }
      }

      match if step < 20 { 0 } else { rng.below(10) } {
        0..=1 => {
          (mistake, error_text) = pick_mistake(edit rng)
          private = rng.below(6) == 0
          reply = ask(students[who], seat_of(who), error_text, private)
          refusal = if expected.is_kept_out(who) { 403 } else { 409 }
          expect reply.status() == if expected.ask(who, mistake, private) { 201 } else { refusal }
          if reply.status() == 201 { tickets[who] = reply }
        }
        2..=5 => {
          unstuck = rng.below(3) == 0
          reply = answer(students[who], tickets.get(who) else continue, unstuck)
          expect reply.status() == if expected.answer(who, unstuck) { 200 } else { 409 }
        }
        6 => {
          reply = withdraw(students[who], tickets.get(who) else continue)
          expect reply.status() == if expected.withdraw(who) { 200 } else { 409 }
        }
        else => if under_way.swap_remove(helper) is some(visit) {
          pause = rng.below(9)
          minute += pause
          wait(1m * pause + 1ms)
          for _ in 0..pause { expected.pass_minute() }
          length = minute - visit.started_minute + 1  // The last minute has just begun.
          expected.finish_visit(visit.planned, length)
          expect finish(helpers[helper], visit.reply).int_at("minutes") == length
        } else {
          (reply, next) = (visit_by(helpers[helper]), expected.start_visit())
          expect reply.status() == if next is none { 204 } else { 201 }
          planned = next else continue
          expect seats(reply, "tickets") == seats_of(planned.listed)
          expect reply.json_at("out_of_turn") == "{planned.is_out_of_turn}"
          under_way[helper] = VisitUnderWay { reply, planned, started_minute: minute }
        }
      }

      queue = ida.get("/queue")
      expect seats(queue, "queue") == seats_of(expected.queue())
      for at, student in expected.queue() {
        expect queue.int_at("queue.{at}.minutes_had") == expected.minutes_by_student[student]
        expect queue.json_at("queue.{at}.overdue") == "{expected.is_overdue(student)}"
        expect queue.json_at("queue.{at}.next") == "{expected.next_student() == student}"
      }
    }

    report = ida.get("/labs/{lab}/report")
    minutes =
      List.filled_by(report.int_at("problems.size"), at => report.int_at("problems.{at}.minutes"))
    expect minutes == expected.minutes_by_mistake.values().sorted().reversed()
    expect minutes.sum() == report.int_at("minutes")
    expect report.int_at("out_of_turn_visits") == expected.out_of_turn_visits
    waits = List.filled_by(minutes.size, at => report.int_at("problems.{at}.longest_wait_seconds"))
    expect waits.map(seconds => seconds / 60).sorted()
      == expected.longest_wait_by_mistake.values().sorted()
    expect report.int_at("longest_wait_seconds") == waits.max()
  })
}

// Inside `simulate`, each write and sync in turn meets a crash, a power loss or a full disk.
test "whatever fails, a visit's minutes are charged once, to all of its students" {
  set_time_limit(120s)
  with_lab(() => {
    (tom, students) = (assistant("tom"), [sign_up("ann"), sign_up("bo")])
    for student in students { _ = ask(student, "A1") }
    visit = visit_by(tom)
    wait(10m)
    retrying = tom.with_header("idempotency-key", "finish")
    first_try = simulate(() => finish(retrying, visit, "?minutes=5"))

    charged = students.map(student => student.get("/tickets").int_at("tickets.0.minutes"))
    expect charged == [3, 2] or (charged == [0, 0] and first_try.end is not :status(200))

    expect finish(retrying, visit, "?minutes=5").status() == 200
    expect students.map(student => student.get("/tickets").int_at("tickets.0.minutes")) == [3, 2]
  })
}

// ## Every route

// A customer is one student. The tests below find each route by themselves.
fn set_up_student(name: Str) -> Customer {
  (ida, student) = (instructor(), sign_up(name))
  _ = put_class(ida, [name])
  _ = withdraw(student, ask(student, name))
  ticket = ask(student, name, "{name} is stuck")
  _ = ida.delete("/class")
  helper = assistant("{name}-helper")
  visit = visit_by(helper)
  _ = ask(sign_up("{name}-neighbor"), "next to {name}")
  _ = add(helper, visit, "next to {name}")
  _ = finish(helper, visit)
  _ = answer(student, ticket, unstuck: true)
  Customer {
    people: [student],
    staff: [ida, helper],
    staff_only: ["/labs/*", "/assistants/*", "/class", "/queue", "/visits/*"],
    refused: [(helper, "/labs/*"), (helper, "/assistants/*"), (helper, "/class")],
  }
}

test "each route keeps students apart" {
  set_time_limit(5m)

  // These work only once, so the search can't repeat them. The scenes above test who may use them.
  access_test.run(with_lab, set_up_student, [
    :untested("POST /tickets"),
    :untested("POST /labs/:id/close"),
  ])
}

test "no sequence of requests breaks a rule" (seed: request_search.Seed) {
  set_time_limit(120s)
  request_search.run(with_lab, seed, set_up_student)
}

test "no other student can tell that Ann has asked for help" {
  two_worlds.run(with_lab, worlds => {
    (ann, bo) = (sign_up("ann"), sign_up("bo"))
    bos = ask(bo, "B2")
    _ = worlds.secretly(
      owner: ann,
      outsiders: [bo, anonymous()],
      () => ask(ann, "A1", private: true),
    )

    _ = answer(bo, bos, unstuck: false)
  })
}

// ## Students who share a visit

// Both of these match `name_error`, though they're stripped to different problems.
const alike_errors = [
  "File \"ann.py\"\nNameError: name 'n' is not defined",
  "NameError: global name 'x' is not defined",
]

// Tries the writes that two_worlds can't make up for itself. It compares the refusals.
fn pry(outsider: TestClient, ticket: Reply) {
  expect answer(outsider, ticket, unstuck: true).status() == 404
  expect withdraw(outsider, ticket).status() == 404
  expect outsider.delete("/assistants/tom").status() == 403
  lab = instructor().get("/labs").text_at("labs.0.id")
  expect outsider.post("/labs/{lab}/close", "").status() == 403
  expect put_limit(outsider, lab, "1").status() == 403
}

// Ann asks first, so she leads the group, and Bo's ticket is filed under her problem.
test "Bo can't tell where Ann sits or what she sent, before, during or after their visit" {
  set_time_limit(120s)
  last_status = each("waiting", "being_helped", "visited")
  two_worlds.run(with_lab, worlds => {
    (tom, ann, bo) = (assistant("tom"), sign_up("ann"), sign_up("bo"))
    anns = worlds.secretly_either(
      owner: ann,
      outsiders: [bo, anonymous()],
      () => ask(ann, "A1", alike_errors[0]),
      () => ask(ann, "Z9", alike_errors[1]),
    )

    _ = ask(bo, "B2")
    if last_status != "waiting" {
      visit = visit_by(tom)
      expect visit.int_at("tickets.size") == 2
      expect finish(bo, visit).status() == 403
      if last_status == "visited" { _ = finish(tom, visit) }
    }

    pry(bo, anns)
    expect bo.get("/tickets").text_at("tickets.0.status") == last_status
  })
}

test "Bo can't tell whether Ann was unstuck by their visit, is still stuck, or left" {
  set_time_limit(120s)
  leaves = each(false, true)
  two_worlds.run(with_lab, worlds => {
    (tom, ann, bo) = (assistant("tom"), sign_up("ann"), sign_up("bo"))
    (anns, bos) = (ask(ann, "A1"), ask(bo, "B2"))
    visit = visit_by(tom)
    wait(4m + 30s)
    expect finish(tom, visit).json_at("shares") == "[3,2]"
    _ = worlds.secretly_either(
      owner: ann,
      outsiders: [bo, anonymous()],
      () => answer(ann, anns, unstuck: false),
      () => if leaves { withdraw(ann, anns) } else { answer(ann, anns, unstuck: true) },
    )

    pry(bo, anns)
    expect answer(bo, bos, unstuck: false).status() == 200
  })
}

// Once the visit finishes, Bo's share of its minutes does show that he wasn't alone.
test "Bo can't tell that Ann is in his visit while it lasts" {
  set_time_limit(120s)
  two_worlds.run(with_lab, worlds => {
    (tom, ann, bo) = (assistant("tom"), sign_up("ann"), sign_up("bo"))
    anns = worlds.secretly(owner: ann, outsiders: [bo, anonymous()], () => ask(ann, "A1"))
    _ = ask(bo, "B2")
    expect seats(visit_by(tom), "tickets").ends_with("B2")
    pry(bo, anns)
  })
}

test "Bo can't tell that Ann has been added to his visit while it lasts" {
  set_time_limit(120s)
  two_worlds.run(with_lab, worlds => {
    (tom, ann, bo) = (assistant("tom"), sign_up("ann"), sign_up("bo"))
    _ = ask(bo, "B2")
    visit = visit_by(tom)
    anns = worlds.secretly(owner: ann, outsiders: [bo, anonymous()], () => {
      ticket = ask(ann, "A1")
      expect add(tom, visit, "A1").status() == 200
      ticket
    })

    expect add(bo, visit, "A1").status() == 403
    pry(bo, anns)
  })
}

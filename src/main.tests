// These tests run the real server on a simulated network, disk and clock.
import json
import random
import tasks
import server/access_test { Customer }
import server/request_search
import server/scenarios { Reply, TestClient, anonymous, kill, start, wait }
import server/two_worlds
import ./scenes/model { desk_count, Model, student_count }
import ./scenes/scene {
  add, answer, ask, assistant, finish, instructor, open_lab, put_class, put_limit, seats, sign_up,
  visit_by, with_lab, with_server, withdraw,
}

with scenarios

// ## A whole lab

// The first mistake is the commonest, so that groups fill up.
fn pick_mistake(edit rng: random.Rng) -> (Int, Text) {
  (name, line) = (["total", "n", "myList"][rng.below(3)], rng.below(200))
  match rng.below(8) {
    0 => (1, "{name}.java:{line}: error: ';' expected")
    1 => (2, "{name}.java:{line}: error: variable {name} might not have been initialized")
    else => (0, "File \"{name}.py\", line {line}\nNameError: name '{name}' is not defined")
  }
}

// The two at a desk write it in different cases, which tells them apart in a reply.
fn seat_of(student: Int) -> Text {
  if student < desk_count { "S{student}" } else { "s{student - desk_count}" }
}

fn seats_of(students: [Int]) -> Text { students.map(student => seat_of(student)).join(" ") }

data VisitUnderWay { reply: Reply, planned: model.Visit, started_minute: Int }

test "a busy lab goes as the plain model says" (seed: u64) {
  set_time_limit(120s)
  with_server(() => {
    ida = instructor()
    lab = open_lab(ida)
    helpers = [assistant("tom"), assistant("uma")]
    students = List.filled_by(student_count, at => sign_up("student{at}"))
    var rng = random.new(seed), expected = Model {}, minute = 0
    var tickets = Map<Int, Reply>(), under_way = Map<Int, VisitUnderWay>()

    // It opens with a rush of tickets.
    for step in 0..90 {
      if step >= 20 and rng.below(15) == 0 {
        listed = List.filled_by(rng.below(2 * student_count), _ => rng.below(student_count))
        expected.class_list = if rng.below(3) == 0 { none } else { listed }
        reply = if expected.class_list is none {
          ida.delete("/class")
        } else {
          put_class(ida, listed.map(student => "Student{student}"))
        }

        expect reply.status() == 204
      }

      // A limit ends in half a minute, so the milliseconds that requests take don't matter.
      if rng.below(12) == 0 {
        expected.limit_seconds = if rng.below(4) == 0 { none } else { 30 + 60 * rng.below(5) }
        expect put_limit(ida, lab, json.encode(expected.limit_seconds)).status() == 200
      }

      if rng.below(4) == 0 {
        minute += 1
        wait(1m)
        expected.pass_minute()
      }

      (who, helper) = (rng.below(student_count), rng.below(helpers.size))
      if edit under_way.get(helper) is some(visit) and rng.below(4) == 0 {
        desk = rng.below(desk_count)
        reply = add(helpers[helper], visit.reply, "S{desk}")
        if expected.add(edit visit.planned, desk) is some(code) {
          expect reply.status() == 409 and reply.text_at("error") == code
        } else {
          expect seats(reply, "tickets") == seats_of(visit.planned.listed)
        }
      }

      match if step < 20 { 0 } else { rng.below(10) } {
        0..=1 => {
          (mistake, error_text) = pick_mistake(edit rng)
          private = rng.below(6) == 0
          reply = ask(students[who], seat_of(who), error_text, private)
          refusal = if expected.is_kept_out(who) { 403 } else { 409 }
          expect reply.status() == if expected.ask(who, mistake, private) { 201 } else { refusal }
          if reply.status() == 201 { tickets[who] = reply }
        }
        2..=5 => {
          unstuck = rng.below(3) == 0
          reply = answer(students[who], tickets.get(who) else continue, unstuck)
          expect reply.status() == if expected.answer(who, unstuck) { 200 } else { 409 }
        }
        6 => {
          reply = withdraw(students[who], tickets.get(who) else continue)
          expect reply.status() == if expected.withdraw(who) { 200 } else { 409 }
        }
        else => if under_way.swap_remove(helper) is some(visit) {
          pause = rng.below(9)
          minute += pause
          wait(1m * pause + 1ms)
          for _ in 0..pause { expected.pass_minute() }
          length = minute - visit.started_minute + 1  // The last minute has just begun.
          expected.finish_visit(visit.planned, length)
          expect finish(helpers[helper], visit.reply).int_at("minutes") == length
        } else {
          (reply, next) = (visit_by(helpers[helper]), expected.start_visit())
          expect reply.status() == if next is none { 204 } else { 201 }
          planned = next else continue
          expect seats(reply, "tickets") == seats_of(planned.listed)
          expect reply.json_at("out_of_turn") == "{planned.is_out_of_turn}"
          under_way[helper] = VisitUnderWay { reply, planned, started_minute: minute }
        }
      }

      queue = ida.get("/queue")
      expect seats(queue, "queue") == seats_of(expected.queue())
      for at, student in expected.queue() {
        expect queue.int_at("queue.{at}.minutes_had") == expected.minutes_by_student[student]
        expect queue.json_at("queue.{at}.overdue") == "{expected.is_overdue(student)}"
        expect queue.json_at("queue.{at}.next") == "{expected.next_student() == student}"
      }
    }

    report = ida.get("/labs/{lab}/report")
    minutes =
      List.filled_by(report.int_at("problems.size"), at => report.int_at("problems.{at}.minutes"))
    expect minutes == expected.minutes_by_mistake.values().sorted().reversed()
    expect minutes.sum() == report.int_at("minutes")
    expect report.int_at("out_of_turn_visits") == expected.out_of_turn_visits
    waits = List.filled_by(minutes.size, at => report.int_at("problems.{at}.longest_wait_seconds"))
    expect waits.map(seconds => seconds / 60).sorted()
      == expected.longest_wait_by_mistake.values().sorted()
    expect report.int_at("longest_wait_seconds") == waits.max()
  })
}

// ## Every route

// A customer is one student. The tests below find each route by themselves.
fn set_up_student(name: Str) -> Customer {
  (ida, student) = (instructor(), sign_up(name))
  _ = put_class(ida, [name])
  _ = withdraw(student, ask(student, name))
  ticket = ask(student, name, "{name} is stuck")
  _ = ida.delete("/class")
  helper = assistant("{name}-helper")
  visit = visit_by(helper)
  _ = ask(sign_up("{name}-neighbor"), "next to {name}")
  _ = add(helper, visit, "next to {name}")
  _ = finish(helper, visit)
  _ = answer(student, ticket, unstuck: true)
  Customer {
    people: [student],
    staff: [ida, helper],
    staff_only: ["/labs/*", "/assistants/*", "/class", "/queue", "/visits/*"],
    refused: [(helper, "/labs/*"), (helper, "/assistants/*"), (helper, "/class")],
  }
}

test "each route keeps students apart" {
  set_time_limit(5m)

  // These work only once, so the search can't repeat them. The scenes above test who may use them.
  access_test.run(with_lab, set_up_student, [
    :untested("POST /tickets"),
    :untested("POST /labs/:id/close"),
  ])
}

test "no sequence of requests breaks a rule" (seed: request_search.Seed) {
  set_time_limit(120s)
  request_search.run(with_lab, seed, set_up_student)
}

test "no other student can tell that Ann has asked for help" {
  two_worlds.run(with_lab, worlds => {
    (ann, bo) = (sign_up("ann"), sign_up("bo"))
    bos = ask(bo, "B2")
    _ = worlds.secretly(
      owner: ann,
      outsiders: [bo, anonymous()],
      () => ask(ann, "A1", private: true),
    )

    _ = answer(bo, bos, unstuck: false)
  })
}

// ## Students who share a visit

// Both of these match `name_error`, though they're stripped to different problems.
const alike_errors = [
  "File \"ann.py\"\nNameError: name 'n' is not defined",
  "NameError: global name 'x' is not defined",
]

// Tries the writes that two_worlds can't make up for itself. It compares the refusals.
fn pry(outsider: TestClient, ticket: Reply) {
  expect answer(outsider, ticket, unstuck: true).status() == 404
  expect withdraw(outsider, ticket).status() == 404
  expect outsider.delete("/assistants/tom").status() == 403
  lab = instructor().get("/labs").text_at("labs.0.id")
  expect outsider.post("/labs/{lab}/close", "").status() == 403
  expect put_limit(outsider, lab, "1").status() == 403
}

// Ann asks first, so she leads the group, and Bo's ticket is filed under her problem.
test "Bo can't tell where Ann sits or what she sent, before, during or after their visit" {
  set_time_limit(120s)
  last_status = each("waiting", "being_helped", "visited")
  two_worlds.run(with_lab, worlds => {
    (tom, ann, bo) = (assistant("tom"), sign_up("ann"), sign_up("bo"))
    anns = worlds.secretly_either(
      owner: ann,
      outsiders: [bo, anonymous()],
      () => ask(ann, "A1", alike_errors[0]),
      () => ask(ann, "Z9", alike_errors[1]),
    )

    _ = ask(bo, "B2")
    if last_status != "waiting" {
      visit = visit_by(tom)
      expect visit.int_at("tickets.size") == 2
      expect finish(bo, visit).status() == 403
      if last_status == "visited" { _ = finish(tom, visit) }
    }

    pry(bo, anns)
    expect bo.get("/tickets").text_at("tickets.0.status") == last_status
  })
}

test "Bo can't tell whether Ann was unstuck by their visit, is still stuck, or left" {
  set_time_limit(120s)
  leaves = each(false, true)
  two_worlds.run(with_lab, worlds => {
    (tom, ann, bo) = (assistant("tom"), sign_up("ann"), sign_up("bo"))
    (anns, bos) = (ask(ann, "A1"), ask(bo, "B2"))
    visit = visit_by(tom)
    wait(4m + 30s)
    expect finish(tom, visit).json_at("shares") == "[3,2]"
    _ = worlds.secretly_either(
      owner: ann,
      outsiders: [bo, anonymous()],
      () => answer(ann, anns, unstuck: false),
      () => if leaves { withdraw(ann, anns) } else { answer(ann, anns, unstuck: true) },
    )

    pry(bo, anns)
    expect answer(bo, bos, unstuck: false).status() == 200
  })
}

// Once the visit finishes, Bo's share of its minutes does show that he wasn't alone.
test "Bo can't tell that Ann is in his visit while it lasts" {
  set_time_limit(120s)
  two_worlds.run(with_lab, worlds => {
    (tom, ann, bo) = (assistant("tom"), sign_up("ann"), sign_up("bo"))
    anns = worlds.secretly(owner: ann, outsiders: [bo, anonymous()], () => ask(ann, "A1"))
    _ = ask(bo, "B2")
    expect seats(visit_by(tom), "tickets").ends_with("B2")
    pry(bo, anns)
  })
}

test "Bo can't tell that Ann has been added to his visit while it lasts" {
  set_time_limit(120s)
  two_worlds.run(with_lab, worlds => {
    (tom, ann, bo) = (assistant("tom"), sign_up("ann"), sign_up("bo"))
    _ = ask(bo, "B2")
    visit = visit_by(tom)
    anns = worlds.secretly(owner: ann, outsiders: [bo, anonymous()], () => {
      ticket = ask(ann, "A1")
      expect add(tom, visit, "A1").status() == 200
      ticket
    })

    expect add(bo, visit, "A1").status() == 403
    pry(bo, anns)
  })
}

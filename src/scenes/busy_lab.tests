// This test runs random labs on the real server, and compares each step with the plain model.
import json
import random
import server/scenarios { Reply, wait }
import ./model { desk_count, Model, student_count }
import ./scene {
  add, answer, ask, assistant, finish, instructor, open_lab, put_class, put_limit, seats, sign_up,
  visit_by, with_server, withdraw,
}

with scenarios

// The first mistake is the commonest, so that groups fill up.
fn pick_mistake(edit rng: random.Rng) -> (Int, Text) {
  (name, line) = (["total", "n", "myList"][rng.below(3)], rng.below(200))
  match rng.below(8) {
    0 => (1, "{name}.java:{line}: error: ';' expected")
    1 => (2, "{name}.java:{line}: error: variable {name} might not have been initialized")
    else => (0, "File \"{name}.py\", line {line}\nNameError: name '{name}' is not defined")
  }
}

// The two at a desk write it in different cases, which tells them apart in a reply.
fn seat_of(student: Int) -> Text {
  if student < desk_count { "S{student}" } else { "s{student - desk_count}" }
}

fn seats_of(students: [Int]) -> Text { students.map(student => seat_of(student)).join(" ") }

data VisitUnderWay { reply: Reply, planned: model.Visit, started_minute: Int }

test "a busy lab goes as the plain model says" (seed: u64) {
  set_time_limit(120s)
  with_server(() => {
    ida = instructor()
    lab = open_lab(ida)
    helpers = [assistant("tom"), assistant("uma")]
    students = List.filled_by(student_count, at => sign_up("student{at}"))
    var rng = random.new(seed), expected = Model {}, minute = 0
    var tickets = Map<Int, Reply>(), under_way = Map<Int, VisitUnderWay>()

    // It opens with a rush of tickets.
    for step in 0..90 {
      if step >= 20 and rng.below(15) == 0 {
        listed = List.filled_by(rng.below(2 * student_count), _ => rng.below(student_count))
        expected.class_list = if rng.below(3) == 0 { none } else { listed }
        reply = if expected.class_list is none {
          ida.delete("/class")
        } else {
          put_class(ida, listed.map(student => "Student{student}"))
        }

        expect reply.status() == 204
      }

      // A limit ends in half a minute, so the milliseconds that requests take don't matter.
      if rng.below(12) == 0 {
        expected.limit_seconds = if rng.below(4) == 0 { none } else { 30 + 60 * rng.below(5) }
        expect put_limit(ida, lab, json.encode(expected.limit_seconds)).status() == 200
      }

      if rng.below(4) == 0 {
        minute += 1
        wait(1m)
        expected.pass_minute()
      }

      (who, helper) = (rng.below(student_count), rng.below(helpers.size))
      if edit under_way.get(helper) is some(visit) and rng.below(4) == 0 {
        desk = rng.below(desk_count)
        reply = add(helpers[helper], visit.reply, "S{desk}")
        if expected.add(edit visit.planned, desk) is some(code) {
          expect reply.status() == 409 and reply.text_at("error") == code
        } else {
          expect seats(reply, "tickets") == seats_of(visit.planned.listed)
        }
      }

      match if step < 20 { 0 } else { rng.below(10) } {
        0..=1 => {
          (mistake, error_text) = pick_mistake(edit rng)
          private = rng.below(6) == 0
          reply = ask(students[who], seat_of(who), error_text, private)
          refusal = if expected.is_kept_out(who) { 403 } else { 409 }
          expect reply.status() == if expected.ask(who, mistake, private) { 201 } else { refusal }
          if reply.status() == 201 { tickets[who] = reply }
        }
        2..=5 => {
          unstuck = rng.below(3) == 0
          reply = answer(students[who], tickets.get(who) else continue, unstuck)
          expect reply.status() == if expected.answer(who, unstuck) { 200 } else { 409 }
        }
        6 => {
          reply = withdraw(students[who], tickets.get(who) else continue)
          expect reply.status() == if expected.withdraw(who) { 200 } else { 409 }
        }
        else => if under_way.swap_remove(helper) is some(visit) {
          pause = rng.below(9)
          minute += pause
          wait(1m * pause + 1ms)
          for _ in 0..pause { expected.pass_minute() }
          length = minute - visit.started_minute + 1  // The last minute has just begun.
          expected.finish_visit(visit.planned, length)
          expect finish(helpers[helper], visit.reply).int_at("minutes") == length
        } else {
          (reply, next) = (visit_by(helpers[helper]), expected.start_visit())
          expect reply.status() == if next is none { 204 } else { 201 }
          planned = next else continue
          expect seats(reply, "tickets") == seats_of(planned.listed)
          expect reply.json_at("out_of_turn") == "{planned.is_out_of_turn}"
          under_way[helper] = VisitUnderWay { reply, planned, started_minute: minute }
        }
      }

      queue = ida.get("/queue")
      expect seats(queue, "queue") == seats_of(expected.queue())
      for at, student in expected.queue() {
        expect queue.int_at("queue.{at}.minutes_had") == expected.minutes_by_student[student]
        expect queue.json_at("queue.{at}.overdue") == "{expected.is_overdue(student)}"
        expect queue.json_at("queue.{at}.next") == "{expected.next_student() == student}"
      }
    }

    report = ida.get("/labs/{lab}/report")
    minutes =
      List.filled_by(report.int_at("problems.size"), at => report.int_at("problems.{at}.minutes"))
    expect minutes == expected.minutes_by_mistake.values().sorted().reversed()
    expect minutes.sum() == report.int_at("minutes")
    expect report.int_at("out_of_turn_visits") == expected.out_of_turn_visits
    waits = List.filled_by(minutes.size, at => report.int_at("problems.{at}.longest_wait_seconds"))
    expect waits.map(seconds => seconds / 60).sorted()
      == expected.longest_wait_by_mistake.values().sorted()
    expect report.int_at("longest_wait_seconds") == waits.max()
  })
}

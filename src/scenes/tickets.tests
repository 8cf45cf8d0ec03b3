// These tests run the real server, where students ask for help, withdraw and answer.
import tasks
import server/scenarios { kill, start, wait }
import ../samples { name_error }
import ./room { sends, with_room }
import ./scene {
  answer, ask, assistant, finish, instructor, open_lab, seats, sign_up, visit_by, with_lab,
  with_server, withdraw,
}

with scenarios

// ## Asking and withdrawing

test "a ticket shows its stripped error, and survives a crash" {
  with_lab(() => {
    ann = sign_up("ann")
    asked = ask(ann, "A1", "File \"sum.py\", line 9\nNameError: name 'n' is not defined")
    expect asked.status() == 201 and asked.text_at("status") == "waiting"
    expect asked.text_at("problem") == "NameError: name _ is not defined"

    kill()
    start([])
    expect ann.get("/tickets").json_at("tickets") == "[{asked.body}]"
  })
}

test "a ticket needs an open lab, and ends with it" {
  with_server(() => {
    (ida, ann) = (instructor(), sign_up("ann"))
    expect ask(ann, "A1").text_at("error") == "no_open_lab"
    lab = open_lab(ida)
    expect ask(ann, "A1").status() == 201
    expect ida.post("/labs/{lab}/close", "").status() == 200
    expect ann.get("/tickets").int_at("tickets.size") == 0

    _ = open_lab(ida)
    expect ann.get("/tickets").int_at("tickets.size") == 0
    expect ask(ann, "A1").status() == 201
  })
}

test "a blank, oversized or misspelled field is refused" {
  with_lab(() => {
    ann = sign_up("ann")
    expect ask(ann, " ").text_at("field") == "seat"
    expect ask(ann, "A1", "").text_at("field") == "error"
    expect ask(ann, "A1", "e".repeat(10_001)).text_at("field") == "error"
    expect ask(ann, "A1", "e" + "\u{1b}[0m".repeat(2_500)).text_at("field") == "error"

    // Ignoring this would put a student who wanted private help in a group.
    misspelled = `{"seat":"A1","exercise":"3","error":"KeyError","privat":true}`
    expect ann.post("/tickets", misspelled).status() == 400
  })
}

test "a seat's and an exercise's limits count characters, and an error's counts bytes" {
  with_room(room => {
    (ann, label) = (sign_up("ann"), "É".repeat(60))
    expect ask(ann, "A1", exercise: "É".repeat(61)).status() == 400
    expect ask(ann, "A1", "é".repeat(5_001)).status() == 400
    asked = ask(ann, label, "é".repeat(5_000), exercise: label)
    expect asked.status() == 201 and asked.text_at("exercise") == label
    expect room.report().text_at("problems.0.exercise") == "é".repeat(60)
  })
}

test "a student who asks twice at once gets one ticket" {
  with_lab(() => {
    ann = sign_up("ann")
    statuses = simulate(only: [], () => tasks.map_index(2, _ => ask(ann, "A1").status()))
    expect statuses.sorted() == [201, 409]
  })
}

test "only its student withdraws a ticket, and may then ask again" {
  with_lab(() => {
    (ann, bo) = (sign_up("ann"), sign_up("bo"))
    ticket = ask(ann, "A1")
    expect ask(ann, "A1").text_at("error") == "ticket_open"
    expect withdraw(bo, ticket).status() == 404
    expect withdraw(ann, ticket).text_at("status") == "withdrawn"
    expect withdraw(ann, ticket).status() == 409
    expect ask(ann, "A1").status() == 201
  })
}

// ## Answers

test "a student answers for themselves, once their visit has finished" {
  with_lab(() => {
    (tom, ann) = (assistant("tom"), sign_up("ann"))
    ticket = ask(ann, "A1")
    expect answer(ann, ticket, unstuck: true).text_at("error") == "wrong_status"
    visit = visit_by(tom)
    expect answer(ann, ticket, unstuck: false).status() == 409
    _ = finish(tom, visit)

    expect ask(ann, "A1").text_at("error") == "ticket_open"
    expect answer(tom, ticket, unstuck: true).status() == 404
    expect answer(ann, ticket, unstuck: true).text_at("status") == "unstuck"
    expect answer(ann, ticket, unstuck: false).status() == 409
    expect visit_by(tom).status() == 204
  })
}

test "a student who is still stuck keeps their waiting time, and one who asks anew keeps only their minutes" {
  with_lab(() => {
    (tom, ann, bo, cy) = (assistant("tom"), sign_up("ann"), sign_up("bo"), sign_up("cy"))
    (anns, bos) = (ask(ann, "A1"), ask(bo, "B2"))
    visit = visit_by(tom)
    wait(5m + 30s)
    _ = finish(tom, visit)

    _ = answer(ann, anns, unstuck: true)
    _ = ask(ann, "A1")
    wait(1m)
    expect answer(bo, bos, unstuck: false).text_at("waiting_since") == bos.text_at("waiting_since")
    _ = ask(cy, "C3")

    // Cy has had no help, and the others have had three minutes each.
    queue = tom.get("/queue")
    expect seats(queue, "queue") == "C3 B2 A1" and queue.int_at("queue.2.minutes_had") == 3
  })
}

test "a ticket whose lab closed before its answer stays open in that lab's report" {
  with_room(room => {
    ann = sends("ann", name_error)
    room.visit_and_finish()
    expect room.ida.post("/labs/{room.id}/close", "").status() == 200
    unstuck = each(true, false)
    for refusal in [answer(ann.client, ann.ticket, unstuck), ann.withdraw()] {
      expect refusal.status() == 409 and refusal.text_at("error") == "no_open_lab"
    }

    _ = open_lab(room.ida)
    expect answer(ann.client, ann.ticket, unstuck).status() == 404
    expect ann.withdraw().status() == 404
    report = room.report()
    expect ["still_open", "unstuck", "withdrawn"].map(count => report.int_at("problems.0.{count}"))
      == [1, 0, 0]
  })
}

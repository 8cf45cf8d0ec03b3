// These tests run the real server with and without a student's secret, and compare what the others
// are told.
import server/scenarios { Reply, TestClient, anonymous, wait }
import server/two_worlds
import ./scene {
  add, answer, ask, assistant, finish, instructor, put_limit, seats, sign_up, visit_by, with_lab,
  withdraw,
}

with scenarios

test "no other student can tell that Ann has asked for help" {
  two_worlds.run(with_lab, worlds => {
    (ann, bo) = (sign_up("ann"), sign_up("bo"))
    bos = ask(bo, "B2")
    _ = worlds.secretly(
      owner: ann,
      outsiders: [bo, anonymous()],
      () => ask(ann, "A1", private: true),
    )

    _ = answer(bo, bos, unstuck: false)
  })
}

// ## Students who share a visit

// Both of these match `name_error`, though they're stripped to different problems.
const alike_errors = [
  "File \"ann.py\"\nNameError: name 'n' is not defined",
  "NameError: global name 'x' is not defined",
]

// Tries the writes that two_worlds can't make up for itself. It compares the refusals.
fn pry(outsider: TestClient, ticket: Reply) {
  expect answer(outsider, ticket, unstuck: true).status() == 404
  expect withdraw(outsider, ticket).status() == 404
  expect outsider.delete("/assistants/tom").status() == 403
  lab = instructor().get("/labs").text_at("labs.0.id")
  expect outsider.post("/labs/{lab}/close", "").status() == 403
  expect put_limit(outsider, lab, "1").status() == 403
}

// Ann asks first, so she leads the group, and Bo's ticket is filed under her problem.
test "Bo can't tell where Ann sits or what she sent, before, during or after their visit" {
  set_time_limit(120s)
  last_status = each("waiting", "being_helped", "visited")
  two_worlds.run(with_lab, worlds => {
    (tom, ann, bo) = (assistant("tom"), sign_up("ann"), sign_up("bo"))
    anns = worlds.secretly_either(
      owner: ann,
      outsiders: [bo, anonymous()],
      () => ask(ann, "A1", alike_errors[0]),
      () => ask(ann, "Z9", alike_errors[1]),
    )

    _ = ask(bo, "B2")
    if last_status != "waiting" {
      visit = visit_by(tom)
      expect visit.int_at("tickets.size") == 2
      expect finish(bo, visit).status() == 403
      if last_status == "visited" { _ = finish(tom, visit) }
    }

    pry(bo, anns)
    expect bo.get("/tickets").text_at("tickets.0.status") == last_status
  })
}

test "Bo can't tell whether Ann was unstuck by their visit, is still stuck, or left" {
  set_time_limit(120s)
  leaves = each(false, true)
  two_worlds.run(with_lab, worlds => {
    (tom, ann, bo) = (assistant("tom"), sign_up("ann"), sign_up("bo"))
    (anns, bos) = (ask(ann, "A1"), ask(bo, "B2"))
    visit = visit_by(tom)
    wait(4m + 30s)
    expect finish(tom, visit).json_at("shares") == "[3,2]"
    _ = worlds.secretly_either(
      owner: ann,
      outsiders: [bo, anonymous()],
      () => answer(ann, anns, unstuck: false),
      () => if leaves { withdraw(ann, anns) } else { answer(ann, anns, unstuck: true) },
    )

    pry(bo, anns)
    expect answer(bo, bos, unstuck: false).status() == 200
  })
}

// Once the visit finishes, Bo's share of its minutes does show that he wasn't alone.
test "Bo can't tell that Ann is in his visit while it lasts" {
  set_time_limit(120s)
  two_worlds.run(with_lab, worlds => {
    (tom, ann, bo) = (assistant("tom"), sign_up("ann"), sign_up("bo"))
    anns = worlds.secretly(owner: ann, outsiders: [bo, anonymous()], () => ask(ann, "A1"))
    _ = ask(bo, "B2")
    expect seats(visit_by(tom), "tickets").ends_with("B2")
    pry(bo, anns)
  })
}

test "Bo can't tell that Ann has been added to his visit while it lasts" {
  set_time_limit(120s)
  two_worlds.run(with_lab, worlds => {
    (tom, ann, bo) = (assistant("tom"), sign_up("ann"), sign_up("bo"))
    _ = ask(bo, "B2")
    visit = visit_by(tom)
    anns = worlds.secretly(owner: ann, outsiders: [bo, anonymous()], () => {
      ticket = ask(ann, "A1")
      expect add(tom, visit, "A1").status() == 200
      ticket
    })

    expect add(bo, visit, "A1").status() == 403
    pry(bo, anns)
  })
}

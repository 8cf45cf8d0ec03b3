// These tests run the real server, and read a lab's report. wait_limit.tests has its longest waits.
import server/scenarios { wait }
import ./room { sends, with_room }
import ./scene {
  answer, ask, assistant, finish, instructor, open_lab, seats, sign_up, visit_by, with_server,
  withdraw,
}

with scenarios

test "the report ranks a lab's problems by their minutes, and outlasts the lab" {
  with_server(() => {
    (ida, ann, bo, cy) = (instructor(), sign_up("ann"), sign_up("bo"), sign_up("cy"))
    lab = open_lab(ida)
    _ = ask(ann, "A1", "KeyError: 'ann'")
    bos = ask(bo, "B2", "IndexError: list index out of range")
    cys = ask(cy, "C3", "IndexError: string index out of range")
    for length in [90s, 390s] {
      visit = visit_by(ida)
      wait(length)
      _ = finish(ida, visit)
    }

    _ = answer(bo, bos, unstuck: true)
    _ = withdraw(cy, cys)
    _ = ask(cy, "C3", "IndexError: tuple index out of range")
    _ = ida.post("/labs/{lab}/close", "")
    next_lab = open_lab(ida)
    _ = ask(ann, "A1", "KeyError: 'ann'")

    report = ida.get("/labs/{lab}/report")
    expect report.int_at("visits") == 2 and report.int_at("minutes") == 9
    expect report.int_at("problems.size") == 2
    expect report.json_at("problems.0")
      == `{"exercise":"3","problem":"IndexError: list index out of range","minutes":7,`
        + `"students":2,"unstuck":1,"withdrawn":1,"still_open":1,"longest_wait_seconds":90}`
    expect report.json_at("problems.1")
      == `{"exercise":"3","problem":"KeyError: _","minutes":2,`
        + `"students":1,"unstuck":0,"withdrawn":0,"still_open":1,"longest_wait_seconds":0}`

    expect ida.get("/labs/{next_lab}/report").int_at("problems.0.minutes") == 0
    expect ida.get("/labs/unknown/report").status() == 404
    expect assistant("tom").get("/labs/{lab}/report").status() == 403
  })
}

test "of problems with the same minutes, the report puts more students first, and then the older" {
  with_server(() => {
    ida = instructor()
    lab = open_lab(ida)
    students = ["ann", "bo", "cy", "dee", "eve"].map(name => sign_up(name))

    // This isn't the order in which they signed up, or that of the alphabet.
    asks = [(2, "KeyError"), (0, "TypeError"), (1, "EOFError"), (3, "OSError"), (4, "OSError")]
    for (who, error_text) in asks { _ = ask(students[who], "A1", error_text) }
    report = ida.get("/labs/{lab}/report")
    problems = List.filled_by(4, at => report.text_at("problems.{at}.problem"))
    expect problems.join(" ") == "OSError KeyError TypeError EOFError"
  })
}

test "an error with no words left is in nobody's group, and has its own line in the report" {
  with_server(() => {
    ida = instructor()
    lab = open_lab(ida)
    for name in ["ann", "bo"] { expect ask(sign_up(name), name, "42").status() == 201 }
    expect seats(visit_by(ida), "tickets") == "ann"
    expect ida.get("/labs/{lab}/report").int_at("problems.size") == 2
  })
}

// Cy matches both of the others and is closer to Bo, but Ann and Bo don't match.
test "a ticket that matches two lines is filed under the older, and not the closer" {
  ann = ("Ann", "a b c d e f g h")
  bo = ("Bo", "b c d e f g h i j k")
  cy = ("Cy", "b c d e f g h i")
  cy_is_first = each(false, true)
  with_room(room => {
    for (name, error_text) in if cy_is_first { [cy, ann, bo] } else { [ann, bo, cy] } {
      _ = sends(name, error_text)
    }

    first = seats(visit_by(room.tom), "tickets")
    report = room.report()
    lines = List.filled_by(report.int_at("problems.size"), at => {
      (report.text_at("problems.{at}.problem"), report.int_at("problems.{at}.students"))
    })

    if cy_is_first {
      expect first == "Cy Ann Bo" and lines == [(cy.1, 3)]
    } else {
      expect first == "Ann Cy" and seats(visit_by(room.uma), "tickets") == "Bo"
      expect lines == [(ann.1, 2), (bo.1, 1)]
    }
  })
}

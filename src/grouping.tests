// These tests run the real server, and see whom it groups for what they pasted.
import server/scenarios
import ./main
import ./scene { ask, finish, instructor, open_lab, seats, server_settings, sign_up }

with scenarios

const students: List<Text> = ["Ann", "Bo", "Cy", "Dee", "Eve"]

// The students send these texts in turn. The visits have to be as in "Ann Cy, Bo", and the report
// has to have a line for each.
fn expect_visits(texts: [Text], expected: Str) {
  scenarios.run(main.main, settings: server_settings, () => {
    ida = instructor()
    lab = open_lab(ida)
    for at, text in texts {
      expect ask(sign_up(students[at]), students[at], text).status() == 201
    }

    var groups = List<Text>()
    while ida.get("/queue").int_at("queue.size") > 0 {
      visit = ida.post("/visits", "")
      groups.push(seats(visit, "tickets"))
      _ = finish(ida, visit)
    }

    expect groups.join(", ") == expected
    expect ida.get("/labs/{lab}/report").int_at("problems.size") == groups.size
  })
}

// ## What's typed ahead of the output

test "a line typed above GCC's errors doesn't group them" {
  undeclared =
    "a.c: In function ‘main’:\na.c:4:1: error: ‘x’ undeclared (first use in this function)"
  semicolon = "b.c: In function ‘main’:\nb.c:4:11: error: expected ‘;’ before ‘return’"
  expect_visits(
    ["I get this error:\n{undeclared}", "I get this error:\n{semicolon}", undeclared],
    "Ann Cy, Bo",
  )
}

test "a line typed above Go's errors doesn't group them" {
  undefined = "# command-line-arguments\n./a.go:2:23: undefined: x"
  unused = "# command-line-arguments\n./a.go:2:8: \"os\" imported and not used"
  expect_visits(
    ["Compilation error:\n{undefined}", "Compilation error:\n{unused}", undefined],
    "Ann Cy, Bo",
  )
}

test "GHC's errors go by the line below their label" {
  scope = "Main.hs:3:8: error:\n    Variable not in scope: foo :: Int"
  expect_visits([scope, "Main.hs:3:8: error:\n    parse error on input ‘=’", scope], "Ann Cy, Bo")
}

test "a space or a tab before the first of two errors doesn't make the second count" {
  first = "A.java:3: error: cannot find symbol"
  second = "A.java:4: error: incompatible types: possible lossy conversion from double to int"
  expect_visits([" {first}\n{second}", first, second, "\t{first}\n{second}"], "Ann Bo Dee, Cy")
}

// These tests run the real server, and see whom it groups for what they pasted.
import server/scenarios
import ../samples { index_error, name_error, unused_warning, zero_error }
import ./scene {
  ask, assistant, finish, instructor, open_lab, seats, sign_up, visit_by, with_lab, with_server,
}

with scenarios

const students: List<Text> = ["Ann", "Bo", "Cy", "Dee", "Eve"]

// The students send these texts in turn. The visits have to be as in "Ann Cy, Bo", and the report
// has to have a line for each.
fn expect_visits(texts: [Text], expected: Str) {
  with_server(() => {
    ida = instructor()
    lab = open_lab(ida)
    for at, text in texts {
      expect ask(sign_up(students[at]), students[at], text).status() == 201
    }

    var groups = List<Text>()
    while ida.get("/queue").int_at("queue.size") > 0 {
      visit = visit_by(ida)
      groups.push(seats(visit, "tickets"))
      _ = finish(ida, visit)
    }

    expect groups.join(", ") == expected
    expect ida.get("/labs/{lab}/report").int_at("problems.size") == groups.size
  })
}

// ## A tool's own output

test "students whose unit tests fail for different reasons are helped and reported apart" {
  with_server(() => {
    ida = instructor()
    lab = open_lab(ida)
    heading = """
      ERROR: test_mean (__main__.MeanTest.test_mean)
      ----------------------------------------------------------------------
      Traceback (most recent call last):
        File "/home/ann/lab/mean.py", line 4, in test_mean
          self.assertEqual(total / count, 2)
      """
    _ = ask(sign_up("ann"), "A1", "{heading}\nZeroDivisionError: division by zero")
    _ = ask(sign_up("bo"), "B2", "{heading}\nNameError: name 'total' is not defined")
    _ = ask(sign_up("cy"), "C3", "ZeroDivisionError: division by zero")
    expect seats(visit_by(ida), "tickets") == "A1 C3"

    report = ida.get("/labs/{lab}/report")
    expect report.text_at("problems.0.problem") == "ZeroDivisionError: division by zero"
    expect report.text_at("problems.1.problem") == "NameError: name _ is not defined"
  })
}

test "C students who each forgot a semicolon are helped and reported together" {
  with_server(() => {
    (ida, tom) = (instructor(), assistant("tom"))
    lab = open_lab(ida)
    _ = ask(sign_up("ann"), "A1", "a.c:3:2: error: expected ‘,’ or ‘;’ before ‘return’")
    _ = ask(sign_up("bo"), "B2", "b.c:3:7: error: expected ‘;’ before ‘}’ token")
    _ = ask(sign_up("cy"), "C3", "c.c:4:9: error: expected ‘)’ before ‘;’ token")
    visit = visit_by(tom)
    expect seats(visit, "tickets") == "A1 B2"
    _ = finish(tom, visit)
    expect seats(visit_by(tom), "tickets") == "C3"

    report = ida.get("/labs/{lab}/report")
    expect report.int_at("problems.size") == 2
    expect report.int_at("problems.0.students") == 2 and report.int_at("problems.1.students") == 1
  })
}

test "an error in color is grouped with the same one without, and is kept as it was sent" {
  samples = [
    (
      "ESC[1;35mNameErrorESC[0m: ESC[35mname 'x' is not definedESC[0m",
      "NameError: name 'n' is not defined",
      "NameError: name _ is not defined",
    ),
    (
      "ESC[01mESC[Kb.c:3:7:ESC[mESC[K ESC[01;31mESC[Kerror: ESC[mESC[Kexpected "
        + "‘ESC[01mESC[K;ESC[mESC[K’ before ‘ESC[01mESC[KreturnESC[mESC[K’",
      "b.c:9:2: error: expected ‘;’ before ‘return’",
      "error: expected ';' before _",
    ),
  ]
  (sample, plain, problem) = samples[each(0..samples.size)]
  colored = sample.replace("ESC", "\u{1b}")
  with_lab(() => {
    (anns, bos) = (ask(sign_up("ann"), "A1", colored), ask(sign_up("bo"), "B2", plain))
    expect anns.text_at("problem") == problem and bos.text_at("problem") == problem
    expect anns.text_at("error") == colored
    expect seats(visit_by(assistant("tom")), "tickets") == "A1 B2"
  })
}

// ## What's typed ahead of the output

test "a line typed above GCC's errors doesn't group them" {
  undeclared =
    "a.c: In function ‘main’:\na.c:4:1: error: ‘x’ undeclared (first use in this function)"
  semicolon = "b.c: In function ‘main’:\nb.c:4:11: error: expected ‘;’ before ‘return’"
  expect_visits(
    ["I get this error:\n{undeclared}", "I get this error:\n{semicolon}", undeclared],
    "Ann Cy, Bo",
  )
}

test "a line typed above Go's errors doesn't group them" {
  undefined = "# command-line-arguments\n./a.go:2:23: undefined: x"
  unused = "# command-line-arguments\n./a.go:2:8: \"os\" imported and not used"
  expect_visits(
    ["Compilation error:\n{undefined}", "Compilation error:\n{unused}", undefined],
    "Ann Cy, Bo",
  )
}

test "GHC's errors go by the line below their label" {
  scope = "Main.hs:3:8: error:\n    Variable not in scope: foo :: Int"
  expect_visits([scope, "Main.hs:3:8: error:\n    parse error on input ‘=’", scope], "Ann Cy, Bo")
}

test "a space or a tab before the first of two errors doesn't make the second count" {
  first = "A.java:3: error: cannot find symbol"
  second = "A.java:4: error: incompatible types: possible lossy conversion from double to int"
  expect_visits([" {first}\n{second}", first, second, "\t{first}\n{second}"], "Ann Bo Dee, Cy")
}

// ## Errors whose reason comes further down

const in_main = `Exception in thread "main"`

test "Eclipse's compile errors go by their first reason" {
  unresolved = "{in_main} java.lang.Error: Unresolved compilation"
  frame = "\n\n\tat Sum.main(Sum.java:4)"
  undeclared = "total cannot be resolved to a variable"
  mismatch = "Type mismatch: cannot convert from double to int"
  expect_visits(
    [
      "{unresolved} problem: \n\t{undeclared}{frame}",
      "{unresolved} problem: \n\tSyntax error, insert \";\" to complete BlockStatements{frame}",
      "{unresolved} problem: \n\t{mismatch}{frame}",
      "{unresolved} problems: \n\t{undeclared}\n\t{mismatch}{frame}",
    ],
    "Ann Dee, Bo, Cy",
  )
}

test "Java's exceptions go by their cause" {
  caused_by = "{in_main} java.lang.ExceptionInInitializerError\nCaused by: java.lang."
  frame = "\n\tat A.<clinit>(A.java:2)"
  expect_visits(
    [
      "{caused_by}NumberFormatException: For input string: \"x\"{frame}",
      "{caused_by}ArrayIndexOutOfBoundsException: Index 2 out of bounds for length 1{frame}",
      "{in_main} java.lang.NumberFormatException: For input string: \"ten\"",
    ],
    "Ann Cy, Bo",
  )
}

fn traceback(exception: Str) -> Text {
  "Traceback (most recent call last):\n  File \"a.py\", line 2, in <module>\n    f()\n{exception}"
}

test "a chain of Python's tracebacks goes by the last, and separate ones by the first" {
  handled = traceback("ValueError: invalid literal for int() with base 10: 'x'")
    + "\n\nDuring handling of the above exception, another exception occurred:\n\n"
  expect_visits(
    [
      handled + traceback(name_error),
      handled + traceback(zero_error),
      name_error,
      "{traceback(zero_error)}\n{traceback(name_error)}",
    ],
    "Ann Cy, Bo Dee",
  )
}

// ## A warning before a crash

test "C programs with the same warning go by how they crash" {
  division = "Floating point exception (core dumped)"
  expect_visits(
    [
      "{unused_warning}\n{division}",
      "{unused_warning}\na.out: a.c:5: main: Assertion `argc > 1' failed.\nAborted (core dumped)",
      "{unused_warning}\nfree(): double free detected in tcache 2\nAborted (core dumped)",
      division,
      unused_warning,
    ],
    "Ann Dee, Bo, Cy, Eve",
  )
}

test "a warning doesn't hide an exception that C++ didn't catch" {
  crash = "terminate called after throwing an instance of 'int'\nAborted (core dumped)"
  expect_visits(["{unused_warning}\n{crash}", crash, unused_warning], "Ann Bo, Cy")
}

// ## An error in quotes

test "errors that are quoted in a sentence go by what's quoted" {
  expect_visits(
    ["It says \"{index_error}\"", "It says \"{zero_error}\"", index_error],
    "Ann Cy, Bo",
  )
}

test "an error in quotes or backticks matches the same one without" {
  expect_visits(
    ["\"{name_error}\"", "`{name_error}`", "```{name_error}```", name_error],
    "Ann Bo Cy Dee",
  )
}

test "an error that quotes another goes by itself" {
  not_float = "ValueError: could not convert string to float:"
  expect_visits(["{not_float} \"{index_error}\"", "{not_float} 'abc'", index_error], "Ann Bo, Cy")
}

import ./gist
import ./samples { index_error, name_error, unused_warning }

// Returns the message that's found, as a ticket shows it.
fn found(error_text: Str) -> Text { gist.of(error_text).text }

// ## What counts first

const bus_error = "Bus error (core dumped)"

test "the first error counts, and not a warning or a later error" {
  output = """
    sum.c: In function ‘main’:
    sum.c:3:7: warning: unused variable ‘count’ [-Wunused-variable]
    sum.c:5:3: error: expected ‘;’ before ‘return’
        5 |   return 0;
          |   ^~~~~~
    sum.c:9:1: error: expected declaration or statement at end of input
    """
  expect found(output) == "error: expected ';' before _"
}

test "an error in quotes gives way to a known crash, and goes ahead of any other" {
  (quoted, known_crash) = ("It says \"{index_error}\"", "Segmentation fault (core dumped)")
  expect found("{unused_warning}\n{known_crash}\n{quoted}") == known_crash
  expect found("{unused_warning}\n{bus_error}\n{quoted}") == index_error
}

test "a crash that isn't known gives way to a line that ends in error:, and to a later warning" {
  expect found("{unused_warning}\n{bus_error}\nthen this error:\nno marks") == "error: no marks"
  expect found("{bus_error}\n{unused_warning}") == "warning: unused variable _ [- Wunused-variable]"
}

test "a known crash goes ahead of a later error" {
  crash = "Floating point exception (core dumped)"
  expect found("{crash}\n{name_error}") == crash
}

test "an error that's indented by more than a stray space gives way to a later one" {
  expect found("Help!\n {index_error}\n{name_error}") == index_error
  expect found("Help!\n{each("  ", "\t")}{index_error}\n{name_error}")
    == "NameError: name _ is not defined"
}

// ## Where the message is

// outputs.tests tries each tool's layouts in full.

test "a Python traceback is reduced to its last line" {
  traceback = """
    Traceback (most recent call last):
      File "/home/ann/lab3/average.py", line 12, in show_error
        print("error: " + totl)
                          ^^^^
    NameError: name 'totl' is not defined. Did you mean: 'total'?
    """
  expect found(traceback) == "NameError: name _ is not defined"
}

test "source code that names an error isn't taken for the message" {
  traceback = """
      File "ex2.py", line 7
        except ValueError:
        ^^^^^^
    SyntaxError: invalid syntax
    """
  expect found(traceback) == "SyntaxError: invalid syntax"
}

test "a Java stack trace loses its package and its frames" {
  stack = """
    Exception in thread "main" java.lang.ArrayIndexOutOfBoundsException: Index 5 out of bounds for length 5
    \tat Grades.average(Grades.java:14)
    \tat Grades.main(Grades.java:6)
    """
  expect found(stack) == "ArrayIndexOutOfBoundsException: Index _ out of bounds for length _"
}

expect found("error[E0425]: cannot find value `x`") == "error [_]: cannot find value _"
expect found("Ex.cs(4,9): error CS1002: ; expected") == "error _:; expected"

expect found("  File \"a.py\", line 2\n    while busy:\nKeyboardInterrupt") == "KeyboardInterrupt"

// A terminal may wrap a traceback's line, and a student may underline the message.
expect found("  File \"a.py\", line 2, in\nmain\n    next(it)\nStopIteration") == "StopIteration"
expect found("Help!\nKeyError: 'ann'\n^^^^^^^^") == "KeyError: _"

expect found("  File \"a.py\", line 2\nLab3Error: no marks") == "_: no marks"
expect found("collect2: error: ld returned 1 exit status") == "error: ld returned _ exit status"

// These have no label.
expect found("./main.go:5:2: missing return") == "missing return"
expect found("Segmentation fault (core dumped)") == "Segmentation fault (core dumped)"

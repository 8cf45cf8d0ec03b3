fn stripped(error_text: Str) -> Text { of(error_text).text }

test "a Python traceback is reduced to its last line" {
  traceback = """
    Traceback (most recent call last):
      File "/home/ann/lab3/average.py", line 12, in show_error
        print("error: " + totl)
                          ^^^^
    NameError: name 'totl' is not defined. Did you mean: 'total'?
    """
  expect stripped(traceback) == "NameError: name _ is not defined"
}

test "source code that names an error isn't taken for the message" {
  traceback = """
      File "ex2.py", line 7
        except ValueError:
        ^^^^^^
    SyntaxError: invalid syntax
    """
  expect stripped(traceback) == "SyntaxError: invalid syntax"
}

test "a Java stack trace loses its package and its frames" {
  stack = """
    Exception in thread "main" java.lang.ArrayIndexOutOfBoundsException: Index 5 out of bounds for length 5
    \tat Grades.average(Grades.java:14)
    \tat Grades.main(Grades.java:6)
    """
  expect stripped(stack) == "ArrayIndexOutOfBoundsException: Index _ out of bounds for length _"
}

test "the first error counts, and not a warning or a later error" {
  output = """
    sum.c: In function ‘main’:
    sum.c:3:7: warning: unused variable ‘count’ [-Wunused-variable]
    sum.c:5:3: error: expected ‘;’ before ‘return’
        5 |   return 0;
          |   ^~~~~~
    sum.c:9:1: error: expected declaration or statement at end of input
    """
  expect stripped(output) == "error: expected ';' before _"
}

expect stripped("Main.java:8: error: variable total might not have been initialized\r\n1 error")
  == "error: variable _ might not have been initialized"

expect stripped("Uncaught ReferenceError: total is not defined")
  == "ReferenceError: _ is not defined"

expect stripped("TypeError: draw is not a function") == "TypeError: _ is not a function"
expect stripped("error[E0425]: cannot find value `x`") == "error [_]: cannot find value _"
expect stripped("Ex.cs(4,9): error CS1002: ; expected") == "error _:; expected"

expect stripped("  File \"a.py\", line 2\n    while busy:\nKeyboardInterrupt")
  == "KeyboardInterrupt"

expect stripped("OverflowError: overflow") == "OverflowError: overflow"

// A terminal may wrap a traceback's line, and a student may underline the message.
expect stripped("  File \"a.py\", line 2, in\nmain\n    next(it)\nStopIteration") == "StopIteration"
expect stripped("Help!\nKeyError: 'ann'\n^^^^^^^^") == "KeyError: _"

expect stripped("  File \"a.py\", line 2\nLab3Error: no marks") == "_: no marks"
expect stripped("collect2: error: ld returned 1 exit status") == "error: ld returned _ exit status"

// These have no label.
expect stripped("./main.go:5:2: missing return") == "missing return"
expect stripped("./main.go:2:14: undefined: total") == "undefined: _"
expect stripped("Segmentation fault (core dumped)") == "Segmentation fault (core dumped)"
expect stripped("my loop prints 11\nand not 10") == "my loop prints _ and not _"
expect stripped("8Interrupt") == ""
expect stripped("") == "" and stripped("42 ?") == ""
expect stripped("word ".repeat(500)).words().count() == most_tokens

test "names and line numbers make no difference" (number: u32, letters: List<u8>) {
  var name = "v"
  for letter in letters { name.push('a' + letter % 26) }

  expect stripped("File \"{name}.py\", line {number}\nNameError: name '{name}' is not defined")
    == "NameError: name _ is not defined"
  expect stripped(
    "{name}.java:{number}: error: variable {name} is already defined in method {name}(int)"
  ) == "error: variable _ is already defined in method _ (int)"
}

test "any text has a gist with no digit in it" (text: Text) {
  expect not stripped(text).bytes.any(byte => byte.is_digit())
}

expect of("Error: 'x' is not x1, or is it ';'?").words
  == Set.of(["error", "is", "not", "or", "it", "';'"])

// Finding the message in what real tools print for a beginner's mistakes, shortened. The layouts
// are those of CPython 3.11, GCC 12, OpenJDK 17, Node 22, Go 1.26 and rustc. Eclipse's and GHC's
// haven't been checked against a run.
import ./gist
import ./problem { Problem }

// ## Each tool's layouts

// Each layout has MESSAGE where the tool puts the message, and each message comes with its gist.
pub data Tool { layouts: List<Text>, messages: List<(Text, Text)> }

const traceback = """
  Traceback (most recent call last):
    File "/home/ann/lab/mean.py", line 4, in <module>
      print(total / count)
            ~~~~~~^~~~~~~
  MESSAGE
  """

const while_handling = "During handling of the above exception, another exception occurred:"

const python = Tool {
  layouts: [
    traceback,
    "  File \"mean.py\", line 4, in <module>\n    mean()\nMESSAGE",
    "E\n======\nERROR: test_mean (__main__.Mean.test_mean)\n------\n{traceback}\n\nFAILED (errors=1)",
    "ERROR:root:no marks\n{traceback}",
    "Enter a mark: x\nError: please type a number\nEnter a mark: {traceback}",
    traceback.replace("MESSAGE", "EOFError: EOF when reading a line")
      + "\n\n{while_handling}\n\n{traceback}",
    "{traceback}\n" + traceback.replace("MESSAGE", "EOFError: EOF when reading a line"),
  ],
  messages: [
    ("ZeroDivisionError: division by zero", "ZeroDivisionError: division by zero"),
    ("NameError: name 'total' is not defined", "NameError: name _ is not defined"),
    ("StopIteration", "StopIteration"),
    ("bank.Overdrawn: the balance is too low", "Overdrawn: the balance is too low"),
    ("Underflow: empty stack", "Underflow: empty stack"),
  ],
}

const gcc_warning = """
  sum.c: In function ‘main’:
  sum.c:3:16: warning: unused variable ‘count’ [-Wunused-variable]
      3 |   int count;
        |       ^~~~~
  """

const linker_summary = "collect2: error: ld returned 1 exit status"

const linker = Tool {
  layouts: [
    "sum.c:(.text+0x5): MESSAGE",
    "/usr/bin/ld: /tmp/ccrTFEdm.o: in function `main':\nsum.c:(.text+0x5): MESSAGE\n{linker_summary}",
    "{gcc_warning}\n/usr/bin/ld: /tmp/ccZEGGxL.o:(.data+0x0): MESSAGE\n{linker_summary}",
  ],
  messages: [
    ("undefined reference to `total'", "undefined reference to _"),
    ("multiple definition of `total'", "multiple definition of _"),
  ],
}

const linker_alone = Tool {
  layouts: ["/usr/bin/ld: MESSAGE\n{linker_summary}", "{gcc_warning}\n/usr/bin/ld: MESSAGE"],
  messages: [
    ("cannot find sum.o: No such file or directory", "cannot find _: No such file or directory"),
    ("cannot open output file a.out: Is a directory", "cannot open output file _: Is a directory"),
  ],
}

const c_program = Tool {
  layouts: ["MESSAGE", "{gcc_warning}\nMESSAGE", "The total is 3\nMESSAGE"],
  messages: [
    ("Segmentation fault (core dumped)", "Segmentation fault (core dumped)"),
    ("Floating point exception (core dumped)", "Floating point exception (core dumped)"),
    (
      "a.out: sum.c:5: main: Assertion `argc > 1' failed.\nAborted (core dumped)",
      "main: Assertion _ failed. Aborted (core dumped)",
    ),
    (
      "free(): double free detected in tcache 2\nAborted (core dumped)",
      "double free detected in tcache _ Aborted (core dumped)",
    ),
    ("double free or corruption (top)\nAborted", "double free or corruption (top) Aborted"),
    (
      "terminate called after throwing an instance of 'int'",
      "terminate called after throwing an instance of _",
    ),
  ],
}

const cpp_program = Tool {
  layouts: [
    "terminate called after throwing an instance of 'std::logic_error'\n  MESSAGE\nAborted",
  ],
  messages: [("what():  empty stack", "empty stack"), ("what():  stoi", "stoi")],
}

const java = Tool {
  layouts: ["Exception in thread \"main\" MESSAGE\n\tat Sum.main(Sum.java:4)"],
  messages: [
    ("java.util.InputMismatchException", "InputMismatchException"),
    ("Sum$OverdrawnException", "OverdrawnException"),
    ("Sum$EmptyException: no items", "EmptyException: no items"),
  ],
}

const unresolved = "java.lang.Error: Unresolved compilation"

const eclipse = Tool {
  layouts: [
    "Exception in thread \"main\" {unresolved} problem: \n\tMESSAGE\n\n\tat Sum.main(Sum.java:4)",
    "{unresolved} problems: \n\tMESSAGE\n\tUnhandled exception type IOException",
    "java.lang.ExceptionInInitializerError\nCaused by: {unresolved} problem:\n\tMESSAGE",
  ],
  messages: [
    (
      "Syntax error, insert \";\" to complete Statement",
      "Syntax error, insert ';' to complete Statement",
    ),
    ("Duplicate local variable total", "Duplicate local variable _"),
    ("Unreachable code", "Unreachable code"),
  ],
}

const javac = Tool {
  layouts: [
    "Sum.java:3: error: MESSAGE\nSum.java:4: error: unreachable statement",
    "Sum.java:3: error: MESSAGE\n    int total = count\n                ^\n1 error",
  ],
  messages: [
    ("cannot find symbol", "error: cannot find symbol"),
    ("';' expected", "error: ';' expected"),
  ],
}

const gcc = Tool {
  layouts: [
    "sum.c: In function ‘main’:\nsum.c:4:1: error: MESSAGE\n    4 | total = 1\n      | ^~~~~",
    "sum.c:3:1: warning: label ‘error’ defined but not used\n    3 | error: return 1;\n"
      + "sum.c:4:1: error: MESSAGE",
  ],
  messages: [
    ("‘total’ undeclared", "error: _ undeclared"),
    ("expected ';' before 'return'", "error: expected ';' before _"),
  ],
}

const node = Tool {
  layouts: [
    "/home/ann/sum.js:1\nconst reply = \{ error: total };\n                       ^\n\nMESSAGE",
    "node:assert:150\n  throw new AssertionError(obj);\n  ^\n\nMESSAGE\n    at Object.<anonymous> (/home/ann/sum.js:1:19)\n\nNode.js v22.23.2",
  ],
  messages: [
    ("ReferenceError: total is not defined", "ReferenceError: _ is not defined"),
    (
      "AssertionError [ERR_ASSERTION]: Expected values to be strictly equal:",
      "AssertionError [_]: Expected values to be strictly equal:",
    ),
  ],
}

const go_compiler = Tool {
  layouts: [
    "./sum.go:4:1: MESSAGE",
    "# command-line-arguments\n./sum.go:4:1: MESSAGE\n./sum.go:9:13: undefined: count",
    "# lab/sum\n.\\sum.go:4:1: MESSAGE\n.\\sum.go:9:2: syntax error: unexpected newline",
  ],
  messages: [
    ("declared and not used: total", "declared and not used: _"),
    ("missing return", "missing return"),
  ],
}

const go_program = Tool {
  layouts: [
    "MESSAGE\n\ngoroutine 1 [running]:\nmain.main()\n\t/home/ann/sum.go:5 +0x25\nexit status 2",
  ],
  messages: [
    ("panic: assignment to entry in nil map", "assignment to entry in nil map"),
    ("panic: empty stack", "empty stack"),
    ("panic: runtime error: integer divide by zero", "error: integer divide by zero"),
  ],
}

const rust_panic = """
  thread 'main' (6638) panicked at sum.rs:1:62:
  MESSAGE
  note: run with `RUST_BACKTRACE=1` environment variable to display a backtrace
  """

const rust = Tool {
  layouts: [rust_panic, "warning: unused variable: `count`\n --> sum.rs:2:9\n\n{rust_panic}"],
  messages: [
    ("attempt to divide by zero", "attempt to divide by zero"),
    ("attempt to add with overflow", "attempt to add with overflow"),
  ],
}

const ghc = Tool {
  layouts: [
    "Sum.hs:3:8: error:\n    MESSAGE\n  |\n3 | main = total\n  |        ^^^^^",
    "Sum.hs:2:1: warning: [-Wtabs]\n    Tab character found here.\nSum.hs:3:8: error:\n    MESSAGE",
    "[1 of 1] Compiling Main\nSum.hs:3:8: error:\n    MESSAGE\nSum.hs:9:1: error:\n    Ambiguous type",
  ],
  messages: [
    ("Not in scope: ‘total’", "error: Not in scope: _"),
    ("parse error on input ‘=’", "error: parse error on input '='"),
  ],
}

pub const tools: List<Tool> = [
  python,
  linker,
  linker_alone,
  c_program,
  cpp_program,
  java,
  eclipse,
  javac,
  gcc,
  node,
  go_compiler,
  go_program,
  rust,
  ghc,
]

test "a mistake has the same gist whatever is printed around it, and however it's pasted" {
  tool = tools[each(0..tools.size)]
  (margin, line_end) = (each("", "    "), each("\n", "\r\n"))
  for layout in tool.layouts {
    for (message, expected) in tool.messages {
      lines = layout.replace("MESSAGE", message).lines().map(line => "{margin}{line}")
      expect gist.of(lines.join(line_end)).text == expected
    }
  }
}

test "different mistakes don't match for what's printed around them" {
  tool = tools[each(0..tools.size)]
  for layout in tool.layouts {
    problems = tool.messages.map(message => Problem("3", layout.replace("MESSAGE", message.0)))
    for at, one in problems {
      expect one.matches(one) and not problems[..at].any(other => one.matches(other))
    }
  }
}

// Returns each tool's messages in each of its layouts.
fn all_outputs() -> List<Text> {
  tools.flat_map(tool => tool.layouts.flat_map(layout => {
    tool.messages.map(message => layout.replace("MESSAGE", message.0))
  }))
}

// ## What's typed ahead of the output

test "a line that's typed above an output never changes its problem" {
  typed = each("I get this error:", "Compilation Error: ", "ERROR:", "error:\nthe error:", "Help!")
  gap = each("\n", "\r\n\r\n", "\n ")
  for output in all_outputs() {
    expect Problem("3", typed + gap + output) == Problem("3", output)
  }
}

expect Problem("3", "I get this error:\n{gcc_warning}") == Problem("3", gcc_warning)

// With nothing else to go by, such a line counts.
expect gist.of("I get this error:\nthe list is empty").text == "error: the list is empty"
expect gist.of("{gcc_warning}\nthen this error:\nno marks").text == "error: no marks"

// `place` picks one of the outputs' lines.
data Scrap { place: u16, indent: u8 }

// Returns a text of lines from any of the tools, in any order.
fn jumble(scraps: [Scrap]) -> Text {
  lines = all_outputs().join("\n").lines().map(line => copy line)
  scraps
    .map(scrap => " ".repeat(Int(scrap.indent) % 3 * 2) + lines[Int(scrap.place) % lines.size])
    .join("\n")
}

test "spaces and tabs at the start never change a text's problem" (
  are_tabs: List<Bool>,
  scraps: List<Scrap>,
  any_text: Text,
) {
  space = are_tabs.map(is_tab => if is_tab { "\t" } else { " " }).join("")
  for text in all_outputs() + [jumble(scraps), any_text] {
    expect Problem("3", space + text.trim_start()) == Problem("3", text)
  }
}

// ## Chains of exceptions

// `links` are the ways to print an exception that's chained to the one above.
data Runtime { alone: Text, links: List<Text>, exceptions: List<Text> }

const suppressed = "\tSuppressed: java.io.IOException: closed\n\tCaused by: java.io.EOFException"

const runtimes: List<Runtime> = [
  Runtime {
    alone: traceback,
    links: [
      "\n{while_handling}\n\n{traceback}",
      "\nThe above exception was the direct cause of the following exception:\n\n{traceback}",
    ],
    exceptions: python.messages.map(message => copy message.0),
  },
  // A student may leave out the frames.
  Runtime {
    alone: "MESSAGE",
    links: ["{while_handling}\nMESSAGE", "WARNING:root:no marks\n{while_handling}\nMESSAGE"],
    exceptions: ["KeyError: 'ann'", "ValueError: too many values", "KeyboardInterrupt"],
  },
  Runtime {
    alone: java.layouts[0],
    links: [
      "Caused by: MESSAGE\n\tat Sum.add(Sum.java:9)\n\t... 1 more",
      "{suppressed}\nCaused by: MESSAGE\n{suppressed}",
    ],
    exceptions: java.messages.map(message => copy message.0),
  },
  Runtime {
    alone: "MESSAGE\n    at main (sum.js:1:9)",
    links: ["  [cause]: MESSAGE\n      at add (sum.js:4:3)"],
    exceptions: node.messages.map(message => copy message.0),
  },
]

// `exception` and `link` pick from a runtime's. With no link, it's separate from the one above.
data Raised { exception: u8, link: u8? }

test "the last exception of the first chain has the problem that it has alone" (
  first: u8,
  later: List<Raised>,
) {
  for runtime in runtimes {
    var last = Int(first) % runtime.exceptions.size, has_ended = false
    var text = runtime.alone.replace("MESSAGE", runtime.exceptions[last])
    for raised in later {
      exception = Int(raised.exception) % runtime.exceptions.size
      layout = raised.link.map(link => runtime.links[Int(link) % runtime.links.size][..])
      text.add("\n" + (layout else runtime.alone).replace("MESSAGE", runtime.exceptions[exception]))
      if layout is none { has_ended = true }
      if not has_ended { last = exception }
    }

    expect gist.of(text) == gist.of(runtime.alone.replace("MESSAGE", runtime.exceptions[last]))
  }
}

// A cause counts whatever it's called, and a text that's cut short goes by what it has.
expect gist.of("RuntimeException\nCaused by: Overdrawn: too low").text == "Overdrawn: too low"
expect gist.of("KeyError: 'ann'\n{while_handling}\nTraceback").text == "KeyError: _"
expect gist.of("{unresolved} problem:").text == "Error: Unresolved compilation problem:"

// ## Warnings

const warnings: List<Text> = [
  gcc_warning,
  "sum.c:4:7: warning: unused variable 'n' [-Wunused-variable]",
  """
    sum.c:6:30: warning: format ‘%d’ expects argument of type ‘int’ [-Wformat=]
        6 |  printf("Error: %d marks, Aborted", 1.5);
          |                 ~^                  ~~~
          |                  |                  |
          |                  int                double
    """,
  """
    sum.c:10:29: warning: pointer ‘p’ used after ‘free’ [-Wuse-after-free]
    sum.c:10:21: note: call to ‘free’ here
    """,
  "Sum.java:3: warning: [divzero] division by zero\n    log(\"Error: \" + 1 / 0);\n          ^",
  "Sum.java:5: warning: [fallthrough] possible fall-through into case\n    case ERROR:\n    ^",
  "warning: unused import: `std::num::ParseIntError`\n  |\n1 | use std::num::ParseIntError;\n  |",
  "Sum.hs:2:1: warning: [-Wtabs]\n    Tab character found here.\n  |\n2 | main = total\n  | ^^^^",
]

// Only the shell's line shows that most of these are crashes.
const other_crashes: List<Text> = [
  "Aborted",
  "Bus error (core dumped)",
  "The total is 3\nfree(): invalid pointer\nAborted (core dumped)",
  "*** stack smashing detected ***: terminated\nbash: 2601 Aborted    ./a.out",
  "./run.sh: line 3:  2593 Floating point exception(core dumped) ./a.out",
  "zsh: floating point exception  ./a.out",
  "Assertion failed: (argc > 1), function main, file sum.c, line 5.\nAbort trap: 6",
  "terminate called without an active exception",
]

type Picks = List<u8> where it.size <= 4

test "an error or a crash after any warnings has the problem that it has alone" (picks: Picks) {
  before = picks.map(pick => warnings[Int(pick) % warnings.size] + "\n").join("")
  for output in all_outputs() + other_crashes {
    expect Problem("3", before + output) == Problem("3", output)
  }
}

expect gist.of("{gcc_warning}\nKeyError: 'ann'\n^^^^^^^^").text == "KeyError: _"

test "a warning counts if no error or crash follows it" {
  warning = warnings[each(0..warnings.size)]
  expect gist.of(warning + each("", "\nThe total is 3")).text.starts_with("warning:")
}

// ## Quotes

const quotings: List<Text> = [
  "\"OUTPUT\"",
  "“OUTPUT”",
  "`OUTPUT`",
  "```OUTPUT```",
  "```text\nOUTPUT\n```",
  "\" OUTPUT \"",
  "I ran \"make\" and it says \"OUTPUT\"\nWhat's \"make\"?",
  "I get this error:\n`OUTPUT`",
  "{gcc_warning}\nand then \"OUTPUT\"",
  "```\nIt says \"OUTPUT\"\n```",
]

// Returns the outputs that have a known error, and some errors that have quotes of their own.
fn known_errors() -> List<Text> {
  quoting_errors: List<Text> = [
    "./sum.go:2:8: \"os\" imported and not used",
    "./sum.go:2:23: undefined: total",
    "error[E0425]: cannot find value `total` in this scope",
    "error[E0382]: use of moved value: `total`",
    "Exception in thread \"main\" java.lang.NumberFormatException: For input string: \"\"",
    "ValueError: could not convert string to float: \"KeyError: 1\"",
  ]
  all_outputs().filter(output => not output.contains(".hs:")) + quoting_errors
}

test "an output in quotes or backticks has the problem that it has without them" {
  quoting = quotings[each(0..quotings.size)]
  for output in known_errors() {
    expect Problem("3", quoting.replace("OUTPUT", output)) == Problem("3", output)
  }
}

test "an error in quotes never goes ahead of one outside them" {
  quoted = each("It says \"EOFError: no line\"", "`EOFError: no line`")
  for output in known_errors() {
    expect Problem("3", "{quoted}\n{output}") == Problem("3", output)
    expect Problem("3", "{output}\n{quoted}") == Problem("3", output)
  }
}

expect gist.of("It says \"KeyError: 1\" or \"EOFError\", I think").text == "KeyError: _"
expect gist.of("It prints \"no marks\"").text == "It prints _"
expect gist.of("It says 'IndexError: list index out of range'").text == "It says _"

import ./gist
import ./samples { index_error, name_error, unused_warning }

// Returns the message that's found, as a ticket shows it.
fn found(error_text: Str) -> Text { gist.of(error_text).text }

// ## What counts first

const bus_error = "Bus error (core dumped)"

test "an error in quotes gives way to a known crash, and goes ahead of any other" {
  (quoted, known_crash) = ("It says \"{index_error}\"", "Segmentation fault (core dumped)")
  expect found("{unused_warning}\n{known_crash}\n{quoted}") == known_crash
  expect found("{unused_warning}\n{bus_error}\n{quoted}") == index_error
}

test "a crash that isn't known gives way to a line that ends in error:, and to a later warning" {
  expect found("{unused_warning}\n{bus_error}\nthen this error:\nno marks") == "error: no marks"
  expect found("{bus_error}\n{unused_warning}") == "warning: unused variable _ [- Wunused-variable]"
}

test "a known crash goes ahead of a later error" {
  crash = "Floating point exception (core dumped)"
  expect found("{crash}\n{name_error}") == crash
}

test "an error that's indented by more than a stray space gives way to a later one" {
  expect found("Help!\n {index_error}\n{name_error}") == index_error
  expect found("Help!\n{each("  ", "\t")}{index_error}\n{name_error}")
    == "NameError: name _ is not defined"
}

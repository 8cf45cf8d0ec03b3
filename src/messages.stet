// Finds the message among all that a student pasted. What's printed around it is much the same for
// every mistake, so comparing that would group students who have nothing in common. This file says
// which message counts, and layouts.stet says how each tool's are recognized.
import ./crashes
import ./layouts { Found, is_warning }
import ./lines { Line, lines_of, SourceSign }
import ./quotes
import ./tokens { is_word, Token }

// Returns the first of these that the text has:
// 1. A known error. One in quotes only counts if there's none outside them.
// 2. A line that ends in "error:", with the line below it.
// 3. After a warning, a crash that only the shell's report shows.
// 4. A warning.
// 5. The whole text.
pub fn find(error_text: Str) -> List<Token> {
  lines = lines_of(error_text)
  if (error_only_in_quotes(error_text, lines) else known_error(lines)) is some(error) {
    return error
  }

  match best_message(without_introductions(lines)) {
    some(announced) if not is_warning(announced) => announced
    some(warning) => crash_after_warning(lines) else warning
    none => whole(lines)
  }
}

// A line that ends in "error:" may only announce one, so it's left out.
fn known_error(lines: [Line]) -> List<Token>? {
  message = try best_message(lines.filter(line => not ends_in_error(line)))
  if is_warning(message) { none } else { message }
}

// If the shell reports a crash below a compiler's output, returns all that's below that output.
fn crash_after_warning(lines: [Line]) -> List<Token>? {
  below = lines[(try lines.find_last_where(line => layouts.is_from_compiler(line))) + 1..]
  if below.any(line => crashes.is_shell_report(line)) { whole(below) } else { none }
}

fn whole(lines: [Line]) -> List<Token> { lines.flat_map(line => line.without_location()) }

// ## Choosing among several messages

// Returns a Python traceback's exception, or else the message with the best standing. If that
// begins a chain of exceptions, it returns the last of them.
fn best_message(take lines: List<Line>) -> List<Token>? {
  align_first_line(edit lines)
  var found = try (layouts.python_exception(lines, from: 0) else best_by_standing(lines))
  while layouts.next_in_chain(lines, after: found.at) is some(next) { found = next }
  found.message
}

// A tie goes to the less indented line, and then to the earlier, since later errors tend to follow
// from the first.
fn best_by_standing(lines: [Line]) -> Found? {
  var found = List<Found>()
  for at in 0..lines.size {
    if layouts.message_at(lines[at..]) is some(message) { found.push(Found { at, message }) }
  }

  found.min_by(one => {
    line = lines[one.at]
    (Int(standing(is_warning(one.message), line.source_sign())), line.depth())
  })
}

// The best is first.
type Standing =
  | error
  | underlined_error
  | warning
  | underlined_warning
  | error_in_source
  | warning_in_source

// Source code can look like a message. But a student may underline their error too, so only a line
// that's also indented gives way to a warning.
table standing(is_a_warning: Bool, sign: SourceSign) -> Standing {
  false | :no_sign or :gutter      => :error
  false | :underlined              => :underlined_error
  true  | :no_sign or :gutter      => :warning
  true  | :underlined              => :underlined_warning
  false | :underlined_and_indented => :error_in_source
  true  | :underlined_and_indented => :warning_in_source
}

// Pasting easily adds or loses space at the start, so the first line's own indent is ignored. It's
// put level with the margin of the rest, or inside that if it's a traceback's frame.
fn align_first_line(edit lines: [Line]) {
  if lines.is_empty() { return }
  margin = lines[1..].map(line => line.indent).min() else 0
  lines[0].indent = if layouts.is_frame(lines[0]) { margin + 1 } else { margin }
}

// ## Errors in quotes

// The quotes may be inside one other pair, as when a student puts all that they wrote in backticks.
fn error_only_in_quotes(text: Str, lines: [Line]) -> List<Token>? {
  outer = try quotations_to_search(text, lines)
  outer_lines = lines_of(outer)
  if quotations_to_search(outer, outer_lines) is some(inner)
      and known_error(lines_of(inner)) is some(error) {
    return error
  }

  known_error(outer_lines)
}

// Returns the quotations, each on a line of its own, unless there's an error outside them.
fn quotations_to_search(text: Str, lines: [Line]) -> Text? {
  parts = quotes.split(text)
  if parts.quotations.is_empty() or known_error(lines_of(parts.outside)) is not none { return none }

  // What a warning quotes is the student's code, such as printf("Error: no marks").
  from_compiler =
    Set.of(lines.filter(line => layouts.is_from_compiler(line)).map(line => line.number))
  parts.quotations
    .filter(one => not (one.line is some(number) and from_compiler.has(number)))
    .map(one => one.inside[..])
    .join("\n")
}

// ## Lines that end in "error:"

fn ends_in_error(line: Line) -> Bool {
  line.parts is [.., last_word, :mark(':')] and is_word(last_word, ["error"])
}

// Whether a student typed this, as in "I get this error:". GHC writes a location first, as in
// "Main.hs:3:8: error:".
fn is_introduction(line: Line) -> Bool {
  ends_in_error(line) and not line.text.ends_with(": error:")
}

// Drops each introduction that a compiler's message follows.
fn without_introductions(lines: [Line]) -> List<Line> {
  last = lines.find_last_where(line => {
    layouts.from_label(line.parts) is not none and not is_introduction(line)
  }) else 0

  lines[..last].filter(line => not is_introduction(line)) + lines[last..]
}

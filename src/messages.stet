// Finds the message among all that a student pasted. What's printed around it is much the same for
// every mistake, so comparing that would group students who have nothing in common.
import ./crashes
import ./layouts { Found, from_label, is_warning, message_at, next_in_chain, python_exception }
import ./lines { is_underline, Line, lines_of }
import ./quotes
import ./tokens { is_word, Token }

// Returns the first error, since later ones tend to follow from it. Failing that, it's a line that
// ends in "error:", then the first warning unless a crash follows it, and then the whole text.
pub fn find(error_text: Str) -> List<Token> {
  lines = lines_of(error_text)
  if (quoted_error(error_text) else known_error(lines)) is some(message) { return message }
  message = first_message(without_introductions(lines)) else return whole(lines)
  if is_warning(message) { unknown_crash(lines) else message } else { message }
}

// A line that ends in "error:" may only announce one, so it's left out.
fn known_error(lines: [Line]) -> List<Token>? {
  message = try first_message(lines.filter(line => not ends_in_error(line)))
  if is_warning(message) { none } else { message }
}

// Returns the error that's in quotes, if there's none outside them. Those quotes may be inside
// others, as when a student puts all that they wrote in backticks.
fn quoted_error(error_text: Str) -> List<Token>? {
  outer = try quoted_text(error_text)
  if quoted_text(outer) is some(inner) and known_error(lines_of(inner)) is some(message) {
    return message
  }

  known_error(lines_of(outer))
}

// Returns the quotations, each on a line of its own, unless there's an error outside them.
fn quoted_text(text: Str) -> Text? {
  parts = quotes.split(text)
  if parts.quotations.is_empty() or known_error(lines_of(parts.outside)) is not none { return none }

  // What a warning quotes is the student's code, such as printf("Error: no marks").
  from_compiler =
    Set.of(lines_of(text).filter(line => is_from_compiler(line)).map(line => line.number))
  parts.quotations
    .filter(one => not (one.line is some(number) and from_compiler.has(number)))
    .map(one => one.inside[..])
    .join("\n")
}

// If the shell reports a crash below a compiler's output, returns all that's below that output.
fn unknown_crash(lines: [Line]) -> List<Token>? {
  below = lines[(try lines.find_last_where(line => is_from_compiler(line))) + 1..]
  if below.any(line => crashes.is_shell_report(line)) { whole(below) } else { none }
}

// Drops a line such as "I get this error:" if a compiler's message follows it.
fn without_introductions(lines: [Line]) -> List<Line> {
  last = lines.find_last_where(line => {
    from_label(line.parts) is not none and not is_introduction(line)
  }) else 0

  lines[..last].filter(line => not is_introduction(line)) + lines[last..]
}

// Of a chain of exceptions, this returns the last.
fn first_message(pasted: [Line]) -> List<Token>? {
  lines = with_first_line_aligned(pasted)
  var found = try (python_exception(lines, from: 0) else best_ranked(lines))
  while next_in_chain(lines, after: found.at) is some(next) { found = next }
  found.message
}

fn best_ranked(lines: [Line]) -> Found? {
  var found = List<Found>()
  for at in 0..lines.size {
    if message_at(lines[at..]) is some(message) { found.push(Found { at, message }) }
  }

  found.min_by(one => rank(lines[one.at], one.message))
}

// The lowest rank is the best. Echoed source code can look like a message, but it's underlined, or
// indented by more than a stray space. A student may underline their error too, so only a line
// that's both gives way to a warning.
fn rank(line: Line, message: [Token]) -> (Bool, Bool, Bool, Int) {
  depth = line.indent / 2
  (line.is_underlined and depth > 0, is_warning(message), line.is_underlined, depth)
}

fn whole(lines: [Line]) -> List<Token> { lines.flat_map(line => line.without_location()) }

// ## Lines

fn ends_in_error(line: Line) -> Bool {
  line.parts is [.., last_word, :mark(':')] and is_word(last_word, ["error"])
}

// Unlike a student, GHC writes a location first, as in "Main.hs:3:8: error:".
fn is_introduction(line: Line) -> Bool {
  ends_in_error(line) and not line.text.ends_with(": error:")
}

// Whether this is a warning, a note, or the source code that's shown with one.
fn is_from_compiler(line: Line) -> Bool {
  has_gutter = line.parts is [:mark('|'), ..] | [:name, :mark('|'), ..]
  (from_label(line.parts) is some(message) and is_warning(message))
    or line.text.contains("note: ")
    or has_gutter
    or line.is_underlined
    or is_underline(line.text)
}

// Pasting easily adds or loses space at the start, so the first line's own indent is ignored. It's
// put level with the margin of the rest, or inside that if it's a traceback's frame.
fn with_first_line_aligned(pasted: [Line]) -> List<Line> {
  var lines: List<Line> = copy pasted
  if lines.is_empty() { return lines }
  margin = lines[1..].map(line => line.indent).min() else 0
  lines[0].indent = if layouts.is_frame(lines[0]) { margin + 1 } else { margin }
  lines
}

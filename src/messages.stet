// Finds the message among all that a student pasted. What's printed around it is much the same for
// every mistake, so comparing that would group students who have nothing in common.
import ./quotes
import ./tokens { from_phrase, is_word, Phrase, Token }

// Returns the first error, since later ones tend to follow from it. Failing that, it's a line that
// ends in "error:", then the first warning unless a crash follows it, and then the whole text.
pub fn find(error_text: Str) -> List<Token> {
  lines = lines_of(error_text)
  if (quoted_error(error_text) else known_error(lines)) is some(message) { return message }
  message = first_message(without_introductions(lines)) else return whole(lines)
  if is_warning(message) { unknown_crash(lines) else message } else { message }
}

// A line that ends in "error:" may only announce one, so it's left out.
fn known_error(lines: [Line]) -> List<Token>? {
  message = try first_message(lines.filter(line => not line.ends_in_error()))
  if is_warning(message) { none } else { message }
}

// Returns the error that's in quotes, if there's none outside them. Those quotes may be inside
// others, as when a student puts all that they wrote in backticks.
fn quoted_error(error_text: Str) -> List<Token>? {
  outer = try quoted_text(error_text)
  if quoted_text(outer) is some(inner) and known_error(lines_of(inner)) is some(message) {
    return message
  }

  known_error(lines_of(outer))
}

// Returns the quotations, each on a line of its own, unless there's an error outside them.
fn quoted_text(text: Str) -> Text? {
  parts = quotes.split(text)
  if parts.quotations.is_empty() or known_error(lines_of(parts.outside)) is not none { return none }

  // What a warning quotes is the student's code, such as printf("Error: no marks").
  from_compiler =
    Set.of(lines_of(text).filter(line => line.is_from_compiler()).map(line => line.number))
  parts.quotations
    .filter(one => not (one.line is some(number) and from_compiler.has(number)))
    .map(one => one.inside[..])
    .join("\n")
}

// If the shell reports a crash below a compiler's output, returns all that's below that output.
fn unknown_crash(lines: [Line]) -> List<Token>? {
  below = lines[(try lines.find_last_where(line => line.is_from_compiler())) + 1..]
  if below.any(line => line.reports_crash()) { whole(below) } else { none }
}

// Drops a line such as "I get this error:" if a compiler's message follows it.
fn without_introductions(lines: [Line]) -> List<Line> {
  last = lines.find_last_where(line => {
    from_label(line.parts) is not none and not line.is_introduction()
  }) else 0

  lines[..last].filter(line => not line.is_introduction()) + lines[last..]
}

// Of a chain of exceptions, this returns the last.
fn first_message(pasted: [Line]) -> List<Token>? {
  lines = with_first_line_aligned(pasted)
  var found = try (python_exception(lines, from: 0) else best_ranked(lines))
  while next_in_chain(lines, after: found.at) is some(next) { found = next }
  found.message
}

// `at` is the position of the message's line.
data Found { at: Int, message: List<Token> }

fn best_ranked(lines: [Line]) -> Found? {
  var found = List<Found>()
  for at in 0..lines.size {
    if message_at(lines[at..]) is some(message) { found.push(Found { at, message }) }
  }

  found.min_by(one => rank(lines[one.at], one.message))
}

// The lowest rank is the best. Echoed source code can look like a message, but it's underlined, or
// indented by more than a stray space. A student may underline their error too, so only a line
// that's both gives way to a warning.
fn rank(line: Line, message: [Token]) -> (Bool, Bool, Bool, Int) {
  depth = line.indent / 2
  (line.is_echo and depth > 0, is_warning(message), line.is_echo, depth)
}

const python_links: List<Text> = [
  "During handling of the above exception, another exception occurred:",
  "The above exception was the direct cause of the following exception:",
]

// Returns the next error, if it's chained to the one at `after`.
fn next_in_chain(lines: [Line], after: Int) -> Found? {
  // Java indents a suppressed exception and its own causes, which aren't part of the chain.
  var is_linked = false, suppressed_indent: Int? = none
  for at in after + 1..lines.size {
    line = lines[at]
    if suppressed_indent is some(indent) and line.indent >= indent { continue }
    if line.text.starts_with("Suppressed: ") {
      suppressed_indent = line.indent
    } else if python_links.has(line.text) {
      is_linked = true
    } else if line.is_frame() {
      return if is_linked { python_exception(lines, from: at) } else { none }
    } else if line.text.strip_prefix("Caused by: ") is some(cause) {
      return Found { at, message: message_at(lines[at..]) else tokens.split(cause) }
    } else if message_at(lines[at..]) is some(message) and not is_warning(message) {
      is_chained = is_linked or line.text.starts_with("[cause]: ")  // Node
      return if is_chained { Found { at, message } } else { none }
    }
  }

  none
}

fn is_warning(message: [Token]) -> Bool { message is [label, ..] and is_word(label, ["warning"]) }

fn whole(lines: [Line]) -> List<Token> { lines.flat_map(line => without_location(line.parts)) }

// ## Lines

// `number` counts blank lines too. `text` is trimmed, and isn't empty. A tab adds 2 to `indent`.
data Line { number: Int, text: Str, parts: List<Token>, indent: Int, is_echo: Bool }

fn Line.ends_in_error(self) -> Bool {
  @parts is [.., last_word, :mark(':')] and is_word(last_word, ["error"])
}

// Unlike a student, GHC writes a location first, as in "Main.hs:3:8: error:".
fn Line.is_introduction(self) -> Bool { @ends_in_error() and not @text.ends_with(": error:") }

fn Line.is_frame(self) -> Bool { @text.starts_with(`File "`) }

// Whether this is a warning, a note, or the source code that's shown with one.
fn Line.is_from_compiler(self) -> Bool {
  has_gutter = @parts is [:mark('|'), ..] | [:name, :mark('|'), ..]
  (from_label(@parts) is some(message) and is_warning(message))
    or @text.contains("note: ")
    or has_gutter
    or @is_echo
    or is_underline(@text)
}

// Whether this is a shell's line such as "Aborted (core dumped)".
fn Line.reports_crash(self) -> Bool {
  @text.contains("core dumped") or @parts.any(part => is_word(part, ["aborted", "abort"]))
}

fn lines_of(error_text: Str) -> List<Line> {
  all = error_text.lines()
  var lines = List<Line>()
  for at, line in all {
    if line.is_blank() { continue }
    space = line[..line.size - line.trim_start().size]
    lines.push(Line {
      number: at,
      text: line.trim(),
      parts: tokens.split(line),
      indent: space.size + space.count("\t"),
      is_echo: all.get(at + 1) is some(next) and is_underline(next),
    })
  }

  lines
}

// Pasting easily adds or loses space at the start, so the first line's own indent is ignored. It's
// put level with the margin of the rest, or inside that if it's a traceback's frame.
fn with_first_line_aligned(pasted: [Line]) -> List<Line> {
  var lines: List<Line> = copy pasted
  if lines.is_empty() { return lines }
  margin = lines[1..].map(line => line.indent).min() else 0
  lines[0].indent = if lines[0].is_frame() { margin + 1 } else { margin }
  lines
}

fn is_underline(line: Str) -> Bool {
  line.has('^') and line.bytes.all(byte => byte is '^' | '~' | ' ' | '\t')
}

// ## What each tool prints

// A traceback ends with its exception, whatever that's called. Anything before it that looks like
// an error is a test's heading, or the program's own output.
fn python_exception(lines: [Line], from: Int) -> Found? {
  frame = from + (try lines[from..].find_where(line => line.is_frame()))
  for at in frame..lines.size {
    line = lines[at]
    (path, detail) = line.text.cut_text(": ")
    class = path.cut_last('.').1 else path
    is_exception = line.indent < lines[frame].indent
      and path.bytes.all(byte => byte.is_letter() or byte.is_digit() or byte is '.' | '_')
      and class.get(0) is some(initial)
      and (initial is 'A'..='Z' or detail is not none)
    if is_exception {
      label: Token = if class.bytes.all(byte => byte.is_letter()) { :word(class) } else { :name }
      return Found { at, message: [label] + tokens.split(line.text[path.size..]) }
    }
  }

  none
}

const eclipse_headings: List<Text> = [
  "Unresolved compilation problem:",
  "Unresolved compilation problems:",
]

// Returns the message that the first of these lines has or announces.
fn message_at(lines: [Line]) -> List<Token>? {
  line = try lines.first()
  next = lines.get(1)?.parts else []

  // Eclipse
  if eclipse_headings.any(heading => line.text.ends_with(heading)) and not next.is_empty() {
    return next
  }

  if from_label(line.parts) is some(message) {
    // GHC writes "error:" on a line of its own.
    is_heading = is_keyword(message[0]) and not message[1..].any(part => part is :word(_))
    return if is_heading and message.last() is some(:mark(':' | ']')) {
      message + next
    } else {
      message
    }
  }

  // Rust
  if line.text.contains(" panicked at ") and line.text.ends_with(":") { return next }

  from_phrase(line.parts, unlabeled_errors) else after_known_prefix(line.text) else crash_at(lines)
}

fn from_label(parts: [Token]) -> List<Token>? {
  for at in 0..parts.size {
    if is_label(parts[at..]) { return copy parts[at..] }
  }

  none
}

// Whether these begin as "error: …" or "TypeError: …" does.
pub fn is_label(parts: [Token]) -> Bool {
  :word(word) = parts[0] else return false
  match parts[1..] {
    [] => tokens.is_error_class(word) and not is_keyword(parts[0])
    // The second is Node's "TypeError [ERR_INVALID_ARG_TYPE]:".
    [:mark(':'), ..] | [:mark('['), :name, :mark(']'), :mark(':'), ..] =>
      is_keyword(parts[0]) or tokens.is_error_class(word)
    // "error[E0425]", "error CS0103:"
    [:mark('['), :name, ..] | [:name, :mark(':'), ..] => is_keyword(parts[0])
    else => false
  }
}

fn is_keyword(part: Token) -> Bool { is_word(part, ["error", "warning"]) }

// The linker and the shell give these errors no label.
const unlabeled_errors: List<Phrase> = [
  "undefined reference",
  "multiple definition",
  "segmentation fault",
].map(phrase => tokens.split(phrase))

const crashes: List<Phrase> = [
  "floating point exception",
  "double free detected",
  "double free or corruption",
  "terminate called",
].map(phrase => tokens.split(phrase))

// Returns a C or C++ program's crash, with the shell's report of it if that's next.
fn crash_at(lines: [Line]) -> List<Token>? {
  line = try lines.first()
  is_assertion = line.text.contains("Assertion ") and line.text.contains("' failed")
  crash = if is_assertion {
    without_location(line.parts)
  } else {
    try from_phrase(line.parts, crashes)
  }

  next = lines.get(1) else return crash

  // This says more than the "terminate called" above it.
  if next.text.starts_with("what(): ") { return none }
  if next.reports_crash() { crash + without_location(next.parts) } else { crash }
}

// In place of a label, Go writes "./main.go:5:2: " or "panic: ", C++ "what(): ", and the linker its
// own name. A line that ends with a colon only says where the next one's error is.
fn after_known_prefix(line: Str) -> List<Token>? {
  (prefix, rest) = line.cut_text(": ")
  is_known = prefix.contains(".go:")
    or prefix is "panic" | "what()"
    or (prefix.cut_last('/').1 else prefix) is "ld" | "ld.exe"
  if is_known and not line.ends_with(":") { tokens.split(try rest) } else { none }
}

// Drops a start such as "main.rb:5:".
fn without_location(parts: [Token]) -> List<Token> {
  if parts.find_where(part => part is :word(_)) is some(at) { copy parts[at..] } else { [] }
}

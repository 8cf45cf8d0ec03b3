// Where each tool puts its message. To know another tool, write a function for its layout, list it
// in `message_at`, and add its output to `tools` in outputs.tests. messages.stet chooses among the
// messages that a text has.
import ./crashes
import ./lines { Line }
import ./tokens { from_phrase, is_word, Phrase, Token }

// Returns the message that the first of these lines has or announces, by the first layout that
// fits.
pub fn message_at(lines: [Line]) -> List<Token>? {
  line = try lines.first()
  below = lines.get(1)?.parts else []
  eclipse_reason(line, below)
    else labeled_message(line, below)
    else rust_panic(line, below)
    else from_phrase(line.parts, unlabeled_errors)
    else after_known_prefix(line.text)
    else crashes.message_at(lines)
}

// ## Messages with a label, which most tools print

fn labeled_message(line: Line, below: [Token]) -> List<Token>? {
  message = try from_label(line.parts)

  // GHC writes "error:" on a line of its own.
  is_heading = is_keyword(message[0]) and not message[1..].any(part => part is :word(_))
  if is_heading and message.last() is some(:mark(':' | ']')) { message + below } else { message }
}

pub fn from_label(parts: [Token]) -> List<Token>? {
  for at in 0..parts.size {
    if is_label(parts[at..]) { return copy parts[at..] }
  }

  none
}

// Whether these begin as "error: …" or "TypeError: …" does.
pub fn is_label(parts: [Token]) -> Bool {
  :word(word) = parts[0] else return false
  match parts[1..] {
    [] => tokens.is_error_class(word) and not is_keyword(parts[0])
    // The second is Node's "TypeError [ERR_INVALID_ARG_TYPE]:".
    [:mark(':'), ..] | [:mark('['), :name, :mark(']'), :mark(':'), ..] =>
      is_keyword(parts[0]) or tokens.is_error_class(word)
    // "error[E0425]", "error CS0103:"
    [:mark('['), :name, ..] | [:name, :mark(':'), ..] => is_keyword(parts[0])
    else => false
  }
}

fn is_keyword(part: Token) -> Bool { is_word(part, ["error", "warning"]) }

pub fn is_warning(message: [Token]) -> Bool {
  message is [label, ..] and is_word(label, ["warning"])
}

// Whether this is a warning, a note, or the source code that's shown with one.
pub fn is_from_compiler(line: Line) -> Bool {
  (from_label(line.parts) is some(message) and is_warning(message))
    or line.text.contains("note: ")
    or line.source_sign() is not :no_sign
}

// ## Messages with no label of their own

const eclipse_headings: List<Text> = [
  "Unresolved compilation problem:",
  "Unresolved compilation problems:",
]

fn eclipse_reason(line: Line, below: [Token]) -> List<Token>? {
  is_heading = eclipse_headings.any(heading => line.text.ends_with(heading))
  if is_heading and not below.is_empty() { copy below } else { none }
}

fn rust_panic(line: Line, below: [Token]) -> List<Token>? {
  if line.text.contains(" panicked at ") and line.text.ends_with(":") { copy below } else { none }
}

const linker_errors: List<Phrase> =
  ["undefined reference", "multiple definition"].map(phrase => tokens.split(phrase))

// Each of these runs from its phrase to the end of the line.
const unlabeled_errors: List<Phrase> = linker_errors + crashes.one_line_phrases

// In place of a label, Go writes "./main.go:5:2: " or "panic: ", C++ "what(): ", and the linker its
// own name. A line that ends with a colon only says where the next one's error is.
fn after_known_prefix(line: Str) -> List<Token>? {
  (prefix, rest) = line.cut_text(": ")
  is_known = prefix.contains(".go:")
    or prefix is "panic" | "what()"
    or (prefix.cut_last('/').1 else prefix) is "ld" | "ld.exe"
  if is_known and not line.ends_with(":") { tokens.split(try rest) } else { none }
}

// ## Tracebacks and chains of exceptions, which run over many lines

// `at` is the position of the message's line.
pub data Found { at: Int, message: List<Token> }

// Whether this is a line of a Python traceback that says where a call was.
pub fn is_frame(line: Line) -> Bool { line.text.starts_with(`File "`) }

// A traceback ends with its exception, whatever that's called. Anything before it that looks like
// an error is a test's heading, or the program's own output.
pub fn python_exception(lines: [Line], from: Int) -> Found? {
  frame = from + (try lines[from..].find_where(line => is_frame(line)))
  for at in frame..lines.size {
    line = lines[at]
    (path, detail) = line.text.cut_text(": ")
    class = path.cut_last('.').1 else path
    is_exception = line.indent < lines[frame].indent
      and path.bytes.all(byte => byte.is_letter() or byte.is_digit() or byte is '.' | '_')
      and class.get(0) is some(initial)
      and (initial is 'A'..='Z' or detail is not none)
    if is_exception {
      label: Token = if class.bytes.all(byte => byte.is_letter()) { :word(class) } else { :name }
      return Found { at, message: [label] + tokens.split(line.text[path.size..]) }
    }
  }

  none
}

const python_links: List<Text> = [
  "During handling of the above exception, another exception occurred:",
  "The above exception was the direct cause of the following exception:",
]

// Returns the next error, if it's chained to the one at `after`.
pub fn next_in_chain(lines: [Line], after: Int) -> Found? {
  // Java indents a suppressed exception and its own causes, which aren't part of the chain.
  var is_linked = false, suppressed_indent: Int? = none
  for at in after + 1..lines.size {
    line = lines[at]
    if suppressed_indent is some(indent) and line.indent >= indent { continue }
    if line.text.starts_with("Suppressed: ") {
      suppressed_indent = line.indent
    } else if python_links.has(line.text) {
      is_linked = true
    } else if is_frame(line) {
      return if is_linked { python_exception(lines, from: at) } else { none }
    } else if line.text.strip_prefix("Caused by: ") is some(cause) {
      return Found { at, message: message_at(lines[at..]) else tokens.split(cause) }
    } else if message_at(lines[at..]) is some(message) and not is_warning(message) {
      is_chained = is_linked or line.text.starts_with("[cause]: ")  // Node
      return if is_chained { Found { at, message } } else { none }
    }
  }

  none
}

// How a C or C++ program's crash is printed, by the program itself and then by the shell.
import ./lines { Line }
import ./tokens { from_phrase, is_word, Phrase, Token }

// These crashes are whole in one line, so they're read as the linker's errors are.
pub const one_line_phrases: List<Phrase> = [tokens.split("segmentation fault")]

// These, and a failed assertion, are read together with the shell's report below them.
const opening_phrases: List<Phrase> = [
  "floating point exception",
  "double free detected",
  "double free or corruption",
  "terminate called",
].map(phrase => tokens.split(phrase))

// Returns the crash that the first of these lines opens, with the shell's report if that's next.
pub fn message_at(lines: [Line]) -> List<Token>? {
  line = try lines.first()
  is_assertion = line.text.contains("Assertion ") and line.text.contains("' failed")
  crash = if is_assertion {
    line.without_location()
  } else {
    try from_phrase(line.parts, opening_phrases)
  }

  next = lines.get(1) else return crash

  // This says more than the "terminate called" above it.
  if next.text.starts_with("what(): ") { return none }
  if is_shell_report(next) { crash + next.without_location() } else { crash }
}

// Whether this is a line such as "Aborted (core dumped)", the only sign of a crash that isn't
// known.
pub fn is_shell_report(line: Line) -> Bool {
  line.text.contains("core dumped") or line.parts.any(part => is_word(part, ["aborted", "abort"]))
}

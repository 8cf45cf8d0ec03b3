// Reduces an error text to its gist: the message, without the names and line numbers that differ
// between students who made the same mistake.
import unicode
import ./tokens { Token }

// A message is much shorter than this. It bounds the work of comparing two pasted pages.
const most_tokens = 100

// `text` is for people, and has `_` where a name or a number was. `words` is for comparing, and is
// in lower case.
pub data Gist { text: Text, words: Set<Text> }

pub fn of(error_text: Str) -> Gist {
  message = without_suggestion(find_message(error_text))
  stripped = without_bare_names(message.first_items(most_tokens))
  var words = Set<Text>()
  for token in stripped {
    if token is :word(word) { words.add(unicode.lower(word)) }
  }

  Gist { text: write(stripped), words }
}

// The part of a line from its label on, as in "error: …" or "TypeError: …".
data Labeled { is_warning: Bool, indent: Int, message: List<Token> }

// Finds the first error, since later ones tend to follow from it. Echoed source code can look like
// a message, but it's indented further. A text that has no label is taken whole.
fn find_message(error_text: Str) -> List<Token> {
  lines = error_text.lines()
  labeled = lines.filter_map(line => from_label(line))
  if labeled.min_by(line => (line.is_warning, line.indent)) is some(first) { return first.message }

  lines.flat_map(line => without_location(tokens.split(line)))
}

fn from_label(line: Str) -> Labeled? {
  parts = tokens.split(line)
  for at in 0..parts.size {
    if is_label(parts[at..]) {
      return Labeled {
        is_warning: is_word(parts[at], ["warning"]),
        indent: line.size - line.trim_start().size,
        message: copy parts[at..],
      }
    }
  }

  none
}

fn is_label(parts: [Token]) -> Bool {
  :word(word) = parts[0] else return false
  is_keyword = is_word(parts[0], ["error", "warning"])
  match parts[1..] {
    [] => tokens.is_error_class(word) and not is_keyword
    [:mark(':'), ..] => is_keyword or tokens.is_error_class(word)
    // "error[E0425]", "error CS0103:"
    [:mark('['), :name, ..] | [:name, :mark(':'), ..] => is_keyword
    else => false
  }
}

// Drops a start such as "./main.go:5:2:".
fn without_location(parts: [Token]) -> List<Token> {
  if parts.find_where(part => part is :word(_)) is some(at) { copy parts[at..] } else { [] }
}

// A compiler only adds "Did you mean …" for some students.
fn without_suggestion(message: [Token]) -> List<Token> {
  for at in 1..message.size {
    if starts_with(message[at..], ["did", "you", "mean"]) and message[at - 1] is :mark(_) {
      return copy message[..at - 1]
    }
  }

  copy message
}

// Java, JavaScript and Go don't quote names, so a plain one is known only by the words around it.
fn without_bare_names(message: [Token]) -> List<Token> {
  List.filled_by(message.size, at => {
    rest = message[at + 1..]
    is_name = (at > 0 and is_word(message[at - 1], ["variable", "method", "class", "constructor"]))
      or starts_with(rest, ["is", "not", "defined"])
      or starts_with(rest, ["is", "not", "a"])
      or (rest.is_empty()
        and at >= 2
        and message[at - 1] is :mark(':')
        and not is_label(message[at - 2..]))
    if is_name and message[at] is :word(_) { Token.name } else { message[at] }
  })
}

fn is_word(token: Token, choices: [Str]) -> Bool {
  token is :word(word) and choices.any(choice => word.equals_no_case_ascii(choice))
}

fn starts_with(parts: [Token], phrase: [Str]) -> Bool {
  if parts.size < phrase.size { return false }
  for at, word in phrase {
    if not is_word(parts[at], [word]) { return false }
  }

  true
}

// Puts a space before each word and name, unless it follows an opening bracket.
fn write(message: [Token]) -> Text {
  var text = ""
  for at, token in message {
    is_joined = at == 0
      or message[at - 1] is :mark('(' | '[')
      or token is :mark(':' | ',' | '.' | ';' | '?' | '!' | ')' | ']')
    if not is_joined { text.push(' ') }
    match token {
      :word(word) => text.add(word)
      :name => text.push('_')
      :mark(char) => text.push_char(char)
    }
  }

  text
}

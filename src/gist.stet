// Reduces an error text to its gist: the message, without the names and line numbers that differ
// between students who made the same mistake.
import unicode
import ./messages
import ./tokens { is_word, starts_with, Token }

// A message is much shorter than this. It bounds the work of comparing two pasted pages.
const most_tokens = 100

// `text` is for people, and has `_` where a name or a number was. `words` is for comparing, and is
// in lower case.
pub data Gist { text: Text, words: Set<Text> }

pub fn of(error_text: Str) -> Gist {
  message = without_suggestion(messages.find(error_text))
  stripped = without_bare_names(message.first_items(most_tokens))
  var words = Set<Text>()
  for token in stripped {
    if token is :word(word) { words.add(unicode.lower(word)) }
  }

  Gist { text: write(stripped), words }
}

// A compiler only adds "Did you mean …" for some students.
fn without_suggestion(message: [Token]) -> List<Token> {
  for at in 1..message.size {
    if starts_with(message[at..], ["did", "you", "mean"]) and message[at - 1] is :mark(_) {
      return copy message[..at - 1]
    }
  }

  copy message
}

// Java, JavaScript and Go don't quote names, so a plain one is known only by the words around it.
fn without_bare_names(message: [Token]) -> List<Token> {
  List.filled_by(message.size, at => {
    rest = message[at + 1..]
    is_name = (at > 0 and is_word(message[at - 1], ["variable", "method", "class", "constructor"]))
      or starts_with(rest, ["is", "not", "defined"])
      or starts_with(rest, ["is", "not", "a"])
      or (rest.is_empty()
        and at >= 2
        and message[at - 1] is :mark(':')
        and not messages.is_label(message[at - 2..]))
    if is_name and message[at] is :word(_) { Token.name } else { message[at] }
  })
}

// Puts a space before each word and name, unless it follows an opening bracket.
fn write(message: [Token]) -> Text {
  var text = ""
  for at, token in message {
    is_joined = at == 0
      or message[at - 1] is :mark('(' | '[')
      or token is :mark(':' | ',' | '.' | ';' | '?' | '!' | ')' | ']')
    if not is_joined { text.push(' ') }
    match token {
      :word(word) => text.add(word)
      :name => text.push('_')
      :mark(char) => text.push_char(char)
    }
  }

  text
}

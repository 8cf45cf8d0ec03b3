// Reduces an error text to its gist: the message, without the names and line numbers that differ
// between students who made the same mistake.
import unicode
import ./layouts
import ./messages
import ./tokens { is_word, Phrase, starts_with, Token }

// A message is much shorter than this. It bounds the work of comparing two pasted pages.
const most_tokens = 100

// `text` is for people, and has `_` where a name or a number was. `words` is for comparing, and is
// in lower case.
pub data Gist { text: Text, words: Set<Text> }

pub fn of(error_text: Str) -> Gist {
  message = just_missing_part(without_suggestion(messages.find(error_text)))
  stripped = without_bare_names(message.first_items(most_tokens))
  var words = Set<Text>()
  for token in stripped {
    if token is :word(word) { words.add(unicode.lower(word)) }
  }

  Gist { text: write(stripped), words }
}

const did_you_mean: Phrase = tokens.split("did you mean")

// A compiler only adds "Did you mean …" for some students.
fn without_suggestion(message: [Token]) -> List<Token> {
  for at in 1..message.size {
    if starts_with(message[at..], did_you_mean) and message[at - 1] is :mark(_) {
      return copy message[..at - 1]
    }
  }

  copy message
}

const gcc_expected: Phrase = tokens.split("error: expected")

// In GCC's "error: expected ',' or ';' before '}' token", the mistake is the ';'. The other choices
// depend on the kind of statement, and what follows "before" is the student's next piece of code.
fn just_missing_part(message: [Token]) -> List<Token> {
  if not starts_with(message, gcc_expected) { return copy message }
  before = message.find_where(part => is_word(part, ["before"])) else return copy message
  choices = message[gcc_expected.size..before]

  // "';', ',' or ')'" is about a list of parameters, where a semicolon isn't what's missing.
  lacks_semicolon = choices.has(:word("';'")) and not choices.has(:word("')'"))
  missing: List<Token> = if lacks_semicolon { [:word("';'")] } else { copy choices }
  message[..gcc_expected.size] + missing + [message[before], Token.name]
}

// Java, JavaScript and Go don't quote names, so a plain one is known only by the words around it.
const phrases_with_names: List<Phrase> = [
  // Java
  "variable _",
  "method _",
  "class _",
  "constructor _",
  "package _ does not exist",
  "_ has private access",
  "_ has protected access",
  "access in _",
  "_ cannot be converted to _",
  "_[] cannot be converted",
  "] cannot be converted to _",
  "_ is abstract",
  "_ is not abstract",
  "but _ found",
  ") in _",
  // JavaScript
  "_ is not defined",
  "_ is not a",
  ": _ is not iterable",
  // Go
  "_ declared and not used",
  "_ declared but not used",
  "_ redeclared",
  "cannot use _ (",
  ") as _ value",
  "type _)",
  "type _ has no field",
  "in call to _",
  "in argument to _",
].map(phrase => tokens.split(phrase))

fn without_bare_names(message: [Token]) -> List<Token> {
  var stripped: List<Token> = copy message
  for start in 0..message.size {
    for phrase in phrases_with_names {
      if not starts_with(message[start..], phrase) { continue }
      for at, part in phrase {
        if part is :name { stripped[start + at] = :name }
      }
    }
  }

  // As in "undefined: total", but not "OverflowError: overflow".
  if message is [.., _, :mark(':'), :word(_)] and not layouts.is_label(message.last_items(3)) {
    stripped[message.size - 1] = :name
  }

  stripped
}

// Puts a space before each word and name, unless it follows an opening bracket.
fn write(message: [Token]) -> Text {
  var text = ""
  for at, token in message {
    is_joined = at == 0
      or message[at - 1] is :mark('(' | '[')
      or token is :mark(':' | ',' | '.' | ';' | '?' | '!' | ')' | ']')
    if not is_joined { text.push(' ') }
    match token {
      :word(word) => text.add(word)
      :name => text.push('_')
      :mark(char) => text.push_char(char)
    }
  }

  text
}

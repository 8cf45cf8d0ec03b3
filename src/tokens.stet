// Splits a line of an error message into words, names and punctuation, going by their shape alone.
import unicode

pub type Token =
  | word(Text)  // prose, or a mark that the message quotes, such as ';'
  | name        // a name, a path, a number or a quoted value, which varies between students
  | mark(Char)  // punctuation

// Anything longer is data that the student's program printed.
const longest_word = 40

// The most that a message quotes when it's naming punctuation, as in '->' or '>>='.
const longest_operator = 3

pub fn split(line: Str) -> List<Token> {
  chars = line.char_list()
  var tokens = List<Token>(), at = 0
  while at < chars.size {
    rest = chars[at..]
    if quoted_size(rest) is some(size) {
      tokens.push(quoted_token(rest[1..size - 1]))
      at += size
    } else if is_word_char(rest[0]) {
      size = word_size(rest)
      tokens.push(unquoted_token(rest[..size], is_called: rest.get(size) == '('))
      at += size
    } else {
      if not rest[0].is_space() { tokens.push(:mark(rest[0])) }
      at += 1
    }
  }

  tokens
}

pub fn is_word(token: Token, choices: [Str]) -> Bool {
  token is :word(word) and choices.any(choice => word.equals_no_case_ascii(choice))
}

// Tokens to look for, made by `split`. A word fits in any case, and `_` fits any word or name.
pub type Phrase = List<Token>

pub fn starts_with(parts: [Token], phrase: Phrase) -> Bool {
  if parts.size < phrase.size { return false }
  for at, wanted in phrase {
    fits = match wanted {
      :name => parts[at] is not :mark(_)
      :word(word) => parts[at] is :word(found) and found.equals_no_case_ascii(word)
      :mark(_) => parts[at] == wanted
    }

    if not fits { return false }
  }

  true
}

// Returns the tokens from where the first of these phrases appears.
pub fn from_phrase(parts: [Token], phrases: [Phrase]) -> List<Token>? {
  for at in 0..parts.size {
    if phrases.any(phrase => starts_with(parts[at..], phrase)) { return copy parts[at..] }
  }

  none
}

fn is_word_char(char: Char) -> Bool { unicode.is_letter(char) or char.is_digit() or char == '_' }

// Returns the size of the quotation that `chars` begins with, including its quotes.
fn quoted_size(chars: [Char]) -> Int? {
  (closer, other_closer) = match chars[0] {
    '\'' => ('\'', '\'')
    '"' => ('"', '"')
    '`' => ('`', '\'')  // The GNU linker writes `name'.
    '‘' => ('’', '’')
    '“' => ('”', '”')
    else => return none
  }

  (try chars[1..].find_where(char => char == closer or char == other_closer)) + 2
}

// Quoted punctuation is kept, since a missing ';' and a missing ')' are different mistakes.
fn quoted_token(inside: [Char]) -> Token {
  is_operator = 1 <= inside.size <= longest_operator
    and not inside.any(char => is_word_char(char) or char.is_space())
  if is_operator { :word("'{text_of(inside)}'") } else { :name }
}

// A word runs on through the punctuation inside it, so "can't" and "src/Main.java" are one each.
fn word_size(chars: [Char]) -> Int {
  var size = 1
  for at in 1..chars.size {
    if is_word_char(chars[at]) {
      size = at + 1
    } else if at > size or chars[at] is not '.' | '/' | '\\' | '$' | '-' | '\'' | '’' {
      break
    }
  }

  size
}

fn unquoted_token(chars: [Char], is_called: Bool) -> Token {
  // java.lang.NullPointerException is kept, without its package or its outer class.
  last_part = chars[(chars.find_last_where(char => char is '.' | '$') else -1) + 1..]
  if last_part.size <= longest_word and is_error_class(text_of(last_part)) and not is_called {
    return :word(text_of(last_part))
  }

  if is_called or not is_prose(chars) { :name } else { :word(text_of(chars).replace("’", "'")) }
}

// Whether a word is the class of an error, such as TypeError. One like Lab3Error is a student's
// own.
pub fn is_error_class(word: Str) -> Bool {
  ["Error", "Exception", "Interrupt"].any(ending => word.ends_with(ending))
    and word.bytes.all(byte => byte.is_letter())
}

fn is_prose(chars: [Char]) -> Bool {
  is_camel_case =
    chars[1..].any(char => unicode.is_upper(char)) and chars.any(char => unicode.is_lower(char))
  chars.size <= longest_word
    and not is_camel_case
    and chars.all(char => unicode.is_letter(char) or char is '-' | '\'' | '’')
}

fn text_of(chars: [Char]) -> Text {
  var text = ""
  for char in chars { text.push_char(char) }
  text
}

// The codes that color a terminal's text: the escape character, `[`, any digits and semicolons, and
// one letter.

// A code that was split by another is removed too.
pub fn without_codes(text: Str) -> Text {
  var plain = ""
  for char in text.chars {
    if char is 'A'..='Z' | 'a'..='z' and start_of_open_code(plain) is some(at) {
      plain.truncate(at)
    } else {
      plain.push_char(char)
    }
  }

  plain
}

// If the text ends in a code that lacks only its letter, returns where that starts.
fn start_of_open_code(text: Str) -> Int? {
  bracket = try text.bytes.find_last_where(byte => byte is not '0'..='9' | ';')
  if text.bytes[..bracket + 1].ends_with("\u{1b}[") { bracket - 1 } else { none }
}

import ./outputs { tools }
import ./problem { Problem }

expect without_codes("\u{1b}[01;31m\u{1b}[Kérror\u{1b}[m 5;m") == "érror 5;m"
expect without_codes("\u{1b}[1\u{1b}[K;31mx") == "x"

test "what isn't such a code stays" {
  text = each(
    "a[0m",
    "\u{1b}[?25l",
    "\u{1b}(B",
    "\u{1b}]8;;a\u{7}",
    "\u{1b}[4:3m",
    "\u{1b}[1é",
    "\u{1b}[1",
  )
  expect without_codes(text) == text
}

test "a text with no escape character is unchanged" (text: Text) {
  plain = text.replace("\u{1b}", "")
  expect without_codes(plain) == plain
}

// ## Codes and problems

type Letter = u8 where it is 'A'..='Z' | 'a'..='z'

// `place` picks where it goes in a text.
data Code { place: u16, numbers: List<u8?>, letter: Letter }

// A code may land anywhere, even in a word or in an earlier code.
fn with_codes(plain: Str, codes: [Code]) -> Text {
  var text: Text = plain
  for code in codes {
    numbers = code.numbers.map(number => if number is some(n) { "{n}" } else { "" })
    at = text.first_bytes(Int(code.place) % (text.size + 1)).size
    text.insert(at, "\u{1b}[{numbers.join(";")}{Char(code.letter)}")
  }

  text
}

test "terminal codes never change the problem in a tool's output" (codes: List<Code>) {
  for tool in tools {
    for layout in tool.layouts {
      plain = layout.replace("MESSAGE", tool.messages[0].0)
      expect Problem("3", with_codes(plain, codes)) == Problem("3", plain)
    }
  }
}

test "terminal codes never change the problem in any text, or its exercise" (
  exercise: Text,
  plain: Text,
  codes: List<Code>,
) {
  expect Problem(with_codes(exercise, codes), with_codes(plain, codes)) == Problem(exercise, plain)
}

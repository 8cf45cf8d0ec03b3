expect without_codes("\u{1b}[01;31m\u{1b}[Kérror\u{1b}[m 5;m") == "érror 5;m"
expect without_codes("\u{1b}[1\u{1b}[K;31mx") == "x"

test "what isn't such a code stays" {
  text = each(
    "a[0m",
    "\u{1b}[?25l",
    "\u{1b}(B",
    "\u{1b}]8;;a\u{7}",
    "\u{1b}[4:3m",
    "\u{1b}[1é",
    "\u{1b}[1",
  )
  expect without_codes(text) == text
}

test "a text with no escape character is unchanged" (text: Text) {
  plain = text.replace("\u{1b}", "")
  expect without_codes(plain) == plain
}

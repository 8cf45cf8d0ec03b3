fn insides(text: Str) -> List<Text> { split(text).quotations.map(one => copy one.inside) }

expect insides("\"a\" or `b` or “c” or ```d``` or 'e'") == ["a", "b", "c", "d"]
expect insides(`"a "b" f("c")" and " d ".`) == [`a "b" f("c")`, " d "]
expect insides("`a 'b' c` `d `e' f`") == ["a 'b' c", "d `e' f"]
expect insides("a \" that's never closed, `b`") == ["b"]
expect insides("missing \" here\nand \" here") == []

expect split("a \"b\nc\"\nd `e` f") == Parts {
  outside: "a \"\"\nd `` f",
  quotations: [Quotation { inside: "b\nc", line: none }, Quotation { inside: "e", line: 2 }],
}

test "each byte is either outside the quotations or inside one" (picks: List<u8>) {
  pieces = ["\"", "` ", " \"", "'", " ", "\n", "a", "é", "("]
  text = picks.map(pick => pieces[Int(pick) % pieces.size]).join("")
  parts = split(text)
  expect parts.outside.size + parts.quotations.sum(one => one.inside.size) == text.size
}

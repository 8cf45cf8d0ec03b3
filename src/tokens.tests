expect split("can't divide by 0") == [:word("can't"), :word("divide"), :word("by"), :name]
expect split("can’t") == split("can't")
expect split("naïve EOF") == [:word("naïve"), :word("EOF")]
expect split("failed...") == [:word("failed"), :mark('.'), :mark('.'), :mark('.')]
expect split("java.lang.ArithmeticException") == [:word("ArithmeticException")]
expect split("area()") == [:name, :mark('('), :mark(')')]
expect split("';' ‘;’") == [:word("';'"), :word("';'")]
expect split("'never closed") == [:mark('\''), :word("never"), :word("closed")]
expect split(" \t") == []

test "what looks like code, a path or a number is a name" {
  name = each("my_total", "myTotal", "x1", "42", "0x7ffe", "Main.java", "src/ex/main", `lab\main`)
  expect split(name) == [:name]
}

test "what's quoted is a name" {
  expect split(each("'total'", `"two words"`, "‘total’", "“total”", "`total'", "''", "' '"))
    == [:name]
}

expect split("a".repeat(41)) == [:name]

test "any line can be split" (line: Text) { expect split(line).size <= line.char_count() }

test "a phrase fits in any case, and its _ fits a word or a name but no mark" {
  phrase = split("cannot use _ (")
  expect starts_with(split(each("Cannot USE total (int)", "cannot use x1 (")), phrase)
  expect not starts_with(split(each("cannot use * (", "cannot use x1 [", "cannot use x1")), phrase)
}

fn are_alike(first: Str, second: Str) -> Bool { Problem("3", first).matches(Problem("3", second)) }

expect are_alike("NameError: name 'a' is not defined", "NameError: name 'total' is not defined")
expect are_alike("IndexError: list index out of range", "IndexError: string index out of range")
expect are_alike("A.java:3: error: ';' expected", "Main.java:41: error: ';' expected")
expect are_alike("Segmentation fault (core dumped)", "segmentation fault, core dumped")

test "the same mistake matches when the compiler doesn't quote the names" {
  expect are_alike(
    "Sum.java:4: error: age has private access in Dog",
    "Main.java:7: error: width has private access in Shape",
  )
  expect are_alike("TypeError: total is not iterable", "TypeError: items is not iterable")
}

expect not are_alike("A.java:3: error: ';' expected", "A.java:3: error: ')' expected")
expect not are_alike("KeyError: 'ann'", "ZeroDivisionError: division by zero")

expect not are_alike(
  "TypeError: 'int' object is not callable",
  "TypeError: 'int' object is not iterable",
)

test "in C, a missing semicolon matches another, and not a missing bracket" {
  semicolon = "sum.c:3:28: error: expected ‘;’ before ‘}’ token"
  expect not are_alike(semicolon, "sum.c:3:40: error: expected ‘)’ before ‘;’ token")
  expect are_alike(semicolon, "sum.c:5:3: error: expected ‘;’ before ‘return’")
}

// Seven words of ten are enough, and seven of eleven aren't.
expect are_alike("a b c d e f g h i", "a b c d e f g j")
expect not are_alike("a b c d e f g h i", "a b c d e f g j k")

// Nothing is left of these, so there's no sign that they're the same mistake.
expect not are_alike("42", "42")

test "the exercise has to be the same, apart from its case and the space around it" {
  text = "ZeroDivisionError: division by zero"
  expect Problem("Lab 3b", text).matches(Problem(" lab 3B ", text))
  expect not Problem("Lab 3b", text).matches(Problem("Lab 3c", text))
}

type Word = list | index | out | range | object | callable

test "matching goes both ways, and an error with any words matches itself" (
  first: List<Word>,
  second: List<Word>,
) {
  one = first.map(word => word.name).join(" ")
  other = second.map(word => word.name).join(" ")
  expect are_alike(one, other) == are_alike(other, one)
  expect are_alike(one, one) == not first.is_empty()
}

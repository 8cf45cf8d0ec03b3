import ./problem { Problem }

fn stripped(error_text: Str) -> Text { of(error_text).text }

expect stripped("Main.java:8: error: variable total might not have been initialized\r\n1 error")
  == "error: variable _ might not have been initialized"

expect stripped("Uncaught ReferenceError: total is not defined")
  == "ReferenceError: _ is not defined"

expect stripped("TypeError: draw is not a function") == "TypeError: _ is not a function"

expect stripped("OverflowError: overflow") == "OverflowError: overflow"

expect stripped("./main.go:2:14: undefined: total") == "undefined: _"

// These have no known error, so the whole text is stripped.
expect stripped("my loop prints 11\nand not 10") == "my loop prints _ and not _"
expect stripped("8Interrupt") == ""
expect stripped("") == "" and stripped("42 ?") == ""
expect stripped("word ".repeat(500)).words().count() == most_tokens

test "names and line numbers make no difference" (number: u32, letters: List<u8>) {
  var name = "v"
  for letter in letters { name.push('a' + letter % 26) }

  expect stripped("File \"{name}.py\", line {number}\nNameError: name '{name}' is not defined")
    == "NameError: name _ is not defined"
  expect stripped(
    "{name}.java:{number}: error: variable {name} is already defined in method {name}(int)"
  ) == "error: variable _ is already defined in method _ (int)"
}

test "any text has a gist with no digit in it" (text: Text) {
  expect not stripped(text).bytes.any(byte => byte.is_digit())
}

expect of("Error: 'x' is not x1, or is it ';'?").words
  == Set.of(["error", "is", "not", "or", "it", "';'"])

// ## Names that aren't quoted

// NAME and OTHER are a student's variables or functions, and TYPE is their class.
const messages_with_names: List<Text> = [
  "NameError: name 'NAME' is not defined",
  "TypeError: TYPE.NAME() missing 1 required positional argument: 'OTHER'",
  "sum.c:3:19: error: ‘NAME’ undeclared (first use in this function); did you mean ‘OTHER’?",
  "sum.cpp:(.text+0x10): undefined reference to `TYPE::NAME()'",
  "error[E0382]: use of moved value: `NAME`",
  "TYPE.java:4: error: NAME has private access in TYPE",
  "TYPE.java:4: error: NAME() has protected access in TYPE",
  "TYPE.java:4: error: incompatible types: int cannot be converted to TYPE",
  "TYPE.java:4: error: incompatible types: TYPE cannot be converted to int",
  "TYPE.java:4: error: incompatible types: TYPE[] cannot be converted to int",
  "TYPE.java:4: error: TYPE is not abstract and does not override abstract method NAME() in TYPE",
  "TYPE.java:4: error: TYPE is abstract; cannot be instantiated",
  "TYPE.java:4: error: package NAME does not exist",
  "TYPE.java:4: error: array required, but TYPE found",
  "TYPE.java:4: error: constructor TYPE in class TYPE cannot be applied to given types;",
  "TYPE.java:4: error: non-static variable NAME cannot be referenced from a static context",
  "TYPE.java:4: error: NAME(int) in TYPE cannot override NAME(int) in TYPE",
  "TYPE.java:4: error: no suitable method found for NAME(int)",
  "TYPE.java:4: error: duplicate class: TYPE",
  "ReferenceError: NAME is not defined",
  "TypeError: NAME is not a function",
  "TypeError: NAME is not iterable",
  "./sum.go:4:1: undefined: NAME",
  "./sum.go:4:1: declared and not used: NAME",
  "./sum.go:4:1: NAME declared and not used",
  "./sum.go:4:1: NAME declared but not used",
  "./sum.go:5:5: NAME redeclared in this block",
  "./sum.go:4:1: not enough arguments in call to NAME",
  "./sum.go:5:14: cannot use NAME (variable of type int) as string value in variable declaration",
  "./sum.go:5:14: cannot use NAME (variable of struct type TYPE) as TYPE value in argument to OTHER",
  "./sum.go:5:3: NAME.OTHER undefined (type TYPE has no field or method OTHER)",
]

// These look like prose, so only the words around them show that they're names.
type PlainName = total | items | count | list | x

fn with_names(message: Str, name: Str, other: Str, class: Str) -> Text {
  message.replace("NAME", name).replace("OTHER", other).replace("TYPE", class)
}

test "a mistake has the same gist whatever its student's names are" (
  name: PlainName,
  other: PlainName,
  class: PlainName,
) {
  capitalized = class.name.first_bytes(1).upper_ascii() + class.name[1..]
  for message in messages_with_names {
    plain = of(with_names(message, name.name, other.name, capitalized))
    expect plain == of(with_names(message, "my_name", "my_other", "MyClass"))
    expect plain.words.size > 0
  }
}

// ## GCC's missing parts

// What GCC says that it expected, for each thing that can be missing.
const missing_parts: List<List<Text>> = [
  [
    "‘;’",                                      // x = 5
    "‘,’ or ‘;’",                               // int x = 5
    "',' or ';'",                               // the same, in the C locale
    "‘=’, ‘,’, ‘;’, ‘asm’ or ‘__attribute__’",  // int x
    "‘:’, ‘,’, ‘;’, ‘}’ or ‘__attribute__’",    // struct point { int x
    "‘;’, identifier or ‘(’",                   // struct point { int x; }
  ],
  ["‘)’"],
  ["‘]’"],
  ["expression"],
  ["‘;’, ‘,’ or ‘)’"],  // int f(int x
  ["‘,’ or ‘}’"],       // enum color { RED
]

const next_parts: List<Text> = [
  "‘return’",
  "‘}’ token",
  "‘;’ token",
  "‘\{’ token",
  "numeric constant",
  "string constant",
]

fn syntax_error(missing: Str, next: Str) -> Problem {
  Problem("3", "sum.c:3:28: error: expected {missing} before {next}")
}

test "GCC's syntax errors match just if the same thing is missing, whatever code comes next" {
  (one, other) =
    (missing_parts[each(0..missing_parts.size)], missing_parts[each(0..missing_parts.size)])
  (ones_wording, others_wording) = (one[each(0..one.size)], other[each(0..other.size)])
  for ones_next in next_parts {
    for others_next in next_parts {
      expect syntax_error(ones_wording, ones_next)
          .matches(syntax_error(others_wording, others_next))
        == (one == other)
    }
  }
}

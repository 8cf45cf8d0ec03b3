// Finds what's in double quotes or backticks. Unlike a name that a message quotes, this may span
// lines, and have quotes of its own.

// `line` is the position of its line in the text, unless it spans several.
pub data Quotation { inside: Text, line: Int? }

// `outside` is the text with its quotations emptied.
pub data Parts { outside: Text, quotations: List<Quotation> }

pub fn split(typed: Str) -> Parts {
  text = typed.replace("```", "`").replace("“", `"`).replace("”", `"`)
  var outside = "", quotations = List<Quotation>(), done = 0, line = 0
  for (start, end) in outermost_pairs(text) {
    (before, inside) = (text[done..start + 1], text[start + 1..end])
    outside.add(before)
    line += before.count("\n")
    quotations.push(Quotation { inside, line: if inside.has('\n') { none } else { line } })
    line += inside.count("\n")
    done = end
  }

  Parts { outside: outside + text[done..], quotations }
}

// Returns the positions of each opening mark and its closing one.
fn outermost_pairs(text: Str) -> List<(Int, Int)> {
  var open = List<Int>(), pairs = List<(Int, Int)>()
  for at, mark in text.bytes {
    // Inside a quotation, the GNU linker's `name' is a pair too.
    if mark == '\'' and open is [_, .., inner] and text[inner] == '`' { _ = open.pop() }
    if mark is not '"' | '`' { continue }

    if open.find_last_where(start => text[start] == mark) is some(depth)
        and closes(text, open[depth], at) {
      start = open[depth]
      open.truncate(depth)
      while pairs.last() is some(last) and last.0 > start { _ = pairs.pop() }
      pairs.push((start, at))
    } else {
      open.push(at)
    }
  }

  pairs
}

// Whether the mark at `at` ends the quotation from `start`, and doesn't begin one inside it.
fn closes(text: Str, start: Int, at: Int) -> Bool {
  rest = text[at + 1..]

  // Compilers print stray quotes, which mustn't cut a later line's message in two.
  if text[start..at].has('\n') { return rest.cut('\n').0.is_blank() }

  begins_word =
    text[at - 1] is ' ' | '\t' | '(' and rest.get(0) is some(next) and not next.is_space()
  not (begins_word and rest.has(text[at]))
}

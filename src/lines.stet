// Splits what a student pasted into lines, and notes how each one looks, whichever tool printed it.
import ./tokens { Token }

// `number` counts blank lines too. `text` is trimmed, and isn't empty. A tab adds 2 to `indent`.
pub data Line { number: Int, text: Str, parts: List<Token>, indent: Int, is_underlined: Bool }

pub fn lines_of(error_text: Str) -> List<Line> {
  all = error_text.lines()
  var lines = List<Line>()
  for at, line in all {
    if line.is_blank() { continue }
    space = line[..line.size - line.trim_start().size]
    lines.push(Line {
      number: at,
      text: line.trim(),
      parts: tokens.split(line),
      indent: space.size + space.count("\t"),
      is_underlined: all.get(at + 1) is some(next) and is_underline(next),
    })
  }

  lines
}

// Drops a start such as "main.rb:5:".
pub fn Line.without_location(self) -> List<Token> {
  if @parts.find_where(part => part is :word(_)) is some(at) { copy @parts[at..] } else { [] }
}

// How far in it is. A stray space doesn't count.
pub fn Line.depth(self) -> Int { @indent / 2 }

// What shows that a line may be source code that a tool quotes.
pub type SourceSign =
  | no_sign
  | gutter  // it starts as "3 | …" does, or is itself an underline
  | underlined
  | underlined_and_indented

pub fn Line.source_sign(self) -> SourceSign {
  if @is_underlined {
    return if @depth() > 0 { :underlined_and_indented } else { :underlined }
  }

  has_gutter = @parts is [:mark('|'), ..] | [:name, :mark('|'), ..]
  if has_gutter or is_underline(@text) { :gutter } else { :no_sign }
}

fn is_underline(line: Str) -> Bool {
  line.has('^') and line.bytes.all(byte => byte is '^' | '~' | ' ' | '\t')
}

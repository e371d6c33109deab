// Splits a file's text into numbered lines, and says on which one a file is wrong.
import unicode

pub data FileError { line: Int, message: Text }

pub FileError is Shown {
  fn text(self) -> Text { "line {@line}: {@message}" }
}

internal data Line { number: Int, indent: Str, text: Str }

internal fn Line.error(self, take message: Text) -> FileError {
  FileError { line: @number, message }
}

// Cuts have names such as "Rib #109" and "#109 Rib". So only a whole line can be a comment, and a
// # before a digit doesn't start one.
internal fn Line.is_comment(self) -> Bool {
  rest = @text.strip_prefix("#") else return false
  not (rest.char_list().first() is some(next) and unicode.is_digit(next))
}

// A line ends wherever an editor may show it ending. Otherwise a comment could swallow the cuts
// that follow it, clashes and all.
internal fn is_line_break(c: Char) -> Bool {
  c is '\n' | '\u{b}' | '\u{c}' | '\r' | '\u{85}' | '\u{2028}' | '\u{2029}'
}

internal fn nonblank_lines(text: Str) -> List<Line> {
  // `lines` takes CR LF as one break, and drops a byte order mark.
  all = text.lines().flat_map(line => unicode.split_where(line, is_line_break))

  var lines = List<Line>()
  for at, line in all {
    content = unicode.trim(line)
    if content.is_empty() { continue }
    (indent, _) = line.cut_text(content)
    lines.push(Line { number: at + 1, indent, text: content })
  }

  lines
}

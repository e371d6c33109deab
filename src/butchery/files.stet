// Reads the text of cuts files and plan files.
import unicode
import ./plans { Plan, PlanError }
import ./trees { CutId, Tree, TreeError }

pub data FileError { line: Int, message: Text }

pub FileError is Shown {
  fn text(self) -> Text { "line {@line}: {@message}" }
}

data Line { number: Int, indent: Str, text: Str }

fn Line.error(self, take message: Text) -> FileError { FileError { line: @number, message } }

// Cuts have names such as "Rib #109" and "#109 Rib". So only a whole line can be a comment, and a
// # before a digit doesn't start one.
fn Line.is_comment(self) -> Bool {
  rest = @text.strip_prefix("#") else return false
  not (rest.char_list().first() is some(next) and unicode.is_digit(next))
}

// Returns the cut that a comment names but for the spaces after its #, as "# 109 Rib" does.
fn Line.spaced_cut(self, tree: Tree) -> CutId? {
  if not @is_comment() or tree.find(@text) is not none { return none }
  tree.find("#{unicode.trim(@text.trim_prefix("#"))}")
}

// A line ends wherever an editor may show it ending. Otherwise a comment could swallow the cuts
// that follow it, clashes and all.
internal fn is_line_break(c: Char) -> Bool {
  c is '\n' | '\u{b}' | '\u{c}' | '\r' | '\u{85}' | '\u{2028}' | '\u{2029}'
}

fn nonblank_lines(text: Str) -> List<Line> {
  // `lines` takes CR LF as one break, and drops a byte order mark.
  all = text.lines().flat_map(line => unicode.split_where(line, is_line_break))

  var lines = List<Line>()
  for at, line in all {
    content = unicode.trim(line)
    if content.is_empty() { continue }
    (indent, _) = line.cut_text(content)
    lines.push(Line { number: at + 1, indent, text: content })
  }

  lines
}

internal fn read_plan(take tree: Tree, text: Str) -> Plan fails PlanError {
  // No line that names a cut is passed over, whatever it looks like.
  claim if succeeds {
    every line in nonblank_lines(text) {
      if (old tree).find(line.text) is some(id) { result.made.has(id) }
    }
  }

  // Nor is one that would name a cut but for the spaces after its #. That's refused by the cut's
  // own name, and no other comment is.
  claim (fails :spaced_name(_))
    == any line in nonblank_lines(text) { line.spaced_cut(old tree) is not none }
  claim if fails :spaced_name(name) {
    any line in nonblank_lines(text) {
      line.spaced_cut(old tree) is some(id) and (old tree).cuts[id].name == name
    }
  }

  // Every plan was asked for by some line, even one that leaves the carcass whole.
  claim if succeeds {
    any line in nonblank_lines(text) { (old tree).find(line.text) is not none }
  }

  // It's refused as empty exactly when it has only blank lines and comments.
  claim (fails :no_cut) == every line in nonblank_lines(text) {
    line.is_comment() and (old tree).find(line.text) is none and line.spaced_cut(old tree) is none
  }

  lines = nonblank_lines(text)
  for line in lines {
    if line.spaced_cut(tree) is some(id) { fail :spaced_name(tree.cuts[id].name) }
  }

  // A tree that was built by calls can have names that look like comments.
  chosen = lines.filter(line => tree.find(line.text) is not none or not line.is_comment())
  if chosen.is_empty() { fail :no_cut }
  Plan.new(tree, chosen.map(line => line.text))
}

internal fn read_tree(text: Str) -> Tree fails FileError {
  lines = nonblank_lines(text).filter(line => not line.is_comment())
  top = lines.find_where(line => line.indent.is_empty() and line.text.starts_with("carcass "))
    else fail FileError { line: 1, message: "the file has no \"carcass NAME\" line" }

  carcass = unicode.trim(lines[top].text.trim_prefix("carcass "))
  var tree = Tree.new(carcass) catch e { fail lines[top].error("{e}") }
  for line in lines[..top] { add_muscle(edit tree, line) }
  add_cuts(edit tree, carcass, lines[top + 1..])
  for line in lines[top + 1..] { check_has_meat(tree, line) }
  tree
}

fn add_muscle(edit tree: Tree, line: Line) fails FileError {
  entry = line.text.strip_prefix("muscle ")
    else fail line.error("expected \"muscle NAME\" or \"carcass NAME\"")

  // An indent says that it's part of the muscle above, but each muscle is separate meat.
  if not line.indent.is_empty() {
    fail line.error(
      `a muscle can't be indented: its portions go after its colon, as in "muscle loin: eye, tail"`
    )
  }

  (name, portions) = name_and_list(entry)
  tree.add_muscle(name, portions) catch e { fail line.error("{e}") }
}

fn add_cuts(edit tree: Tree, carcass: Str, lines: [Line]) fails FileError {
  // These are the latest cut and those that it comes from, each with its indent.
  var open: List<(Str, Str)> = [("", carcass)]
  for line in lines {
    if line.indent.is_empty() { fail line.error("only indented cuts can follow the carcass") }

    // A guess at the parent could hide a clash, since a cut may share meat with its parent.
    step = lines[0].indent
    parent_indent = line.indent.strip_suffix(step)
    level = open.find_where(((indent, _)) => indent == parent_indent) else fail line.error(
      "the indent doesn't line up with the cuts above it: indent a cut by one step more than its "
        + "parent, where the step is the first cut's indent"
    )
    open.truncate(level + 1)

    (_, parent) = open[level]
    (name, meat) = name_and_list(line.text)
    add_cut(edit tree, name, parent, meat) catch e { fail line.error("{e}") }
    open.push((line.indent, name))
  }
}

fn add_cut(edit tree: Tree, name: Str, parent: Str, meat: [Str]) fails TreeError {
  if meat.is_empty() { tree.add_section(name, parent) } else { tree.add_cut(name, parent, meat) }
}

// A cut whose colon was forgotten reads as an empty section, and its meat would never be claimed.
fn check_has_meat(tree: Tree, line: Line) fails FileError {
  (name, _) = name_and_list(line.text)
  id = tree.find(name) else panic("every line's cut was added")
  if tree.cuts[id].meat.is_empty() {
    fail line.error("\"{name}\" needs a colon and its meat, or a cut below it that has some")
  }
}

// Splits "NAME" or "NAME: ITEM, ITEM".
fn name_and_list(entry: Str) -> (Str, List<Str>) {
  (name, rest) = entry.cut(':')
  items = rest else return (unicode.trim(name), [])
  (unicode.trim(name), items.split(',').list().map(item => unicode.trim(item)))
}

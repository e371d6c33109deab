// Reads a tree from the text of a cuts file.
import unicode
import ./file_lines { FileError, Line, nonblank_lines }
import ./trees { Cut, Tree, TreeError, carcass_id }

internal fn read_tree(text: Str) -> Tree fails FileError {
  lines = nonblank_lines(text).filter(line => not line.is_comment())
  top = lines.find_where(line => line.indent.is_empty() and line.text.starts_with("carcass "))
    else fail FileError { line: 1, message: "the file has no \"carcass NAME\" line" }

  carcass = unicode.trim(lines[top].text.trim_prefix("carcass "))
  var tree = Tree.new(carcass) catch e { fail lines[top].error("{e}") }
  for line in lines[..top] { add_muscle(edit tree, line) }

  // Each of these lines adds one cut, and the tree keeps those in order after the carcass.
  cut_lines = lines[top + 1..]
  add_cuts(edit tree, carcass, cut_lines)
  for at, cut in tree.cuts[carcass_id + 1..] { check_has_meat(cut, cut_lines[at]) }
  tree
}

fn add_muscle(edit tree: Tree, line: Line) fails FileError {
  entry = line.text.strip_prefix("muscle ")
    else fail line.error("expected \"muscle NAME\" or \"carcass NAME\"")

  // An indent says that it's part of the muscle above, but each muscle is separate meat.
  if not line.indent.is_empty() {
    fail line.error(
      `a muscle can't be indented: its portions go after its colon, as in "muscle loin: eye, tail"`
    )
  }

  (name, portions) = name_and_list(entry)
  tree.add_muscle(name, portions) catch e { fail line.error("{e}") }
}

fn add_cuts(edit tree: Tree, carcass: Str, lines: [Line]) fails FileError {
  step = (lines.first() else return).indent

  // These are the latest cut and those that it comes from, each with its indent.
  var open: List<(Str, Str)> = [("", carcass)]
  for line in lines {
    if line.indent.is_empty() { fail line.error("only indented cuts can follow the carcass") }

    // A guess at the parent could hide a clash, since a cut may share meat with its parent.
    parent_indent = line.indent.strip_suffix(step)
    level = open.find_where(((indent, _)) => indent == parent_indent) else fail line.error(
      "the indent doesn't line up with the cuts above it: indent a cut by one step more than its "
        + "parent, where the step is the first cut's indent"
    )
    open.truncate(level + 1)

    (_, parent) = open[level]
    (name, meat) = name_and_list(line.text)
    add_cut(edit tree, name, parent, meat) catch e { fail line.error("{e}") }
    open.push((line.indent, name))
  }
}

fn add_cut(edit tree: Tree, name: Str, parent: Str, meat: [Str]) fails TreeError {
  if meat.is_empty() { tree.add_section(name, parent) } else { tree.add_cut(name, parent, meat) }
}

// A cut whose colon was forgotten reads as an empty section, and its meat would never be claimed.
fn check_has_meat(cut: Cut, line: Line) fails FileError {
  if cut.meat.is_empty() {
    fail line.error("\"{cut.name}\" needs a colon and its meat, or a cut below it that has some")
  }
}

// Splits "NAME" or "NAME: ITEM, ITEM".
fn name_and_list(entry: Str) -> (Str, List<Str>) {
  (name, rest) = entry.cut(':')
  items = rest else return (unicode.trim(name), [])
  (unicode.trim(name), items.split(',').list().map(item => unicode.trim(item)))
}

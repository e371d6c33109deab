import ./plan_files { read_plan }
import ./samples { numbered, pork, pork_file }

pub fn problem(text: Str) -> Text? {
  _ = read_tree(text) catch e { return "{e}" }
  none
}

// Good files.

test "a file gives the tree that the calls do, with tabs or from Windows too" {
  text =
    each("{pork_file}", pork_file.replace("  ", "\t"), "\u{feff}" + pork_file.replace("\n", "\r\n"))
  expect read_tree(text) == pork()
}

test "a file has every cut that was written in it, and no comment" (lines: List<(u8, u8, Bool)>) {
  var tree = Tree.new("Side"), text = "muscle eye\ncarcass Side\n", open: List<Text> = ["Side"]
  tree.add_muscle("eye")
  for at, (style, level, has_comment) in lines {
    open.truncate(1 + Int(level) % open.size)
    name = numbered(style, at)
    indent = " ".repeat(open.size)
    if has_comment {
      text += "{indent}# {name}: eye\n#{indent}{name}: eye\n#Rib: eye\n#\n"
    }

    text += "{indent}{name}: eye\n"
    tree.add_cut(name, open[open.size - 1], ["eye"])
    open.push(name)
  }

  expect read_tree(text) == tree
}

test "the cuts below a name that starts with a number sign aren't given to the cut above it" {
  tree = read_tree("muscle eye\ncarcass Side\n Roast: eye\n #112 Roll: eye\n  Steaks: eye")
  expect read_plan(tree, "Roast\nSteaks") fails :clashes(_)
}

// Mistakes.

test "a mistake is reported with its line" {
  expect problem("") == `line 1: the file has no "carcass NAME" line`
  expect problem("\nmussel a\ncarcass C") == `line 2: expected "muscle NAME" or "carcass NAME"`
  expect problem("carcass C\nmuscle a") == "line 2: only indented cuts can follow the carcass"
  expect problem("carcass C\n\n X: a") == `line 3: there is no muscle or portion called "a"`
  expect problem("muscle a\nmuscle A\ncarcass C")
    == `line 2: there is already a muscle or portion called "A"`
}

test "a cut whose colon was forgotten is refused" {
  expect problem("muscle eye\ncarcass C\n Loin\n  Rack: eye\n  Roast eye")
    == `line 5: "Roast eye" needs a colon and its meat, or a cut below it that has some`
}

test "a damaged file is read or refused, without a panic" (position: u16, replacement: Char?) {
  at = Int(position) % pork_file.size
  rest = if replacement is some(c) { "{c}{pork_file[at + 1..]}" } else { "" }
  _ = problem(pork_file[..at] + rest)
}

// Indents.

test "an unclear indent is refused" {
  expect problem("carcass C\n    X\n{each("  ", "\t")}Y")
    == "line 3: the indent doesn't line up with the cuts above it: indent a cut by one step more "
      + "than its parent, where the step is the first cut's indent"
}

test "a comment may have any indent, and doesn't set the step" {
  comment = "{each("", " ", "   ", "\t")}# A note\n"
  text = pork_file.replace("\n", "\n{comment}")
  expect read_tree(text) == pork()
}

// A cuts file with a cut at each of these indents. The first is on line 3.
fn outline(indents: [Text]) -> Text {
  var text = "muscle eye\ncarcass Side"
  for at, indent in indents { text += "\n{indent}Cut {at}: eye" }
  text
}

test "a cut is one step deeper than its parent, or the first that isn't is refused" {
  choices: List<Text> = [
    " ",
    "  ",
    "   ",
    "    ",
    "      ",
    "\t",
    "\t\t",
    " \t",
    " \t \t",
    "\u{a0}",
  ]
  indents: List<Text> = [each(choices), each(choices), each(choices), each(choices)]
  var tree = Tree.new("Side"), open: List<Text> = ["Side"]
  tree.add_muscle("eye")
  for at, indent in indents {
    depth = indent.size / indents[0].size
    if indent != indents[0].repeat(depth) or depth > open.size {
      expect read_tree(outline(indents)) fails FileError(e) and e.line == at + 3
      return
    }

    open.truncate(depth)
    tree.add_cut("Cut {at}", open[depth - 1], ["eye"])
    open.push("Cut {at}")
  }

  expect read_tree(outline(indents)) == tree
}

type StepWidth = Int where 2 <= it <= 8
type Levels = List<u8> where it.size <= 12

test "one space too many or too few never changes what's cut from what" (
  width: StepWidth,
  levels: Levels,
) {
  var indents = List<Text>(), depth = 0
  for level in levels {
    depth = 1 + Int(level) % (depth + 1)
    indents.push(" ".repeat(width * depth))
  }

  meant = read_tree(outline(indents))
  for at, indent in indents {
    for slip in [-1, 1] {
      var slipped = copy indents
      slipped[at] = " ".repeat(indent.size + slip)

      // The first cut sets the step, so this file's is one space, which the rule doesn't cover.
      if slipped[0] == " " { continue }
      read = read_tree(outline(slipped)) catch _ { continue }
      expect read == meant
    }
  }
}

test "a stray indent is refused on any line but a comment or a blank one" {
  var lines = pork_file.lines().map(line => "{line}")
  at = each(0..lines.size)
  is_read = not lines[at].is_empty() and not lines[at].contains("#")
  lines[at] = "{each(" ", "   ", "\t", "\u{a0}", "\u{3000}")}{lines[at]}"
  text = lines.join("\n")
  if not is_read {
    expect read_tree(text) == pork()
  } else if lines[at].contains("muscle ") {
    expect read_tree(text) fails FileError(e) and e.line == at + 1 and e.message.contains("colon")
  } else {
    expect read_tree(text) fails FileError(_)
  }
}

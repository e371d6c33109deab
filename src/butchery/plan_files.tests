import ./plans { Clash }
import ./samples { numbered, pork }
import ./tree_files { read_tree }

test "a plan names a cut on each line, and a # inside a name isn't a comment" {
  tree = read_tree("muscle a\nmuscle b\ncarcass C\n Rib #109: a\n Rib: b")
  expect read_plan(tree, "# Rib\n\n  rib #109 \n").unused_meat() == ["b"]
}

test "a plan file has to name a cut, though a list of names needn't" {
  text = each("", "\u{feff}", "\n \t\r\n\u{a0}\u{2028}", "# Sunday\n\n  #Roast\n#")
  expect read_plan(pork(), text) fails :no_cut
  expect read_plan(pork(), "{text}\nside") == Plan.new(pork(), [])
}

test "a carcass can be left whole even if it has no muscles listed" {
  tree = read_tree("carcass Hen")
  expect read_plan(tree, "Hen") == Plan.new(tree, [])
}

// Names that look like comments.

test "a name that starts with a number sign isn't a comment" {
  tree = read_tree("muscle eye\ncarcass Side\n  #109 Rib roast: eye\n  Steaks: eye")
  expect read_plan(tree, "#109 Rib roast\nSteaks") fails :clashes([
    Clash { first: "#109 Rib roast", second: "Steaks", meat: "eye" },
  ])
}

test "a plan can name any cut that was added through the library" {
  var tree = pork()
  tree.add_cut("#A roast", "Loin", ["eye"])
  expect read_plan(tree, "#A roast\nSteaks") fails :clashes(_)
  expect read_plan(tree, "#A roast") == Plan.new(tree, ["#A roast"])
  expect read_plan(tree, "# a roast\nSteaks") fails :spaced_name("#A roast")

  tree.add_cut("# A roast", "Loin", ["eye"])
  expect read_plan(tree, "# A roast") == Plan.new(tree, ["# A roast"])
}

test "a space after a # is refused before any clash, and even in the carcass's name" {
  tree = read_tree("muscle eye\ncarcass #1 Side\n  Roast: eye\n  Steaks: eye")
  expect read_plan(tree, "Roast\nSteaks\n  # 1 side") fails :spaced_name("#1 Side")
}

test "a cut in a plan is chosen or refused by name, wherever spaces get into its line" {
  name = numbered(u8(each(0..7)), 109)
  var tree = pork()
  tree.add_cut(name, "Loin", ["eye"])

  at = each(0..=name.size)
  gap = each(" ", "   ", "\t", "\u{a0}", " \u{3000}")
  line = "{name[..at]}{gap}{name[at..]}".upper_ascii()
  plan = read_plan(tree, "{each("", "Ham\n")}{line}") catch e {
    expect "{e}".contains(if at == 1 and name.starts_with("#") { name } else { line })
    return
  }

  expect tree.find(name) is some(id) and plan.made.has(id)
}

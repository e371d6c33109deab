// Reads a plan from the text of a plan file.
import unicode
import ./file_lines { Line, nonblank_lines }
import ./plans { Plan, PlanError }
import ./trees { CutId, Tree }

internal fn read_plan(take tree: Tree, text: Str) -> Plan fails PlanError {
  // No line that names a cut is passed over, whatever it looks like.
  claim if succeeds {
    every line in nonblank_lines(text) {
      if (old tree).find(line.text) is some(id) { result.made.has(id) }
    }
  }

  // Nor is one that would name a cut but for the spaces after its #. That's refused by the cut's
  // own name, and no other comment is.
  claim (fails :spaced_name(_))
    == any line in nonblank_lines(text) { spaced_cut(line, old tree) is not none }
  claim if fails :spaced_name(name) {
    any line in nonblank_lines(text) {
      spaced_cut(line, old tree) is some(id) and (old tree).cuts[id].name == name
    }
  }

  // Every plan was asked for by some line, even one that leaves the carcass whole.
  claim if succeeds {
    any line in nonblank_lines(text) { (old tree).find(line.text) is not none }
  }

  // It's refused as empty exactly when it has only blank lines and comments, and no comment is a
  // cut's name, either as it stands or without the spaces after its #.
  claim (fails :no_cut) == every line in nonblank_lines(text) {
    line.is_comment() and (old tree).find(line.text) is none and spaced_cut(line, old tree) is none
  }

  lines = nonblank_lines(text)
  for line in lines {
    if spaced_cut(line, tree) is some(id) { fail :spaced_name(tree.cuts[id].name) }
  }

  // A tree that was built by calls can have names that look like comments.
  chosen = lines.filter(line => tree.find(line.text) is not none or not line.is_comment())
  if chosen.is_empty() { fail :no_cut }
  Plan.new(tree, chosen.map(line => line.text))
}

// Returns the cut that a comment names but for the spaces after its #, as "# 109 Rib" does.
fn spaced_cut(line: Line, tree: Tree) -> CutId? {
  if not line.is_comment() or tree.find(line.text) is not none { return none }
  tree.find("#{unicode.trim(line.text.trim_prefix("#"))}")
}

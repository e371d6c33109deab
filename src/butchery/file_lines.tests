import ./plan_files { read_plan }
import ./plans { Plan }
import ./samples { pork, pork_file }
import ./tree_files { problem, read_tree }

test "a comment ends at any kind of line ending, so that it can't hide a clash" {
  plan = "# Sunday\nRoast\nSteaks".replace("\n", each("\n", "\r\n", "\r"))
  expect read_plan(pork(), plan) fails :clashes(_)
  expect read_tree(pork_file.replace("\n", "\r")) == pork()
}

test "a comment ends at a word processor's line break too" {
  expect read_plan(pork(), "# Sunday\u{2028}Roast\nSteaks") fails :clashes(_)
}

test "every line break in Unicode ends a line, and no other space does" {
  for code in 0..=0x10ffff {
    space = Char.of(u32(code)) else continue
    if not space.is_space() { continue }

    text = "# Sunday{space}Roast{space}\nSteaks"
    if space != '\t' and space.is_unsafe_to_print() {
      expect read_plan(pork(), text) fails :clashes(_)
      expect read_tree(pork_file.replace("\n", "{space}")) == pork()
      expect problem("# Hen{space}{space}mussel a{space}carcass C")
        == `line 3: expected "muscle NAME" or "carcass NAME"`
    } else {
      expect read_plan(pork(), text) == Plan.new(pork(), ["Steaks"])
    }
  }
}

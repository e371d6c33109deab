import ./samples { pork }

fn clashes_in(tree: Tree, chosen: [Str]) -> List<Text> {
  _ = Plan.new(tree, chosen) catch :clashes(clashes) { return clashes.map(clash => "{clash}") }
  []
}

test "a roast and steaks can't both come from the same part of the loin" {
  expect clashes_in(pork(), ["Steaks", "Roast"]) == [`"Roast" and "Steaks" both claim eye/center`]
  expect clashes_in(pork(), ["Steaks", "Rack"]).is_empty()
}

test "a clash across primals names the chosen cuts, and not their parents" {
  expect clashes_in(pork(), ["Tenderloin", "Chump chops"])
    == [`"Tenderloin" and "Chump chops" both claim tenderloin/head`]
}

test "a cut that's only made on the way to another still claims its meat" {
  expect clashes_in(pork(), ["Tenderloin", "Rump steaks"])
    == [`"Tenderloin" and "Chump" both claim tenderloin/head`]
}

test "a section claims all that's below it only if it's left whole" {
  expect clashes_in(pork(), ["Tenderloin", "Leg", "Ham"]).is_empty()
  expect clashes_in(pork(), ["Tenderloin", "Leg"])
    == [`"Tenderloin" and "Leg" both claim tenderloin/head`]
}

test "every portion that's claimed twice is named" {
  expect clashes_in(pork(), ["Roast", "Rack", "Steaks"])
    == [`"Roast" and "Rack" both claim eye/rib end`, `"Roast" and "Steaks" both claim eye/center`]
}

test "a cut doesn't clash with itself, or with what it's cut from" {
  expect clashes_in(pork(), ["Side", "Leg", "Chump", "Chump chops", "chump chops"]).is_empty()
}

test "only real cuts can be chosen" {
  var tree = pork()
  tree.add_section("Belly", "Side")
  expect Plan.new(tree, ["Wing"]) fails :unknown_cut("Wing")
  expect Plan.new(tree, ["belly"]) fails :empty_section("Belly")
}

test "meat that reaches no finished cut is listed" {
  expect Plan.new(pork(), ["Roast", "Ham", "Rump steaks"]).unused_meat()
    == ["tenderloin/head", "tenderloin/tail"]
  expect Plan.new(pork(), []).unused_meat().is_empty()
}

test "an outline has each cut below its parent, whenever it was added to the tree" {
  var tree = pork()
  tree.add_cut("Cutlets", "Rack", ["eye/rib end"])
  outline = Plan.new(tree, ["Ham", "Cutlets"]).outline()
  expect outline.map(cut => "{cut.depth} {tree.cuts[cut.id].name}")
    == ["0 Side", "1 Loin", "2 Rack", "3 Cutlets", "1 Leg", "2 Ham"]
}

import ./trees { Tree }

// The tenderloin's head can leave with the loin or with the leg, so cuts far apart can clash.
pub fn pork() -> Tree {
  var tree = Tree.new("Side")
  tree.add_muscle("eye", ["rib end", "center"])
  tree.add_muscle("tenderloin", ["head", "tail"])
  tree.add_muscle("rump")
  tree.add_muscle("ham")

  tree.add_section("Loin", "Side")
  tree.add_cut("Roast", "Loin", ["eye"])
  tree.add_cut("Rack", "Loin", ["eye/rib end"])
  tree.add_cut("Steaks", "Loin", ["eye/center"])
  tree.add_cut("Tenderloin", "Loin", ["tenderloin"])

  tree.add_section("Leg", "Side")
  tree.add_cut("Ham", "Leg", ["ham"])
  tree.add_cut("Chump", "Leg", ["rump", "tenderloin/head"])
  tree.add_cut("Chump chops", "Chump", ["rump", "tenderloin/head"])
  tree.add_cut("Rump steaks", "Chump", ["rump"])
  tree
}

import ./samples { pork }

fn Tree.meat_of(self, name: Str) -> List<Text> {
  id = @find(name) else panic("the test names a cut")
  @cuts[id].meat.map(portion => @portions[portion])
}

test "a muscle stands for all its portions, and a section for all the meat below it" {
  tree = pork()
  expect tree.meat_of("Roast") == ["eye/rib end", "eye/center"]
  expect tree.meat_of("Rack") == ["eye/rib end"]
  expect tree.meat_of("Leg") == ["ham", "rump", "tenderloin/head"]
  expect tree.meat_of("Side") == tree.portions
}

test "a portion's name stands only for that muscle's, even if the muscle is added after cuts" {
  var tree = pork()
  tree.add_muscle("head")
  tree.add_muscle("shin", ["head", "rump"])
  wanted = each("head", "rump", "shin/head", "shin/rump", "tenderloin/head")
  tree.add_cut("Offcut", "Loin", [wanted])
  expect tree.meat_of("Offcut") == [wanted]
  expect tree.meat_of("Loin").has(wanted)
  expect tree.meat_of("Side") == tree.portions
}

test "names match whatever their case and outer spaces" {
  var tree = pork()
  tree.add_cut("Médaillons", " LOIN", ["Tenderloin / Tail"])
  expect tree.meat_of("MÉDAILLONS") == ["tenderloin/tail"]
  expect tree.add_cut("roast", "Leg", ["ham"]) fails :duplicate_cut("roast")
  expect tree.add_section("side", "Leg") fails :duplicate_cut("side")
  expect tree.add_muscle("Ham") fails :duplicate_meat("Ham")
  expect tree.add_muscle("belly", ["thin", "Thin"]) fails :duplicate_meat("belly/Thin")
}

test "a cut needs a parent, and meat that was declared" {
  var tree = pork()
  expect tree.add_cut("Hock", "Lge", ["ham"]) fails :unknown_parent("Lge")
  expect tree.add_cut("Hock", "Leg", []) fails :no_meat("Hock")
  expect tree.add_cut("Tip", "Loin", ["tenderloin/haed"]) fails :unknown_meat("tenderloin/haed")
}

test "a cut can't use meat that its parent lacks, even through a section" {
  var tree = pork()
  tree.add_section("Small cuts", "Chump")
  expect tree.add_cut("Tip", each("Chump", "Small cuts"), ["tenderloin"]) fails :outside_parent(
    "Tip",
    "tenderloin/tail",
    "Chump",
  )
  expect tree.meat_of("Small cuts").is_empty()
}

test "a name that couldn't be written or shown is refused" {
  var tree = pork()
  expect Tree.new(" ") fails :bad_name(" ")
  expect tree.add_section("a\nb", "Side") fails :bad_name("a\nb")
  expect tree.add_muscle("belly", [""]) fails :bad_name("")
  expect tree.add_muscle(each("a/b", "a, b", "a: b")) fails :bad_meat_name(_)
}

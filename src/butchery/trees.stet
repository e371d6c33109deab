// A tree of every cut that could be made from one kind of carcass, with the meat that each uses.
import unicode

part proofs/trees

// Cuts and portions are numbered in the order in which they were added.
internal type CutId = Size
internal type PortionId = Size

internal const carcass_id: CutId = 0

internal data Cut {
  name: Text,
  parent: CutId?,
  // A section lists no meat of its own, so its `meat` is all that the cuts below it use.
  is_section: Bool,
  meat: Set<PortionId>,
}

pub type Tree {
  internal readonly cuts: List<Cut>,
  // The smallest pieces of meat that a cut can use. An undivided muscle is one portion.
  internal readonly portions: List<Text> = [],
  // Both maps are keyed by `unicode.name_key`.
  cut_ids: Map<Text, CutId>,
  meat_by_name: Map<Text, List<PortionId>> = Map(),
}
  // The carcass is the only root, and no cut is its own ancestor.
  claim @cuts.size > 0
  claim every id, cut in @cuts {
    if cut.parent is some(parent) { parent < id } else { id == carcass_id }
  }

  // The carcass holds all the meat there is, and each other cut's lies within its parent's.
  claim not @cuts[carcass_id].is_section
  claim every portion: PortionId {
    holds(@cuts, carcass_id, portion) == (portion < @portions.size)
  }
  claim is_nested(@cuts)

  // So a section holds all the meat below it, and it holds no other.
  claim has_tight_sections(@cuts)

  // A name finds the one cut that has it.
  claim every id, cut in @cuts { @cut_ids.get(unicode.name_key(cut.name)) == id }
  claim every key, id in @cut_ids { id < @cuts.size and unicode.name_key(@cuts[id].name) == key }

internal spec fn holds(cuts: [Cut], id: CutId, portion: PortionId) -> Bool {
  id < cuts.size and cuts[id].meat.has(portion)
}

internal spec fn is_child(cuts: [Cut], id: CutId, parent: CutId) -> Bool {
  id < cuts.size and cuts[id].parent == parent
}

spec fn is_nested(cuts: [Cut]) -> Bool {
  every id: CutId, parent: CutId, portion: PortionId {
    if is_child(cuts, id, parent) and holds(cuts, id, portion) { holds(cuts, parent, portion) }
  }
}

spec fn has_tight_sections(cuts: [Cut]) -> Bool {
  every id: CutId, portion: PortionId {
    if holds(cuts, id, portion) and cuts[id].is_section {
      any child: CutId { is_child(cuts, child, id) and holds(cuts, child, portion) }
    }
  }
}

// Whether `after` starts with the cuts of `before`, and only their meat can differ.
spec fn keeps_shape(before: [Cut], after: [Cut]) -> Bool {
  before.size <= after.size and every id, cut in before {
    after[id].name == cut.name
      and after[id].parent == cut.parent
      and after[id].is_section == cut.is_section
  }
}

pub type TreeError =
  | bad_name(Text)
  | bad_meat_name(Text)
  | duplicate_cut(Text)
  | duplicate_meat(Text)
  | unknown_parent(Text)
  | unknown_meat(Text)
  | no_meat(cut: Text)
  | outside_parent(cut: Text, meat: Text, parent: Text)

pub TreeError is Shown {
  fn text(self) -> Text {
    match self {
      :bad_name(name) => "the name \"{name}\" is blank or has a control character"
      :bad_meat_name(name) => "the muscle or portion \"{name}\" has a slash, a comma or a colon"
      :duplicate_cut(name) => "there is already a cut called \"{name}\""
      :duplicate_meat(name) => "there is already a muscle or portion called \"{name}\""
      :unknown_parent(name) => "there is no cut called \"{name}\""
      :unknown_meat(name) => "there is no muscle or portion called \"{name}\""
      :no_meat(cut) => "\"{cut}\" uses no meat"
      :outside_parent(cut, meat, parent) => "\"{cut}\" uses {meat}, which isn't in \"{parent}\""
    }
  }
}

pub fn Tree.new(carcass: Str) -> Tree fails TreeError {
  check_name(carcass)
  Tree {
    cuts: [Cut { name: carcass, parent: none, is_section: false, meat: Set() }],
    cut_ids: Map.of_pairs([(unicode.name_key(carcass), carcass_id)]),
  }
}

// Adds a muscle to the carcass. A cut can then use all of it, as "tenderloin", or one of its
// portions, as "tenderloin/head". Meat has to be declared, or a misspelling would hide a clash.
pub fn Tree.add_muscle(edit self, name: Str, portions: [Str] = []) fails TreeError {
  claim if fails { identical(self, old self) }

  // The muscle's name stands for all of its own portions, and no others.
  claim if succeeds {
    @portions.size == (old @portions).size + max(portions.size, 1) and every id: PortionId {
      @stands_for(name, id) == ((old @portions).size <= id < @portions.size)
    }
  }

  check_meat_name(name)
  if @meat_by_name.has(meat_key(name)) { fail :duplicate_meat(name) }
  var seen = Set<Text>()
  for portion in portions {
    check_meat_name(portion)
    if not seen.add(meat_key(portion)) { fail :duplicate_meat("{name}/{portion}") }
  }

  labels: List<Text> = if portions.is_empty() { [name] } else { portions.map(p => "{name}/{p}") }
  var ids = List<PortionId>()
  for label in labels {
    invariant every id: PortionId { ids.has(id) == ((old @portions).size <= id < @portions.size) }

    ids.push(@portions.size)
    @meat_by_name[meat_key(label)] = [@portions.size]
    @portions.push(label)
  }

  @cuts[carcass_id].meat.extend(ids)
  prove keeps_shape(old @cuts, @cuts)
  prove every id: CutId, portion: PortionId {
    holds(@cuts, id, portion)
      == (holds(old @cuts, id, portion) or (id == carcass_id and ids.has(portion)))
  }

  prove every id: CutId, parent: CutId {
    is_child(@cuts, id, parent) == is_child(old @cuts, id, parent)
  }

  @meat_by_name[meat_key(name)] = ids
}

// Adds a cut that uses the named muscles and portions, which have to be in the cuts above it.
// It's an alternative to any cut on another branch that uses some of the same meat.
pub fn Tree.add_cut(edit self, name: Str, parent: Str, meat: [Str]) fails TreeError {
  claim if fails { identical(self, old self) }
  claim if succeeds { is_added(old self, self, name, parent, is_section: false) }

  // The cut has all the meat that was named for it, and no other.
  claim if succeeds {
    every portion: PortionId {
      holds(@cuts, @cuts.size - 1, portion)
        == any wanted in meat { (old self).stands_for(wanted, portion) }
    }
  }

  parent_id = @place_for(name, parent)
  if meat.is_empty() { fail :no_meat(name) }
  var portions = Set<PortionId>()
  for at, wanted in meat {
    invariant every portion: PortionId {
      portions.has(portion) == any done in meat[..at] { @stands_for(done, portion) }
    }

    portions.extend(@meat_by_name.get(meat_key(wanted)) else fail :unknown_meat(wanted))
  }

  above = @lineage(parent_id)
  for id in above {
    invariant every done: CutId, portion: PortionId {
      if above.has(done) and not _rest.has(done) and portions.has(portion) {
        @cuts[done].is_section or holds(@cuts, done, portion)
      }
    }

    source = @cuts[id]
    if not source.is_section and portions.difference(source.meat).keys().first() is some(stray) {
      fail :outside_parent(name, @portions[stray], source.name)
    }
  }

  give_to_sections(edit @cuts, above, portions)
  push(edit @cuts, edit @cut_ids, Cut {
    name,
    parent: parent_id,
    is_section: false,
    meat: portions,
  })

  proof stays_nested(old self, @cuts, parent_id, @cuts[@cuts.size - 1].meat)
}

// Adds a cut whose edges depend on the plan, such as a loin that may or may not take the head of
// the tenderloin from the leg. Broken down, it claims only what its chosen cuts do. Left whole, it
// claims all the meat of every cut below it.
pub fn Tree.add_section(edit self, name: Str, parent: Str) fails TreeError {
  claim if fails { identical(self, old self) }
  claim if succeeds { is_added(old self, self, name, parent, is_section: true) }

  parent_id = @place_for(name, parent)
  push(edit @cuts, edit @cut_ids, Cut { name, parent: parent_id, is_section: true, meat: Set() })
}

// Whether `after` has one more cut, below the named parent, and only the sections gained meat.
spec fn is_added(before: Tree, after: Tree, name: Str, parent: Str, is_section: Bool) -> Bool {
  cut = after.cuts.last() else return false
  after.cuts.size == before.cuts.size + 1
    and cut.name == name
    and cut.is_section == is_section
    and cut.parent == before.find(parent)
    and keeps_shape(before.cuts, after.cuts)
    and every id in 0..before.cuts.size, portion: PortionId {
      after.cuts[id].is_section or holds(after.cuts, id, portion) == holds(before.cuts, id, portion)
    }
}

spec fn Tree.stands_for(self, meat: Str, portion: PortionId) -> Bool {
  @meat_by_name.get(meat_key(meat)) is some(portions) and portions.has(portion)
}

internal fn Tree.find(self, name: Str) -> CutId? {
  claim if result is some(id) { id < @cuts.size }
  claim every id, cut in @cuts {
    (result == id) == (unicode.name_key(cut.name) == unicode.name_key(name))
  }

  @cut_ids.get(unicode.name_key(name))
}

// Whether `cut` is `source`, or is cut from it in any number of steps.
internal spec fn Tree.comes_from(self, cut: CutId, source: CutId) -> Bool {
  decreases cut
  claim if result { source <= cut }

  if cut == source { return true }
  @cuts.get(cut)?.parent is some(parent) and parent < cut and @comes_from(parent, source)
}

// How many steps a cut is from the carcass.
internal spec fn Tree.depth(self, cut: CutId) -> Int {
  decreases cut
  claim result >= 0

  if @cuts.get(cut)?.parent is some(parent) and parent < cut { @depth(parent) + 1 } else { 0 }
}

// Returns the cut, its parent, and so on up to the carcass.
internal fn Tree.lineage(self, cut: CutId) -> Set<CutId> {
  require cut < @cuts.size
  claim every source: CutId { result.has(source) == @comes_from(cut, source) }

  var line = Set<CutId>(), at = cut
  while @cuts[at].parent is some(parent) {
    invariant every source: CutId {
      @comes_from(cut, source) == (line.has(source) or @comes_from(at, source))
    }

    line.add(at)
    at = parent
  }

  line.add(at)
  line
}

// Checks that a new cut may have this name, and returns its parent.
fn Tree.place_for(self, name: Str, parent: Str) -> CutId fails TreeError {
  check_name(name)
  if @find(name) is not none { fail :duplicate_cut(name) }
  @find(parent) else fail :unknown_parent(parent)
}

// These two take a tree's fields, since its claims don't hold between the one and the other.
fn give_to_sections(edit cuts: List<Cut>, above: Set<CutId>, meat: Set<PortionId>) {
  claim cuts.size == (old cuts).size and keeps_shape(old cuts, cuts)
  claim every id in 0..cuts.size, portion: PortionId {
    holds(cuts, id, portion)
      == (holds(old cuts, id, portion)
        or (above.has(id) and cuts[id].is_section and meat.has(portion)))
  }

  for next in above {
    invariant every id in 0..cuts.size, portion: PortionId {
      holds(cuts, id, portion)
        == (holds(old cuts, id, portion)
          or (above.has(id) and not _rest.has(id) and cuts[id].is_section and meat.has(portion)))
    }

    if cuts[next].is_section { cuts[next].meat.add_all(meat) }
  }
}

fn push(edit cuts: List<Cut>, edit cut_ids: Map<Text, CutId>, take cut: Cut) {
  require cut.parent is some(parent) and parent < cuts.size

  cut_ids[unicode.name_key(cut.name)] = cuts.size
  cuts.push(cut)
}

internal fn is_name(name: Str) -> Bool {
  not unicode.trim(name).is_empty() and not name.char_list().any(c => c.is_unsafe_to_print())
}

fn check_name(name: Str) fails TreeError {
  if not is_name(name) { fail :bad_name(name) }
}

fn check_meat_name(name: Str) fails TreeError {
  check_name(name)
  if name.has('/') or name.has(',') or name.has(':') { fail :bad_meat_name(name) }
}

fn meat_key(name: Str) -> Text {
  name.split('/').map(word => unicode.name_key(word)).join("/")
}

// A plan is a choice of cuts from a tree that can all be made from one carcass.
import ./trees { CutId, PortionId, Tree, carcass_id, holds, is_child }

part proofs/plans

pub type Plan { pub readonly tree: Tree, internal readonly made: Set<CutId> }
  // However far apart two cuts are, they share no meat unless one is cut from the other.
  claim every a: CutId, b: CutId, portion: PortionId { not is_clash(@tree, @made, a, b, portion) }

  // It starts from the carcass, and makes no cut without making its parent.
  claim is_rooted(@tree, @made)

// The depth is 0 for the carcass, and 1 for a primal.
internal data PlannedCut { id: CutId, depth: Size }

// Two cuts, in the tree's order, and one muscle or portion that both claim.
pub data Clash { first: Text, second: Text, meat: Text }

pub Clash is Shown {
  fn text(self) -> Text { "\"{@first}\" and \"{@second}\" both claim {@meat}" }
}

pub type PlanError =
  | unknown_cut(Text)
  | empty_section(Text)
  | no_cut  // Only a plan file is refused for this, since it may have been emptied by accident.
  // Only a plan file is refused for this too. It has "# 109 Rib" for the cut "#109 Rib".
  | spaced_name(cut: Text)
  | clashes(List<Clash>)  // There's one for each portion that's claimed more than once.

pub PlanError is Shown {
  fn text(self) -> Text {
    match self {
      :unknown_cut(name) => "there is no cut called \"{name}\""
      :empty_section(name) => "\"{name}\" uses no meat, and nor does any cut below it"
      :no_cut => "the plan names no cut"
      :spaced_name(cut) =>
        "\"{cut}\" has a space after its #: remove the space to choose that cut, "
          + "or add another # to leave it out"
      :clashes(clashes) => "the plan is refused:" + clashes.map(clash => "\n  {clash}").join("")
    }
  }
}

// Plans to make the named cuts, and so also every cut that they come from.
pub fn Plan.new(take tree: Tree, chosen: [Str]) -> Plan fails PlanError {
  // The plan holds every chosen cut, the cuts that those come from, and no others.
  claim if succeeds {
    identical(result.tree, old tree) and is_choice(old tree, chosen, result.made)
  }

  // It's only refused for a fault in what was chosen.
  claim never (fails :no_cut)
  claim never (fails :spaced_name(_))
  claim if fails :unknown_cut(name) { chosen.has(name) and (old tree).find(name) is none }
  claim if fails :empty_section(name) {
    any wanted in chosen {
      (old tree).find(wanted) is some(id)
        and id != carcass_id
        and (old tree).cuts[id].name == name
        and (old tree).cuts[id].meat.is_empty()
    }
  }

  claim if fails :clashes(clashes) {
    any made: Set<CutId> {
      is_choice(old tree, chosen, made) and is_refusal(old tree, made, clashes)
    }
  }

  // No name is passed over.
  claim if succeeds {
    every name in chosen { result.tree.find(name) is some(id) and result.made.has(id) }
  }

  var ids: List<CutId> = [carcass_id]
  for at, name in chosen {
    invariant every id: CutId {
      ids.has(id) == (id == carcass_id or any done in chosen[..at] { tree.find(done) == id })
    }

    invariant every done in chosen[..at] { tree.find(done) is not none }

    id = tree.find(name) else fail :unknown_cut(name)

    // This is most likely a cut whose meat was left out, which could never clash.
    if id != carcass_id and tree.cuts[id].meat.is_empty() {
      fail :empty_section(tree.cuts[id].name)
    }

    ids.push(id)
  }

  made = with_sources(tree, ids)
  prove is_choice(tree, chosen, made)
  prove every id in made, parent: CutId {
    if is_child(tree.cuts, id, parent) { made.has(parent) }
  } by {
    prove every cut in ids {
      if tree.comes_from(cut, id) { made.has(parent) }
    } by {
      trees.one_step_up(tree, cut, id, parent)
    }
  }

  Plan.of(tree, made)
}

fn Plan.of(take tree: Tree, take made: Set<CutId>) -> Plan fails PlanError {
  proved require is_rooted(tree, made)

  claim if succeeds { identical(result.tree, old tree) and result.made == old made }
  claim if fails {
    fails :clashes(clashes) and is_refusal(old tree, old made, clashes)
  }

  claim if fails {
    any a: CutId, b: CutId, portion: PortionId { is_clash(old tree, old made, a, b, portion) }
  }

  clashes = find_clashes(tree, made)
  if not clashes.is_empty() { fail :clashes(clashes) }
  Plan { tree, made }
}

// Returns the muscles and portions that end up in no finished cut.
pub fn Plan.unused_meat(self) -> List<Text> {
  claim result == @unused_before(@tree.portions.size)

  var used = Set<PortionId>()
  finished = @made.difference(broken_down(@tree, @made))
  for id in finished {
    invariant every portion: PortionId {
      used.has(portion)
        == any done in finished { not _rest.has(done) and holds(@tree.cuts, done, portion) }
    }

    used.add_all(@tree.cuts[id].meat)
  }

  prove every portion: PortionId { used.has(portion) == @uses(portion) }

  var unused = List<Text>()
  for portion, name in @tree.portions {
    invariant unused == @unused_before(portion)

    if not used.has(portion) { unused.push(name) }
  }

  unused
}

spec fn Plan.uses(self, portion: PortionId) -> Bool {
  any id in @made { @is_finished(id) and holds(@tree.cuts, id, portion) }
}

// The names of the portions numbered below `end` that are in no finished cut.
spec fn Plan.unused_before(self, end: PortionId) -> [Text] {
  decreases end

  if end == 0 { return [] }
  last: PortionId = end - 1
  earlier = @unused_before(last)
  if not @uses(last) and @tree.portions.get(last) is some(name) {
    earlier + [name]
  } else {
    earlier
  }
}

internal spec fn Plan.is_finished(self, id: CutId) -> Bool {
  @made.has(id) and not is_broken_down(@tree, @made, id)
}

// Returns the planned children of each cut in the tree.
internal fn Plan.children(self) -> List<List<CutId>> {
  claim result.size == @tree.cuts.size
  claim every id, listed in result { listed == @cuts_from(id) }

  var children = List.filled(@tree.cuts.size, List<CutId>())
  for id, cut in @tree.cuts {
    invariant every parent, listed in children { listed == @cuts_before(id, parent) }

    if @made.has(id) and cut.parent is some(parent) { children[parent].push(id) }
  }

  children
}

// Returns the planned cuts in a report's order, where each is followed by those that come from it.
internal fn Plan.outline(self) -> List<PlannedCut> {
  claim result.map(cut => cut.id) == @family(carcass_id)
  claim every cut in result { cut.depth == @tree.depth(cut.id) }

  var outline = List<PlannedCut>()
  @add_family(edit outline, @children(), PlannedCut { id: carcass_id, depth: 0 })
  outline
}

fn Plan.add_family(self, edit outline: List<PlannedCut>, children: [List<CutId>], top: PlannedCut) {
  proved require every id, listed in children { listed == @cuts_from(id) }
  proved require top.depth == @tree.depth(top.id)
  proved require every cut in outline { cut.depth == @tree.depth(cut.id) }

  spec before = (old outline).map(cut => cut.id)
  claim outline.map(cut => cut.id) == before + @family(top.id)
  claim every cut in outline { cut.depth == @tree.depth(cut.id) }

  outline.push(top)
  below = children[top.id]
  for at, child in below {
    invariant outline.map(cut => cut.id)
      == before + [top.id] + below[..at].flat_map(done => @family(done))

    prove is_child(@tree.cuts, child, top.id)
    @add_family(edit outline, children, PlannedCut { id: child, depth: top.depth + 1 })
  }

  proof family_is_its_children(self, top.id)
}

// The planned cuts that are made straight from `parent`, in the tree's order.
internal spec fn Plan.cuts_from(self, parent: CutId) -> [CutId] {
  claim every child: CutId {
    result.has(child) == (@made.has(child) and is_child(@tree.cuts, child, parent))
  }

  claim every child in result { parent < child < @tree.cuts.size }
  claim (result.size > 0) == is_broken_down(@tree, @made, parent)

  @cuts_before(@tree.cuts.size, parent)
}

// The same, of the cuts that are numbered below `end`.
internal spec fn Plan.cuts_before(self, end: CutId, parent: CutId) -> [CutId] {
  decreases end
  claim every child: CutId {
    result.count_of(child)
      == if child < end and @made.has(child) and is_child(@tree.cuts, child, parent) {
        1
      } else {
        0
      }
  }

  if end == 0 { return [] }
  last: CutId = end - 1
  earlier = @cuts_before(last, parent)
  if @made.has(last) and is_child(@tree.cuts, last, parent) { earlier + [last] } else { earlier }
}

// A cut, and then the family of each planned cut that's made from it.
internal spec fn Plan.family(self, id: CutId) -> [CutId] {
  [id] + @families_before(@tree.cuts.size, id)
}

// The families of a cut's children that are numbered below `end`.
spec fn Plan.families_before(self, end: CutId, parent: CutId) -> [CutId] {
  decreases (max(@tree.cuts.size - parent, 0), end)

  if end == 0 { return [] }
  last: CutId = end - 1
  earlier = @families_before(last, parent)
  if not (@made.has(last) and is_child(@tree.cuts, last, parent)) { return earlier }
  earlier + [last] + @families_before(@tree.cuts.size, last)
}

spec fn is_rooted(tree: Tree, made: Set<CutId>) -> Bool {
  made.has(carcass_id)
    and (every id in made { id < tree.cuts.size })
    and every id in made, parent: CutId {
      if is_child(tree.cuts, id, parent) { made.has(parent) }
    }
}

// Whether `made` is the carcass, the chosen cuts and those that they come from.
spec fn is_choice(tree: Tree, chosen: [Str], made: Set<CutId>) -> Bool {
  every id: CutId {
    made.has(id)
      == (id == carcass_id
        or any name in chosen { tree.find(name) is some(cut) and tree.comes_from(cut, id) })
  }
}

// Whether there are clashes, all of them are real, and they name all the meat that's fought over.
spec fn is_refusal(tree: Tree, made: Set<CutId>, clashes: [Clash]) -> Bool {
  clashes.size > 0
    and (every clash in clashes { is_real(tree, made, clash) })
    and every a: CutId, b: CutId, portion: PortionId {
      if is_clash(tree, made, a, b, portion) { is_named(tree, clashes, portion) }
    }
}

spec fn is_named(tree: Tree, clashes: [Clash], portion: PortionId) -> Bool {
  any clash in clashes { tree.portions.get(portion) == clash.meat }
}

spec fn is_broken_down(tree: Tree, made: Set<CutId>, id: CutId) -> Bool {
  any child in made { tree.cuts.get(child)?.parent == id }
}

spec fn claims(tree: Tree, made: Set<CutId>, id: CutId, portion: PortionId) -> Bool {
  cut = tree.cuts.get(id) else return false
  made.has(id) and cut.meat.has(portion) and not (cut.is_section and is_broken_down(tree, made, id))
}

spec fn is_clash(tree: Tree, made: Set<CutId>, a: CutId, b: CutId, portion: PortionId) -> Bool {
  claims(tree, made, a, portion)
    and claims(tree, made, b, portion)
    and not tree.comes_from(a, b)
    and not tree.comes_from(b, a)
}

fn with_sources(tree: Tree, ids: [CutId]) -> Set<CutId> {
  claim every source: CutId {
    result.has(source) == any id in ids { tree.comes_from(id, source) }
  }

  var made = Set<CutId>()
  for id in ids { made.add_all(tree.lineage(id)) }
  made
}

fn broken_down(tree: Tree, made: Set<CutId>) -> Set<CutId> {
  claim every id: CutId { result.has(id) == is_broken_down(tree, made, id) }

  var parents = Set<CutId>()
  for id in made {
    if tree.cuts[id].parent is some(parent) { parents.add(parent) }
  }

  parents
}

fn find_clashes(tree: Tree, made: Set<CutId>) -> List<Clash> {
  // No clash is missed.
  claim if result.is_empty() {
    every a: CutId, b: CutId, portion: PortionId { not is_clash(tree, made, a, b, portion) }
  }

  claim every a: CutId, b: CutId, portion: PortionId {
    if is_clash(tree, made, a, b, portion) { is_named(tree, result, portion) }
  }

  // None is made up, or blamed on the wrong cut or meat.
  claim every clash in result { is_real(tree, made, clash) }

  var clashes = List<Clash>()
  by_portion = claimants(tree, made)
  for portion, cuts in by_portion {
    invariant every a: CutId, b: CutId, done: PortionId {
      if done < portion and is_clash(tree, made, a, b, done) { is_named(tree, clashes, done) }
    }

    (a, b) = find_rivals(tree, cuts.keys()) else continue
    prove is_clash(tree, made, a, b, portion)
    clashes.push(Clash {
      first: tree.cuts[a].name,
      second: tree.cuts[b].name,
      meat: tree.portions[portion],
    })
  }

  clashes
}

spec fn is_real(tree: Tree, made: Set<CutId>, clash: Clash) -> Bool {
  any a: CutId, b: CutId, portion: PortionId {
    is_clash(tree, made, a, b, portion)
      and tree.cuts.get(a)?.name == clash.first
      and tree.cuts.get(b)?.name == clash.second
      and tree.portions.get(portion) == clash.meat
  }
}

// Returns the cuts that claim each portion.
fn claimants(tree: Tree, made: Set<CutId>) -> List<Set<CutId>> {
  claim every id: CutId, portion: PortionId {
    is_listed(result, id, portion) == claims(tree, made, id, portion)
  }

  parents = broken_down(tree, made)
  var found = List.filled(tree.portions.size, Set<CutId>())
  for id, cut in tree.cuts {
    invariant every other: CutId, portion: PortionId {
      is_listed(found, other, portion) == (other < id and claims(tree, made, other, portion))
    }

    if made.has(id) and not (cut.is_section and parents.has(id)) {
      list_under(edit found, id, cut.meat)
    }
  }

  found
}

spec fn is_listed(by_portion: [Set<CutId>], id: CutId, portion: PortionId) -> Bool {
  portion < by_portion.size and by_portion[portion].has(id)
}

fn list_under(edit by_portion: List<Set<CutId>>, id: CutId, meat: Set<PortionId>) {
  claim every other: CutId, portion: PortionId {
    is_listed(by_portion, other, portion)
      == (is_listed(old by_portion, other, portion) or (other == id and meat.has(portion)))
  }

  for next in meat {
    invariant every other: CutId, portion: PortionId {
      is_listed(by_portion, other, portion)
        == (is_listed(old by_portion, other, portion)
          or (other == id and meat.has(portion) and not _rest.has(portion)))
    }

    by_portion[next].add(id)
  }
}

// Finds two of the cuts that are on different branches. A cut is numbered after its parent, so by
// preferring high numbers this names the cuts that the user chose, and not their primals.
fn find_rivals(tree: Tree, cuts: [CutId]) -> (CutId, CutId)? {
  claim if result is some((a, b)) {
    cuts.has(a) and cuts.has(b) and not tree.comes_from(a, b) and not tree.comes_from(b, a)
  } else {
    every a in cuts, b in cuts { tree.comes_from(a, b) or tree.comes_from(b, a) }
  }

  last = try cuts.max()
  sources = tree.lineage(last)
  if cuts.filter(cut => not sources.has(cut)).max() is some(rival) { return (rival, last) }

  prove every a in cuts, b in cuts { tree.comes_from(a, b) or tree.comes_from(b, a) } by {
    sources_are_in_line(tree, last, a, b)
  }

  none
}

// Of any two cuts that a third comes from, one comes from the other.
proof fn sources_are_in_line(tree: Tree, cut: CutId, a: CutId, b: CutId) {
  decreases cut
  require tree.comes_from(cut, a), tree.comes_from(cut, b)
  claim tree.comes_from(a, b) or tree.comes_from(b, a)

  if cut != a and cut != b and tree.cuts.get(cut)?.parent is some(parent) {
    sources_are_in_line(tree, parent, a, b)
  }
}

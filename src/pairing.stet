// Proposes which folders of the two collections are the same, going by their links alone.
import ./sources { Id, Side, Sources }

part proofs/pairing

pub data Proposal {
  left: Id,
  right: Id,
  shared: Size,  // how many addresses are in both
  total: Size,   // and how many are in either
}

pub data Comparison {
  proposals: List<Proposal>,
  best_matches: Map<Id, Id>,  // the folders that Overlaps may mark, from left to right
}

// Of the addresses that are in either of two folders, the part that's in both.
data Ratio { shared: Size, total: Size } where total >= 1

// How like a given folder another one is. `own` leaves out subfolders. It tells a folder from a
// parent that holds nothing else.
data Match { folder: Id, whole: Ratio, own: Ratio }

// The addresses in a folder and its subfolders, by group. Each is true if it's in the folder
// itself.
data Contents { addresses: Map<Id, Bool> = Map(), own_count: Size = 0 }

type Index {
  contents: Map<Id, Contents> = Map(),
  // For a side and an address, the folders whose contents have it, each with the same Bool.
  holders: Map<(Side, Id), List<(Id, Bool)>> = Map(),
}

// The folder has a link to this address, in a subfolder too unless `is_own`.
spec fn holds(trees: Sources, folder: Id, group: Int, is_own: Bool) -> Bool {
  opaque
  folder < trees.nodes.size and any id in folder..trees.nodes[folder].end {
    not trees.is_folder(id)
      and trees.groups[id] == group
      and (not is_own or trees.nodes[id].parent == folder)
  }
}

spec fn in_both(trees: Sources, a: Id, b: Id, is_own: Bool) -> Int {
  range_list(0, trees.nodes.size)
    .count(group => holds(trees, a, group, is_own) and holds(trees, b, group, is_own))
}

// It's at least 1, so that two folders that have nothing have nothing in common.
spec fn in_either(trees: Sources, a: Id, b: Id, is_own: Bool) -> Int {
  max(
    range_list(0, trees.nodes.size)
      .count(group => holds(trees, a, group, is_own) or holds(trees, b, group, is_own)),
    1,
  )
}

// Positive if the folder is more like `a` than `b`, going by the addresses in both over those in
// either.
spec fn lead(trees: Sources, folder: Id, a: Id, b: Id, is_own: Bool) -> Int {
  in_both(trees, folder, a, is_own) * in_either(trees, folder, b, is_own)
    - in_both(trees, folder, b, is_own) * in_either(trees, folder, a, is_own)
}

spec fn is_closer(trees: Sources, folder: Id, a: Id, b: Id) -> Bool {
  opaque
  lead(trees, folder, a, b, false) > 0
    or (lead(trees, folder, a, b, false) == 0 and lead(trees, folder, a, b, true) > 0)
}

// The two tops are always joined, so they're left out.
spec fn can_pair(trees: Sources, id: Id) -> Bool { trees.is_folder(id) and not trees.is_top(id) }

spec fn can_match(trees: Sources, a: Id, b: Id) -> Bool {
  can_pair(trees, a) and can_pair(trees, b) and trees.side(a) != trees.side(b)
}

spec fn is_best_match(trees: Sources, folder: Id, best: Id) -> Bool {
  can_match(trees, folder, best) and in_both(trees, folder, best, false) > 0 and every rival: Id {
    if rival != best and can_match(trees, folder, rival) { is_closer(trees, folder, best, rival) }
  }
}

// Each is the other's best match, and has more than half of its addresses in the other.
spec fn belong_together(trees: Sources, left: Id, right: Id) -> Bool {
  left < trees.right_top
    and is_best_match(trees, left, right)
    and is_best_match(trees, right, left)
    and 2 * in_both(trees, left, right, false) > in_both(trees, left, left, false)
    and 2 * in_both(trees, left, right, false) > in_both(trees, right, right, false)
}

// Each is the other's best match, and they share at least two addresses, however many they don't.
spec fn overlap_best(trees: Sources, left: Id, right: Id) -> Bool {
  left < trees.right_top
    and is_best_match(trees, left, right)
    and is_best_match(trees, right, left)
    and in_both(trees, left, right, false) >= 2
}

// The proposals are in the order of the left collection.
pub fn compare(trees: Sources) -> Comparison {
  claim every pair in result.proposals {
    belong_together(trees, pair.left, pair.right)
      and pair.shared == in_both(trees, pair.left, pair.right, false)
      and pair.total == in_either(trees, pair.left, pair.right, false)
  }

  claim every left: Id {
    every right: Id {
      if belong_together(trees, left, right) {
        any pair in result.proposals { pair.left == left and pair.right == right }
      }
    }
  }

  claim every left: Id {
    every right: Id {
      (result.best_matches.get(left) == right) == overlap_best(trees, left, right)
    }
  }

  index = Index.new(trees)
  bests = index.best_of_each(trees)
  var proposals = List<Proposal>(), best_matches = Map<Id, Id>()
  for left in 0..trees.right_top {
    invariant every pair in proposals {
      belong_together(trees, pair.left, pair.right)
        and pair.shared == in_both(trees, pair.left, pair.right, false)
        and pair.total == in_either(trees, pair.left, pair.right, false)
    }

    invariant every done: Id {
      every right: Id {
        if done < left and belong_together(trees, done, right) {
          any pair in proposals { pair.left == done and pair.right == right }
        }
      }
    }

    invariant every done: Id {
      every right: Id {
        (best_matches.get(done) == right) == (done < left and overlap_best(trees, done, right))
      }
    }

    best = bests.get(left) else continue
    (right, shared) = (best.folder, best.whole.shared)
    if bests.get(right)?.folder != left { continue }
    prove is_best_match(trees, left, right) and is_best_match(trees, right, left)

    prove belong_together(trees, left, right)
      == (index.holds_mostly(left, shared) and index.holds_mostly(right, shared))
    if shared >= 2 { best_matches[left] = right }
    if index.holds_mostly(left, shared) and index.holds_mostly(right, shared) {
      proposals.push(Proposal { left, right, shared, total: best.whole.total })
    }
  }

  Comparison { proposals, best_matches }
}

// Each folder is scored once, since a large one may be the best match of thousands.
fn Index.best_of_each(self, trees: Sources) -> Map<Id, Match> {
  proved require @covers(trees, trees.nodes.size)

  claim every folder, best in result { is_score(best, trees, folder) }
  claim every folder: Id {
    every other: Id {
      (result.get(folder)?.folder == other) == is_best_match(trees, folder, other)
    }
  }

  var bests = Map<Id, Match>()
  for folder in 0..trees.nodes.size {
    invariant every done: Id {
      every other: Id {
        (bests.get(done)?.folder == other) == (done < folder and is_best_match(trees, done, other))
      }
    }

    if trees.is_link(folder) or trees.is_top(folder) { continue }
    if @best_match(trees, folder) is some(best) { bests[folder] = best }
  }

  bests
}

fn Index.new(trees: Sources) -> Index {
  claim result.covers(trees, trees.nodes.size)

  var index = Index {}
  for folder in 0..trees.nodes.size {
    invariant index.covers(trees, folder)

    if trees.is_link(folder) or trees.is_top(folder) { continue }

    contents = Contents.new(trees, folder)
    spec before = index
    for group, is_own in contents.addresses {
      invariant identical(index.contents, before.contents)
      invariant every side: Side {
        every other: Id {
          index.holders_of(side, other)
            == if side == trees.side(folder)
                and contents.addresses.has(other)
                and not _rest.has(other) {
                  before.holders_of(side, other) + [(folder, contents.addresses[other])]
                } else {
                  before.holders_of(side, other)
                }
        }
      }

      index.holders.get_or_insert((trees.side(folder), group), []).push((folder, is_own))
    }

    index.contents[folder] = contents
  }

  index
}

fn Contents.new(trees: Sources, folder: Id) -> Contents {
  proved require folder < trees.nodes.size

  claim result.are_of(trees, folder)

  var contents = Contents {}
  links = trees.links_in(folder)
  for at, link in links {
    invariant every group: Id {
      every is_own: Bool {
        contents.has(group, is_own) == any done in links[..at] {
          trees.groups[done] == group and (not is_own or trees.nodes[done].parent == folder)
        }
      }
    }

    invariant contents.addresses.size == contents.count(trees, false)
    invariant contents.own_count == contents.count(trees, true)

    spec before = contents
    edit is_own = contents.addresses.get_or_insert(trees.groups[link], false)
    if not is_own and trees.nodes[link].parent == folder {
      is_own = true
      contents.own_count += 1
    }

    proof one_address_changed(trees, before, contents, trees.groups[link], false)
    proof one_address_changed(trees, before, contents, trees.groups[link], true)
  }

  prove every group: Id {
    every is_own: Bool {
      contents.has(group, is_own) == holds(trees, folder, group, is_own)
    }
  } by {
    holds_is_a_link(trees, folder, links, group, is_own)
  }

  proof contents_count_the_same(trees, folder, contents, false)
  proof contents_count_the_same(trees, folder, contents, true)
  contents
}

// For each folder on the other side that shares an address with this one, how many it shares,
// with and without subfolders.
fn Index.count_shared(self, trees: Sources, folder: Id) -> Map<Id, (Size, Size)> {
  proved require @covers(trees, trees.nodes.size) and can_pair(trees, folder)

  claim every other: Id {
    result.has(other)
      == (can_match(trees, folder, other) and in_both(trees, folder, other, false) > 0)
  }

  claim every other, count in result {
    count.0 == in_both(trees, folder, other, false)
      and count.1 == in_both(trees, folder, other, true)
  }

  side = trees.side(folder).opposite()
  mine = @contents[folder]
  prove mine.are_of(trees, folder)
  var counts = Map<Id, (Size, Size)>()
  spec var done: [Id] = []
  for group, is_own in mine.addresses {
    invariant every other: Id {
      done.has(other) == (mine.addresses.has(other) and not _rest.has(other))
    }

    invariant are_counts(counts, trees, folder, done)

    spec before = counts
    proof holders_hold_it(self, trees, side, group)
    if @holders.get((side, group)) is some(holders) { add_one(edit counts, holders, is_own) }
    prove every other: Id {
      (counts.get(other)?.0 else 0)
          == (before.get(other)?.0 else 0)
            + Int(can_match(trees, folder, other) and holds(trees, other, group, false))
        and (counts.get(other)?.1 else 0)
          == (before.get(other)?.1 else 0)
            + Int(can_match(trees, folder, other) and is_own and holds(trees, other, group, true))
    }

    prove every other: Id {
      counts.has(other)
        == (before.has(other)
          or (can_match(trees, folder, other) and holds(trees, other, group, false)))
    }

    prove mine.addresses.get(group) == is_own
    prove is_own == holds(trees, folder, group, true)
    prove are_counts(counts, trees, folder, done + [group]) by {
      one_more_address(trees, folder, done, group, false)
      one_more_address(trees, folder, done, group, true)
    }

    spec done += [group]
  }

  proof all_addresses(trees, folder, done, false)
  proof all_addresses(trees, folder, done, true)
  counts
}

fn add_one(edit counts: Map<Id, (Size, Size)>, holders: [(Id, Bool)], is_own: Bool) {
  proved require are_in_order(holders)

  claim every other: Id {
    counts.has(other)
      == ((old counts).has(other) or holders.has((other, false)) or holders.has((other, true)))
  }

  claim every other, count in counts {
    count.0
        == ((old counts).get(other)?.0 else 0)
          + Int(holders.has((other, false)) or holders.has((other, true)))
      and count.1
        == ((old counts).get(other)?.1 else 0) + Int(is_own and holders.has((other, true)))
  }

  for at, (other, is_others_own) in holders {
    invariant every id: Id {
      counts.has(id)
        == ((old counts).has(id) or holders[..at].has((id, false)) or holders[..at].has((id, true)))
    }

    invariant every id, count in counts {
      count.0
          == ((old counts).get(id)?.0 else 0)
            + Int(holders[..at].has((id, false)) or holders[..at].has((id, true)))
        and count.1
          == ((old counts).get(id)?.1 else 0) + Int(is_own and holders[..at].has((id, true)))
    }

    edit count = counts.get_or_insert(other, (0, 0))
    count.0 += 1
    if is_own and is_others_own { count.1 += 1 }
  }
}

// Compares a folder with each one on the other side that shares an address with it.
fn Index.matches(self, trees: Sources, folder: Id) -> List<Match> {
  proved require @covers(trees, trees.nodes.size) and can_pair(trees, folder)

  claim are_matches(result, trees, folder)

  @count_shared(trees, folder).map((other, count) => @score(trees, folder, other, count))
}

fn Index.score(self, trees: Sources, folder: Id, other: Id, count: (Size, Size)) -> Match {
  claim result.folder == other
  claim if @covers(trees, trees.nodes.size)
      and can_match(trees, folder, other)
      and count.0 > 0
      and count.0 == in_both(trees, folder, other, false)
      and count.1 == in_both(trees, folder, other, true) {
    is_score(result, trees, folder)
  }

  proof either_is_the_rest(trees, folder, other, false)
  proof either_is_the_rest(trees, folder, other, true)
  mine = @contents[folder]
  theirs = @contents[other]
  Match {
    folder: other,
    whole: ratio(count.0, mine.addresses.size, theirs.addresses.size),
    own: ratio(count.1, mine.own_count, theirs.own_count),
  }
}

// Two folders that have nothing have nothing in common.
fn ratio(shared: Size, size: Size, other_size: Size) -> Ratio {
  Ratio { shared, total: max(size + other_size - shared, 1) }
}

fn Index.best_match(self, trees: Sources, folder: Id) -> Match? {
  proved require @covers(trees, trees.nodes.size) and can_pair(trees, folder)

  claim if result is some(best) { is_score(best, trees, folder) }
  claim every other: Id {
    (result?.folder == other) == is_best_match(trees, folder, other)
  }

  matches = @matches(trees, folder)
  prove every candidate in matches {
    leads(candidate, matches) == is_best_match(trees, folder, candidate.folder)
  } by {
    leader_is_best(matches, trees, folder, candidate)
  }

  find_leader(matches)
}

fn Index.holds_mostly(self, folder: Id, shared: Size) -> Bool {
  2 * shared > @contents[folder].addresses.size
}

// Returns the match that's better than all the others, or none if the lead is tied.
fn find_leader(matches: [Match]) -> Match? {
  proved require has_each_folder_once(matches)

  claim if result is some(best) { matches.has(best) and leads(best, matches) }
  claim every best in matches {
    if leads(best, matches) { result == best }
  }

  var leader = try matches.first()
  for at, candidate in matches {
    invariant matches.has(leader)
    invariant every best in matches[..at] {
      if leads(best, matches) { leader == best }
    }

    if candidate.beats(leader) { leader = candidate }
  }

  if matches.all(other => other.folder == leader.folder or leader.beats(other)) {
    leader
  } else {
    none
  }
}

fn Match.beats(self, other: Match) -> Bool {
  claim result == is_better(self, other)

  @whole.exceeds(other.whole) or (not other.whole.exceeds(@whole) and @own.exceeds(other.own))
}

fn Ratio.exceeds(self, other: Ratio) -> Bool {
  i128(@shared) * i128(other.total) > i128(other.shared) * i128(@total)
}

// Proposes which folders of the two collections are the same, going by their links alone.
import ./sources { Id, Side, Sources }

pub data Proposal {
  left: Id,
  right: Id,
  shared: Size,  // how many addresses are in both
  total: Size,   // and how many are in either
}

// Of the addresses that are in either of two folders, the part that's in both.
data Ratio { shared: Size, total: Size } where total >= 1

// How like a given folder another one is. `own` leaves out subfolders. It tells a folder from a
// parent that holds nothing else.
data Match { folder: Id, whole: Ratio, own: Ratio }

// The addresses in a folder and its subfolders, by group. Each is true if it's in the folder
// itself.
data Contents { addresses: Map<Id, Bool> = Map(), own_count: Size = 0 }

type Index {
  contents: Map<Id, Contents> = Map(),
  // For a side and an address, the folders whose contents have it, each with the same Bool.
  holders: Map<(Side, Id), List<(Id, Bool)>> = Map(),
}

// The pairs are in the order of the left collection.
pub fn propose(trees: Sources) -> List<Proposal> {
  Index.new(trees).mutual_matches(trees.right_top)
}

// The two tops are always joined, so they're left out.
fn Index.new(trees: Sources) -> Index {
  var index = Index {}
  for folder in 0..trees.nodes.size {
    if trees.is_link(folder) or trees.is_top(folder) { continue }

    var contents = Contents {}
    for link in trees.links_in(folder) {
      edit is_own = contents.addresses.get_or_insert(trees.groups[link], false)
      if not is_own and trees.nodes[link].parent == folder {
        is_own = true
        contents.own_count += 1
      }
    }

    for group, is_own in contents.addresses {
      index.holders.get_or_insert((trees.side(folder), group), []).push((folder, is_own))
    }

    index.contents[folder] = contents
  }

  index
}

// Compares a folder with each one on that side that shares an address with it.
fn Index.matches(self, folder: Id, side: Side) -> List<Match> {
  claim has_each_folder_once(result)

  mine = @contents[folder]
  var counts = Map<Id, (Size, Size)>()
  for group, is_own in mine.addresses {
    holders = @holders.get((side, group)) else continue
    for (other, is_others_own) in holders {
      edit count = counts.get_or_insert(other, (0, 0))
      count.0 += 1
      if is_own and is_others_own { count.1 += 1 }
    }
  }

  counts.map((other, (whole, own)) => Match {
    folder: other,
    whole: ratio(whole, mine.addresses.size, @contents[other].addresses.size),
    own: ratio(own, mine.own_count, @contents[other].own_count),
  })
}

// Two folders that have nothing have nothing in common.
fn ratio(shared: Size, size: Size, other_size: Size) -> Ratio {
  Ratio { shared, total: max(size + other_size - shared, 1) }
}

fn Index.mutual_matches(self, right_top: Id) -> List<Proposal> {
  // Each is the other's best match, and has more than half of its addresses in the other.
  claim every pair in result {
    pair.left < right_top
      and @contents.has(pair.left)
      and @contents.has(pair.right)
      and is_best(@matches(pair.right, :left), pair.left)
      and any best in @matches(pair.left, :right) {
        best.folder == pair.right
          and best.whole.shared == pair.shared
          and best.whole.total == pair.total
          and leads(best, @matches(pair.left, :right))
      }
      and 2 * pair.shared > @contents[pair.left].addresses.size
      and 2 * pair.shared > @contents[pair.right].addresses.size
  }

  // Every such pair is proposed.
  claim every left in 0..right_top {
    if @contents.has(left) {
      every best in @matches(left, :right) {
        if leads(best, @matches(left, :right))
            and @is_most_of_both(left, best)
            and is_best(@matches(best.folder, :left), left) {
          any pair in result { pair.left == left and pair.right == best.folder }
        }
      }
    }
  }

  var proposals = List<Proposal>()
  for left in 0..right_top {
    if not @contents.has(left) { continue }

    best = best_match(@matches(left, :right)) else continue
    right = best.folder
    if not @holds_mostly(left, best.whole.shared) or not @holds_mostly(right, best.whole.shared) {
      continue
    }

    if best_match(@matches(right, :left)) is some(back) and back.folder == left {
      proposals.push(Proposal { left, right, shared: best.whole.shared, total: best.whole.total })
    }
  }

  proposals
}

fn Index.holds_mostly(self, folder: Id, shared: Size) -> Bool {
  2 * shared > @contents[folder].addresses.size
}

// Returns the match that's better than all the others, or none if the lead is tied.
fn best_match(matches: [Match]) -> Match? {
  proved require has_each_folder_once(matches)

  claim if result is some(best) { matches.has(best) and leads(best, matches) }
  claim every best in matches {
    if leads(best, matches) { result == best }
  }

  var leader = try matches.first()
  for at, candidate in matches {
    invariant matches.has(leader)
    invariant every best in matches[..at] {
      if leads(best, matches) { leader == best }
    }

    if candidate.beats(leader) { leader = candidate }
  }

  if matches.all(other => other.folder == leader.folder or leader.beats(other)) {
    leader
  } else {
    none
  }
}

fn Match.beats(self, other: Match) -> Bool {
  claim result == is_better(self, other)

  @whole.exceeds(other.whole) or (not other.whole.exceeds(@whole) and @own.exceeds(other.own))
}

fn Ratio.exceeds(self, other: Ratio) -> Bool {
  i128(@shared) * i128(other.total) > i128(other.shared) * i128(@total)
}

spec fn is_better(a: Match, b: Match) -> Bool {
  lead = a.whole.shared * b.whole.total - b.whole.shared * a.whole.total
  lead > 0 or (lead == 0 and a.own.shared * b.own.total > b.own.shared * a.own.total)
}

spec fn leads(best: Match, matches: [Match]) -> Bool {
  every other in matches { other.folder == best.folder or is_better(best, other) }
}

spec fn is_best(matches: [Match], folder: Id) -> Bool {
  any best in matches { best.folder == folder and leads(best, matches) }
}

spec fn has_each_folder_once(matches: [Match]) -> Bool {
  every b in 0..matches.size {
    every a in 0..b { matches[a].folder != matches[b].folder }
  }
}

spec fn Index.is_most_of_both(self, folder: Id, other: Match) -> Bool {
  every id in [folder, other.folder] {
    @contents.get(id) is some(contents) and 2 * other.whole.shared > contents.addresses.size
  }
}

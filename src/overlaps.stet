// Folders of the combined tree that are best decided two at a time.
import ./choices { Decision, Refusal }
import ./combined { Dispute }
import ./fates
import ./merge { Merge }
import ./sources { Id }

part proofs/overlaps

// Two folders, in the order of the original files.
pub data Overlap {
  first: Id,
  second: Id,
  // The positions in the combined tree's list of the open disputes that have just these two homes.
  disputes: List<Size> = [],
  are_twins: Bool = false,
}

pub data Overlaps {
  rows: List<Overlap>,  // from the most disputes to the fewest, and then by their folders
  scattered: Size,      // how many open disputes have three or more homes
}

// The dispute is open, and its homes are exactly these two folders.
spec fn is_between(merge: Merge, dispute: Dispute, a: Id, b: Id) -> Bool {
  opaque
  dispute.is_open
    and a != b
    and (every link in dispute.copies {
      link < merge.trees.nodes.size and (merge.home(link) == a or merge.home(link) == b)
    })
    and (any link in dispute.copies { link < merge.trees.nodes.size and merge.home(link) == a })
    and any link in dispute.copies { link < merge.trees.nodes.size and merge.home(link) == b }
}

// The row lists each dispute before `end` that's between its folders, once, and no other.
spec fn counts_its_disputes(row: Overlap, merge: Merge, end: Int) -> Bool {
  row.first < row.second and sources.is_rising(row.disputes) and every at: Size {
    row.disputes.has(at)
      == (at < end
        and merge.combined.disputes.get(at) is some(dispute)
        and is_between(merge, dispute, row.first, row.second))
  }
}

pub fn Overlaps.new(merge: Merge) -> Overlaps {
  claim every row in result.rows {
    counts_its_disputes(row, merge, merge.combined.disputes.size)
  }

  claim every dispute in merge.combined.disputes {
    every a: Id {
      every b: Id {
        if a < b and is_between(merge, dispute, a, b) {
          any row in result.rows { row.first == a and row.second == b }
        }
      }
    }
  }

  var found = Map<(Id, Id), Overlap>(), scattered = 0
  for at, dispute in merge.combined.disputes {
    invariant every folders, row in found {
      folders == (row.first, row.second) and counts_its_disputes(row, merge, at)
    }

    invariant every done in merge.combined.disputes[..at] {
      every a: Id {
        every b: Id {
          if a < b and is_between(merge, done, a, b) { found.has((a, b)) }
        }
      }
    }

    if not dispute.is_open { continue }
    if two_homes(merge, dispute) is some((first, second)) {
      edit row = found.get_or_insert((first, second), Overlap { first, second })
      prove counts_its_disputes(row, merge, at)
      prove every done in row.disputes { done < at }
      row.disputes.push(at)
      prove counts_its_disputes(row, merge, at + 1)
    } else {
      scattered += 1
    }
  }

  for (first, second) in find_twins(merge) {
    invariant every folders, row in found {
      folders == (row.first, row.second)
        and counts_its_disputes(row, merge, merge.combined.disputes.size)
    }

    invariant every done in merge.combined.disputes {
      every a: Id {
        every b: Id {
          if a < b and is_between(merge, done, a, b) { found.has((a, b)) }
        }
      }
    }

    found.get_or_insert((first, second), Overlap { first, second }).are_twins = true
  }

  var rows = found.values()
  rows.sort_by(row => (-row.disputes.size, row.first, row.second))
  Overlaps { rows, scattered }
}

// The homes of a dispute in order, if it has exactly two.
fn two_homes(merge: Merge, dispute: Dispute) -> (Id, Id)? {
  proved require every link in dispute.copies { link < merge.trees.nodes.size }

  claim if result is some((a, b)) { a < b }
  claim every a: Id {
    every b: Id {
      if dispute.is_open and a < b { (result == (a, b)) == is_between(merge, dispute, a, b) }
    }
  }

  one = merge.home(dispute.copies[0])
  var other = one
  for at, link in dispute.copies {
    invariant every done in dispute.copies[..at] {
      done < merge.trees.nodes.size and (merge.home(done) == one or merge.home(done) == other)
    }

    invariant any known in dispute.copies {
      known < merge.trees.nodes.size and merge.home(known) == other
    }

    home = merge.home(link)
    if other == one { other = home }
    if home != one and home != other { return none }
  }

  if one == other { none } else { (min(one, other), max(one, other)) }
}

// Why the two folders can't be joined, short of one ending up inside itself. A pair is from both
// collections, so that reason comes last.
pub fn Overlap.obstacle(self, merge: Merge) -> Refusal? {
  if @first == sources.left_top { return :top_is_joined }
  if [@first, @second].any(id => merge.chosen.partner(id) is not none) { return :already_paired }
  if merge.trees.side(@first) == merge.trees.side(@second) { :one_collection } else { none }
}

// Gives each open dispute between just these two folders to `home`, as one step. Returns whether
// there were any.
pub fn settle(edit merge: Merge, home: Id, other: Id) -> Bool {
  claim identical(merge.trees, (old merge).trees)

  // Each of those disputes ends with a copy kept in `home`, and no other link changes its fate.
  claim if succeeds {
    every id, fate in merge.combined.fates {
      if is_disputed_between(old merge, id, home, other) {
        (fate is :kept and merge.home(id) == home)
          or (fate is :merged(kept) and kept < merge.trees.nodes.size and merge.home(kept) == home)
      } else {
        fate == (old merge).combined.fates[id]
      }
    }
  }

  // And nothing changes its folder.
  claim every id in 0..merge.trees.nodes.size { merge.home(id) == (old merge).home(id) }

  spec before = merge
  picks = picks_for(merge, home, other)
  spec made = picks
  proof picks_are_carried(merge, picks, home, other)
  has_changed = merge.decide(picks)
  prove every id in 0..merge.trees.nodes.size {
    if is_disputed_between(before, id, home, other) {
      (merge.combined.fates[id] is :kept and merge.home(id) == home)
        or (merge.combined.fates[id] is :merged(kept)
          and kept < merge.trees.nodes.size
          and merge.home(kept) == home)
    } else {
      merge.combined.fates[id] == before.combined.fates[id]
    }
  } by {
    settles_just_those(before, merge, made, home, other, id)
  }

  has_changed
}

spec fn is_disputed_between(merge: Merge, link: Id, a: Id, b: Id) -> Bool {
  any dispute in merge.combined.disputes {
    dispute.copies.has(link) and is_between(merge, dispute, a, b)
  }
}

// They pick a copy in `home` for each of those disputes, and do nothing else.
spec fn are_picks_for(picks: [Decision], merge: Merge, home: Id, other: Id) -> Bool {
  (every pick in picks {
    pick is :pick(link)
      and link < merge.trees.nodes.size
      and merge.home(link) == home
      and is_disputed_between(merge, link, home, other)
  })
    and every dispute in merge.combined.disputes {
      if is_between(merge, dispute, home, other) {
        any link in dispute.copies { picks.has(:pick(link)) }
      }
    }
}

fn picks_for(merge: Merge, home: Id, other: Id) -> List<Decision> {
  claim are_picks_for(result, merge, home, other)

  var picks = List<Decision>()
  for at, dispute in merge.combined.disputes {
    invariant every pick in picks {
      pick is :pick(link)
        and link < merge.trees.nodes.size
        and merge.home(link) == home
        and is_disputed_between(merge, link, home, other)
    }

    invariant every done in merge.combined.disputes[..at] {
      if is_between(merge, done, home, other) {
        any link in done.copies { picks.has(:pick(link)) }
      }
    }

    if dispute.is_open and two_homes(merge, dispute) == (min(home, other), max(home, other)) {
      picks.push(:pick(copy_to_keep(merge, dispute, home)))
    }
  }

  picks
}

// The copy that's kept if a dispute is given to one of its homes.
pub fn copy_to_keep(merge: Merge, dispute: Dispute, home: Id) -> Id {
  proved require every link in dispute.copies { link < merge.trees.nodes.size }

  claim dispute.copies.has(result)
    and result < merge.trees.nodes.size
    and merge.home(result) == home

  merge.picked_or_first(dispute.copies.filter(link => merge.home(link) == home))
}

// Unpaired folders, one from each collection, that are the only two of their name in one folder.
fn find_twins(merge: Merge) -> List<(Id, Id)> {
  claim every twins in result { twins.0 < twins.1 }

  var namesakes = Map<(Id, Text), List<Id>>()
  for row in merge.combined.rows[1..] {
    if merge.trees.is_link(row.id) { continue }
    namesakes.get_or_insert((merge.home(row.id), copy merge.title(row.id)), []).push(row.id)
  }

  // A folder's contents are in the order of the original files, so the left twin comes first.
  namesakes.filter_map((_, folders) => {
    [left, right] = folders else return none
    are_free = folders.all(id => merge.chosen.partner(id) is none)
    if are_free and left < merge.trees.right_top < right { (left, right) } else { none }
  })
}

// Folders of the combined tree that are best decided two at a time.
import ./choices { Decision, Refusal }
import ./combined { Dispute }
import ./merge { Merge }
import ./sources { Id }

// Two folders, in the order of the original files.
pub data Overlap {
  first: Id,
  second: Id,
  // The positions in the combined tree's list of the open disputes that have just these two homes.
  disputes: List<Size> = [],
  are_twins: Bool = false,
}

pub data Overlaps {
  rows: List<Overlap>,  // from the most disputes to the fewest, and then by their folders
  scattered: Size,      // how many open disputes have three or more homes
}

pub fn Overlaps.new(merge: Merge) -> Overlaps {
  var found = Map<(Id, Id), Overlap>(), scattered = 0
  for at, dispute in merge.combined.disputes {
    if not dispute.is_open { continue }
    if two_homes(merge, dispute) is some((first, second)) {
      found.get_or_insert((first, second), Overlap { first, second }).disputes.push(at)
    } else {
      scattered += 1
    }
  }

  for (first, second) in find_twins(merge) {
    found.get_or_insert((first, second), Overlap { first, second }).are_twins = true
  }

  var rows = found.values()
  rows.sort_by(row => (-row.disputes.size, row.first, row.second))
  Overlaps { rows, scattered }
}

// The homes of a dispute in order, if it has exactly two.
fn two_homes(merge: Merge, dispute: Dispute) -> (Id, Id)? {
  one = merge.home(dispute.copies[0])
  var other = one
  for link in dispute.copies {
    home = merge.home(link)
    if other == one { other = home }
    if home != one and home != other { return none }
  }

  if one == other { none } else { (min(one, other), max(one, other)) }
}

// Why the two folders can't be joined, short of one ending up inside itself. A pair is from both
// collections, so that reason comes last.
pub fn Overlap.obstacle(self, merge: Merge) -> Refusal? {
  if @first == sources.left_top { return :top_is_joined }
  if [@first, @second].any(id => merge.chosen.partner(id) is not none) { return :already_paired }
  if merge.trees.side(@first) == merge.trees.side(@second) { :one_collection } else { none }
}

// Gives each open dispute between just these two folders to `home`, as one step. Returns whether
// there were any.
pub fn settle(edit merge: Merge, home: Id, other: Id) -> Bool {
  merge.decide(picks_for(merge, home, other))
}

fn picks_for(merge: Merge, home: Id, other: Id) -> List<Decision> {
  var picks = List<Decision>()
  for dispute in merge.combined.disputes {
    if dispute.is_open and two_homes(merge, dispute) == (min(home, other), max(home, other)) {
      picks.push(:pick(copy_to_keep(merge, dispute, home)))
    }
  }

  picks
}

// Of a dispute's copies in one of its homes, the one that she picked before, or else the first.
pub fn copy_to_keep(merge: Merge, dispute: Dispute, home: Id) -> Id {
  there = dispute.copies.filter(link => merge.home(link) == home)
  there.first_where(link => merge.chosen.marks[link] is :picked) else there[0]
}

// Unpaired folders, one from each collection, that are the only two of their name in one folder.
fn find_twins(merge: Merge) -> List<(Id, Id)> {
  var namesakes = Map<(Id, Text), List<Id>>()
  for row in merge.combined.rows[1..] {
    if merge.trees.is_link(row.id) { continue }
    namesakes.get_or_insert((merge.home(row.id), copy merge.title(row.id)), []).push(row.id)
  }

  // A folder's contents are in the order of the original files, so the left twin comes first.
  namesakes.filter_map((_, folders) => {
    [left, right] = folders else return none
    are_free = folders.all(id => merge.chosen.partner(id) is none)
    if are_free and merge.trees.side(left) != merge.trees.side(right) {
      (left, right)
    } else {
      none
    }
  })
}

// Why the index gives the same scores as counting each two folders' addresses would.
part of pairing

spec fn Contents.are_of(self, trees: Sources, folder: Id) -> Bool {
  @addresses.size == in_both(trees, folder, folder, false)
    and @own_count == in_both(trees, folder, folder, true)
    and every group: Id {
      @addresses.has(group) == holds(trees, folder, group, false)
        and (@addresses.get(group) == true) == holds(trees, folder, group, true)
    }
}

spec fn Contents.has(self, group: Int, is_own: Bool) -> Bool {
  Id.of(group) is some(id)
    and @addresses.get(id) is some(is_in_itself)
    and (is_in_itself or not is_own)
}

spec fn Contents.count(self, trees: Sources, is_own: Bool) -> Int {
  range_list(0, trees.nodes.size).count(group => @has(group, is_own))
}

proof fn one_address_changed(
  trees: Sources,
  before: Contents,
  after: Contents,
  group: Id,
  is_own: Bool,
) {
  require group < trees.nodes.size
  require every other: Id {
    other == group or after.addresses.get(other) == before.addresses.get(other)
  }

  claim after.count(trees, is_own) - Int(after.has(group, is_own))
    == before.count(trees, is_own) - Int(before.has(group, is_own))

  count_differs_at(
    range_list(0, trees.nodes.size),
    group,
    other => after.has(other, is_own),
    other => before.has(other, is_own),
  )
}

proof fn holds_is_a_link(trees: Sources, folder: Id, links: [Id], group: Id, is_own: Bool) {
  require folder < trees.nodes.size
  require every id: Id {
    links.has(id) == (folder <= id < trees.nodes[folder].end and not trees.is_folder(id))
  }

  claim holds(trees, folder, group, is_own) == any link in links {
    trees.groups[link] == group and (not is_own or trees.nodes[link].parent == folder)
  }
}

proof fn contents_count_the_same(trees: Sources, folder: Id, contents: Contents, is_own: Bool) {
  require every group: Id {
    contents.has(group, is_own) == holds(trees, folder, group, is_own)
  }

  claim contents.count(trees, is_own) == in_both(trees, folder, folder, is_own)
}

spec fn Index.holders_of(self, side: Side, group: Id) -> [(Id, Bool)] {
  @holders.get((side, group)) else []
}

spec fn are_in_order(holders: [(Id, Bool)]) -> Bool {
  every b in 0..holders.size {
    every a in 0..b { holders[a].0 < holders[b].0 }
  }
}

// It has the folders that come before `end`.
spec fn Index.covers(self, trees: Sources, end: Int) -> Bool {
  (every folder: Id {
    @contents.has(folder) == (folder < end and can_pair(trees, folder))
  })
    and (every folder, contents in @contents { contents.are_of(trees, folder) })
    and every side: Side {
      every group: Id {
        are_in_order(@holders_of(side, group))
          and (every holder in @holders_of(side, group) {
            trees.side(holder.0) == side
              and @contents.get(holder.0) is some(contents)
              and contents.addresses.get(group) == holder.1
          })
          and every folder, contents in @contents {
            if trees.side(folder) == side and contents.addresses.get(group) is some(is_own) {
              @holders_of(side, group).has((folder, is_own))
            }
          }
      }
    }
}

proof fn holders_hold_it(index: Index, trees: Sources, side: Side, group: Id) {
  require index.covers(trees, trees.nodes.size)

  claim are_in_order(index.holders_of(side, group))
  claim every id: Id {
    holders = index.holders_of(side, group)
    is_there = can_pair(trees, id) and trees.side(id) == side
    (holders.has((id, false)) or holders.has((id, true)))
        == (is_there and holds(trees, id, group, false))
      and holders.has((id, true)) == (is_there and holds(trees, id, group, true))
  }

  prove every id, contents in index.contents {
    contents.addresses.has(group) == holds(trees, id, group, false)
      and (contents.addresses.get(group) == true) == holds(trees, id, group, true)
  }
}

spec fn in_both_among(trees: Sources, a: Id, b: Id, is_own: Bool, groups: [Id]) -> Int {
  opaque

  claim result >= 0

  range_list(0, trees.nodes.size).count(
    group => groups.has(group) and holds(trees, a, group, is_own) and holds(trees, b, group, is_own)
  )
}

// The counts take in these of the folder's addresses.
spec fn are_counts(counts: Map<Id, (Size, Size)>, trees: Sources, folder: Id, done: [Id]) -> Bool {
  every other: Id {
    if counts.get(other) is some(count) {
      can_match(trees, folder, other)
        and count.0 > 0
        and count.0 == in_both_among(trees, folder, other, false, done)
        and count.1 == in_both_among(trees, folder, other, true, done)
    } else {
      not can_match(trees, folder, other)
        or (in_both_among(trees, folder, other, false, done) == 0
          and in_both_among(trees, folder, other, true, done) == 0)
    }
  }
}

proof fn one_more_address(trees: Sources, folder: Id, done: [Id], group: Id, is_own: Bool) {
  require not done.has(group), holds(trees, folder, group, false)

  claim every other: Id { grows_by_one(trees, folder, other, done, group, is_own) }

  prove every other: Id { grows_by_one(trees, folder, other, done, group, is_own) } by {
    count_differs_at(
      range_list(0, trees.nodes.size),
      group,
      at => (done + [group]).has(at)
        and holds(trees, folder, at, is_own)
        and holds(trees, other, at, is_own),
      at => done.has(at) and holds(trees, folder, at, is_own) and holds(trees, other, at, is_own),
    )
  }
}

spec fn grows_by_one(trees: Sources, a: Id, b: Id, done: [Id], group: Id, is_own: Bool) -> Bool {
  in_both_among(trees, a, b, is_own, done + [group])
    == in_both_among(trees, a, b, is_own, done)
      + Int(holds(trees, a, group, is_own) and holds(trees, b, group, is_own))
}

proof fn all_addresses(trees: Sources, folder: Id, done: [Id], is_own: Bool) {
  require every group: Id {
    if holds(trees, folder, group, is_own) { done.has(group) }
  }

  claim every other: Id {
    in_both_among(trees, folder, other, is_own, done) == in_both(trees, folder, other, is_own)
  }
}

spec fn sizes_add_up(trees: Sources, a: Id, b: Id, is_own: Bool) -> Bool {
  in_either(trees, a, b, is_own) == max(
    in_both(trees, a, a, is_own) + in_both(trees, b, b, is_own) - in_both(trees, a, b, is_own),
    1,
  )
}

proof fn either_is_the_rest(trees: Sources, a: Id, b: Id, is_own: Bool) {
  claim sizes_add_up(trees, a, b, is_own)
}

spec fn is_score(score: Match, trees: Sources, folder: Id) -> Bool {
  can_match(trees, folder, score.folder)
    and score.whole.shared > 0
    and score.whole.shared == in_both(trees, folder, score.folder, false)
    and score.whole.total == in_either(trees, folder, score.folder, false)
    and score.own.shared == in_both(trees, folder, score.folder, true)
    and score.own.total == in_either(trees, folder, score.folder, true)
}

spec fn are_matches(matches: [Match], trees: Sources, folder: Id) -> Bool {
  has_each_folder_once(matches)
    and (every score in matches { is_score(score, trees, folder) })
    and every other: Id {
      if can_match(trees, folder, other) and in_both(trees, folder, other, false) > 0 {
        any score in matches { score.folder == other }
      }
    }
}

spec fn is_better(a: Match, b: Match) -> Bool {
  ahead = a.whole.shared * b.whole.total - b.whole.shared * a.whole.total
  ahead > 0 or (ahead == 0 and a.own.shared * b.own.total > b.own.shared * a.own.total)
}

spec fn leads(best: Match, matches: [Match]) -> Bool {
  every other in matches { other.folder == best.folder or is_better(best, other) }
}

spec fn has_each_folder_once(matches: [Match]) -> Bool {
  every b in 0..matches.size {
    every a in 0..b { matches[a].folder != matches[b].folder }
  }
}

// A folder that shares nothing has no match in the list, and is behind any that has one.
proof fn leader_is_best(matches: [Match], trees: Sources, folder: Id, best: Match) {
  require are_matches(matches, trees, folder), is_score(best, trees, folder)

  claim leads(best, matches) == is_best_match(trees, folder, best.folder)

  prove every other in matches {
    is_better(best, other) == is_closer(trees, folder, best.folder, other.folder)
  }
}

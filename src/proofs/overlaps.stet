// Why picking for some disputes ends those, and leaves each other link as it was.
part of overlaps

proof fn settles_just_those(
  before: Merge,
  after: Merge,
  picks: [Decision],
  home: Id,
  other: Id,
  id: Id,
) {
  require identical(before.trees, after.trees), id < before.trees.nodes.size
  require are_picks_for(picks, before, home, other)
  require after.chosen.follows_picks(picks, before.trees.value, before.chosen.value)

  claim if is_disputed_between(before, id, home, other) {
    (after.combined.fates[id] is :kept and after.home(id) == home)
      or (after.combined.fates[id] is :merged(kept)
        and kept < after.trees.nodes.size
        and after.home(kept) == home)
  } else {
    after.combined.fates[id] == before.combined.fates[id]
  }

  trees = before.trees.value
  was = combined.standings_of(trees, before.chosen.value)
  now = combined.standings_of(trees, after.chosen.value)
  if is_disputed_between(before, id, home, other) {
    prove before.combined.fates[id] is :disputed
    prove choices.has_pick_for(picks, trees, id)
    prove before.chosen.marks[id] is :carried | :picked | :yields
    prove any link, mark in after.chosen.marks {
      trees.groups[link] == trees.groups[id] and mark is :picked
    }

    prove every link, mark in after.chosen.marks {
      if trees.groups[link] == trees.groups[id] and mark is :picked {
        choices.has_pick_for(picks, trees, link)
          and picks.has(:pick(link))
          and after.home(link) == home
      }
    }

    prove every link in 0..trees.nodes.size {
      if trees.groups[link] == trees.groups[id] and after.chosen.marks[link] is :picked {
        after.combined.fates[link] is :kept and after.combined.fates[id] is not :disputed
      }
    } by {
      if trees.groups[link] == trees.groups[id] and after.chosen.marks[link] is :picked {
        combined.pick_ends_dispute(after.combined.value, trees, after.chosen.value, link)
      }
    }

    prove after.chosen.marks[id] is :picked | :yields
    prove after.combined.fates[id] is :kept | :merged(_)
    kept = if after.combined.fates[id] is :merged(link) { link } else { id }
    prove kept < trees.nodes.size
      and trees.groups[kept] == trees.groups[id]
      and after.combined.fates[kept] is :kept
    prove after.chosen.marks[kept] is :picked by {
      combined.kept_copy_is_the_pick(after.combined.value, trees, after.chosen.value, kept)
    }
  } else if choices.has_pick_for(picks, trees, id) {
    prove before.combined.fates[id] is :waiting | :discarded
  } else {
    fates.depends_on_its_group(before.combined.fates, was, after.combined.fates, now, id)
  }
}

proof fn picks_are_carried(merge: Merge, picks: [Decision], home: Id, other: Id) {
  require are_picks_for(picks, merge, home, other)

  claim merge.chosen.only_picks_carried(picks)

  prove every id, fate in merge.combined.fates {
    if fate is :disputed { merge.chosen.marks[id] is :carried | :picked | :yields }
  }
}

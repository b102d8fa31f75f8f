// Where the branches are that she has placed with `i`, which the screen calls "carry into".
//
// `placed_in` has each `i` that stands, under the node that she pressed it on. But a pair is
// wherever its left folder is. So an `i` on the right folder takes the left one along, and
// `taken_along` records that apart from the left one's own `i`, which may be needed again.
part of choices

// The folder that this node is placed in, by its own `i` or by its partner's.
fn Choices.place_of(self, id: Id) -> Id? { @taken_along.get(id) else @placed_in.get(id) }

// Both folders of a pair count as placed while either one is.
fn Choices.is_placed(self, id: Id) -> Bool {
  @place_of(id) is not none or (@partner(id) is some(partner) and @place_of(partner) is not none)
}

// If this is the right folder of a pair, the left one.
fn Choices.left_partner(self, id: Id) -> Id? {
  if @partner(id) is some(left) and left < id { left } else { none }
}

// It's the left folder of a pair that's where the right one was placed.
fn Choices.is_with_partner(self, id: Id) -> Bool {
  @partner(id) is some(right)
    and id < right
    and @placed_in.has(right)
    and @place_of(id) == @placed_in.get(right)
}

fn Choices.place(edit self, trees: Sources, branch: Id, folder: Id) {
  proved require @fits(trees)

  claim @fits(trees)
  claim if succeeds {
    @placed_in.has(branch)
      and @home(trees, branch) == @stand_in(trees, folder)
      and @home(trees, @stand_in(trees, branch)) == @stand_in(trees, folder)
  }

  if trees.is_top(branch) { fail Refusal.top_stays }
  if trees.is_link(folder) { fail Refusal.not_a_folder }

  @placed_in[branch] = folder
  if @left_partner(branch) is some(left) {
    // A right folder takes the left one along, unless that one's own `i` is to the same folder.
    _ = @taken_along.swap_remove(left)
    if @placed_in.get(left) != folder { @taken_along[left] = folder }
  } else {
    // A left folder leaves wherever a partner had taken it.
    _ = @taken_along.swap_remove(branch)
  }
}

// Ends each `i` in a branch that's put back.
fn Choices.unplace(edit self, trees: Sources, branch: Id) {
  proved require @fits(trees)

  claim @fits(trees)
  claim identical(self, Choices { ..old self, placed_in: @placed_in, taken_along: @taken_along })
  claim branch < trees.nodes.size and every id: Id {
    @placed_in.get(id)
      == if branch <= id < trees.nodes[branch].end { none } else { (old @placed_in).get(id) }
  }

  claim every id in branch..trees.nodes[branch].end {
    @place_of(id) == if (old self).is_with_partner(id) { (old self).place_of(id) } else { none }
  }

  for id in branch..trees.nodes[branch].end {
    invariant every left, folder in @taken_along {
      left < trees.right_top and trees.is_folder(left) and trees.is_folder(folder)
    }

    invariant every other: Id {
      @placed_in.get(other) == if branch <= other < id { none } else { (old @placed_in).get(other) }
    }

    invariant every other in branch..trees.nodes[branch].end {
      @taken_along.get(other)
        == if other >= id {
          (old @taken_along).get(other)
        } else if (old self).is_with_partner(other) {
          (old self).place_of(other)
        } else {
          none
        }
    }

    if @left_partner(id) is some(left) {
      // A right folder lets go of the left one, if that's still where it took it.
      if @is_with_partner(left) { _ = @taken_along.swap_remove(left) }
    } else if @is_with_partner(id) and @place_of(id) is some(folder) {
      // A left folder stays where the right one was placed, until that one is put back.
      @taken_along[id] = folder
    } else {
      // Anything else returns to its original folder.
      _ = @taken_along.swap_remove(id)
    }

    _ = @placed_in.swap_remove(id)
  }
}

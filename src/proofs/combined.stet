// What follows about a combined tree, for the proofs of the modules that use one.
part of combined

pub proof fn pick_ends_dispute(tree: Combined, trees: Sources, chosen: Choices, link: Id) {
  require tree.follows(trees, chosen), chosen.is_latest_pick(trees, link)

  claim tree.fates[link] is :kept
  claim every id, fate in tree.fates {
    trees.groups[id] != trees.groups[link] or fate is not :disputed
  }

  prove fates.is_unchallenged(standings_of(trees, chosen), link)
}

pub proof fn kept_copy_is_the_pick(tree: Combined, trees: Sources, chosen: Choices, kept: Id) {
  require tree.follows(trees, chosen), kept < trees.nodes.size, tree.fates[kept] is :kept

  claim every link, mark in chosen.marks {
    if trees.groups[link] == trees.groups[kept] and mark is :picked { link == kept }
  }
}

pub proof fn merges_stay_in_their_group(tree: Combined, trees: Sources, chosen: Choices) {
  require tree.follows(trees, chosen)

  claim every id, fate in tree.fates {
    if fate is :merged(kept) {
      kept < trees.nodes.size and trees.groups[kept] == trees.groups[id]
    }
  }
}

pub proof fn kept_links_differ(tree: Combined, trees: Sources, chosen: Choices) {
  require tree.follows(trees, chosen)

  claim every a, node in trees.nodes {
    every b, other in trees.nodes {
      if a != b
          and tree.fates[a] is :kept
          and tree.fates[b] is :kept
          and node.new_address(trees.moved) is some(one)
          and other.new_address(trees.moved) is some(two) {
        not sources.are_same(one, two, trees.tracking)
      }
    }
  }

  prove every a in 0..trees.nodes.size {
    every b in 0..trees.nodes.size {
      if a != b and tree.fates[a] is :kept and tree.fates[b] is :kept {
        trees.groups[a] != trees.groups[b]
      }
    }
  }
}

pub proof fn carried_links_live_on(tree: Combined, trees: Sources, chosen: Choices) {
  require tree.follows(trees, chosen)

  claim every id, node in trees.nodes {
    if node.new_address(trees.moved) is some(own) and tree.fates[id] is :kept | :merged(_) {
      any at in 1..tree.rows.size {
        trees.nodes[tree.rows[at].id].new_address(trees.moved) is some(kept)
          and (kept == own or sources.are_same(kept, own, trees.tracking))
      }
    }
  }

  merges_stay_in_their_group(tree, trees, chosen)
}

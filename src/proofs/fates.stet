// Why the rules leave only one fate for a link, whatever is said about other addresses.
part of fates

spec fn has_one_pick_at_most(nodes: [Standing], group: Id) -> Bool {
  every a, one in nodes {
    every b, other in nodes {
      if one.group == group
          and other.group == group
          and one.mark is :picked
          and other.mark is :picked {
        a == b
      }
    }
  }
}

spec fn agree_on(was: [Standing], now: [Standing], group: Id) -> Bool {
  was.size == now.size and every at, node in was {
    now[at].group == node.group and (node.group != group or now[at] == node)
  }
}

pub proof fn depends_on_its_group(
  before: [Fate],
  was: [Standing],
  after: [Fate],
  now: [Standing],
  id: Id,
) {
  require follow_from(before, was), follow_from(after, now), id < was.size
  require agree_on(was, now, was[id].group), has_one_pick_at_most(was, was[id].group)

  claim after[id] == before[id]
}

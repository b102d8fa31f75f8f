// A slow model of a whole merge, written from README.md and NOTES.md. It shares no code with the
// program, and says which copy of each address belongs in which folder, and what the record has to
// list.
import random
import ./bookmarks { Entry }
import ./choices { Decision }
import ./merge { Merge }
import ./moves { Move }
import ./overlaps { Overlaps }
import ./reader
import ./results { Results }
import ./samples
import ./sources { Id, Sources }

// Each node has its own note, and its own title unless it's one of the folders that are called
// "same". A link leads to one of a few pages, in its own spelling, once its site has moved.
data Node { parent: Id?, page: Int?, entry: Entry, new_address: Text? = none }
type Status = waiting | carried | discarded
data Pick { link: Id, passed_over: List<Id> }
data Pair { left: Id, right: Id, has_right_name: Bool = false }

type Model {
  nodes: List<Node> = [],
  right_top: Id = 0,
  status: List<Status> = [],
  picks: List<Pick> = [],
  pairs: List<Pair> = [],
  places: Map<Id, Id> = Map(),
  own_places: Map<Id, Id> = Map(),  // only those of the nodes that she pressed `i` on
  moved_sites: Map<Int, Int> = Map(),
}

// Any site may move to any other, so there are chains, swaps and sites that become one.
fn Model.draw_moved_sites(edit self, edit rng: random.Rng) -> List<Move> {
  for _ in 0..rng.below(4) { @moved_sites[rng.below(4)] = rng.below(4) }
  @moved_sites.map((from, to) => Move { from: "P{from}.test", to: "p{to}.test" })
}

fn spell(site: Int?, id: Id) -> Text? { "https://p{try site}.test{"/".repeat(id % 2)}?gclid={id}" }

// Draws a collection, and returns it as the reader would.
fn Model.draw_tree(edit self, edit rng: random.Rng, title: Str) -> List<Entry> {
  var open: List<Id> = [@nodes.size]
  @nodes.push(Node { parent: none, page: none, entry: Entry { depth: 0, title } })
  for _ in 0..rng.below(12) {
    while open.size > 1 and rng.below(3) == 0 { _ = open.pop() }
    id = @nodes.size
    site: Int? = if rng.below(3) == 0 { none } else { rng.below(3) }
    page = site.map(number => @moved_sites.get(number) else number)
    (address, new_address) = (spell(site, id), spell(page, id))
    name = if page is none and rng.below(2) == 0 { "same" } else { "n{id}" }
    entry = Entry { depth: open.size - 1, title: name, address, note: "({id})" }
    @nodes.push(Node { parent: open.last(), page, entry, new_address })
    if page is none { open.push(id) }
  }

  @status.grow_to(@nodes.size, :waiting)
  @nodes[open[0] + 1..].map(node => node.entry)
}

fn Model.ids(self) -> List<Id> { List.filled_by(@nodes.size, id => Size(id)) }

fn Model.is_link(self, id: Id) -> Bool { @nodes[id].page is not none }

fn Model.is_top(self, id: Id) -> Bool { id == 0 or id == @right_top }

fn Model.is_within(self, id: Id, branch: Id) -> Bool {
  id == branch or (@nodes[id].parent is some(parent) and @is_within(parent, branch))
}

fn Model.leaves(self, branch: Id) -> List<Id> {
  @ids().filter(id => @is_within(id, branch) and @nodes.all(node => node.parent != id))
}

fn Model.pair_of(self, id: Id) -> Pair? {
  @pairs.first_where(pair => pair.left == id or pair.right == id)
}

// What a node counts as in the combined tree.
fn Model.joined(self, id: Id) -> Id {
  if @is_top(id) { 0 } else { @pair_of(id)?.left else id }
}

fn Model.home(self, id: Id) -> Id { @joined(@places.get(id) else @nodes[id].parent else 0) }

fn Model.has_ring(self) -> Bool {
  @ids().any(id => {
    var above = id
    for _ in @nodes { above = @home(above) }
    above != 0
  })
}

// Returns false if the decision has to be refused.
fn Model.apply(edit self, decision: Decision) -> Bool {
  match decision {
    :pair(left, right) => {
      if [left, right].any(id => @is_link(id) or @is_top(id) or @pair_of(id) is not none) {
        return false
      }

      @pairs.push(Pair { left, right })
    }
    :unpair(id) => {
      gone = @pair_of(id) else return false
      @pairs.retain(pair => pair != gone)
    }
    :swap_name(id) => {
      at = @pairs.find(@pair_of(id) else return false) else panic("it's one of them")
      @pairs[at].has_right_name = not @pairs[at].has_right_name
    }
    :carry(branch) => @carry(branch)
    :carry_rest => @carry_waiting(@leaves(0) + @leaves(@right_top))
    :place(branch, folder) => {
      if @is_top(branch) or @is_link(folder) { return false }
      for id in [branch, @joined(branch)] { @places[id] = folder }
      @own_places[branch] = folder
      @carry(branch)
    }
    :discard(branch) =>
      @withdraw(@leaves(branch).filter(id => not @is_spared(id, branch)), :discarded)
    :put_back(branch) => {
      @withdraw(@leaves(branch), :waiting)
      for id in @ids() {
        if @is_within(id, branch) { @unplace(id) }
      }
    }
    :pick(link) => {
      passed_over = @carried_copies(link).filter(id => id != link)
      @status[link] = :carried
      @picks = @picks.filter(pick => @nodes[pick.link].page != @nodes[link].page)
      @picks.push(Pick { link, passed_over })
    }
  }

  not @has_ring()
}

// A pair that's where its right folder was placed stays until that one is put back. Then it goes by
// the left one's own `i`.
fn Model.unplace(edit self, id: Id) {
  _ = @own_places.swap_remove(id)
  if @pair_of(id) is some(pair) and @places.get(pair.left) == @places.get(pair.right) {
    if id == pair.left { return }
    _ = @places.swap_remove(pair.left)
    if @own_places.get(pair.left) is some(folder) { @places[pair.left] = folder }
  }

  _ = @places.swap_remove(id)
}

fn Model.carry(edit self, branch: Id) {
  leaves = @leaves(branch)
  if leaves == [branch] or leaves.all(id => @status[id] is :discarded) {
    for id in leaves { @status[id] = :carried }
    for edit pick in @picks { pick.passed_over.retain(id => not leaves.has(id)) }
  }

  @carry_waiting(leaves)
  if @pair_of(branch) is some(pair) { @carry_waiting(@leaves(pair.left) + @leaves(pair.right)) }
}

fn Model.carry_waiting(edit self, leaves: [Id]) {
  for id in leaves {
    if @status[id] is :waiting { @status[id] = :carried }
  }
}

// Whether something was placed on the way up from this node to the branch that's discarded.
fn Model.is_spared(self, id: Id, branch: Id) -> Bool {
  if id == branch { return false }
  halves = if @pair_of(id) is some(pair) { [pair.left, pair.right] } else { [id, id] }
  halves.any(half => @places.has(half)) or @is_spared(@nodes[id].parent else branch, branch)
}

fn Model.withdraw(edit self, leaves: [Id], status: Status) {
  for id in leaves { @status[id] = status }
  @picks.retain(pick => not leaves.has(pick.link))
  for edit pick in @picks { pick.passed_over.retain(id => not leaves.has(id)) }
}

fn Model.carried_copies(self, link: Id) -> List<Id> {
  @ids().filter(id => {
    @is_link(id) and @nodes[id].page == @nodes[link].page and @status[id] is :carried
  })
}

// The copy to keep of this link's page, or none if none is carried or it's in dispute.
fn Model.keeper(self, link: Id) -> Id? {
  pick = @picks.first_where(made => @nodes[made.link].page == @nodes[link].page)
  copies = @carried_copies(link).filter(id => not (pick?.passed_over.has(id) else false))
  if Set.of(copies.map(id => @home(id))).size == 1 { pick?.link else copies[0] } else { none }
}

fn Model.disputed(self) -> List<Id> {
  @ids().filter(id => @is_link(id) and @status[id] is :carried and @keeper(id) is none)
}

fn Model.is_shown(self, id: Id) -> Bool {
  if @is_link(id) {
    return @status[id] is :carried and (@keeper(id) else id) == id
  }

  @joined(id) == id
    and (@ids().any(half => @joined(half) == id and @status[half] is :carried)
      or not @inside(id).is_empty())
}

fn Model.inside(self, folder: Id) -> List<Id> {
  @ids().filter(id => not @is_top(id) and @home(id) == folder and @is_shown(id))
}

// What's in a combined folder, in reading order, with the depth of each.
fn Model.below(self, folder: Id, depth: Size) -> List<(Id, Size)> {
  var found = List<(Id, Size)>()
  for id in @inside(folder) { found += [(id, depth)] + @below(id, depth + 1) }
  found
}

fn Model.entry(self, id: Id, depth: Size) -> Entry {
  parts: List<Id> = if @pair_of(id) is some(pair) {
    if pair.has_right_name { [pair.right, pair.left] } else { [pair.left, pair.right] }
  } else {
    [id] + @carried_copies(id).filter(other => other != id)
  }

  note = parts.map(part => "({part})").join("\n")
  Entry { ..@nodes[parts[0]].entry, depth, address: @nodes[id].new_address, note }
}

// The homes of each open dispute in order, by its page.
fn Model.open_homes(self) -> Map<Int?, List<Id>> {
  Map.of(@disputed(), link => {
    (@nodes[link].page, Set.of(@carried_copies(link).map(id => @home(id))).keys().sorted())
  })
}

fn Model.are_twins(self, a: Id, b: Id) -> Bool {
  0 < a < @right_top < b
    and @pair_of(a) is none
    and @pair_of(b) is none
    and @inside(@home(a)).filter(id => {
      not @is_link(id) and @entry(id, 0).title == @nodes[a].entry.title
    }) == [a, b]
}

// Each row's two folders, its count of disputes, and whether they're twins.
fn Model.overlaps(self) -> List<(Id, Id, Int, Bool)> {
  homes = @open_homes().values()
  folders = @ids().filter(id => not @is_link(id))
  var rows = List<(Id, Id, Int, Bool)>()
  for a in folders {
    for b in folders {
      row = (a, b, homes.count(those => those == [a, b]), @are_twins(a, b))
      if row.2 > 0 or row.3 { rows.push(row) }
    }
  }

  rows.sorted_by(row => -row.2)
}

fn Model.original_path(self, id: Id) -> Text {
  title = @nodes[id].entry.title
  if @nodes[id].parent is some(parent) { "{@original_path(parent)} / {title}" } else { title }
}

fn Model.combined_path(self, id: Id) -> Text {
  if id == 0 { "Combined" } else { "{@combined_path(@home(id))} / {@entry(id, 0).title}" }
}

fn Model.section(self, heading: Str, ids: [Id]) -> Text {
  var text = "\n{heading}\n{if ids.is_empty() { "\nNone.\n" } else { "" }}"
  for id in ids {
    node = @nodes[id]
    text.add("\nTitle:   {node.entry.title}\n")
    if node.entry.address is some(address) { text.add("Address: {address}\n") }
    text.add("Was in:  {@original_path(node.parent else 0)}\nNote:    ({id})\n")
    if @keeper(id) is some(kept) {
      text.add("Kept as: {@nodes[kept].new_address else ""}\n")
      text.add("Kept in: {@combined_path(@home(kept))}\n")
    }
  }

  text
}

// The record from its count of links on.
fn Model.record(self) -> Text {
  links = @ids().filter(id => @is_link(id))
  discarded = links.filter(id => @status[id] is :discarded)
  merged = links.filter(id => @status[id] is :carried and @keeper(id) != id)
  folders = @ids().filter(id => not @is_link(id) and not @is_top(id) and not @is_shown(@joined(id)))
  kept = links.size - merged.size - discarded.size
  "\n{kept} kept, {merged.size} merged with a duplicate, {discarded.size} discarded\n"
    + "Tracking parameters: gclid\n"
    + @moved_sites.map((from, to) => "Moved: P{from}.test to p{to}.test\n").join("")
    + @section("DISCARDED LINKS", discarded)
    + @section("LINKS MERGED WITH A DUPLICATE", merged)
    + @section("FOLDERS LEFT OUT, WITH NOTHING TO HOLD", folders)
}

// Draws the model's two collections, and returns the program's merge of the same two.
fn start_both(edit model: Model, edit rng: random.Rng, take moved: List<Move> = []) -> Merge {
  left = model.draw_tree(edit rng, "L")
  model.right_top = model.nodes.size
  right = model.draw_tree(edit rng, "R")
  Merge.new(Sources.new("L", left, "R", right, ["gclid"], moved))
}

// Makes a decision in both, and compares them.
fn decide_in_both(edit merge: Merge, edit model: Model, decision: Decision) {
  var draft = copy model
  if draft.apply(decision) {
    model = draft
    _ = merge.decide([decision])
  } else {
    expect merge.decide([decision]) fails _
  }

  expect_the_same(merge, model)
}

// Gives a row's disputes to one of its folders. The model picks for each in turn.
fn settle_in_both(edit merge: Merge, edit model: Model, home: Id, other: Id) {
  (before, was) = (copy merge, copy model)
  pages = was.open_homes().filter((_, homes) => homes == [home, other].sorted()).keys()
  for page in pages {
    there = was.disputed().filter(id => was.nodes[id].page == page and was.home(id) == home)
    link = there.first_where(id => was.picks.any(pick => pick.link == id)) else there[0]
    expect model.apply(:pick(link))
  }

  expect overlaps.settle(edit merge, home, other) == not pages.is_empty()
  expect_the_same(merge, model)
  for id, node in was.nodes {
    expect merge.home(id) == before.home(id)
    expect pages.has(node.page) or merge.combined.fates[id] == before.combined.fates[id]
  }
}

// Compares the trees, the open disputes and the overlaps.
fn expect_the_same(merge: Merge, model: Model) {
  expect merge.combined.rows[1..].map(row => (row.id, row.depth)) == model.below(0, 1)
  open = merge.combined.disputes.filter(dispute => dispute.is_open)
  expect open.flat_map(dispute => dispute.copies).sorted() == model.disputed()
  found = Overlaps.new(merge)
  expect found.rows.map(row => (row.first, row.second, row.disputes.size, row.are_twins))
    == model.overlaps()
  expect found.scattered == model.open_homes().count((_, homes) => homes.size >= 3)
}

test "both files are what the model says, whatever is decided" (seed: u64) {
  var rng = random.new(seed), model = Model {}
  moved = model.draw_moved_sites(edit rng)
  var merge = start_both(edit model, edit rng, moved)
  for _ in 0..rng.below(40) {
    [kind, first, second] = [0, 1, 2].map(_ => u8(rng.below(256))) else panic("there are three")
    decide_in_both(edit merge, edit model, samples.any_decision(merge, kind, first, second))
    if rng.below(8) == 0 and rng.choice(model.overlaps()) is some((a, b, _, _)) {
      (home, other) = if rng.below(2) == 0 { (a, b) } else { (b, a) }
      settle_in_both(edit merge, edit model, home, other)
    }
  }

  decide_in_both(edit merge, edit model, :carry_rest)
  while rng.choice(model.disputed()) is some(link) {
    expect Results.of_merge(merge) is none
    decide_in_both(edit merge, edit model, :pick(link))
  }

  results = Results.of_merge(merge) else panic("nothing is left to decide")
  expect reader.read(results.collection)
    == model.below(0, 0).map(((id, depth)) => model.entry(id, depth))
  expect results.record.last_bytes(model.record().size) == model.record()
}

// The decisions above seldom come back to one pair, so these are about little else.
test "a pair is where the model says, however its folders are placed and put back" (seed: u64) {
  var rng = random.new(seed), model = Model {}
  var merge = start_both(edit model, edit rng)
  folders = model.ids().filter(id => not model.is_link(id))
  a = rng.choice(folders.filter(id => 0 < id < model.right_top)) else return
  b = rng.choice(folders.filter(id => id > model.right_top)) else return
  for _ in 0..30 {
    half = if rng.below(2) == 0 { a } else { b }
    folder = folders[rng.below(folders.size)]
    decision: Decision = match rng.below(10) {
      0 | 1 => :pair(a, b)
      2 => :unpair(half)
      3..=5 => :place(half, folder)
      6 => :put_back(half)
      7 => :put_back(folder)
      8 => :discard(folder)
      else => :carry_rest
    }

    decide_in_both(edit merge, edit model, decision)
    expect merge.home(a) == model.home(a)
  }
}

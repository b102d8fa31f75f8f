// The state of the interface, and the actions that all of its screens share.
import ./choices { Decision, Refusal }
import ./layout { Row }
import ./merge { Merge }
import ./outline { Outline }
import ./overlaps { Overlap, Overlaps }
import ./pairing { Comparison, Proposal }
import ./sources { Id, Side, Sources }

pub table Screen | title: Str | key: Char {
  pairings       | "Pairings" | '1'
  branches       | "Branches" | '2'
  disputes       | "Disputes" | '3'
  overlaps       | "Overlaps" | '4'
}

pub table Pane | title: Str {
  left         | "Left"
  right        | "Right"
  combined     | "Combined"
}

pub type Dialog = write | quit | help

pub data App {
  merge: Merge,
  screen: Screen,
  proposals: Frozen<List<Proposal>>,
  best_matches: Frozen<Map<Id, Id>>,
  selected_proposal: Size = 0,
  selected_dispute: Size = 0,
  selected_home: Size = 0,  // of that dispute's copies
  // It's current only on its own screen and in the question before writing, since working it out
  // would slow each step on the others.
  overlaps: Frozen<Overlaps>,
  selected_overlap: Size = 0,
  is_second_chosen: Bool = false,  // of that row's two folders
  outlines: List<Outline>,         // by pane
  focused_pane: Pane = :left,      // The widgets forget this while another screen is shown.
  dialog: Dialog? = none,
  wants_to_write: Bool = false,  // She has confirmed it, and main hasn't yet tried.
  is_written: Bool = false,
  notice: Text = "",  // what the latest key did, if that isn't plain to see
}

pub fn App.new(take trees: Sources) -> App {
  Comparison { proposals, best_matches } = pairing.compare(trees)
  started = Merge.new(trees)
  App {
    screen: if proposals.is_empty() { :branches } else { :pairings },
    proposals: Frozen.of(proposals),
    best_matches: Frozen.of(best_matches),
    overlaps: Frozen.of(Overlaps.new(started)),
    outlines: [
      Outline.new(rows_of(started.trees.value, :left)),
      Outline.new(rows_of(started.trees.value, :right)),
      Outline.new(started.combined.rows),
    ],
    merge: started,
  }
}

fn rows_of(trees: Sources, side: Side) -> List<Row> {
  top = trees.top(side)
  List.filled_by(trees.nodes[top].end - top, at => {
    node = trees.nodes[top + at]
    Row { id: top + at, depth: node.entry.depth, end: node.end - top }
  })
}

pub fn App.outline(self, pane: Pane) -> edit Outline { @outlines[Int(pane)] }

pub fn App.selected(self, pane: Pane) -> Id { @outline(pane).selected_id() }

// Makes the decisions as one step, or says why not.
pub fn App.decide(edit self, take decisions: List<Decision>) {
  has_changed = @merge.decide(decisions) catch refusal {
    @notice = refusal.message
    return
  }

  @finish_step(has_changed)
}

fn App.finish_step(edit self, has_changed: Bool) {
  if has_changed { @refresh_screens() } else { @notice = "That changes nothing." }
}

pub fn App.discard(edit self, branch: Id) {
  @decide([:discard(branch)])
  spared = @merge.trees.links_in(branch).count(id => @merge.chosen.marks[id] is not :discarded)
  if spared > 0 {
    @notice =
      "{spared.with_noun("link was", "links were")} spared, since x leaves what you placed with i."
  }
}

pub fn App.toggle_pair(edit self, left: Id, right: Id) {
  @decide([if @merge.chosen.partner(left) == right { :unpair(left) } else { :pair(left, right) }])
}

// Either folder may be in a pair with some other, whose name has to stay.
pub fn App.swap_name(edit self, left: Id, right: Id) {
  if @merge.chosen.partner(left) == right {
    @decide([:swap_name(left)])
  } else {
    @notice = Refusal.not_paired.message
  }
}

// A folder that was paired by hand stays as it is.
pub fn App.accept_all(edit self) {
  open =
    @proposals.filter(pair => [pair.left, pair.right].all(id => @merge.chosen.partner(id) is none))
  @decide(open.map(pair => Decision.pair(pair.left, pair.right)))
}

pub fn App.undo(edit self) {
  @notice = if @merge.undo() { "Undone." } else { "There's nothing to undo." }
  @refresh_screens()
}

// Brings the screens' rows and selections up to date with the combined tree.
fn App.refresh_screens(edit self) {
  @outline(:combined).replace_rows(@merge.combined.rows)
  @select_dispute(min(@selected_dispute, max(@merge.combined.disputes.size - 1, 0)))
  if @screen is :overlaps { @refresh_overlaps() }
}

pub fn App.go_to(edit self, screen: Screen) {
  @screen = screen
  if screen is :overlaps { @refresh_overlaps() }
}

fn App.refresh_overlaps(edit self) {
  @overlaps = Frozen.of(Overlaps.new(@merge))
  @select_overlap(min(@selected_overlap, max(@overlaps.rows.size - 1, 0)))
}

pub fn App.select_overlap(edit self, at: Size) {
  (@selected_overlap, @is_second_chosen) = (at, false)
}

// Whether a row is marked "best match".
pub fn App.is_marked(self, row: Overlap) -> Bool {
  @best_matches.get(row.first) == row.second and row.obstacle(@merge) is none
}

// Gives the selected row's disputes to the folder that's chosen.
pub fn App.settle_overlap(edit self) {
  row = @overlaps.rows[@selected_overlap]
  (home, other) = if @is_second_chosen { (row.second, row.first) } else { (row.first, row.second) }
  has_changed = overlaps.settle(edit @merge, home, other) catch _ {
    panic("a pick is never refused")
  }

  @finish_step(has_changed)
}

pub fn App.join_overlap(edit self) {
  row = @overlaps.rows[@selected_overlap]
  if row.obstacle(@merge) is some(refusal) {
    @notice = refusal.message
  } else {
    @decide([:pair(row.first, row.second)])
  }
}

pub fn App.join_marked(edit self) {
  pairs =
    @overlaps.rows.filter(row => @is_marked(row)).map(row => Decision.pair(row.first, row.second))

  // If they're refused or there are none, `decide` says that instead.
  @notice = "Joined {pairs.size.with_noun("pair", "pairs")} of folders."
  @decide(pairs)
}

// It starts at the home that was picked, if there's one.
pub fn App.select_dispute(edit self, at: Size) {
  @selected_dispute = at
  dispute = @merge.combined.disputes.get(at) else return
  @selected_home = dispute.copies.find_where(id => @merge.combined.fates[id] is :kept) else 0
}

// Keeps this copy, and goes on to the next dispute that's open.
pub fn App.pick(edit self, link: Id) {
  @decide([:pick(link)])
  @go_to_open_dispute()
}

fn App.go_to_open_dispute(edit self) {
  disputes = @merge.combined.disputes
  for step in 0..disputes.size {
    at = (@selected_dispute + step) % disputes.size
    if disputes[at].is_open { return @select_dispute(at) }
  }
}

// Settles the open disputes in favor of one collection, as far as it has a single home for each.
pub fn App.settle_rest(edit self, side: Side) {
  (picks, left_open) = @merge.picks_for_side(side)
  @decide(picks)
  if left_open > 0 {
    @notice = "{left_open} still disputed, for lack of a single home on the {side.name}."
  }
}

// Selects the next link that's waiting, going round to the top.
pub fn App.go_to_waiting(edit self, pane: Pane) {
  links = @merge.trees.links_in(@outline(pane).row(0).id)
  waiting = links.filter(id => @merge.combined.fates[id] is :waiting)
  next = waiting.first_where(id => id > @selected(pane)) else waiting.first()
  if next is some(id) {
    @outline(pane).go_to(id)
  } else {
    @notice = "No link is waiting on this side."
  }
}

// Asks her to confirm, or else shows her what's still to be decided.
pub fn App.ask_to_write(edit self) {
  tally = @merge.combined.tally
  if tally.waiting > 0 {
    @screen = :branches
    @notice = "First carry or discard what's waiting: {tally.waiting.with_noun("link", "links")}."
  } else if tally.disputed > 0 {
    @screen = :disputes
    @go_to_open_dispute()
    @notice = "First pick a home for each disputed link."
  } else {
    @refresh_overlaps()
    @dialog = :write
  }
}

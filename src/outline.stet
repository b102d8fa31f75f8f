// A tree on the screen: which of its folders are open, and which line is selected.
import ./layout { Row }
import ./sources { Id }

pub type Outline {
  rows: Frozen<List<Row>>,    // The first is the top, which is always open.
  lines: Frozen<List<Size>>,  // the rows that aren't inside a closed folder
  opened: Set<Id> = Set(),
  pub readonly selected: Size = 0,
}

pub fn Outline.new(take rows: List<Row>) -> Outline {
  require not rows.is_empty()

  Outline { lines: Frozen.of(visible(rows, Set())), rows: Frozen.of(rows) }
}

fn visible(rows: [Row], opened: Set<Id>) -> List<Size> {
  var lines = List<Size>(), at = 0
  while at < rows.size {
    lines.push(at)
    at = if at == 0 or opened.has(rows[at].id) { at + 1 } else { rows[at].end }
  }

  lines
}

pub fn Outline.size(self) -> Size { @lines.size }

pub fn Outline.row(self, line: Size) -> Row { @rows[@lines[line]] }

// A line's row and all that are below it, even in closed folders.
pub fn Outline.branch(self, line: Size) -> [Row] { @rows[@lines[line]..@row(line).end] }

pub fn Outline.selected_id(self) -> Id { @row(@selected).id }

pub fn Outline.is_open(self, line: Size) -> Bool { line == 0 or @opened.has(@row(line).id) }

pub fn Outline.select(edit self, line: Size) {
  require line < @size()

  @selected = line
}

// Opens the selected folder. Only lines below the selected one change.
pub fn Outline.open(edit self) {
  @opened.add(@selected_id())
  @refresh()
}

// Closes the selected folder, or else goes up to the one above.
pub fn Outline.close(edit self) {
  row = @row(@selected)
  if @opened.swap_remove(row.id) and row.end > @lines[@selected] + 1 { return @refresh() }
  while @selected > 0 and @row(@selected).depth >= row.depth { @selected -= 1 }
}

// Opens the folders above a node and selects it, if it's in this tree.
pub fn Outline.go_to(edit self, id: Id) {
  at = @rows.find_where(row => row.id == id) else return
  for above in @rows[..at] {
    if above.end > at { @opened.add(above.id) }
  }

  @refresh()
  @selected = @lines.partition_point(line => line < at)
}

// The selection stays with its node if that's still there.
pub fn Outline.replace_rows(edit self, take rows: List<Row>) {
  require not rows.is_empty()

  id = @selected_id()
  @rows = Frozen.of(rows)
  @refresh()
  @selected = min(@selected, @size() - 1)
  @go_to(id)
}

fn Outline.refresh(edit self) { @lines = Frozen.of(visible(@rows.value, @opened)) }

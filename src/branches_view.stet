// The screen that has both collections side by side, and the tree that's made from them.
import extra/term_ui as ui
import extra/tui { Run, Style }
import ./app { App, Pane }
import ./fates { Fate }
import ./merge { Merge }
import ./path_view
import ./sources { Id }

// With fewer columns than this, the combined tree goes below the other two.
const room_for_three = 120

const dim = Style { dim: true }

pub fn show(edit app: App) {
  ui.autofocus(app.focused_pane.name)
  ui.with_size((columns, _) => {
    ui.row(height: :fill, () => {
      tree(edit app, :left)
      tree(edit app, :right)
      if columns >= room_for_three { tree(edit app, :combined) }
    })

    if columns < room_for_three { tree(edit app, :combined) }
    ui.column(height: :fixed(3), padding: (1, 0), () => {
      if Pane.all.first_where(pane => ui.has_focus(pane.name)) is some(pane) {
        app.focused_pane = pane
        details(app.merge, app.selected(pane))
      }
    })
  })
}

fn tree(edit app: App, pane: Pane) {
  ui.panel(pane.title, width: :fill, height: :fill, () => {
    lines = app.outline(pane).size()
    selected = ui.list(pane.name, lines, app.outline(pane).selected, at => line(app, pane, at))
    app.outline(pane).select(selected)
    if ui.is_pressed(:right) { app.outline(pane).open() }
    if ui.is_pressed(:left) { app.outline(pane).close() }
    if pane is not :combined { source_keys(edit app, pane) }
    if ui.is_pressed(:char('s')) { app.decide([:swap_name(app.selected(pane))]) }
    if ui.is_pressed(:char('a'), help: "carry all") { app.decide([:carry_rest]) }
  })
}

fn source_keys(edit app: App, pane: Pane) {
  id = app.selected(pane)
  if ui.is_pressed(:char('c'), help: "carry") { app.decide([:carry(id)]) }
  if ui.is_pressed(:char('i'), help: "carry into") {
    // If a link is selected there, the branch goes beside it.
    target = app.selected(:combined)
    folder = if app.merge.trees.is_link(target) { app.merge.home(target) } else { target }
    app.decide([:place(id, folder)])
  }

  if ui.is_pressed(:char('x'), help: "discard") { app.discard(id) }
  if ui.is_pressed(:char('b'), help: "put back") { app.decide([:put_back(id)]) }
  if ui.is_pressed(:char('p'), help: "pair") {
    app.toggle_pair(app.selected(:left), app.selected(:right))
  }

  if app.merge.trees.is_link(id) and ui.is_pressed(:char('k')) { app.pick(id) }
  if ui.is_pressed(:char('n'), help: "next waiting") { app.go_to_waiting(pane) }
}

// Each fate has a sign as well as a color, for screens that have none.
table sign(fate: Fate) -> (Str, tui.Color) {
  :waiting   => ("·", :usual)
  :disputed  => ("?", :yellow)
  :kept      => ("+", :green)
  :merged(_) => ("=", :cyan)
  :discarded => ("x", :red)
}

// A folder shows whatever in it most needs attention.
fn summary(merge: Merge, id: Id) -> Fate {
  if merge.trees.is_leaf(id) { return merge.combined.fates[id] }
  inside = merge.trees.links_in(id).map(link => merge.combined.fates[link])
  for fate in [Fate.waiting, :disputed, :kept] {
    if inside.has(fate) { return fate }
  }

  inside.first_where(fate => fate is :merged(_))
    else merge.combined.fates[merge.trees.nodes[id].end - 1]
}

fn line(app: App, pane: Pane, at: Size) {
  merge = app.merge
  row = app.outline(pane).row(at)
  is_link = merge.trees.is_link(row.id)
  (fate, count) = if pane is :combined {
    links = app.outline(pane).branch(at).filter(inner => merge.trees.is_link(inner.id))
    is_disputed = links.any(inner => merge.combined.fates[inner.id] is :disputed)
    (if is_disputed { Fate.disputed } else { :kept }, links.size)
  } else {
    (summary(merge, row.id), merge.trees.links_in(row.id).size)
  }

  (mark, color) = sign(fate)
  arrow = if is_link { "" } else if app.outline(pane).is_open(at) { "▾ " } else { "▸ " }
  label = if pane is :combined {
    merge.label(row.id)
  } else {
    merge.trees.nodes[row.id].entry.label()
  }

  style = Style { bold: not is_link, strike: fate is :discarded, dim: fate is :discarded }
  ui.row(gap: 1, () => {
    ui.styled_text(
      [
        Run { text: "{mark} {"  ".repeat(row.depth)}", style: Style { color } },
        Run { text: arrow + label, style },
      ],
      wraps: false,
      width: :fill,
    )
    copies = merge.trees.copies(row.id).size
    if merge.chosen.partner(row.id) is not none { ui.label("↔", style: Style { color: :magenta }) }
    if not is_link { ui.label("{count}", style: dim) }
    if copies > 1 and pane is not :combined { ui.label("×{copies}", style: dim) }
  })
}

fn details(merge: Merge, id: Id) {
  trees = merge.trees.value
  address = trees.nodes[id].entry.address else return folder_details(merge, id)
  ui.label(address, style: Style { color: :cyan })
  match merge.combined.fates[id] {
    :waiting => ui.label("Waiting to be carried or discarded.")
    :disputed => ui.label("Disputed, since copies of it were carried to different folders.")
    :kept => path_view.show("Kept in ", [merge.home_path(id)])
    :merged(kept) => path_view.show("Merged with its duplicate in ", [merge.home_path(kept)])
    :discarded => ui.label("Discarded.")
  }

  // The line has room for only a few.
  others = trees.copies(id).filter(other => other != id)
  places = others.first_items(3).map(other => trees.folder_path(other))
  if not others.is_empty() {
    path_view.show("{others.size.with_noun("duplicate", "duplicates")}: ", places, dim)
  }
}

fn folder_details(merge: Merge, id: Id) {
  path_view.show("", [merge.trees.path(id)], Style { bold: true })
  ui.label("{merge.combined.tally_of(merge.trees.value, id)}")
  if merge.chosen.partner(id) is some(partner) {
    path_view.show("Paired with ", [merge.trees.path(partner)], Style { color: :magenta })
  }
}

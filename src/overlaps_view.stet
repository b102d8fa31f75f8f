// The screen of folders that overlap, with the selected two side by side.
import extra/term_ui as ui
import extra/tui { Style }
import ./app { App }
import ./merge { Merge }
import ./overlaps { Overlap }
import ./path_view
import ./sources { Id }

const columns = [
  ui.TableColumn { title: "Folder" },
  ui.TableColumn { title: "Other folder" },
  ui.TableColumn { title: "Disputes", width: :fit, align: :right },
  ui.TableColumn { title: "", width: :fixed(17) },
]

const dim = Style { dim: true }

pub fn show(edit app: App) {
  count = app.overlaps.rows.size
  ui.panel("Overlapping folders", height: :fill, () => {
    if count == 0 {
      return ui.text("None. Two folders overlap once they dispute a link.")
    }

    selected = ui.table_list("overlaps", columns, count, app.selected_overlap, (row, column) => {
      cell(app, app.overlaps.rows[row], column)
    })

    if selected != app.selected_overlap { app.select_overlap(selected) }
  })

  scattered = app.overlaps.scattered
  if scattered > 0 {
    ui.label(
      " {scattered.with_noun("dispute has", "disputes have")} three or more homes, and so no row.",
      style: Style { color: :yellow },
    )
  }

  if count == 0 { return }

  row = app.overlaps.rows[app.selected_overlap]
  ui.component("{row.first} {row.second}", () => ui.row(height: :fill, () => {
    folder_panel(app.merge, row, row.first, not app.is_second_chosen)
    folder_panel(app.merge, row, row.second, app.is_second_chosen)
  }))

  if ui.is_pressed(:left) { app.is_second_chosen = false }
  if ui.is_pressed(:right, help: "other folder") { app.is_second_chosen = true }
  if ui.is_pressed(:enter, help: "make it home") { app.settle_overlap() }
  if ui.is_pressed(:char('p'), help: "join") { app.join_overlap() }
  if ui.is_pressed(:char('a'), help: "join marked") { app.join_marked() }
}

fn cell(app: App, row: Overlap, column: Size) {
  match column {
    0 => ui.label(app.merge.label(row.first))
    1 => ui.label(app.merge.label(row.second))
    2 => ui.label("{row.disputes.size}", align: :right)
    else => {
      var remarks = List<Str>()
      if app.is_marked(row) { remarks.push("best match") }
      if row.are_twins { remarks.push("twins") }
      ui.label(remarks.join(", "), style: Style { color: :green })
    }
  }
}

// Lists the row's disputed links by the titles that they'd keep in this folder.
fn folder_panel(merge: Merge, row: Overlap, folder: Id, is_chosen: Bool) {
  border = Style { color: if is_chosen { :cyan } else { :usual }, dim: not is_chosen }
  sign = if is_chosen { "▶ " } else { "" }
  ui.panel("{sign}{merge.label(folder)}", width: :fill, border_style: border, () => {
    path_view.show("", [merge.path(folder)], dim)

    // Twins have the same path, so this tells them apart.
    if merge.trees.is_top(folder) or merge.chosen.partner(folder) is not none {
      ui.label("from both collections", style: dim)
    } else {
      ui.label("from {merge.trees.side(folder).title}", style: dim)
    }

    ui.scroll_list("links {folder}", row.disputes.size, at => {
      link = overlaps.copy_to_keep(merge, merge.combined.disputes[row.disputes[at]], folder)
      ui.label(merge.trees.nodes[link].entry.label())
    })
  })
}

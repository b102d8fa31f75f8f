// What the screen shows, and what each key does.
import extra/term_ui as ui
import ./bookmarks { Entry }

pub data App { left: Frozen<List<Entry>>, right: Frozen<List<Entry>> }

pub fn show(edit app: App) {
  ui.row(() => {
    tree("Left", app.left.value)
    tree("Right", app.right.value)
  })

  if ui.is_pressed(:char('q'), help: "quit") { ui.quit() }
  ui.key_help()
}

fn tree(name: Str, entries: [Entry]) {
  ui.panel(name, () => ui.scroll_list(name, entries.size, row => {
    ui.label("  ".repeat(entries[row].depth) + entries[row].title)
  }))
}

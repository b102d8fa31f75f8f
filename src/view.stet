// What's on every screen, and the keys that work everywhere.
import extra/term_ui as ui
import extra/tui { Style }
import ./app { App, Screen }
import ./branches_view
import ./disputes_view
import ./help_view
import ./overlaps_view
import ./pairings_view

pub fn show(edit app: App) {
  ui.intercept_keys(event => {
    app.notice.clear()

    // This isn't a shortcut, which a dialog would switch off. A second Ctrl-C ends the program.
    has_to_ask =
      event is :key(:char('c'), :ctrl) and app.merge.has_decisions() and app.dialog != :quit
    if has_to_ask { app.dialog = :quit }
    has_to_ask
  })

  screen_titles(edit app)
  match app.screen {
    :pairings => pairings_view.show(edit app)
    :branches => branches_view.show(edit app)
    :disputes => disputes_view.show(edit app)
    :overlaps => overlaps_view.show(edit app)
  }

  if ui.is_pressed(:char('u'), help: "undo") { app.undo() }
  if ui.is_pressed(:char('w'), help: "write") { app.ask_to_write() }
  if ui.is_pressed(:char('q'), help: "quit") {
    if app.merge.has_decisions() { app.dialog = :quit } else { ui.quit() }
  }

  ui.label("{app.merge.combined.tally}", style: Style { bold: true })
  ui.column(height: :fixed(2), () => {
    if app.notice.is_empty() { return ui.key_help() }
    ui.text(app.notice, style: Style { color: :yellow, bold: true })
  })

  if app.dialog is some(dialog) {
    match dialog {
      :write => write_dialog(edit app)
      :quit => quit_dialog(edit app)
      :help => help_view.show(edit app)
    }
  }
}

fn write_dialog(edit app: App) {
  tally = app.merge.combined.tally
  twins = app.overlaps.rows.count(row => row.are_twins)
  ui.dialog("write", "Write the collection and finish?", gap: 1, () => {
    ui.text(
      "{tally.kept} kept, {tally.merged} merged, {tally.discarded} discarded. The record lists each link that isn't kept."
    )
    if twins > 0 {
      ui.text("{twins.with_noun("row of twins remains", "rows of twins remain")} on Overlaps.")
    }

    if ui.is_pressed(:char('y'), help: "write") { (app.dialog, app.wants_to_write) = (none, true) }
    go_back_keys(edit app)
  })
}

fn quit_dialog(edit app: App) {
  ui.dialog("quit", "Quit without writing?", gap: 1, () => {
    ui.text("Your decisions will be lost. Both original files stay as they are.")
    if ui.is_pressed(:char('y'), help: "quit") { ui.quit() }
    go_back_keys(edit app)
  })
}

fn go_back_keys(edit app: App) {
  if ui.is_pressed(:char('n'), help: "go back") or ui.is_pressed(:escape) { app.dialog = none }
  ui.key_help()
}

fn screen_titles(edit app: App) {
  ui.row(gap: 1, () => {
    for screen in Screen.all {
      is_current = screen == app.screen
      title = if is_current {
        "[{screen.key} {screen.title}]"
      } else {
        " {screen.key} {screen.title} "
      }

      ui.label(title, style: Style { bold: is_current, dim: not is_current })
      if ui.is_pressed(:char(screen.key)) { app.go_to(screen) }
    }

    ui.spacer()
    ui.label("? help", style: Style { dim: true })
    if ui.is_pressed(:char('?')) { app.dialog = :help }
  })
}

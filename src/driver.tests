// Types into the screens with no terminal, for the tests of each view.
import extra/term_ui as ui
import ./app { App, Pane }
import ./reader
import ./results { Results }
import ./samples { id_of }
import ./view

pub const down = "\x1b[B"
pub const left_arrow = "\x1b[D"
pub const right_arrow = "\x1b[C"

pub data Driver { app: App, session: ui.Session }

// The collections are outlines, as in samples.tests.
pub fn Driver.new(left: Str, right: Str) -> Driver {
  Driver { app: App.new(samples.both(left, right)), session: ui.Session.new((80, 24)) }
}

// Types the keys, and returns the text on the screen.
pub fn Driver.press(edit self, keys: Str) -> Text {
  @session.send_keys(keys)
  @session.render((edit provider) => with ui.View = edit provider { view.show(edit @app) }).text()
}

// Tabs to the node's tree, selects it, and types the keys.
pub fn Driver.press_on(edit self, path: Str, keys: Str) -> Text {
  pane: Pane = if path.starts_with("L") { :left } else { :right }
  @app.outline(pane).go_to(id_of(@app.merge, path))
  _ = @press("")
  while @session.focused_name() != pane.name { _ = @press("\t") }
  @press(keys)
}

// Carries the folder, selects it in Combined, and presses `i` on the node at `path`.
pub fn Driver.place_in(edit self, folder: Str, path: Str) {
  _ = @press_on(folder, "c")
  @app.outline(:combined).go_to(id_of(@app.merge, folder))
  _ = @press_on(path, "i")
}

// Says yes to the question before writing, and returns the files.
pub fn Driver.write(edit self) -> Results {
  _ = @press("y")
  expect @app.wants_to_write
  Results.of_merge(@app.merge) else panic("nothing is left to decide")
}

// Carries the rest, and expects this outline to be written.
pub fn Driver.expect_written(edit self, outline: Str) {
  _ = @press("aw")
  expect reader.read(@write().collection) == samples.entries(outline)
}

pub fn Driver.home_of(self, path: Str) -> Text? {
  merge = @app.merge
  merge.home_path(try merge.kept_copy(id_of(merge, path)))
}

pub fn Driver.discarded(self) -> List<Text> {
  ids = @app.merge.trees.links_in(0) + @app.merge.trees.links_in(id_of(@app.merge, "R"))
  ids.filter(id => @app.merge.combined.fates[id] is :discarded).map(id => copy @app.merge.title(id))
}

// The titles that a section of the record lists.
pub fn titles_in(section: Str) -> List<Str> {
  section.lines().filter_map(line => line.strip_prefix("Title:   "))
}

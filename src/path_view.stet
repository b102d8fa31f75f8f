// Lines that end in the paths of folders. A path that doesn't fit loses its start, so that the
// folder's own name shows.
import unicode
import extra/term_ui as ui
import extra/tui { Style }

const comma = ", "

pub fn show(lead: Str, paths: [Text], style: Style = Style {}) {
  ui.with_size(height: :fixed(1), (columns, _) => {
    ui.label(lead + fit(paths, columns - unicode.display_width(lead)), style: style)
  })
}

// A path, and how many columns it has been given.
data Slot { path: Text, columns: Int, name_columns: Int }

// Later paths are left out if there's no room for their folders' names.
fn fit(paths: [Text], columns: Int) -> Text {
  var slots = List<Slot>(), room = columns + comma.size
  for path in paths.map(path => as_drawn(path)) {
    width = unicode.display_width(path)
    name = path.split_text(" / ").last() else path
    name_columns = min(unicode.display_width("…{name}"), width)
    room -= comma.size + name_columns
    if room < 0 and not slots.is_empty() { break }
    slots.push(Slot { path, columns: min(width, columns), name_columns })
  }

  for _ in columns..slots.sum(slot => slot.columns + comma.size) - comma.size {
    widest = slots.find_max_by(slot => slot.columns - slot.name_columns) else break
    slots[widest].columns -= 1
  }

  slots.map(slot => unicode.truncate_start(slot.path, slot.columns)).join(comma)
}

// Control characters have no width of their own, but a label gives them some.
fn as_drawn(path: Str) -> Text {
  var drawn = ""
  for char in path.chars {
    drawn.push_char(match Int(char) {
      9 => ' '
      0..=31 | 127..=159 => '?'
      else => char
    })
  }

  drawn
}

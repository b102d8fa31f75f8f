// A collection's links and folders, and how two of them become one.

// A link or a folder. A collection is a list of these in reading order, so a folder holds the
// deeper entries that follow it.
pub data Entry {
  depth: Size,  // how many folders it's in
  title: Text,
  address: Text? = none,  // A folder has none.
  note: Text = "",
  // Dates, icons, tags and the like, by their names in lower case.
  attributes: List<(Text, Text)> = [],
}

pub fn Entry.is_link(self) -> Bool { @address is not none }

// What to call it on the screen, even if it has no title.
pub fn Entry.label(self) -> Str {
  if not @title.is_blank() {
    @title
  } else if @address is some(address) {
    address
  } else {
    "(no name)"
  }
}

// The text has the note, and has each of its lines as a whole line.
pub spec fn has_note(text: [u8], note: [u8]) -> Bool {
  opaque
  text.contains(note)
    and (note.size == 0 or every line in note.parts('\n') { text.parts('\n').has(line) })
}

// Adds what a duplicate knows that this entry doesn't: its note, its tags and any other attribute.
pub fn Entry.absorb(edit self, other: Entry) {
  claim @depth == old @depth and @title == old @title and @address == old @address
  claim @note.starts_with(old @note)
  claim has_note(@note, other.note)
  claim every note: Text {
    if has_note(old @note, note) { has_note(@note, note) }
  }

  @note = add_note(@note, other.note)
  for (name, value) in other.attributes {
    at = @attributes.find_where(((own, _)) => own == name) else {
      @attributes.push((name, value))
      continue
    }

    if name == "tags" {
      var tags = List<Text>()
      for tag in "{@attributes[at].1},{value}".split(',') {
        if not tag.is_blank() { tags.push_unique(tag.trim()) }
      }

      @attributes[at].1 = tags.join(",")
    }
  }
}

fn add_note(take notes: Text, note: Str) -> Text {
  claim result.starts_with(old notes) and has_note(result, note)
  claim every earlier: Text {
    if has_note(old notes, earlier) { has_note(result, earlier) }
  }

  if notes.is_empty() { return note }
  if note.is_empty() or has_whole_lines(notes, note) { return notes }
  notes + "\n" + note
}

// "Chapter 1" is in "Chapter 12", but it isn't the same note.
fn has_whole_lines(notes: Str, note: Str) -> Bool {
  claim if result { has_note(notes, note) }

  lines = notes.split('\n').list()
  notes.contains(note) and note.split('\n').list().all(line => lines.has(line))
}

pub proof fn has_itself(note: [u8]) { claim has_note(note, note) }

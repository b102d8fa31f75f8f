import ./driver { Driver, down, left_arrow, right_arrow, titles_in }
import ./overlaps { Overlaps }
import ./reader
import ./samples { id_of }

fn grown_apart() -> Driver {
  Driver.new(
    "Physics[ A B C T P1 P2 P3 P4 ] Reading[ D E R1 R2 ] Recipes[ Soup ]",
    "Science[ A B C T D E S1 S2 ] Later[ T L1 ] Recipes[ Cake ]",
  )
}

// Carries everything, and goes to Overlaps.
fn on_overlaps(take user: Driver) -> Driver {
  _ = user.press("2a4")
  user
}

// The rows on the screen, with one space between their words.
fn Driver.rows(edit self) -> List<Text> {
  screen = @press("")
  below_heading = screen.cut_text("Other folder").1 else return []
  lines = below_heading.lines()[1..].map(line => line.replace("│", " ").words().list().join(" "))
  lines[..lines.find_where(line => line.is_empty() or line.starts_with("╰")) else lines.size]
}

const first_rows: List<Text> = [
  "Physics Science 3 best match",
  "Reading Science 2",
  "Recipes Recipes 0 twins",
]

fn Driver.expect_first_rows(edit self) {
  screen = @press("")
  expect screen.contains("0 waiting, 13 disputed, 11 kept, 0 merged, 0 discarded")
  expect screen.contains("1 dispute has three or more homes") and @rows() == first_rows
}

// Types the keys, and expects the message and no step.
fn Driver.expect_no_step(edit self, keys: Str, message: Str) {
  (before, rows) = (copy @app.merge.chosen.value, @rows())
  expect @press(keys).contains(message)
  expect @app.merge.chosen.value == before and @rows() == rows
}

// What the screen shows.

test "Overlaps follows the combined tree, also after an undo" {
  var user = grown_apart()
  expect user.app.proposals.is_empty()
  expect user.press("4").contains("None.") and not user.press("").contains("three or more")
  _ = user.press("2a4")
  user.expect_first_rows()
  expect user.press("u").contains("None.") and not user.press("").contains("three or more")
}

test "disputes with three homes are counted even if there's no row" {
  var user = on_overlaps(Driver.new("A[ a b ] B[ a b ]", "X[ a b ]"))
  expect user.rows().is_empty() and user.press("").contains("2 disputes have three or more homes")
}

test "the selected row shows its folders' paths and its disputed links" {
  var user = on_overlaps(grown_apart())
  var screen = user.press("")
  expect screen.contains("Combined / Physics") and screen.contains("Combined / Science")
  expect ["A", "B", "C", "T", "D"].map(title => screen.count("│{title} ")) == [2, 2, 2, 0, 0]
  expect screen.contains("▶ Physics") and user.press(right_arrow).contains("▶ Science")
  expect user.press(right_arrow).contains("▶ Science")
    and user.press(left_arrow).contains("▶ Physics")

  screen = user.press(right_arrow + down)
  expect screen.contains("▶ Reading") and screen.contains("Combined / Reading")
  expect ["A", "D", "E"].map(title => screen.count("│{title} ")) == [0, 2, 2]
  screen = user.press(down)
  expect screen.contains("from Left") and screen.contains("from Right")
}

test "a row's links can be scrolled, and its keys still work there" {
  links = List.filled_by(30, at => "link{at}").join(" ")
  var user = on_overlaps(Driver.new("A[ {links} ]", "X[ {links} ]"))
  expect not user.press("").contains("link29") and user.press("\t\x1b[F").contains("link29")
  expect user.press("{right_arrow}\r").contains("0 disputed")
  expect user.home_of("L/A/link29") == "Combined / X"
}

test "a mark goes by the original collections, and needs both folders unpaired" {
  var user = on_overlaps(Driver.new("A[ a b c d ] B[ e ]", "A[ a b x y ]"))
  expect user.rows() == ["A A 2 best match, twins"]
  _ = user.press("3x4")
  expect user.rows() == ["A A 1 best match, twins"]
  _ = user.press("2")
  _ = user.press_on("L/B", "")
  _ = user.press_on("R/A", "p4")
  expect user.rows() == ["A B 1"]
}

test "a folder with no name is labeled on Branches and Overlaps, and blank elsewhere" {
  var user = Driver.new("[ One Two ]", "Misc[ One Three ]")
  expect user.press("2a").count("▸ (no name)") == 2
  screen = user.press("3")
  expect screen.contains("│▶   ") and not screen.contains("(no name)")
  expect user.press("4").contains("▶ (no name)") and user.rows() == ["(no name) Misc 1"]
  _ = user.press("\rw")
  files = user.write()
  expect files.collection.contains("<H3></H3>") and files.record.contains("Kept in: Combined / \n")
}

test "with no rows, the keys of Overlaps change nothing" {
  var user = grown_apart()
  user.expect_no_step("4" + each("\r", "p", "a"), "24 waiting")
  expect not user.app.merge.has_decisions()
}

test "whatever is pressed, the overlaps on view are current, and only p or a joins folders" (
  presses: [u8; 40],
) {
  keys = [
    "2a",
    "3",
    "4",
    "4",
    "\r",
    "\r",
    "a",
    "p",
    "u",
    "x",
    "l",
    "w",
    "n",
    "\t",
    down,
    right_arrow,
  ]
  var user = on_overlaps(grown_apart())
  folders = ["L/Physics", "L/Reading", "L/Recipes"].map(path => id_of(user.app.merge, path))
  for choice in presses {
    key = keys[choice % keys.size]
    before = folders.map(id => user.app.merge.chosen.partner(id))
    _ = user.press(key)
    if key is not "a" | "p" | "u" {
      expect folders.map(id => user.app.merge.chosen.partner(id)) == before
    }

    if user.app.screen is :overlaps or user.app.dialog == :write {
      expect user.app.overlaps.value == Overlaps.new(user.app.merge)
    }
  }
}

// Choosing a home with Enter.

test "Enter gives a row's disputes to the chosen folder, as one step" {
  var user = on_overlaps(grown_apart())
  screen = user.press("{right_arrow}\r")
  expect screen.contains("0 waiting, 7 disputed, 14 kept, 3 merged, 0 discarded")
  for title in ["A", "B", "C"] {
    expect user.app.merge.kept_copy(id_of(user.app.merge, "L/Physics/{title}"))
      == id_of(user.app.merge, "R/Science/{title}")
    expect user.home_of("L/Physics/{title}") == "Combined / Science"
  }

  expect user.app.merge.combined.fates[id_of(user.app.merge, "L/Physics/T")] is :disputed
  expect user.rows() == first_rows[1..] and screen.contains("▶ Reading")
  _ = user.press("u")
  user.expect_first_rows()
}

test "Enter leaves alone a dispute that was already settled" {
  var user = grown_apart()
  _ = user.press("a3{right_arrow}\r4")
  expect user.rows()[..2] == ["Physics Science 2 best match", "Reading Science 2"]
  _ = user.press("\r")
  expect ["A", "B", "C"].map(title => user.home_of("L/Physics/{title}") else "")
    == ["Combined / Science", "Combined / Physics", "Combined / Physics"]
}

test "after Enter the selection keeps its position, or goes to the last row" {
  var user = on_overlaps(Driver.new("A[ a ] B[ b ] C[ c ] D[ d ]", "X[ a b c d ]"))
  expect user.press("{down}{down}\r").contains("▶ D")
  expect user.press("\r").contains("▶ B")
  expect user.press("\r\r").contains("None.")
}

// Joining folders with p and a.

test "p joins a row that isn't marked, but not the top" {
  var user = on_overlaps(Driver.new("W Tax[ X Y ]", "Garden[ W X Z ]"))
  expect user.rows() == ["Combined Garden 1", "Tax Garden 1"]
  user.expect_no_step("a", "That changes nothing.")
  user.expect_no_step("p", "The top can't be joined")
  _ = user.press("{down}p")
  expect user.app.merge.chosen.partner(id_of(user.app.merge, "L/Tax"))
    == id_of(user.app.merge, "R/Garden")
  expect user.rows() == ["Combined Tax 1"]
}

test "p doesn't join two folders of one collection" {
  (left, right) = each(("A[ a ] B[ a ]", ""), ("", "A[ a ] B[ a ]"))
  var user = on_overlaps(Driver.new(left, right))
  user.expect_no_step("p", "from one collection")
}

test "a joins the marked rows as one step, and says how many" {
  var user = on_overlaps(grown_apart())
  screen = user.press("a")
  expect screen.contains("Joined 1 pair of folders.")
  expect screen.contains("0 waiting, 7 disputed, 14 kept, 3 merged, 0 discarded")
  expect user.rows() == ["Physics Reading 2", "Physics Later 1", "Recipes Recipes 0 twins"]
  user.expect_no_step("p", "already in a pair")
  user.expect_no_step("{down}p", "already in a pair")
  _ = user.press("u")
  user.expect_first_rows()
}

test "a joins only the rows that are there when it's pressed" {
  // The two S folders are best matches, but have no row until their parents are one.
  var user = Driver.new("A[ a b c d S[ s t ] ] B[ e f g h ]", "X[ a b S[ s t x ] ] Y[ e f ]")
  _ = user.press("2a")
  user.app.decide([
    :pick(id_of(user.app.merge, "L/A/S/s")),
    :pick(id_of(user.app.merge, "L/A/S/t")),
  ])
  _ = user.press("4")
  expect user.rows() == ["A X 2 best match", "B Y 2 best match"]
  expect user.press("a").contains("Joined 2 pairs") and user.rows() == ["S S 0 best match, twins"]
  expect user.press("u").contains("8 disputed")
}

test "folders aren't joined if one would be inside itself" {
  var user = grown_apart()
  _ = user.press("a")
  user.app.outline(:combined).go_to(id_of(user.app.merge, "R/Science"))
  _ = user.press_on("L/Physics", "i4")
  expect user.rows() == first_rows
  user.expect_no_step(each("p", "a"), "inside itself")
}

test "a is refused as a whole, even if each row could be joined alone" {
  var user = Driver.new("A[ a b c d ] B[ e f g h ] C[ i j k l ]", "X[ a b ] Y[ e f ] Z[ i j ]")
  _ = user.press("a")
  user.app.decide([
    :place(id_of(user.app.merge, "L/B"), id_of(user.app.merge, "R/Z")),
    :place(id_of(user.app.merge, "L/C"), id_of(user.app.merge, "R/Y")),
  ])
  _ = user.press("4")
  user.expect_no_step("a", "inside itself")
  _ = user.press(down.repeat(each(0..3)) + "p")
  expect user.rows().size == 2
}

// Writing from here.

test "a whole merge is settled on Overlaps" {
  var user = on_overlaps(grown_apart())
  _ = user.press("a{right_arrow}\r\rp")
  expect user.rows().is_empty()
  screen = user.press("w")
  expect screen.contains("and finish?") and not screen.contains("twins")
  files = user.write()
  expect reader.read(files.collection) == samples.entries(
    "Physics[ A B C T P1 P2 P3 P4 S1 S2 ] Reading[ D E R1 R2 ] Recipes[ Soup Cake ] Later[ L1 ]"
  )
  expect titles_in(files.record.cut_text("LINKS MERGED").1 else "").size == 7
}

test "twins don't stop a write, but the question counts them" {
  var user = grown_apart()
  _ = user.press("a3l4")
  expect user.rows() == ["Recipes Recipes 0 twins"]
  user.expect_no_step("\r", "That changes nothing.")
  expect user.press("w").contains("1 row of twins remains")
  files = user.write()
  expect reader.read(files.collection) == samples.entries(
    "Physics[ A B C T P1 P2 P3 P4 ] Reading[ D E R1 R2 ] Recipes[ Soup ] Science[ S1 S2 ] Later[ L1 ] Recipes[ Cake ]"
  )
}

test "twins are counted even if she has never been to Overlaps" {
  var user = Driver.new("A[ a ] B[ b ]", "A[ x ] B[ y ]")
  expect user.press("aw").contains("2 rows of twins remain")
}

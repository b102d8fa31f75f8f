import ./driver { Driver, down, right_arrow, titles_in }
import ./reader
import ./results
import ./samples { id_of }

fn with_old_folders() -> Driver {
  Driver.new(
    "Thesis[ Paper ] Old[ Keeper Junk Maps[ Atlas ] ]",
    "Extra Attic[ Spare Charts[ Tides ] ]",
  )
}

fn Driver.place_in_thesis(edit self, path: Str) { @place_in("L/Thesis", path) }

test "branches are carried, discarded, put back and undone" {
  var user = Driver.new("Reefs[ a b ] Junk[ z ]", "Misc[ c ]")
  expect user.press("").contains("4 waiting, 0 disputed, 0 kept, 0 merged, 0 discarded")
  expect user.press("{down}c{down}x")
    .contains("1 waiting, 0 disputed, 2 kept, 0 merged, 1 discarded")
  expect user.press("").count("+   ▸ Reefs") == 2 and user.press("").contains("x   ▸ Junk")
  expect user.press("b").contains("·   ▸ Junk")
  expect user.press("u").contains("x   ▸ Junk")
  expect user.press("a").contains("0 waiting, 0 disputed, 3 kept, 0 merged, 1 discarded")
  expect user.press("a").contains("That changes nothing.")
}

test "n finds each link that's waiting, and its duplicates are named" {
  var user = Driver.new("A[ B[ a ] ] b", "X[ a ]")
  screen = user.press("2n")
  expect screen.contains("https://a.test") and screen.contains("1 duplicate: R / X")
  expect user.press("n").contains("https://b.test")
  expect user.press("cn").contains("https://a.test")
  expect user.press("cn").contains("No link is waiting on this side.")
}

test "k keeps the selected copy in place of its duplicates" {
  var user = Driver.new("a", "a")
  expect user.press("a\t{down}").contains("Merged with its duplicate")
  expect user.press("k").contains("Kept in Combined")
}

// Placing with i, and what x then spares.

test "a branch is placed in the folder that's selected in the combined tree" {
  var user = Driver.new("Reefs[ a ]", "Misc[ c ]")
  _ = user.press("c\t{down}\t{down}{right_arrow}\t\t")
  expect user.press("i{right_arrow}{down}").contains("Kept in Combined / Reefs / Misc")
  expect user.press("\t\t{down}i").contains("That would put a folder inside itself.")
}

test "a link that was placed is spared when its folder is discarded" {
  var user = with_old_folders()
  user.place_in_thesis("L/Old/Keeper")
  screen = user.press_on("L/Old", "x")
  expect screen.contains("3 waiting, 0 disputed, 2 kept, 0 merged, 2 discarded")
  expect screen.contains("1 link was spared")

  _ = user.press("awy")
  files = results.Results.of_merge(user.app.merge) else panic("nothing is left to decide")
  expect reader.read(files.collection)
    == samples.entries("Thesis[ Paper Keeper ] Extra Attic[ Spare Charts[ Tides ] ]")
  (links, some(folders)) = files.record.cut_text("FOLDERS LEFT OUT") else panic("it has those")
  expect titles_in(links.cut_text("LINKS MERGED").0) == ["Junk", "Atlas"]
  expect titles_in(folders) == ["Old", "Maps"]
}

test "a subfolder that was placed is spared each time, until it's discarded itself" {
  var user = with_old_folders()
  user.place_in_thesis("L/Old/Maps")
  for _ in 0..2 {
    screen = user.press_on("L/Old", "x")
    expect user.discarded() == ["Keeper", "Junk"] and screen.contains("1 link was spared")
    expect user.home_of("L/Old/Maps/Atlas") == "Combined / Thesis / Maps"
  }

  expect not user.press_on("L/Old/Maps", "x").contains("spared")
  expect user.discarded() == ["Keeper", "Junk", "Atlas"]
  _ = user.press("u")
  expect user.home_of("L/Old/Maps/Atlas") == "Combined / Thesis / Maps"
}

test "a link that was placed is spared when its whole collection is discarded" {
  var user = with_old_folders()
  user.place_in_thesis("R/Attic/Charts/Tides")
  _ = user.press_on("R", "x")
  expect user.discarded() == ["Extra", "Spare"]
  expect user.home_of("R/Attic/Charts/Tides") == "Combined / Thesis"
}

test "a link that was put back isn't spared" {
  var user = with_old_folders()
  user.place_in_thesis("L/Old/Keeper")
  _ = user.press("ba")
  screen = user.press_on("L/Old", "x")
  expect screen.contains("0 waiting, 0 disputed, 4 kept, 0 merged, 3 discarded")
  expect not screen.contains("spared")
}

test "the count of what's spared leaves out folders, and links that were already discarded" {
  var user = Driver.new("Thesis[ a ] Old[ b Maps[ c d e Empty[ ] ] ]", "")
  user.place_in_thesis("L/Old/Maps")
  _ = user.press_on("L/Old/Maps/c", "x")
  _ = user.press_on("L/Old/Maps/d", "b")
  screen = user.press_on("L/Old", "x")
  expect screen.contains("1 waiting, 0 disputed, 2 kept, 0 merged, 2 discarded")
  expect screen.contains("2 links were spared")
}

test "a link that was placed is discarded by x on itself, or on its dispute" {
  var user = Driver.new("Thesis[ a ] Old[ b ]", "b")
  user.place_in_thesis("L/Old/b")
  expect not user.press("x").contains("spared") and user.discarded() == ["b"]
  expect not user.press_on("L/Old", "x").contains("spared")
  expect user.press("ua3").contains("2 disputed")
  expect user.press("x").contains("0 disputed") and user.discarded() == ["b", "b"]
}

// Placing a pair, and putting back one of its folders.

fn with_papers_and_cite() -> Driver {
  Driver.new("Keep[ Atlas ] Papers[ Buoys ]", "Old[ Junk Cite[ Coral ] ]")
}

fn Driver.pair_papers_with_cite(edit self) {
  _ = @press_on("L/Papers", "")
  _ = @press_on("R/Old/Cite", "p")
}

fn with_cite_placed_in_later() -> Driver {
  var user = Driver.new("Keep[ Atlas ] Later[ Dunes ] Papers[ Buoys ]", "Old[ Junk Cite[ Coral ] ]")
  for folder in ["L/Keep", "L/Later"] { _ = user.press_on(folder, "c") }
  user.pair_papers_with_cite()
  user.place_in("L/Later", "R/Old/Cite")
  user
}

test "both folders of a pair are spared, whichever was placed" {
  var user = with_old_folders()
  _ = user.press_on("L/Old/Maps", "")
  _ = user.press_on("R/Attic/Charts", "p")
  user.place_in_thesis(each("L/Old/Maps", "R/Attic/Charts"))
  _ = user.press_on("R/Attic", "x")
  expect user.discarded() == ["Spare"]
  _ = user.press_on("L/Old", "x")
  for link in ["L/Old/Maps/Atlas", "R/Attic/Charts/Tides"] {
    expect user.home_of(link) == "Combined / Thesis / Maps"
  }
}

test "a pair stays where its right folder was placed when the left one is put back" {
  (put_back, tally) = each(
    ("L/Papers", "1 waiting, 0 disputed, 2 kept, 0 merged, 1 discarded"),
    ("L", "2 waiting, 0 disputed, 1 kept, 0 merged, 1 discarded"),
  )
  var user = with_papers_and_cite()
  user.pair_papers_with_cite()
  user.place_in("L/Keep", "R/Old/Cite")
  _ = user.press_on(put_back, "b")
  screen = user.press_on("R/Old", "x")
  expect screen.contains("1 link was spared") and screen.contains(tally)
  user.expect_written("Keep[ Atlas Papers[ Buoys Coral ] ]")
}

test "nothing is spared once the folder that placed a pair is put back" {
  var user = with_papers_and_cite()
  user.pair_papers_with_cite()
  user.place_in("L/Keep", "R/Old/Cite")
  _ = user.press_on("R/Old/Cite", "b")
  screen = user.press_on("R/Old", "x")
  expect not screen.contains("spared")
  expect screen.contains("0 waiting, 0 disputed, 2 kept, 0 merged, 2 discarded")
  user.expect_written("Keep[ Atlas ] Papers[ Buoys ]")
}

test "two folders that each had their own i are spared until both are put back" {
  (first, second) = each(("L/Papers", "R/Old/Cite"), ("R/Old/Cite", "L/Papers"))
  var user = with_papers_and_cite()
  user.place_in("L/Keep", "L/Papers")
  user.place_in("L/Keep", "R/Old/Cite")
  user.pair_papers_with_cite()
  _ = user.press_on(first, "b")
  _ = user.press_on("R/Old", "x")
  expect user.discarded() == ["Junk"]
  expect user.app.merge.path(id_of(user.app.merge, "L/Papers")) == "Combined / Keep / Papers"
  _ = user.press_on(second, "b")
  _ = user.press_on("R/Old", "x")
  expect user.discarded() == ["Junk", "Coral"]
}

test "a pair returns to where its left folder was placed when the right one is put back" {
  var user = Driver.new("Keep[ a ] Papers[ b ] Later[ c ]", "Old[ Cite[ d ] ]")
  user.pair_papers_with_cite()
  user.place_in("L/Keep", "L/Papers")
  user.place_in("L/Later", "R/Old/Cite")
  expect user.home_of("L/Papers/b") == "Combined / Later / Papers"
  _ = user.press_on("R/Old/Cite", "b")
  _ = user.press_on("L", "x")
  expect user.home_of("L/Papers/b") == "Combined / Keep / Papers"
}

test "a pair that its left folder placed last returns with it, and the right one is still spared" {
  var user = with_cite_placed_in_later()
  user.place_in("L/Keep", "L/Papers")
  _ = user.press_on("L/Papers", "b")
  expect user.press_on("R/Old", "x").contains("1 link was spared")
  user.expect_written("Keep[ Atlas ] Later[ Dunes ] Papers[ Buoys Coral ]")
  expect user.discarded() == ["Junk"]
}

test "a left folder stays where its withdrawn pair was placed, and is still spared" {
  var user = with_cite_placed_in_later()
  user.pair_papers_with_cite()  // The second time withdraws the pair.
  _ = user.press_on("R/Old/Cite", "b")
  expect user.press_on("L", "x").contains("1 link was spared")
  user.expect_written("Later[ Papers[ Buoys ] ] Old[ Junk Cite[ Coral ] ]")
}

// Which tree has the focus.

fn Driver.is_on_trees(self) -> Bool { @app.screen is :branches and @app.dialog is none }

test "the focus stays when the screen gets wide enough for three columns" {
  var user = Driver.new("a", "b")
  _ = user.press("\t\t")
  user.session.resize((140, 30))
  expect user.press("").lines().any(line => line.contains("Left") and line.contains("Combined"))
  expect user.session.focused_name() == "combined"
}

test "x goes to the tree that had the focus before she left Branches" {
  var user = with_old_folders()
  _ = user.press("{down}\t{down}{down}" + each("32", "12", "3w") + "x")
  expect user.discarded() == ["Spare", "Tides"]
  expect user.app.merge.combined.fates[id_of(user.app.merge, "L/Thesis/Paper")] is :waiting
}

test "only Tab or a click moves the focus to another tree" (steps: [(u8, u8); 30]) {
  keys = ["\t", "\t", "1", "2", "2", "3", "4", "w", "?", "\x1b", "n", "a"]
  var user = Driver.new("A[ a b ] d", "X[ a b ] Y[ c d ]"), focused: Text? = "left"
  _ = user.press("")
  for (kind, choice) in steps {
    was_on_trees = user.is_on_trees()
    var may_move = false
    match kind % 8 {
      0 => user.session.resize((choice + 1, choice % 40 + 1))
      1 | 2 => {
        events = user.session.active_events()
        event = events[choice % events.size]
        may_move = event is :key(:tab, _) or event is not :key(_, _)
        user.session.send_event(event)
      }
      else => {
        may_move = keys[choice % keys.size] == "\t"
        user.session.send_keys(keys[choice % keys.size])
      }
    }

    _ = user.press("")
    if user.session.has_quit() { return }
    if not user.is_on_trees() { continue }
    if was_on_trees and may_move { focused = user.session.focused_name() }
    expect user.session.focused_name() == focused
  }
}

test "a Tab counts even if she leaves Branches with the very next key" {
  var user = with_old_folders()
  (tabs, tree) = each(("", "left"), ("\t", "right"), ("\t\t", "combined"), ("\x1b[Z", "combined"))
  _ = user.press(tabs + each("32", "3?q2", "32?q", "13w"))
  expect user.session.focused_name() == tree
}

import ./driver { Driver, down }
import ./reader
import ./samples

test "it says so if there's no pair to propose" {
  var user = Driver.new("A[ a ]", "A[ b ]")
  expect user.press("1\ras").contains("No two folders")
}

test "a proposed pair is joined only once it's accepted" {
  var user = Driver.new("Reefs[ a b c ]", "Coral[ a b d ]")
  screen = user.press("")
  expect screen.contains("[ ] Reefs") and screen.contains("2 of 4")
  expect screen.count("= a") == 2 and not screen.contains("= d")
  expect user.press("2a").contains("4 disputed")
  expect user.press("1\r").contains("[x] Reefs (name kept)")
  expect user.press("s").contains("Coral (name kept)")
  expect user.press("2").count("▸ Coral") == 2 and user.press("").contains("4 kept, 2 merged")
  expect user.press("1 ").contains("4 disputed")
}

test "folders can be paired by hand, and accepting all leaves those alone" {
  var user = Driver.new("A[ a ] B[ b ]", "X[ x ] Y[ a ] Z[ b ]")
  expect user.press("2p").contains("Select a folder below the top of each collection.")
  expect user.press("{down}\t{down}p").contains("Paired with L / A")
  screen = user.press("1a")
  expect screen.contains("[ ] A") and screen.contains("[x] B")
  expect user.press("\r").contains("already in a pair")
}

test "s on a proposal that isn't accepted changes nothing, even if its folder is in a pair" {
  var user = Driver.new("Thesis[ One ]", "To_cite[ One ] Misc[ Two ]")
  screen = user.press("2{down}\t{down}{down}p1s")
  expect screen.contains("[ ] Thesis") and screen.contains("That isn't a paired folder.")
  _ = user.press("2a3lw")
  expect reader.read(user.write().collection) == samples.entries("Thesis[ One Two ]")
}

test "whatever is paired, s renames just the selected pair, or says that there's none" (
  by_hand: List<(u8, u8)>,
  line: u8,
) {
  var user = Driver.new("A[ a ] B[ b ] C[ c ]", "X[ a ] Y[ b ] Z[ z ]")
  (lefts, rights) = ([1, 3, 5], [8, 10, 12])
  for (a, b) in by_hand { user.app.toggle_pair(lefts[a % 3], rights[b % 3]) }
  screen_keys = each("1", "2a", "2a\t", "2a\t\t")
  _ = user.press(screen_keys + down.repeat(line % 4))

  before = copy user.app.merge.chosen.value
  selected: sources.Id? = if screen_keys == "1" {
    row = user.app.proposals[user.app.selected_proposal]
    if before.partner(row.left) == row.right { row.left } else { none }
  } else {
    id = user.app.selected(user.app.focused_pane)
    before.partner(id).map(partner => min(id, partner))
  }

  expect user.press("s").contains("That isn't a paired folder.") == (selected is none)
  after = user.app.merge.chosen.value
  for id in lefts {
    expect (after.namesake(id) != before.namesake(id)) == (selected == id)
  }

  expect selected is not none or after == before
}

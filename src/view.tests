// The keys that work on every screen. Each screen's own tests are beside its view.
import ./driver { Driver }
import ./samples

test "w leads to whatever is undecided, and then asks" {
  var user = Driver.new("A[ a b ]", "X[ a c ]")
  expect user.press("3w").contains("what's waiting: 4 links") and user.app.screen == :branches
  expect user.press("aw").contains("First pick a home") and user.app.screen == :disputes
  expect user.press("\rw").contains("3 kept, 1 merged, 0 discarded. The record")
  expect not user.press("n").contains("The record") and not user.app.wants_to_write
  _ = user.press("wy")
  expect user.app.wants_to_write
}

test "decisions aren't thrown away by one key" {
  var user = Driver.new("a", "b")
  key = each("q", "\x03")
  expect user.press("c{key}").contains("Quit without writing?") and not user.session.has_quit()
  expect user.press("n").contains("1 kept") and not user.session.has_quit()
  _ = user.press(key + each("y", "\x03"))
  expect user.session.has_quit()
}

test "Ctrl-C asks about quitting from inside another dialog" {
  var user = Driver.new("a", "b")
  _ = user.press("a" + each("?", "w"))
  expect user.press("\x03").contains("Quit without writing?") and not user.session.has_quit()
  expect user.press("n").contains("2 kept") and not user.session.has_quit()
}

test "no keys break the screen, whatever its size" (
  left: [u8; 10],
  right: [u8; 10],
  size: (u8, u8),
  presses: [u8; 30],
  starts_carried: Bool,
) {
  var user = Driver.new(samples.generated(left), samples.generated(right))
  user.session.resize((size.0 + 1, size.1 % 40 + 1))
  _ = user.press(if starts_carried { "2a4" } else { "" })
  for choice in presses {
    events = user.session.active_events()
    user.session.send_event(events[choice % events.size])
    _ = user.press("")
    if user.app.wants_to_write {
      expect user.app.merge.is_finished()
      user.app.wants_to_write = false
    }
  }
}

test "after any keys, Ctrl-C asks if there's work to lose, and otherwise quits" (
  presses: List<u8>,
) {
  var user = Driver.new("A[ a b ]", "X[ a b ] c")
  _ = user.press("")
  for choice in presses.first_items(20) {
    events = user.session.active_events()
    user.session.send_event(events[choice % events.size])
    _ = user.press("")
    if user.session.has_quit() { return }
  }

  has_to_ask = user.app.merge.has_decisions() and not user.press("").contains("Quit without")
  screen = user.press("\x03")
  expect user.session.has_quit() != has_to_ask
  expect not has_to_ask or screen.contains("Quit without")
}

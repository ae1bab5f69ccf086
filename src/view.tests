// What holds on every screen. The tests of each screen and feature are in screens/.
import ./screens/player { Player, all_keys, escape, in_chooser, in_review, on_stage }

test "V, T and Q work in the menu with Caps Lock on" {
  var player = Player.new()
  player.press("V")
  expect player.sees("The game is playing")
  player.press(escape)
  player.press("T")
  expect player.sees("Type a tune") and player.app.draft == ""
  player.press("Q")
  expect player.app.draft == "Q" and not player.session.has_quit()
  player.press(escape)
  player.press("Q")
  expect player.session.has_quit()
}

test "R and V work in a review with Caps Lock on" {
  (key, footer) = each(("R", "Space pause   Esc back"), ("V", "The game is playing the easy way"))
  var player = in_review()
  player.press(key)
  expect player.screen().lines().any(line => line.trim().starts_with(footer))
  expect player.run().now() == 0
}

test "each capital does what its small letter does, on every screen but the one for typing" {
  var start = each(Player.new(), on_stage(), in_review(), in_chooser())
  start.press(each("", "v"))  // From the menu or a review, v starts a demonstration.
  for letter in "abcdefghijklmnopqrstuvwxyz".chars {
    var small = copy start, capital = copy start
    small.press("{letter}")
    capital.press("{letter}".upper_ascii())
    expect capital.app == small.app and capital.session.has_quit() == small.session.has_quit()
  }
}

type Action = key(u8) | wait(u8) | resize(u8, u8)

test "no keys, waits or sizes make it panic" (actions: List<Action>) {
  var player = Player.new()
  player.press("tC E\r")
  for action in actions.first_items(30) {
    match action {
      :key(choice) => player.press(all_keys[choice % all_keys.size])
      :wait(length) => player.wait(Int(length) * 25)
      :resize(columns, rows) => player.session.resize((Int(columns), Int(rows) / 4))
    }
  }

  _ = player.screen()
}

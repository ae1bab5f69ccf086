// Tests that span the screens. Those of one screen or feature are in screens/.
import ./screens/player { Player, all_keys, escape, in_chooser, in_review, left, on_stage }

test "README.md's first tune goes as it's shown" {
  var player = Player.new()
  player.press("tE D C\r{left.repeat(30)}\r")
  expect player.sees("╭─────╮┏━━━━━┓╭─────╮┏━━━━━┓╭─ 2 ─╮")
  expect player.sees("│ A#4 │┃ F5  ┃│ C5  │┃ G5  ┃│ D4  │")
  player.perform([
    (1000, "IIL"),
    (4000, "H"),
    (4500, "KK"),
    (6000, "H"),
    (6500, "JJK"),
    (8000, "H"),
  ])
  expect player.screen().lines()[1..=10].map(line => line.trim()) == [
    "Your tune 1 at 30 beats a minute",
    "Every note, but there's an easier choice of hands.",
    "",
    "You   3 of 3 hit, 3 perfect, 8 steps, 0 rushed, 0 strays",
    "Easy  3 of 3 hit, 3 perfect, 7 steps, 0 rushed",
    "You used the easy hand for 2 of the 3 that you hit.",
    "",
    "Note  E4   D4   C4≠",
    "You   R3   R2   R3",
    "Easy  R3   R2   L2",
  ]

  player.press("r")
  player.perform([(1000, "IIL"), (4000, "H"), (4500, "KK"), (6000, "H"), (6500, "SD"), (8000, "F")])
  expect player.sees("You   R3   R2   L2\n") and player.sees("as easily as the game's own way")
}

test "V, T and Q work in the menu with Caps Lock on" {
  var player = Player.new()
  player.press("V")
  expect player.sees("The game is playing")
  player.press(escape)
  player.press("T")
  expect player.sees("Type a tune") and player.app.draft == ""
  player.press("Q")
  expect player.app.draft == "Q" and not player.session.has_quit()
  player.press(escape)
  player.press("Q")
  expect player.session.has_quit()
}

test "R and V work in a review with Caps Lock on" {
  (key, footer) = each(("R", "Space pause   Esc back"), ("V", "The game is playing the easy way"))
  var player = in_review()
  player.press(key)
  expect player.screen().lines().any(line => line.trim().starts_with(footer))
  expect player.run().now() == 0
}

test "each capital does what its small letter does, on every screen but the one for typing" {
  var start = each(Player.new(), on_stage(), in_review(), in_chooser())
  start.press(each("", "v"))  // From the menu or a review, v starts a demonstration.
  for letter in "abcdefghijklmnopqrstuvwxyz".chars {
    var small = copy start, capital = copy start
    small.press("{letter}")
    capital.press("{letter}".upper_ascii())
    expect capital.app == small.app and capital.session.has_quit() == small.session.has_quit()
  }
}

type Action = key(u8) | wait(u8) | resize(u8, u8)

test "no keys, waits or sizes make it panic" (actions: List<Action>) {
  var player = Player.new()
  player.press("tC E\r")
  for action in actions.first_items(30) {
    match action {
      :key(choice) => player.press(all_keys[choice % all_keys.size])
      :wait(length) => player.wait(Int(length) * 25)
      :resize(columns, rows) => player.session.resize((Int(columns), Int(rows) / 4))
    }
  }

  _ = player.screen()
}

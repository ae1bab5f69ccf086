// Locking a tune's hands, on each screen that a lock shows on.
import /src/piece { Piece }
import /src/songs { Song }
import ./player {
  Player, choosing_13_to_18, down, end, escape, in_chooser, left, right, typed_tune, up,
}

const unlock_notice = "Unlock to go above"

// Locked at 60 and played at 130, the right stick has to cross F5 before the left comes back over
// it, and not after.
const early_crossing = "F D#5:1/2 A#:2 C:2 C#"

// Types a tune and locks it at one tempo, and then picks another on the choosing screen.
fn locked_tune(notes: Str, locked_at: Int, tempo: Int) -> Player {
  var player = typed_tune(notes, locked_at, :chooser)
  key = if tempo > locked_at { "+" } else { "-" }
  player.press("m" + key.repeat((tempo - locked_at).abs() / 10))
  expect player.sees("at {tempo} beats a minute")
  player
}

// Reads the hands off the choosing screen's first three lines, for notes that are counted from 1.
fn Player.chooser_hands(edit self, first: Int, last: Int) -> Text {
  lines = @screen().lines()
  [lines[6], lines[9], lines[12]].join(" ").words().list()[first - 1..last].join(" ")
}

// Expects the notice just if + does nothing here, though the unlocked tune goes up to `fastest`.
fn Player.expect_notice_if_stopped(edit self, fastest: Int) {
  picked = @app.piece().offer().tempo
  var hurried = copy self
  hurried.press("+")
  is_stopped = hurried.app.piece().offer().tempo == picked and picked < fastest
  expect @sees(unlock_notice) == is_stopped and @sees("{unlock_notice} {picked}\n") == is_stopped
}

// ## Locking and unlocking

test "M again unlocks the hands, and leaves the tempo, the passage and the cursor" {
  var player = choosing_13_to_18()
  var never_locked = copy player
  expect player.sees("m lock   Enter play")
  player.press("m")
  expect player.sees("Notes 13 to 18 of 37 at 50") and player.sees("The cursor is on note 18.")
  expect player.sees("m unlock   Enter play   v view easy way   Esc menu")
  player.press("+m")
  never_locked.press("+")
  expect player.app == never_locked.app and player.screen() == never_locked.screen()
  expect player.sees("Notes 13 to 18 of 37 at 60") and player.sees("The cursor is on note 18.")
  expect not player.sees("Hands locked") and player.chooser_hands(13, 18) == "R R L R R L"
  player.press("\r")
  expect player.spots() == (:c5, :b4)
}

test "each tune has its own lock, which M in the menu doesn't change" {
  var player = choosing_13_to_18()
  player.press("m")
  player.press(escape)
  before = copy player.app
  player.press("m")
  expect player.app == before
  player.press(up.repeat(3) + "p")
  expect player.sees("Ode to Joy") and not player.sees("Hands locked")
  player.press(escape)
  player.press(down.repeat(3) + "p")
  expect player.sees("Greensleeves") and player.sees("Hands locked from 50")
}

test "M does nothing in a run, a demonstration or a review" {
  var player = typed_tune("C", 30, :chooser)
  player.press(each("", "m"))
  player.press(each("\r", "v"))
  if player.app.game().performer is :player and each(true, false) { player.finish() }
  before = copy player.app
  player.press(each("m", "M"))
  expect player.app == before
}

test "only a locked tune's row in the menu says so, and its fastest tempo is that of its hands" {
  var player = choosing_13_to_18()
  player.press("m+")
  player.press(escape)
  expect player.rows_with("locked") == ["Greensleeves locked 37 ‹ 60 › 80"]
  player.press(right.repeat(9) + up)
  expect player.rows_with("locked") == ["Greensleeves locked 37 80 80"]
  player.press(down + "pm")
  player.press(escape)

  var never_locked = Player.new()
  never_locked.press(down.repeat(5) + right.repeat(3))
  expect player.screen() == never_locked.screen()
}

test "a long title doesn't hide that its tune is locked" {
  var player = Player.new()
  player.app.add(Piece.new(each("音", "x").repeat(100), "C E"))
  player.press("p{"+".repeat(30)}m")
  expect player.sees("Hands locked from 240")
  player.press(escape)
  [row] = player.rows_with("locked") else panic("just one tune is locked")
  expect row.ends_with("… locked 2 ‹ 240 › 240")
}

// ## The locked hands at other tempos

test "locked hands are shown, hinted at, played and reviewed at a faster tempo" {
  var player = choosing_13_to_18()
  player.press("m+")
  expect player.sees("Notes 13 to 18 of 37 at 60 beats a minute")
  expect player.sees("Hands locked from 50")
  expect player.chooser_hands(13, 18) == "L L R L L R" and player.chooser_hands(12, 12) == "R"
  player.press("\r")
  expect player.spots() == (:a4, :c5) and player.hints() == "1L 2L 3R"

  player.perform([
    (500, "JJII"),
    (4000, "F"),
    (5000, "F"),
    (6500, "H"),
    (7000, "F"),
    (7200, "WAW"),
    (8000, "F"),
    (10_000, "H"),
  ])
  expect player.sees("You   6 of 6 hit, 6 perfect, 7 steps, 0 rushed, 0 strays")
  expect player.sees("You   L0   L0   R4   L0   L3   R0\n")
  expect player.sees("Easy  L0   L0   R4   L0   L3   R0\n")
}

test "a run from the menu has the locked hands, and the rushed trips of its own tempo" {
  (keys, tempo, row) = each(("m+", 60, "L3 R0 R4! L0 L0 R4"), ("m", 50, "L3 R0 R4 L0 L0 R4"))
  var player = choosing_13_to_18()
  player.press(keys)
  player.press(escape)
  expect player.sees("‹  {tempo} ›")
  player.press("\r")
  expect player.sees("0 of 37 hit") and player.spots() == (:f5, :g5)
  player.finish()
  expect player.easy_row(10, 15) == row
}

test "hands that are locked at a fast tempo are kept at a slow one" {
  var player = choosing_13_to_18()
  player.press("+".repeat(7) + "M" + "-".repeat(7))
  expect player.sees("at 50 beats a minute") and player.sees("Hands locked from 120")
  player.press("\r")
  expect player.spots() == (:c5, :b4)
  player.finish()
  expect player.easy_row(1, 6) == "R3 R0 L4 R0 L4 L4"
}

test "a tempo that's picked in a review is retried and demonstrated with the locked hands" {
  var player = choosing_13_to_18()
  player.press("m\r")
  player.finish()
  player.press("+".repeat(9))
  expect player.sees("Picked tempo: 80")  // The hands from 50 can't be in time at 90.
  player.press(each("r", "v"))
  expect player.sees("80 beats a minute") and player.hints() == "1L 2L 3R"
  expect player.spots() == (:a4, :c5)
}

test "a locked note can still be struck with the other hand" {
  var player = typed_tune("C5", 60, :chooser)
  player.press("m\rj")
  player.perform([(4000, "h")])
  expect player.sees("You   1 of 1 hit") and player.sees("You   R1") and player.sees("Easy  L1")
}

test "each song's slowest hands can be played from the keyboard at their fastest tempo" {
  set_time_limit(120s)
  var player = Player.new()
  player.press(down.repeat(each(0..player.app.pieces.size)) + left.repeat(30) + "p")
  learned = copy player.app.piece().offer().hands
  player.press("m" + "+".repeat(30))
  player.press(escape)
  player.press("\r")
  player.follow_the_plan()
  expect player.sees("You   {learned.size} of {learned.size} hit") and player.sees("0 strays")
  expect player.sees("as easily as the game's own way")
  :review(shown) = player.app.screen else panic("the run has ended")
  expect shown.comparison.played.trips.filter_map(trip => trip?.hand) == learned
}

// ## The locked routes at other tempos

test "slowing down under a lock stops at each tempo, and the locked routes can be played there" {
  var player = typed_tune("C5 D#5:2 D5:1/2 E4:1/4 E5:2 F5", 170, :chooser)
  player.press("m")
  for tempo in [160, 150, 140] {
    player.press("-")
    expect player.sees("at {tempo} beats a minute")
  }

  player.press("+")
  player.press(escape)
  player.press("\r")
  player.perform([
    (500, "JW"),
    (4000, "H"),
    (4020, "LLII"),
    (4400, "F"),
    (4420, "DD"),
    (5200, "F"),
    (5220, "W"),
    (5400, "H"),
    (5500, "F"),
    (5520, "SSAA"),
    (6300, "F"),
  ])
  expect player.sees("at 150 beats a minute") and player.sees("You   6 of 6 hit, 6 perfect")
  expect player.sees("You   R1   L1   L2   R4   L1   L4!\n")
  expect player.sees("Easy  R1   L1   L2   R4   L1   L4!\n")
}

test "a locked easy way takes no detour where a stick could set off earlier" {
  var player = locked_tune(early_crossing, 60, 130)
  player.press(escape)
  player.press("\r")
  player.finish()
  expect player.easy_row(1, 5) == "L1 L2! R3 R3 L2"
  expect player.sees("Easy  5 of 5 hit, 5 perfect, 11 steps, 1 rushed")
  player.press("v")
  player.wait(7000)
  expect player.sees("The game is playing") and player.sees("5 of 5 hit")
}

test "each passage of a locked easy way in which a stick sets off earlier can be played and viewed" {
  var player = locked_tune(early_crossing, 60, 130)
  first = each(1..=5)
  last = each(first..=5)
  player.choose(first, last)
  player.press("v")
  player.wait(player.due_times()[last - first])
  expect player.sees("{last - first + 1} of {last - first + 1} hit")
  player.press(escape)
  player.press("\r")
  if first == 2 { expect player.spots() == (:f4, :g5) }
  player.follow_the_plan()
  expect player.sees("as easily as the game's own way")
  if (first, last) == (2, 4) { expect player.easy_row(1, 3) == "L2 R3 R3" }
}

test "a player can beat a locked easy way with the same hands" {
  var player = locked_tune("F# G# F#5 C", 150, 30)
  player.press(escape)
  player.press("\r")
  player.perform([
    (500, "IIIJWWA"),
    (4000, "H"),
    (4200, "KKKK"),
    (6000, "F"),
    (6200, "DD"),
    (8000, "F"),
    (10_000, "H"),
  ])
  expect player.sees("You   R4   L3   L2   R4\n") and player.easy_row(1, 4) == "R4 L3 L2 R6"
  expect player.sees("Every note, and more easily than the game's own way!")
}

test "a lock takes a longer way if that's what lets each passage have the whole tune's steps" {
  var player = locked_tune("D5:2 D#5 D#5 C#:1/4 D#:2 G#5", 30, 140)
  player.press(escape)
  player.press("\r")
  player.finish()
  expect player.easy_row(1, 6) == "R1 L1 L0 L2! R5 R2"

  player.press("p")
  player.choose(3, 6)
  player.press("\r")
  expect player.spots() == (:d_sharp5, :d5)
  player.finish()
  expect player.easy_row(1, 4) == "L0 L2! R5 R2"
}

test "a lock loses a faster tempo at which a passage couldn't have the whole tune's steps" {
  var player = locked_tune("A#:1/2 G#:2 F5:1/2 F5 C5:1/4 C:1/2 F5", 80, 150)
  player.press("+")
  expect player.sees("at 150 beats a minute") and player.sees("Unlock to go above 150")
  player.press("M+")
  expect player.sees("at 160 beats a minute") and player.chooser_hands(1, 7) == "L R L L R L R"
}

// ## Saying why + stops

test "where a lock stops the tempo, the choosing screen, the review and the menu say so" {
  var player = in_chooser()
  player.press("m+")
  expect player.sees("at 60 beats a minute") and not player.sees(unlock_notice)
  player.press("+")
  expect player.sees("at 70 beats a minute") and player.sees("Unlock to go above 70")
  at_the_limit = player.screen()
  player.press("+")
  expect player.screen() == at_the_limit

  player.press(escape)
  player.press("\r")
  player.finish()
  expect player.sees("Picked tempo: 70") and player.sees("Unlock to go above 70")
  player.press("-")
  expect player.sees("Picked tempo: 60") and not player.sees(unlock_notice)

  player.press("+")
  player.press(escape)
  expect player.sees("‹  70 ›") and player.sees("Unlock to go above 70")
  player.press(down)
  expect not player.sees(unlock_notice)
  player.press(up + "pm")
  expect not player.sees(unlock_notice)
  player.press("+")
  expect player.sees("at 80 beats a minute")

  player.press("+".repeat(6) + "m")
  expect player.sees("Hands locked from 140") and not player.sees(unlock_notice)
  for key in "-".repeat(11).chars {
    player.press("{key}")
    expect not player.sees(unlock_notice)
  }
}

test "on each screen with tempo keys, + works or says why not, up to the tune's fastest" (
  song: u8,
  choices: List<u8>,
) {
  set_time_limit(120s)
  var player = Player.new()
  player.press(down.repeat(song % player.app.pieces.size))
  fastest = player.app.piece().fastest().tempo
  player.press("pm")
  player.choose(1, 1)
  keys = ["+", "+".repeat(30), "-", "---", "m"]
  for choice in choices.first_items(4) {
    player.press(keys[choice % keys.size])
    player.expect_notice_if_stopped(fastest)

    var in_menu = copy player, reviewing = copy player
    in_menu.press(escape)
    in_menu.expect_notice_if_stopped(fastest)
    reviewing.press("\r")
    reviewing.finish()
    reviewing.expect_notice_if_stopped(fastest)
  }
}

test "a long tune, a long title and a full menu push neither the notice nor the help off the screen" {
  var player = Player.new()
  for _ in 0..20 { player.app.add(Piece.new("Short", "C")) }
  player.app.add(Piece.new("音".repeat(100), Song.buns.notes + " C:1/2".repeat(100)))
  player.press("pm{"+".repeat(30)}{end}")
  expect player.sees("Unlock to go above 70") and player.sees("Hands locked from 50")
  expect player.sees("Esc menu")
  player.expect_cursor()
  player.press("\r")
  player.finish()
  expect player.sees("Picked tempo: 70") and player.sees("Unlock to go above 70")
  for _ in 0..2 { player.press(escape) }
  expect player.sees("p practise a passage") and player.sees("Unlock to go above 70")
}

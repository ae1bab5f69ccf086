// These tests press keys and read the screen, with no terminal.
import ./piece { Piece }
import ./scorecard { Strike }
import ./songs { Song }
import ./screens/player {
  Player, all_keys, choosing_13_to_18, choosing_greensleeves, down, end, escape, in_chooser,
  in_review, left, on_stage, repeated_notes, right, typed_tune, up,
}

test "V, T and Q work in the menu with Caps Lock on" {
  var player = Player.new()
  player.press("V")
  expect player.sees("The game is playing")
  player.press(escape)
  player.press("T")
  expect player.sees("Type a tune") and player.app.draft == ""
  player.press("Q")
  expect player.app.draft == "Q" and not player.session.has_quit()
  player.press(escape)
  player.press("Q")
  expect player.session.has_quit()
}

test "R and V work in a review with Caps Lock on" {
  (key, footer) = each(("R", "Space pause   Esc back"), ("V", "The game is playing the easy way"))
  var player = in_review()
  player.press(key)
  expect player.screen().lines().any(line => line.trim().starts_with(footer))
  expect player.run().now() == 0
}

test "each capital does what its small letter does, on every screen but the one for typing" {
  var start = each(Player.new(), on_stage(), in_review(), in_chooser())
  start.press(each("", "v"))  // From the menu or a review, v starts a demonstration.
  for letter in "abcdefghijklmnopqrstuvwxyz".chars {
    var small = copy start, capital = copy start
    small.press("{letter}")
    capital.press("{letter}".upper_ascii())
    expect capital.app == small.app and capital.session.has_quit() == small.session.has_quit()
  }
}

type Action = key(u8) | wait(u8) | resize(u8, u8)

test "no keys, waits or sizes make it panic" (actions: List<Action>) {
  var player = Player.new()
  player.press("tC E\r")
  for action in actions.first_items(30) {
    match action {
      :key(choice) => player.press(all_keys[choice % all_keys.size])
      :wait(length) => player.wait(Int(length) * 25)
      :resize(columns, rows) => player.session.resize((Int(columns), Int(rows) / 4))
    }
  }

  _ = player.screen()
}

test "a passage is played as it lies in the tune, reviewed, and then played faster" {
  var player = choosing_13_to_18()
  player.press("\r")
  expect player.sees("Notes 13 to 18 of 37") and player.sees("0 of 6 hit")
  expect player.spots() == (:a4, :c5)
  expect player.due_times() == [4000, 5200, 7000, 7600, 8800, 11_200]

  player.perform([
    (500, "JJII"),
    (4000, "F"),
    (5200, "F"),
    (7000, "H"),
    (7600, "F"),
    (7800, "WAW"),
    (8800, "F"),
    (11_200, "H"),
  ])
  expect player.sees("Greensleeves at 50 beats a minute   Notes 13 to 18 of 37")
  expect player.sees("You   6 of 6 hit, 6 perfect, 7 steps, 0 rushed, 0 strays")
  expect player.sees("Note  A4   A4   G#4  A4   B4   G#4\n")
  expect player.sees("You   L0   L0   R4   L0   L3   R0\n")
  expect player.sees("Easy  L0   L0   R4   L0   L3   R0\n")

  as_played = player.screen()
  player.press("+")
  expect player.screen() == as_played.replace("Picked tempo: 50", "Picked tempo: 60")
  expect player.sees("Picked tempo: 60")
  player.press("R")
  expect player.spots() == (:c5, :b4)
  expect player.due_times() == [4000, 5000, 6500, 7000, 8000, 10_000]
  player.finish()
  expect player.sees("Easy  R3   R0   L4   R0   R3   L0\n") and player.sees("Esc choose notes")

  player.press(escape)
  expect player.sees("Notes 13 to 18 of 37 at 60") and player.sees("The cursor is on note 13.")
  player.press(escape)
  expect player.sees("‹  60 ›")
  player.press("\r")
  expect player.sees("0 of 37 hit") and player.spots() == (:f5, :g5) and not player.sees("Notes")
}

test "a hand's first trip in a passage is timed from the start of the run" {
  var player = choosing_greensleeves()
  player.press("+".repeat(7))
  player.press(escape)
  player.press("\r")
  player.finish()
  expect player.easy_row(10, 12) == "L3! R0 L3!"

  player.press("p")
  player.choose(10, 12)
  player.press("+")
  expect player.sees("Notes 10 to 12 of 37 at 120 beats a minute")
  player.press("\r")
  expect player.spots() == (:g4, :b4)
  player.finish()
  expect player.sees("Easy  L3   R0   L3!\n")
}

test "the notes on either side of a passage can't be claimed" {
  var player = typed_tune(repeated_notes, 120, :chooser)
  player.choose(2, 3)
  player.press("\r")
  expect player.due_times() == [4000, 4250]
  player.perform([(3750, "f"), (4000, "f"), (4250, "f"), (4500, "f")])
  expect player.sees("You   2 of 2 hit, 2 perfect, 0 steps, 0 rushed, 2 strays")
}

test "a passage's demonstration starts from its own spots, and returns to the choosing screen" {
  var player = typed_tune("C:64 E", 60, :chooser)
  player.choose(2, 2)
  player.press(left)
  chooser_screen = player.screen()
  player.press(each("v", "V"))
  expect player.sees("Note 2 of 2") and player.spots() == (:c4, :g5)
  player.wait(4000)
  expect player.run().card.hits == [Strike { hand: :right, spot: :e4, at: 4000, steps: 3 }]
  if each(true, false) { player.finish() } else { player.press(escape) }
  expect player.screen() == chooser_screen
}

test "V in a passage's review shows the passage at the picked tempo, and returns to the review" {
  var player = choosing_13_to_18()
  player.press("\r")
  player.finish()
  player.press("+")
  review_screen = player.screen()
  player.press("v")
  expect player.sees("The game is playing") and player.sees("Notes 13 to 18 of 37")
  expect player.sees("60 beats a minute") and player.spots() == (:c5, :b4)
  if each(true, false) { player.finish() } else { player.press(escape) }
  expect player.screen() == review_screen
}

test "Esc in a passage's run goes to the choosing screen, even if it's the whole tune" {
  var player = in_chooser()
  player.press("\r" + each("", " "))
  player.press(escape)
  expect player.sees("Notes 1 to 17 of 17") and player.sees("Enter play   v view easy way")
}

test "the menu and a whole tune's review play the whole tune, whatever passage is chosen" {
  var player = in_chooser()
  player.choose(6, 10)
  player.press(escape)
  if each(true, false) {
    player.press("\r")
    player.finish()
  }

  player.press(if player.sees("r retry") { each("r", "v") } else { each("\r", "v") })
  expect player.sees("0 of 17 hit") and player.spots() == (:f5, :g5)
}

test "a passage of each song can be played from the keyboard at its fastest tempo" {
  set_time_limit(120s)
  var player = Player.new()
  player.press(down.repeat(each(0..player.app.pieces.size)) + right.repeat(30) + "p")
  player.choose(9, 16)
  player.press("\r")
  player.follow_the_plan()
  expect player.sees("You   8 of 8 hit, 8 perfect") and player.sees("0 strays")
  expect player.sees("as easily as the game's own way")
}

test "a detour in a passage is measured from where the stick started" {
  var player = typed_tune("E E", 60, :chooser)
  player.choose(2, 2)
  player.press("\rki")  // The right stick starts on E4, which is three steps from its usual spot.
  player.perform([(4000, "h")])
  expect player.sees("You   R2") and player.sees("the sticks went a long way around")
}

test "the beat's marks stay on the tune's beats when a passage starts between two" {
  var player = typed_tune("C:1/2 E:1/2 G", 60, :chooser)
  player.choose(2, 3)
  player.press("\r")
  lines = player.screen().lines().map(line => line.char_list())
  (off_beat, on_beat) = (lines[2].find('E') else -1, lines[5].find('G') else -1)
  expect lines[1][on_beat] == '·' and lines[1][off_beat] == ' '
}

test "a long title hides neither the tempo nor the passage" {
  var player = Player.new()
  player.app.add(Piece.new("音".repeat(100), "C E"))
  player.press("p{"-".repeat(30)}")
  for key in ["", "\r"] {
    player.press(key)
    expect player.sees("30 beats a minute") and player.sees("Notes 1 to 2 of 2")
  }

  player.finish()
  expect player.sees("… at 30 beats a minute   Notes 1 to 2 of 2")
}

test "a passage has a hint for each numbered note, which moves on after a hit or a miss" {
  var player = choosing_13_to_18()
  player.press("\r")
  expect player.hints() == "1L 2L 3R" and player.sees("L, R: the easy hand")
  player.press_at(4000, "f")
  expect player.hints() == "1L 2R 3L"
  player.wait_until(5500)
  expect player.hints() == "1R 2L 3L"
  player.wait_until(9500)
  expect player.hints() == "1R"
}

test "the hints are those of the tempo being played" {
  var player = choosing_13_to_18()
  player.press("+" + each("\r", "v"))
  expect player.hints() == "1R 2R 3L"
}

test "a run from the menu has no hints, though a passage of the whole tune has" {
  var player = in_chooser()
  player.press("\r")
  expect player.hints() == "1R 2R 3L"
  for _ in 0..2 { player.press(escape) }
  player.press(each("\r", "v"))
  expect player.sees("╭─ 1 ─╮") and player.hints() == "" and not player.sees("the easy hand")
}

// Plays Hot Cross Buns from the menu to its review, with notes 3 to 5 chosen for practice.
fn reviewing_buns(missing: [Int]) -> Player {
  var player = in_chooser()
  player.choose(3, 5)
  player.press(escape)
  player.press("\r")
  player.follow_the_plan(missing)
  expect player.sees("You   {17 - missing.size} of 17 hit")
  player
}

test "P in a whole tune's review sets the passage around the earliest miss, if there is one" {
  cases: List<(List<Int>, Int, Int)> = [
    ([1, 9], 1, 3),
    ([8, 9, 17], 6, 10),
    ([16], 14, 17),
    ([], 3, 5),
  ]
  (missing, first, last) = each(cases)
  var player = reviewing_buns(missing)
  player.press(each("p", "P"))
  expect player.sees("Notes {first} to {last} of 17") and player.sees("is on note {first}.")
}

test "it's the retry's miss that counts, even after a demonstration and a change of tempo" {
  var player = reviewing_buns([1])
  player.press("r")
  player.follow_the_plan(missing: [8])
  player.press("v")
  player.press(escape)
  player.press("+p")
  expect player.sees("Notes 6 to 10 of 17 at 60 beats a minute")
}

test "leaving a whole tune's review by Esc keeps the passage" {
  var player = reviewing_buns([8])
  player.press(escape)
  player.press("p")
  expect player.sees("Notes 3 to 5 of 17")
}

test "misses in a passage don't move it, even if it's the whole tune" {
  (first, last) = each((6, 10), (1, 17))
  var player = in_chooser()
  player.choose(first, last)
  player.press("\r")
  player.finish()
  player.press(each("p", escape))
  expect player.sees("Notes {first} to {last} of 17 at 50") and player.sees("The cursor")
}

// Reads Greensleeves' hands off the choosing screen, for notes that are counted from 1.
fn Player.chooser_hands(edit self, first: Int, last: Int) -> Text {
  lines = @screen().lines()
  [lines[6], lines[9], lines[12]].join(" ").words().list()[first - 1..last].join(" ")
}

test "locked hands are shown, hinted at, played and reviewed at a faster tempo" {
  var player = choosing_13_to_18()
  player.press("m+")
  expect player.sees("Notes 13 to 18 of 37 at 60 beats a minute")
  expect player.sees("Hands locked from 50")
  expect player.chooser_hands(13, 18) == "L L R L L R" and player.chooser_hands(12, 12) == "R"
  player.press("\r")
  expect player.spots() == (:a4, :c5) and player.hints() == "1L 2L 3R"

  player.perform([
    (500, "JJII"),
    (4000, "F"),
    (5000, "F"),
    (6500, "H"),
    (7000, "F"),
    (7200, "WAW"),
    (8000, "F"),
    (10_000, "H"),
  ])
  expect player.sees("You   6 of 6 hit, 6 perfect, 7 steps, 0 rushed, 0 strays")
  expect player.sees("You   L0   L0   R4   L0   L3   R0\n")
  expect player.sees("Easy  L0   L0   R4   L0   L3   R0\n")
}

test "a run from the menu has the locked hands, and the rushed trips of its own tempo" {
  (keys, tempo, row) = each(("m+", 60, "L3 R0 R4! L0 L0 R4"), ("m", 50, "L3 R0 R4 L0 L0 R4"))
  var player = choosing_13_to_18()
  player.press(keys)
  player.press(escape)
  expect player.sees("‹  {tempo} ›")
  player.press("\r")
  expect player.sees("0 of 37 hit") and player.spots() == (:f5, :g5)
  player.finish()
  expect player.easy_row(10, 15) == row
}

test "M again unlocks the hands, and leaves the tempo, the passage and the cursor" {
  var player = choosing_13_to_18()
  var never_locked = copy player
  expect player.sees("m lock   Enter play")
  player.press("m")
  expect player.sees("Notes 13 to 18 of 37 at 50") and player.sees("The cursor is on note 18.")
  expect player.sees("m unlock   Enter play   v view easy way   Esc menu")
  player.press("+m")
  never_locked.press("+")
  expect player.app == never_locked.app and player.screen() == never_locked.screen()
  expect player.sees("Notes 13 to 18 of 37 at 60") and player.sees("The cursor is on note 18.")
  expect not player.sees("Hands locked") and player.chooser_hands(13, 18) == "R R L R R L"
  player.press("\r")
  expect player.spots() == (:c5, :b4)
}

test "hands that are locked at a fast tempo are kept at a slow one" {
  var player = choosing_13_to_18()
  player.press("+".repeat(7) + "M" + "-".repeat(7))
  expect player.sees("at 50 beats a minute") and player.sees("Hands locked from 120")
  player.press("\r")
  expect player.spots() == (:c5, :b4)
  player.finish()
  expect player.easy_row(1, 6) == "R3 R0 L4 R0 L4 L4"
}

test "each tune has its own lock, which M in the menu doesn't change" {
  var player = choosing_13_to_18()
  player.press("m")
  player.press(escape)
  before = copy player.app
  player.press("m")
  expect player.app == before
  player.press(up.repeat(3) + "p")
  expect player.sees("Ode to Joy") and not player.sees("Hands locked")
  player.press(escape)
  player.press(down.repeat(3) + "p")
  expect player.sees("Greensleeves") and player.sees("Hands locked from 50")
}

test "M does nothing in a run, a demonstration or a review" {
  var player = typed_tune("C", 30, :chooser)
  player.press(each("", "m"))
  player.press(each("\r", "v"))
  if player.game().performer is :player and each(true, false) { player.finish() }
  before = copy player.app
  player.press(each("m", "M"))
  expect player.app == before
}

test "a tempo that's picked in a review is retried and demonstrated with the locked hands" {
  var player = choosing_13_to_18()
  player.press("m\r")
  player.finish()
  player.press("+".repeat(9))
  expect player.sees("Picked tempo: 80")  // The hands from 50 can't be in time at 90.
  player.press(each("r", "v"))
  expect player.sees("80 beats a minute") and player.hints() == "1L 2L 3R"
  expect player.spots() == (:a4, :c5)
}

test "a locked note can still be struck with the other hand" {
  var player = typed_tune("C5", 60, :chooser)
  player.press("m\rj")
  player.perform([(4000, "h")])
  expect player.sees("You   1 of 1 hit") and player.sees("You   R1") and player.sees("Easy  L1")
}

test "each song's slowest hands can be played from the keyboard at their fastest tempo" {
  set_time_limit(120s)
  var player = Player.new()
  player.press(down.repeat(each(0..player.app.pieces.size)) + left.repeat(30) + "p")
  learned = copy player.app.piece().offer().hands
  player.press("m" + "+".repeat(30))
  player.press(escape)
  player.press("\r")
  player.follow_the_plan()
  expect player.sees("You   {learned.size} of {learned.size} hit") and player.sees("0 strays")
  expect player.sees("as easily as the game's own way")
  :review(shown) = player.app.screen else panic("the run has ended")
  expect shown.comparison.played.trips.filter_map(trip => trip?.hand) == learned
}

// The menu's rows that say "locked", with single spaces between their words.
fn Player.locked_rows(edit self) -> List<Text> {
  rows = @screen().lines().map(line => line.words().list().join(" "))
  rows.filter(row => row.contains("locked"))
}

test "only a locked tune's row in the menu says so, and its fastest tempo is that of its hands" {
  var player = choosing_13_to_18()
  player.press("m+")
  player.press(escape)
  expect player.locked_rows() == ["Greensleeves locked 37 ‹ 60 › 80"]
  player.press(right.repeat(9) + up)
  expect player.locked_rows() == ["Greensleeves locked 37 80 80"]
  player.press(down + "pm")
  player.press(escape)

  var never_locked = Player.new()
  never_locked.press(down.repeat(5) + right.repeat(3))
  expect player.screen() == never_locked.screen()
}

test "a long title doesn't hide that its tune is locked" {
  var player = Player.new()
  player.app.add(Piece.new(each("音", "x").repeat(100), "C E"))
  player.press("p{"+".repeat(30)}m")
  expect player.sees("Hands locked from 240")
  player.press(escape)
  [row] = player.locked_rows() else panic("just one tune is locked")
  expect row.ends_with("… locked 2 ‹ 240 › 240")
}

const unlock_notice = "Unlock to go above"

test "where a lock stops the tempo, the choosing screen, the review and the menu say so" {
  var player = in_chooser()
  player.press("m+")
  expect player.sees("at 60 beats a minute") and not player.sees(unlock_notice)
  player.press("+")
  expect player.sees("at 70 beats a minute") and player.sees("Unlock to go above 70")
  at_the_limit = player.screen()
  player.press("+")
  expect player.screen() == at_the_limit

  player.press(escape)
  player.press("\r")
  player.finish()
  expect player.sees("Picked tempo: 70") and player.sees("Unlock to go above 70")
  player.press("-")
  expect player.sees("Picked tempo: 60") and not player.sees(unlock_notice)

  player.press("+")
  player.press(escape)
  expect player.sees("‹  70 ›") and player.sees("Unlock to go above 70")
  player.press(down)
  expect not player.sees(unlock_notice)
  player.press(up + "pm")
  expect not player.sees(unlock_notice)
  player.press("+")
  expect player.sees("at 80 beats a minute")

  player.press("+".repeat(6) + "m")
  expect player.sees("Hands locked from 140") and not player.sees(unlock_notice)
  for key in "-".repeat(11).chars {
    player.press("{key}")
    expect not player.sees(unlock_notice)
  }
}

// Expects the notice just if + does nothing here, though the unlocked tune goes up to `fastest`.
fn Player.expect_notice_if_stopped(edit self, fastest: Int) {
  picked = @app.piece().offer().tempo
  var hurried = copy self
  hurried.press("+")
  is_stopped = hurried.app.piece().offer().tempo == picked and picked < fastest
  expect @sees(unlock_notice) == is_stopped and @sees("{unlock_notice} {picked}\n") == is_stopped
}

test "on each screen with tempo keys, + works or says why not, up to the tune's fastest" (
  song: u8,
  choices: List<u8>,
) {
  set_time_limit(120s)
  var player = Player.new()
  player.press(down.repeat(song % player.app.pieces.size))
  fastest = player.app.piece().fastest().tempo
  player.press("pm")
  player.choose(1, 1)
  keys = ["+", "+".repeat(30), "-", "---", "m"]
  for choice in choices.first_items(4) {
    player.press(keys[choice % keys.size])
    player.expect_notice_if_stopped(fastest)

    var in_menu = copy player, reviewing = copy player
    in_menu.press(escape)
    in_menu.expect_notice_if_stopped(fastest)
    reviewing.press("\r")
    reviewing.finish()
    reviewing.expect_notice_if_stopped(fastest)
  }
}

test "a long tune, a long title and a full menu push neither the notice nor the help off the screen" {
  var player = Player.new()
  for _ in 0..20 { player.app.add(Piece.new("Short", "C")) }
  player.app.add(Piece.new("音".repeat(100), Song.buns.notes + " C:1/2".repeat(100)))
  player.press("pm{"+".repeat(30)}{end}")
  expect player.sees("Unlock to go above 70") and player.sees("Hands locked from 50")
  expect player.sees("Esc menu")
  player.expect_cursor()
  player.press("\r")
  player.finish()
  expect player.sees("Picked tempo: 70") and player.sees("Unlock to go above 70")
  for _ in 0..2 { player.press(escape) }
  expect player.sees("p practise a passage") and player.sees("Unlock to go above 70")
}

test "slowing down under a lock stops at each tempo, and the locked routes can be played there" {
  var player = typed_tune("C5 D#5:2 D5:1/2 E4:1/4 E5:2 F5", 170, :chooser)
  player.press("m")
  for tempo in [160, 150, 140] {
    player.press("-")
    expect player.sees("at {tempo} beats a minute")
  }

  player.press("+")
  player.press(escape)
  player.press("\r")
  player.perform([
    (500, "JW"),
    (4000, "H"),
    (4020, "LLII"),
    (4400, "F"),
    (4420, "DD"),
    (5200, "F"),
    (5220, "W"),
    (5400, "H"),
    (5500, "F"),
    (5520, "SSAA"),
    (6300, "F"),
  ])
  expect player.sees("at 150 beats a minute") and player.sees("You   6 of 6 hit, 6 perfect")
  expect player.sees("You   R1   L1   L2   R4   L1   L4!\n")
  expect player.sees("Easy  R1   L1   L2   R4   L1   L4!\n")
}

// At 130, the right stick has to cross F5 before the left comes back over it, and not after.
fn locked_and_sped_up() -> Player {
  var player = typed_tune("F D#5:1/2 A#:2 C:2 C#", 60, :chooser)
  player.press("m" + "+".repeat(7))
  expect player.sees("at 130 beats a minute")
  player
}

test "a locked easy way takes no detour where a stick could set off earlier" {
  var player = locked_and_sped_up()
  player.press(escape)
  player.press("\r")
  player.finish()
  expect player.easy_row(1, 5) == "L1 L2! R3 R3 L2"
  expect player.sees("Easy  5 of 5 hit, 5 perfect, 11 steps, 1 rushed")
  player.press("v")
  player.wait(7000)
  expect player.sees("The game is playing") and player.sees("5 of 5 hit")
}

test "each passage of a locked easy way in which a stick sets off earlier can be played and viewed" {
  var player = locked_and_sped_up()
  first = each(1..=5)
  last = each(first..=5)
  player.choose(first, last)
  player.press("v")
  player.wait(player.due_times()[last - first])
  expect player.sees("{last - first + 1} of {last - first + 1} hit")
  player.press(escape)
  player.press("\r")
  if first == 2 { expect player.spots() == (:f4, :g5) }
  player.follow_the_plan()
  expect player.sees("as easily as the game's own way")
  if (first, last) == (2, 4) { expect player.easy_row(1, 3) == "L2 R3 R3" }
}

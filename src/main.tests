// These tests run the real main on a fake terminal. Time is simulated, so waiting takes no time.
import sockets { FakeSignals }
import system { FakeDisk, FakeEnv, FakeLog, FakeStdin, FakeStdout }
import unix { FakeTerminal }
import extra/tui

with Env = FakeEnv.new(),
  Fs, Disk = FakeDisk.new(),
  Log = FakeLog.new(),
  Signals = FakeSignals.new(),
  Stdin = FakeStdin { input: [], stays_open: true },
  Stdout, Console = FakeStdout.new(),
  Terminal = FakeTerminal.new()

test "q or Q quits, and the terminal is put back" {
  // If the q were lost, the program would rightly keep running.
  run_as_written()
  Stdin.after(2s, each("q", "Q"))
  Stdin.after(3s, "\x03")  // If it's still running, this ends it with another code.
  expect main() == 0 and Terminal.mode is :normal
  expect Stdout.out.contains("Two Sticks, One Pan")
}

test "Ctrl-C isn't a success" {
  run_as_written()
  Stdin.after(1s, "\x03")
  expect main() == 130
}

test "the terminal is put back after SIGTERM" {
  run_as_written()  // If the signal were lost, the program would rightly keep running.
  Signals.after(1s, :term)
  _ = main()
  expect Terminal.mode is :normal and Signals.exit_signal == :term
}

test "it says so if there's no terminal" {
  Terminal.attached = false
  expect main() == 1 and Log.lines.any(line => line.contains("can't use the terminal"))
}

fn supply(notes: Str, file: Str = "song.txt") {
  Env.arguments = [file]
  Fs.files[file] = copy notes.bytes
}

test "a tune from a file is played through to its review" {
  run_as_written()
  supply("\u{feff}F5\r\n")
  Stdin.after(1s, "\r")
  Stdin.after(5s, "f")
  Stdin.after(8s, "\x1b")
  Stdin.after(9s, "q")
  expect main() == 0
  expect Stdout.out.contains("song.txt at") and Stdout.out.contains("1 of 1 hit, 1 perfect")
}

test "a file's tune is selected at the end of the menu, and is named without its folder" {
  run_as_written()
  supply("C E G C5:2 | - Bb:1/2 A:1/2 G:1.5", "tunes/air.txt")
  Stdin.after(1s, "q")
  expect main() == 0

  // Play the output on a terminal emulator, up to where the screen is given back.
  var terminal_screen = tui.Pane.new(80, 24, 0)
  _ = terminal_screen.push(Stdout.out.cut_bytes("\x1b[?1049l").0)
  rows = terminal_screen.frame(0).text().lines().map(line => line.words().list().join(" "))
  row = rows.find_where(text => text == "air.txt 7 ‹ 40 › 80") else panic("it isn't selected")
  expect rows[row - 1].starts_with("The Mountain King") and rows[row + 1] == ""
}

test "Ctrl-Z suspends the program, and the tune waits for the player afterward" {
  run_as_written()
  supply("F5")
  Stdin.after(1s, "\r")
  Stdin.after(2s, "\x1a")
  Stdin.after(20s, "\x03")
  expect main() == 130

  // The screen is given back for Ctrl-Z, and again at the end.
  expect Stdout.out.utf8_lossy().count("\x1b[?1049l") == 2
  expect Stdout.out.contains("Paused") and not Stdout.out.contains("got away")
}

test "a file that can't be played is refused, with the reason" {
  run_as_written()
  (notes, reason) = each(("C H", "isn't a note"), ("", "no notes"), ("C:1/12 E:1/12 G#", "No way"))
  supply(notes)
  expect main() == 1 and Log.lines.any(line => line.contains(reason))
}

test "a file's error shows 20 characters of a bad word" {
  run_as_written()
  (word, shown) = each(
    ("abcdefghijklmnopqrstu", "abcdefghijklmnopqrst…"),
    ("abcdefghijklmnopqrst", "abcdefghijklmnopqrst"),
  )
  supply("C {word}")
  expect main() == 1
  expect Log.lines == ["two-sticks: song.txt: \"{shown}\" isn't a note such as C, F#4 or Eb5."]
}

test "a missing file is refused" {
  run_as_written()
  Env.arguments = ["song.txt"]
  expect main() == 1 and Log.lines.any(line => line.contains("no such file"))
}

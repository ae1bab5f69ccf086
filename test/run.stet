// Types into the built program, PROGRAM, on a terminal of its own, and checks what it draws.
// Whatever depends on exact timing is tested in src/screens/ instead.
import exec
import io
import net
import settings
import tasks
import extra/tui

// Plays the program's output on `screen`, which is a terminal emulator, until that shows `text`.
fn wait_for(terminal: net.Conn, edit screen: tui.Pane, text: Str) {
  while not screen.frame(0).text().contains(text) {
    output = tasks.limit_waits(10s, () => terminal.next()) catch _ { none }
    _ = screen.push(output else panic("it didn't show {text}, but {screen.frame(0).text()}"))
  }
}

fn main() {
  program = settings.program("PROGRAM") else panic("PROGRAM isn't set")
  options = exec.Start {
    input: :terminal,
    output: :terminal,
    rows: 24,
    columns: 80,
    input_permit: exec.any_input(),
  }

  // About half an hour of music.
  io.save("long.txt", "C E G# D5 Bb F#5 A C#5\n".repeat(250))
  :started(child) = exec.start("{program} long.txt", options) else panic("it didn't start")
  terminal = Exec.stream(child, :input) else panic("it has no terminal")
  var screen = tui.Pane.new(80, 24, 0)
  wait_for(terminal, edit screen, "long.txt")
  terminal.add("\r".bytes)
  wait_for(terminal, edit screen, "0 of 2000 hit")

  terminal.add("w".bytes)
  wait_for(terminal, edit screen, "┃ D#5 ┃")
  terminal.add("l".bytes)
  wait_for(terminal, edit screen, "┃ D4  ┃")
  terminal.add("\x1b".bytes)
  wait_for(terminal, edit screen, "Fastest")

  // Practise its last two notes, with its hands locked.
  terminal.add("p".bytes)
  wait_for(terminal, edit screen, "Notes 1 to 2000 of 2000")
  terminal.add("\x1b[F\x1b[D[".bytes)
  wait_for(terminal, edit screen, "Notes 1999 to 2000 of 2000")
  wait_for(terminal, edit screen, "›A4‹")
  terminal.add("m-".bytes)
  wait_for(terminal, edit screen, "Hands locked from")
  terminal.add("\r".bytes)
  wait_for(terminal, edit screen, "0 of 2 hit")
  terminal.add("\x1b".bytes)
  wait_for(terminal, edit screen, "The cursor is on note 1999.")
  terminal.add("\x1b".bytes)
  wait_for(terminal, edit screen, "Fastest")
  wait_for(terminal, edit screen, "locked    2000")
  terminal.add("q".bytes)

  // Read to the end, since it can't end while the terminal's buffer is full.
  while tasks.limit_waits(10s, () => terminal.next()) is not none {}
  if not exec.wait_for_end(child) is :exited(0) { panic("it didn't end cleanly") }
}

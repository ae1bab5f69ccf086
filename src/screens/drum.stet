// Draws the pan from above, with the sticks on it and the next notes numbered.
import math { tau }
import extra/tui { Frame, Style }
import /src/pan { Spot }
import /src/run { Run }
import /src/scorecard { window_ms }
import /src/sticks { Hand, Stick, step_ms }
import ./palette

pub const width = 47
pub const height = 17

const pad_width = 7
const pad_height = 3
const numbered_notes = 3

const rim = rim_lines()

// `hints` has the hand to suggest for each of the run's notes.
pub fn draw(run: Run, hints: [Hand]? = none) -> Frame {
  var frame = Frame.new((width, height))
  for row, line in rim { frame.put(0, row, line, palette.faint) }
  for spot in Spot.all { draw_pad(edit frame, spot) }
  for hand in Hand.all { draw_stick(edit frame, hand, run.sticks.of(hand), run.now()) }
  draw_next_notes(edit frame, run, hints)
  frame
}

// The top left corner of a note's pad.
fn corner(spot: Spot) -> (Int, Int) { (6 + spot.column * pad_width, 1 + spot.row * pad_height) }

fn draw_pad(edit frame: Frame, spot: Spot) {
  (x, y) = corner(spot)
  for row, line in ["╭─────╮", "│     │", "╰─────╯"] { frame.put(x, y + row, line, palette.faint) }
  frame.put(x + 2, y + 1, spot.label, palette.plain)
}

// A stick is a heavy outline that glides from pad to pad, and flashes when it strikes.
fn draw_stick(edit frame: Frame, hand: Hand, stick: Stick, now: Int) {
  (to_x, to_y) = corner(stick.spot)
  (from_x, from_y) = corner(stick.from)
  ms_left = max(stick.free_at - now, 0)
  x = to_x + (from_x - to_x) * ms_left / step_ms
  y = to_y + (from_y - to_y) * ms_left / step_ms

  is_striking = ms_left > 0 and stick.from == stick.spot
  style = Style { ..palette.of_hand(hand), reverse: is_striking }
  frame.put(x, y, "┏━━━━━┓", style)
  frame.put(x, y + 1, "┃ {stick.spot.label.pad_end(4)}┃", style)
  frame.put(x, y + 2, "┗━ {hand.letter} ━┛", style)
}

// Numbers the pads of the next few notes in order, and lights up the first while it can be hit.
fn draw_next_notes(edit frame: Frame, run: Run, hints: [Hand]?) {
  notes = run.card.open_notes(run.now(), numbered_notes)
  cues = notes.map(note => run.card.cues[note])
  for spot in Spot.all {
    var numbers = List<Text>()
    for i, cue in cues {
      if cue.spot != spot { continue }
      numbers.push("{i + 1}{if hints is some(hands) { hands[notes[i]].letter } else { "" }}")
    }

    if numbers.is_empty() { continue }

    (x, y) = corner(spot)
    is_first = cues[0].spot == spot
    style = if is_first { Style { ..palette.bright, reverse: true } } else { palette.bright }
    badge = badge_for(numbers)
    frame.put(x + (pad_width - badge.size) / 2, y, badge, style)
    if is_first {
      is_due = run.now() >= cues[0].at - window_ms
      frame.put(x + 1, y + 1, " {spot.label.pad_end(4)}", Style {
        ..palette.bright,
        reverse: is_due,
      })
    }
  }
}

// Three numbers with their hints only fit on a pad if they're run together, as in 1L2L3R.
fn badge_for(numbers: [Text]) -> Text {
  spaced = " {numbers.join(",")} "
  if spaced.size <= pad_width { spaced } else { numbers.join("") }
}

// The bit for each dot of a Braille character, by row and then column.
const dot_bits: [[u32; 2]; 4] = [[0x01, 0x08], [0x02, 0x10], [0x04, 0x20], [0x40, 0x80]]

// An ellipse that fills the frame, in Braille dots.
fn rim_lines() -> List<Text> {
  var cells = List.filled(height, List.filled(width, u32(0)))
  for i in 0..720 {
    angle = tau * F64(i) / 720.0
    x = ((1.0 + angle.cos()) * F64(width)).to_int_clamped(0, width * 2 - 1)
    y = ((1.0 + angle.sin()) * F64(height * 2)).to_int_clamped(0, height * 4 - 1)
    cells[y / 4][x / 2] |= dot_bits[y % 4][x % 2]
  }

  cells.map(line => line.map(braille).join(""))
}

fn braille(dots: u32) -> Text {
  if dots == 0 {
    " "
  } else {
    "{Char.of(0x2800 + dots) else panic("there are only eight dots")}"
  }
}

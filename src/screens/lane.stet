// Draws the tune scrolling toward the strike line.
import extra/tui { Frame, Style }
import /src/offer { Tempo }
import /src/run { Run, lead_in_ms }
import /src/scorecard { Cue, window_ms }
import ./palette

pub const height = 5

const lane_rows = List.filled_by(height, row => row)
const line_column = 10

// A note's name and a space.
const note_width = 4

const slowest_ms_per_column = 80
const fastest_ms_per_column = 30

// A passage skips the first `skipped_ms` of its tune, which needn't be a whole number of beats.
pub fn draw(run: Run, tempo: Tempo, width: Int, skipped_ms: Int = 0) -> Frame {
  var frame = Frame.new((width, height))
  cues = run.card.cues
  scale = ms_per_column(cues)
  start = run.now() - (line_column + note_width) * scale
  end = run.now() + (width - line_column) * scale

  // The game is silent, so the beat has to be seen.
  first_beat = lead_in_ms - skipped_ms
  for beat in (start - first_beat) * tempo / 60_000..=(end - first_beat) * tempo / 60_000 {
    at = first_beat + beat * 60_000 / tempo
    draw_line(edit frame, column_of(at - run.now(), scale), "·", palette.faint)
  }

  draw_line(edit frame, line_column, "┃", palette.strong)

  rows = rows_for(cues[..cues.partition_point(cue => cue.at <= end)], scale)
  for i in cues.partition_point(cue => cue.at < start)..rows.size {
    cue = cues[i]
    style = match run.card.hits[i] {
      some(hit) => Style { ..palette.of_hand(hit.hand), reverse: true }
      none if run.now() > cue.at + window_ms => Style { ..palette.bad, strike: true }
      none => Style { ..palette.bright, reverse: run.now() >= cue.at - window_ms }
    }

    frame.put(column_of(cue.at - run.now(), scale), rows[i], cue.spot.label, style)
  }

  frame
}

// A tune with quick notes scrolls faster, so that their names don't run together.
fn ms_per_column(cues: [Cue]) -> Int {
  var scale = slowest_ms_per_column
  for i in 1..cues.size {
    scale = min(scale, (cues[i].at - cues[i - 1].at) / note_width)
  }

  max(scale, fastest_ms_per_column)
}

// A note's row is its row on the pan, or the nearest free one if another name is in the way there.
fn rows_for(cues: [Cue], scale: Int) -> List<Int> {
  var rows = List<Int>(), free_at = [0; height]
  for cue in cues {
    free_rows = lane_rows.filter(row => free_at[row] <= cue.at)
    nearest = free_rows.min_by(row => (row - cue.spot.row).abs())
      else panic("two sticks can't play fast enough to fill every row")
    free_at[nearest] = cue.at + note_width * scale
    rows.push(nearest)
  }

  rows
}

// Rounds to the nearest column, so that a note is on the line at the moment that it's due.
fn column_of(ms_ahead: Int, scale: Int) -> Int {
  line_column + (ms_ahead + scale / 2).floor_div(scale)
}

fn draw_line(edit frame: Frame, column: Int, mark: Str, style: Style) {
  for row in 0..height { frame.put(column, row, mark, style) }
}

// The screen after a run, which compares the player's hands with the easy ones, note by note.
import extra/term_ui as ui
import extra/tui { Run, Style }
import /src/app { App, Review }
import /src/comparison { Trip, Way }
import /src/offer { Offer }
import /src/piece { Piece }
import ./launch
import ./palette
import ./shortcut
import ./tempo

const margin = 2
const heading_width = 6
const note_width = 5

pub fn show(edit app: App) {
  :review(finished) = app.screen else panic("no run is being reviewed")
  draw(finished, app.piece())
  handle_keys(edit app)
}

// None of a stick's keys does anything here, since the player may still be pressing them.
fn handle_keys(edit app: App) {
  tempo.handle_keys(edit app.piece())
  if shortcut.is_pressed('p') { app.choose_passage() }
  launch.handle_keys(edit app, play_key: :char('r'))
}

fn draw(review: Review, piece: Piece) {
  comparison = review.comparison
  ui.column(gap: 1, padding: (margin, 1), () => {
    ui.column(() => {
      show_title(piece.title, review.offer)
      ui.text(comparison.verdict().message, style: palette.bright)
    })

    ui.column(() => {
      ui.label("You   {totals(comparison.played)}, {review.strays.with_noun("stray", "strays")}")
      ui.label("Easy  {totals(comparison.easy)}")
      ui.label(
        "You used the easy hand for {comparison.agreements()} of the {comparison.played.hit_count()} that you hit."
      )
    })

    note_list(review)
    ui.column(() => {
      ui.label(
        "L2: left hand, two steps   !: rushed   ≠: not the easy way's hand",
        style: palette.faint,
      )
      back = if review.offer.excerpt is none { "menu" } else { "choose notes" }
      ui.label(
        "↑↓ scroll   r retry   v view the easy way   p practise   Esc {back}",
        style: palette.faint,
      )
      help = Run { text: "{tempo.help}   ", style: palette.faint }
      picked = Run { text: "Picked tempo: {piece.offer().tempo}   ", style: palette.strong }
      ui.styled_text([help, picked] + tempo.notices(piece))
    })
  })
}

// A long title is cut short, so that it can't push the tempo or the passage off the line.
fn show_title(title: Str, played: Offer) {
  var details = " at {played.tempo} beats a minute"
  if played.excerpt is some(excerpt) { details.add("   {excerpt.passage.name()}") }
  ui.with_size(height: :fixed(1), (columns, _) => {
    ui.label(tui.truncate(title, max(columns - details.size, 1)) + details, style: palette.strong)
  })
}

fn totals(way: Way) -> Text {
  "{way.hit_count()} of {way.trips.size} hit, {way.perfects} perfect, "
    + "{way.effort.steps.with_noun("step", "steps")}, {way.effort.rushes} rushed"
}

fn note_list(review: Review) {
  count = review.offer.cues.size
  ui.with_size((columns, _) => {
    // One column is left for the scrollbar.
    per_line = max((columns - heading_width - 1) / note_width, 1)
    ui.scroll_list("notes", count.ceil_div(per_line), line => {
      note_line(review, line * per_line, min((line + 1) * per_line, count))
    })
  })
}

fn note_line(review: Review, first: Size, end: Size) {
  comparison = review.comparison
  var names = heading("Note"), played = heading("You"), easy = heading("Easy")
  for note in first..end {
    label = review.offer.cues[note].spot.label
    names.push(
      if comparison.differs_at(note) {
        cell("{label}≠", palette.bright)
      } else {
        cell(label, palette.plain)
      }
    )
    played.push(trip_cell(comparison.played.trips[note]))
    easy.push(trip_cell(comparison.easy.trips[note]))
  }

  for runs in [names, played, easy] { ui.styled_text(runs) }
  if end < review.offer.cues.size { ui.label("") }
}

fn heading(text: Str) -> List<Run> {
  [Run { text: text.pad_end(heading_width), style: palette.faint }]
}

fn cell(text: Str, style: Style) -> Run { Run { text: text.pad_end(note_width), style } }

fn trip_cell(played: Trip?) -> Run {
  trip = played else return cell("miss", palette.bad)
  cell(
    "{trip.hand.letter}{trip.steps}{if trip.is_rushed { "!" } else { "" }}",
    palette.of_hand(trip.hand),
  )
}

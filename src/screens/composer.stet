// The screen on which the player types a tune.
import extra/term_ui as ui
import /src/app { App }
import ./palette

const guide = [
  "C D E F G A B    the notes around the rim",
  "F# Bb            sharps and flats",
  "C5 to G#5        the high notes, inside the rim",
  "C:2 D:1/2 E:1.5  lengths in beats, if not one",
  "-  -:2           rests",
]

pub fn show(edit app: App) {
  ui.column(gap: 1, padding: (2, 1), () => {
    ui.label("Type a tune", style: palette.bright)
    ui.column(() => for line in guide { ui.label(line) })
    ui.panel("Notes", () => {
      if ui.text_input("notes", edit app.draft, placeholder: "C E G C5:2", max_rows: 7) {
        app.add_draft()
      }
    })

    if ui.has_changed("draft", app.draft) { app.draft_problem.clear() }
    ui.text(app.draft_problem, style: palette.bad)
    ui.spacer()
    ui.label("Enter add it to the menu   Esc back", style: palette.faint)
  })
}

import /src/offer { Offer }
import /src/tune

test "a grace note isn't hidden by the note after it" {
  tempo = each(120, 240)
  offered = Offer.at_tempo(tune.parse("C#:1/12 F#"), tempo) else panic("each note has a hand")
  var run = Run.new(offered.cues)
  run.advance_to(3000)
  expect ["C#4", "F#4"].all(name => draw(run, tempo, 80).text().contains(name))
}

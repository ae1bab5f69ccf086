import ./offer
import ./tune

test "every song can be played at a walking pace" {
  song = each(Song.all)
  expect offer.offers_for(tune.parse(song.notes)).any(found => found.tempo == 60)
}

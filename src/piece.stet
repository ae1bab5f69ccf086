// A tune on the menu, with the tempos that it's offered at and the passage that's chosen for
// practice.
import ./offer { Offer, slowest_tempo }
import ./passage { Passage }
import ./tune

pub type Piece {
  pub readonly title: Text,
  pub readonly offers: Frozen<List<Offer>>,
  chosen: Size,
  pub readonly passage: Passage,
} where chosen < offers.size

pub type Unplayable { pub message: Text }

pub fn Piece.new(title: Str, notes: Str) -> Piece {
  // Each tempo on the menu is for the whole of the list that was given.
  claim if succeeds {
    every offered in result.offers { offered.is_for(tune.parse(notes)) }
  }

  parsed = tune.parse(notes) catch e { fail Unplayable { message: e.message() } }
  offers = offer.offers_for(parsed)
  if offers.is_empty() {
    fail Unplayable {
      message: "No way was found to reach every note in time, even at {slowest_tempo} beats a minute.",
    }
  }

  // The fastest tempo takes a machine's fingers, so a piece starts well below it.
  Piece {
    title,
    chosen: (offers.size - 1) / 4,
    offers: Frozen.of(offers),
    passage: Passage.whole(parsed.notes.size),
  }
}

pub fn Piece.offer(self) -> read Offer { @offers[@chosen] }

pub fn Piece.fastest(self) -> read Offer { @offers[@offers.size - 1] }

pub fn Piece.choose(edit self, passage: Passage) {
  require passage.note_count == @passage.note_count

  @passage = passage
}

pub fn Piece.speed_up(edit self) {
  if @chosen + 1 < @offers.size { @chosen += 1 }
}

pub fn Piece.slow_down(edit self) {
  if @chosen > 0 { @chosen -= 1 }
}

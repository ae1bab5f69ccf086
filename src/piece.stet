// A tune on the menu, with the tempos that it's offered at, the passage that's chosen for practice
// and any lock on its hands.
import ./offer { Offer, Tempo, slowest_tempo }
import ./passage { Passage }
import ./sticks { Hand }
import ./tune

// The easy hand for each note of a tune, as it was at `tempo`.
pub data Lock { tempo: Tempo, hands: Frozen<List<Hand>> }

pub type Piece {
  pub readonly title: Text,
  // What's on offer now. A lock leaves out the tempos that have no plan for its hands.
  pub readonly offers: Frozen<List<Offer>>,
  unlocked_offers: Frozen<List<Offer>>,
  chosen: Size,
  pub readonly passage: Passage,
  pub readonly lock: Lock? = none,
} where chosen < offers.size
  // Each offer is for the whole tune, and not a passage of it.
  claim every usual in @unlocked_offers { usual.excerpt is none }
  // While it's locked, each tempo on offer has the locked hand on every note.
  claim if @lock is some(lock) {
    every offered in @offers { offered.hands == lock.hands.value }
  }
  // A lock adds no tempo, and changes no note, time or starting spot.
  claim every offered in @offers {
    any usual in @unlocked_offers { offered.has_notes_of(usual) }
  }
  // While it's unlocked, it has the very offers that it began with.
  claim if @lock is none { @offers == @unlocked_offers }
  claim every method { @unlocked_offers == old @unlocked_offers }

pub type Unplayable { pub message: Text }

pub fn Piece.new(title: Str, notes: Str) -> Piece {
  // Each tempo on the menu is for the whole of the list that was given.
  claim if succeeds {
    every offered in result.offers { offered.is_for(tune.parse(notes)) }
  }

  claim if succeeds { result.lock is none }

  parsed = tune.parse(notes) catch e { fail Unplayable { message: e.message() } }
  offers = Frozen.of(offer.offers_for(parsed))
  if offers.is_empty() {
    fail Unplayable {
      message: "No way was found to reach every note in time, even at {slowest_tempo} beats a minute.",
    }
  }

  // The fastest tempo takes a machine's fingers, so a piece starts well below it.
  Piece {
    title,
    chosen: (offers.size - 1) / 4,
    offers,
    unlocked_offers: offers,
    passage: Passage.whole(parsed.notes.size),
  }
}

pub fn Piece.offer(self) -> read Offer { @offers[@chosen] }

pub fn Piece.fastest(self) -> read Offer { @offers[@offers.size - 1] }

// Whether the picked tempo is the fastest that a lock leaves, though the tune has a faster one.
pub fn Piece.is_held_back(self) -> Bool {
  tempo = @offer().tempo
  tempo == @fastest().tempo and @unlocked_offers.any(usual => usual.tempo > tempo)
}

pub fn Piece.choose(edit self, passage: Passage) {
  require passage.note_count == @passage.note_count
  claim @lock == old @lock

  @passage = passage
}

pub fn Piece.speed_up(edit self) {
  claim @lock == old @lock

  if @chosen + 1 < @offers.size { @chosen += 1 }
}

pub fn Piece.slow_down(edit self) {
  claim @lock == old @lock

  if @chosen > 0 { @chosen -= 1 }
}

// Locks the hands as they are at the picked tempo, or unlocks them.
pub fn Piece.toggle_lock(edit self) {
  claim (@lock is none) == (old @lock is not none)
  claim if @lock is some(lock) {
    lock.tempo == (old self).offer().tempo and lock.hands.value == (old self).offer().hands
  }

  claim @offer().tempo == (old self).offer().tempo and @passage == old @passage

  tempo = @offer().tempo
  var offers = @unlocked_offers, lock: Lock? = none
  if @lock is none {
    learned = @offer()
    offers = Frozen.of(@unlocked_offers.filter_map(usual => usual.locked_to(learned)))
    lock = Lock { tempo, hands: Frozen.of(learned.hands) }
  }

  chosen = offers.find_where(offered => offered.tempo == tempo)
    else panic("the picked tempo is offered both ways")
  self = Piece { ..self, offers, chosen, lock }
}

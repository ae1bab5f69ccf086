// The state of the whole program. This module knows nothing about drawing or keys.
import ./comparison { Comparison, Way }
import ./game { Game }
import ./offer { Offer }
import ./piece { Piece }
import ./scorecard { Scorecard }
import ./songs { Song }

pub data Review { offer: Offer, comparison: Comparison, strays: Int }

spec fn has_hands_of(way: Way, card: Scorecard) -> Bool {
  way.trips.size == card.hits.size
    and every i in 0..card.hits.size { way.trips[i]?.hand == card.hits[i]?.hand }
}

pub fn Review.of(finished: Game) -> Review {
  claim result.offer == finished.offer and result.strays == finished.run.card.strays

  // The player's side has the hands of the run that was played. The easy side has those of the
  // plan for the same notes, and has no misses.
  claim has_hands_of(result.comparison.played, finished.run.card)
  claim has_hands_of(result.comparison.easy, finished.offer.planned_card())
  claim result.comparison.played == Way.of(finished.run.card, finished.offer.start)
  claim every trip in result.comparison.easy.trips { trip is not none }

  card = finished.run.card
  start = finished.offer.start
  Review {
    offer: copy finished.offer,
    comparison: Comparison {
      played: Way.of(card, start),
      easy: Way.of(finished.offer.planned_card(), start),
    },
    strays: card.strays,
  }
}

// A demonstration holds the review that it was started from, to go back to.
pub type Screen =
  | menu
  | composer
  | chooser(cursor: Size)
  | stage(Game)
  | review(Review)
  | demonstration(Game, Review?)

pub data App {
  pieces: List<Piece>,
  selected: Size = 0,
  screen: Screen = :menu,
  // The notes that the player has typed, and why they were refused if they were.
  draft: Text = "",
  draft_problem: Text = "",
  typed_count: Int = 0,
}

pub fn App.new() -> App {
  App {
    pieces: Song.all.map(song => Piece.new(song.title, song.notes) catch e {
      panic("{song.title}: {e.message}")
    }),
  }
}

pub fn App.piece(self) -> edit Piece { @pieces[@selected] }

pub fn App.play(edit self, clock: Int) {
  @screen = :stage(Game.new(@piece().offer(), :player, clock))
}

pub fn App.demonstrate(edit self, clock: Int) {
  interrupted: Review? = if @screen is :review(shown) { shown } else { none }
  @screen = :demonstration(Game.new(@piece().offer(), :demonstration, clock), interrupted)
}

pub fn App.choose_passage(edit self) { @screen = :chooser(@piece().passage.first) }

pub fn App.go_back(edit self) {
  @screen = if @screen is :demonstration(_, some(interrupted)) {
    :review(interrupted)
  } else {
    :menu
  }
}

// Puts a piece at the end of the menu, and selects it.
pub fn App.add(edit self, take added: Piece) {
  @selected = @pieces.size
  @pieces.push(added)
}

// The draft is kept, so that the player can come back and change it.
pub fn App.add_draft(edit self) {
  typed = Piece.new("Your tune {@typed_count + 1}", @draft) catch e {
    @draft_problem = e.message
    return
  }

  @add(typed)
  @typed_count += 1
  @screen = :menu
}

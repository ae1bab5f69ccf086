// The state of the whole program. This module knows nothing about drawing or keys.
import ./comparison { Comparison, Way }
import ./game { Game }
import ./offer { Offer }
import ./passage { Passage }
import ./piece { Piece }
import ./scorecard { Scorecard }
import ./songs { Song }

pub data Review { offer: Offer, comparison: Comparison, strays: Int }

spec fn has_hands_of(way: Way, card: Scorecard) -> Bool {
  way.trips.size == card.hits.size
    and every i in 0..card.hits.size { way.trips[i]?.hand == card.hits[i]?.hand }
}

pub fn Review.of(finished: Game) -> Review {
  claim result.offer == finished.offer and result.strays == finished.run.card.strays

  // The player's side has the hands of the run that was played. The easy side has those of the
  // plan for the same notes, and has no misses.
  claim has_hands_of(result.comparison.played, finished.run.card)
  claim has_hands_of(result.comparison.easy, finished.offer.planned_card())
  claim result.comparison.played == Way.of(finished.run.card, finished.offer.start)
  claim every trip in result.comparison.easy.trips { trip is not none }

  card = finished.run.card
  start = finished.offer.start
  Review {
    offer: copy finished.offer,
    comparison: Comparison {
      played: Way.of(card, start),
      easy: Way.of(finished.offer.planned_card(), start),
    },
    strays: card.strays,
  }
}

// A demonstration holds the screen that it was started from, to go back to.
pub type Screen =
  | menu
  | composer
  | chooser(cursor: Size)
  | stage(Game)
  | review(Review)
  | demonstration(Game, Screen)

pub data App {
  pieces: List<Piece>,
  selected: Size = 0,
  screen: Screen = :menu,
  // The notes that the player has typed, and why they were refused if they were.
  draft: Text = "",
  draft_problem: Text = "",
  typed_count: Int = 0,
}

pub fn App.new() -> App {
  App {
    pieces: Song.all.map(song => Piece.new(song.title, song.notes) catch e {
      panic("{song.title}: {e.message}")
    }),
  }
}

pub fn App.piece(self) -> edit Piece { @pieces[@selected] }

// The run or the demonstration that's on the screen.
pub fn App.game(self) -> edit Game {
  match edit @screen {
    :stage(game) | :demonstration(game, _) => game
    else => panic("no tune is being played")
  }
}

// Whether the screen is about a passage, and not the whole tune as it's played from the menu.
fn App.is_practising(self) -> Bool {
  match @screen {
    :menu | :composer => false
    :chooser(_) => true
    :stage(game) | :demonstration(game, _) => game.offer.excerpt is not none
    :review(shown) => shown.offer.excerpt is not none
  }
}

// What this screen would play, at the picked tempo.
fn App.picked_offer(self) -> Offer {
  whole = @piece().offer()
  if @is_practising() { whole.for_passage(@piece().passage) } else { whole }
}

// If the piece is locked, the easy way has the locked hand on each of its notes.
spec fn keeps_lock(shown: Offer, piece: Piece) -> Bool {
  first = shown.excerpt?.passage.first else 0
  if piece.lock is some(lock) {
    every i in 0..shown.cues.size { shown.hands[i] == lock.hands[first + i] }
  }
}

pub fn App.play(edit self, clock: Int) {
  claim @screen is :stage(game) and keeps_lock(game.offer, @piece())

  @screen = :stage(Game.new(@picked_offer(), :player, clock))
}

pub fn App.demonstrate(edit self, clock: Int) {
  claim @screen is :demonstration(game, _) and keeps_lock(game.offer, @piece())

  shown = Game.new(@picked_offer(), :demonstration, clock)
  @screen = :demonstration(shown, replace(edit @screen, :menu))
}

// The player's run leads to its review, and a demonstration goes back to where it was started.
pub fn App.finish_run(edit self) {
  if @screen is :stage(game) { @screen = :review(Review.of(game)) } else { @go_back() }
}

// From the review of a whole tune, the passage is first set around the earliest miss.
pub fn App.choose_passage(edit self) {
  if not @is_practising() and @screen is :review(shown) {
    trips = shown.comparison.played.trips
    if trips.find_where(trip => trip is none) is some(miss) {
      @piece().choose(Passage.around(miss, trips.size))
    }
  }

  @screen = :chooser(@piece().passage.first)
}

pub fn App.go_back(edit self) {
  match @screen {
    :demonstration(_, interrupted) => @screen = interrupted
    :stage(_) | :review(_) if @is_practising() => @choose_passage()
    :menu | :composer | :chooser(_) | :stage(_) | :review(_) => @screen = :menu
  }
}

// Puts a piece at the end of the menu, and selects it.
pub fn App.add(edit self, take added: Piece) {
  @selected = @pieces.size
  @pieces.push(added)
}

// The draft is kept, so that the player can come back and change it.
pub fn App.add_draft(edit self) {
  typed = Piece.new("Your tune {@typed_count + 1}", @draft) catch e {
    @draft_problem = e.message
    return
  }

  @add(typed)
  @typed_count += 1
  @screen = :menu
}

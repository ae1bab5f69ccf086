import ./tune

// The tune is one F5, which is under the left stick, and is due four seconds after the start.
fn game_of(performer: Performer, clock: Int) -> Game {
  found = Offer.at_tempo(tune.parse("F5"), 60) else panic("one note can always be played")
  Game.new(found, performer, clock)
}

fn Game.run_frames(edit self, until: Int) {
  while @last_clock < until { @tick(min(@last_clock + 500, until)) }
}

test "a key is timed by the clock, and not by the last frame" {
  var game = game_of(:player, 10_000)
  game.run_frames(13_500)
  game.press(:left, :strike, 14_000)
  expect game.run.card.hits[0]?.at == 4000 and game.run.card.strays == 0
}

test "a gap of over a second pauses the game, and the key that ends it isn't played" {
  (gap, is_paused) = each((1000, false), (1001, true))
  var game = game_of(:player, 0)
  game.press(:left, :strike, gap)
  expect game.is_paused == is_paused
  expect (game.run.now(), game.run.card.strays) == if is_paused { (0, 0) } else { (1000, 1) }
}

test "a pause takes just its own time out of the run, even between frames" {
  var game = game_of(each(Performer.all), 0)
  game.set_paused(true, 300)
  game.set_paused(false, each(800, 60_000))
  expect not game.is_paused and game.run.now() == 300
  game.tick(game.last_clock + 50)
  expect game.run.now() == 350
}

test "keys change nothing in a demonstration" {
  var watched = game_of(:demonstration, 0), meddled = game_of(:demonstration, 0)
  for clock in 500..=4500 by 500 {
    watched.tick(clock)
    meddled.press(:left, if clock < 2000 { :strike } else { :step(:up) }, clock)
  }

  expect meddled.run == watched.run and watched.run.card.hits[0]?.at == 4000
}

import sim
import ./pan { Spot }
import ./songs { Song }
import ./timing_model { Move }

fn Piece.tempos(self) -> List<Int> { @offers.map(offered => Int(offered.tempo)) }

fn Piece.pick(edit self, tempo: Int) {
  for _ in 0..@offers.size {
    if @offer().tempo < tempo { @speed_up() }
    if @offer().tempo > tempo { @slow_down() }
  }

  expect @offer().tempo == tempo
}

fn greensleeves() -> Piece { Piece.new("Greensleeves", Song.greensleeves.notes) }

test "a lock changes nothing at the picked tempo, and gives its hands to the others" {
  var piece = Piece.new("Song", each(Song.all).notes)
  for tempo in piece.tempos() {
    piece.pick(tempo)
    var locked = copy piece
    locked.toggle_lock()
    expect locked.lock?.tempo == piece.offer().tempo and locked.offer() == piece.offer()
    expect locked.offers.all(offered => offered.hands == piece.offer().hands)
  }
}

test "a tempo that's too fast for the locked hands isn't offered until they're unlocked" {
  var piece = greensleeves()
  piece.toggle_lock()
  expect piece.tempos() == [30, 40, 50, 60, 70, 80]
  for _ in 0..9 { piece.speed_up() }
  expect piece.offer().tempo == 80
  piece.toggle_lock()
  expect piece.offer().tempo == 80 and piece.fastest().tempo == 120
}

test "the picked tempo is kept, and a lock doesn't leave out the next slower one" {
  var piece = Piece.new("Crowded", "C5 D#5:2 D5:1/2 E4:1/4 E5:2 F5")
  piece.pick(160)
  piece.toggle_lock()
  expect piece.offer().tempo == 160
  piece.slow_down()
  expect piece.offer().tempo == 150
  piece.speed_up()
  piece.toggle_lock()
  expect piece.offer().tempo == 160
}

type Change = faster | slower | toggle | choose(u8)

test "a tune has its locked hands while it's locked, and afterward is as if it never was" (
  changes: List<Change>,
) {
  var piece = greensleeves()
  var never_locked = copy piece, learned: List<Hand>? = none
  for change in changes.first_items(20) {
    match change {
      :faster => piece.speed_up()
      :slower => piece.slow_down()
      :choose(note) => {
        piece.choose(Passage.around(note % 37, 37))
        never_locked.choose(Passage.around(note % 37, 37))
      }
      :toggle => {
        learned = if learned is none { never_locked.offer().hands } else { none }
        piece.toggle_lock()
        expect piece.offer().tempo == never_locked.offer().tempo
      }
    }

    never_locked.pick(piece.offer().tempo)
    if learned is some(hands) {
      expect piece.offer().hands == hands
    } else {
      expect piece == never_locked
    }
  }
}

// In about one random tune in a thousand, it matters to a lock which stick crosses a spot first.
// These are some of them.
const crossings: List<Text> = [
  "C5 D#5:2 D5:1/2 E4:1/4 E5:2 F5",
  "F D#5:1/2 A#:2 C:2 C#",
  "F# G# F#5 C",
  "G C5 C5:1/2 G5:1/2 E",
  "F:1/3 G:2 C:1/2 C5 G5:1/3 B",
  "D5:2 D#5 D#5 C#:1/4 D#:2 G#5",
  "A#:1/2 G#:2 F5:1/2 F5 C5:1/4 C:1/2 F5",
]

// One of those, or two in a row, with a few notes added, moved or given other lengths.
fn any_crossing() -> Piece? {
  var words = List<Text>()
  for _ in 0..=Sim.below(2) {
    words.extend(sim.one_of(crossings).words().map(word => "{word}"))
  }

  for _ in 0..Sim.below(4) {
    at = Sim.below(words.size)
    (name, length) = (sim.one_of(Spot.all).label, sim.one_of(["1/4", "1/3", "1/2", "1", "2", "16"]))
    match Sim.below(3) {
      0 => words.insert(at, "{name}:{length}")
      1 => words[at] = "{name}:{words[at].cut(':').1 else "1"}"
      else => words[at] = "{words[at].cut(':').0}:{length}"
    }
  }

  Piece.new("Crossing", words.join(" ")) catch _ { return none }
}

// Whether each stick could pass through the spots that it does in `learned`, at `usual`'s tempo.
fn can_follow_routes(learned: Offer, usual: Offer) -> Bool {
  var moves = [List<Move>(), List<Move>()], spots = [Spot.f5, Spot.g5], note = 0
  for press in learned.plan {
    hand = Int(press.hand)
    if press.command is :step(direction) {
      spots[hand] = spots[hand].neighbor(direction) else panic("a plan stays on the pan")
      moves[hand].push(:step([spots[hand]]))
    } else {
      moves[hand].push(:strike(usual.cues[note].at))
      note += 1
    }
  }

  timing_model.can_be_timed(:f5, :g5, moves)
}

// Whether the passage from `first` to the end could have `learned`'s hands and numbers of steps at
// `usual`'s tempo, by any routes.
fn can_keep_steps(learned: Offer, usual: Offer, first: Size) -> Bool {
  var moves = [List<Move>(), List<Move>()], spots = [Spot.f5, Spot.g5]
  for note, hit in learned.planned_card().hits.filter_map(hit => hit) {
    hand = Int(hit.hand)
    if note < first {
      spots[hand] = hit.spot
      continue
    }

    for to_go in reverse 0..hit.steps {
      moves[hand].push(:step(Spot.all.filter(spot => spot.distance(hit.spot) <= to_go)))
    }

    moves[hand].push(:strike(usual.cues[note].at - usual.cues[first].at + 4000))
  }

  timing_model.can_be_timed(spots[0], spots[1], moves)
}

test "a lock offers each tempo that its routes can be played at, with no more steps" (_: u8) {
  set_time_limit(120s)
  var piece = any_crossing() else return
  unlocked = copy piece
  piece.pick(sim.one_of(piece.tempos()))
  learned = copy piece.offer()
  piece.toggle_lock()
  for usual in unlocked.offers {
    locked = piece.offers.first_where(offered => offered.tempo == usual.tempo)
    if locked is some(offered) and offered.step_count() <= learned.step_count() { continue }

    // The one excuse for routes that can be played is a passage that couldn't have their steps.
    expect usual.tempo > learned.tempo
    expect not can_follow_routes(learned, usual)
      or any first in 0..usual.cues.size { not can_keep_steps(learned, usual, first) }
  }
}

// A passage panics unless its plan hits every note, with the hands and steps of the whole tune.
test "each passage can be played at each tempo of a lock, whichever stick crosses first" (_: u8) {
  set_time_limit(120s)
  var piece = any_crossing() else return
  piece.pick(sim.one_of(piece.tempos()))
  piece.toggle_lock()
  for whole in piece.offers {
    note_count = whole.cues.size
    for first in 0..note_count {
      last = first + Sim.below(note_count - first)
      expect whole.for_passage(Passage { first, last, note_count }).hands
        == whole.hands[first..=last]
    }
  }
}

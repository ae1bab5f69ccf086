import ./songs { Song }

fn Piece.tempos(self) -> List<Int> { @offers.map(offered => Int(offered.tempo)) }

fn Piece.pick(edit self, tempo: Int) {
  for _ in 0..@offers.size {
    if @offer().tempo < tempo { @speed_up() }
    if @offer().tempo > tempo { @slow_down() }
  }

  expect @offer().tempo == tempo
}

fn greensleeves() -> Piece { Piece.new("Greensleeves", Song.greensleeves.notes) }

test "a lock changes nothing at the picked tempo, and gives its hands to the others" {
  var piece = Piece.new("Song", each(Song.all).notes)
  for tempo in piece.tempos() {
    piece.pick(tempo)
    var locked = copy piece
    locked.toggle_lock()
    expect locked.lock?.tempo == piece.offer().tempo and locked.offer() == piece.offer()
    expect locked.offers.all(offered => offered.hands == piece.offer().hands)
  }
}

test "a tempo that's too fast for the locked hands isn't offered until they're unlocked" {
  var piece = greensleeves()
  piece.toggle_lock()
  expect piece.tempos() == [30, 40, 50, 60, 70, 80]
  for _ in 0..9 { piece.speed_up() }
  expect piece.offer().tempo == 80
  piece.toggle_lock()
  expect piece.offer().tempo == 80 and piece.fastest().tempo == 120
}

test "the picked tempo is kept even if a lock leaves out a slower one" {
  var piece = Piece.new("Crowded", "C5 D#5:2 D5:1/2 E4:1/4 E5:2 F5")
  piece.pick(160)
  piece.toggle_lock()
  expect piece.offer().tempo == 160
  piece.slow_down()
  expect piece.offer().tempo == 140
  piece.speed_up()
  piece.toggle_lock()
  expect piece.offer().tempo == 160
}

type Change = faster | slower | toggle | choose(u8)

test "a tune has its locked hands while it's locked, and afterward is as if it never was" (
  changes: List<Change>,
) {
  var piece = greensleeves()
  var never_locked = copy piece, learned: List<Hand>? = none
  for change in changes.first_items(20) {
    match change {
      :faster => piece.speed_up()
      :slower => piece.slow_down()
      :choose(note) => {
        piece.choose(Passage.around(note % 37, 37))
        never_locked.choose(Passage.around(note % 37, 37))
      }
      :toggle => {
        learned = if learned is none { never_locked.offer().hands } else { none }
        piece.toggle_lock()
        expect piece.offer().tempo == never_locked.offer().tempo
      }
    }

    never_locked.pick(piece.offer().tempo)
    if learned is some(hands) {
      expect piece.offer().hands == hands
    } else {
      expect piece == never_locked
    }
  }
}

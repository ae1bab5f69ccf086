import /src/pan { Direction }
import /src/run { run_of }

// Returns the column and row at which the text starts.
fn place_of(run: Run, text: Str) -> (Int, Int)? {
  for row, line in draw(run).text().lines() {
    if line.cut_text(text) is (before, some(_)) { return (before.char_count(), row) }
  }

  none
}

// The number on a note's pad is just above its name.
fn number_on(run: Run, spot: Spot) -> Text {
  (x, y) = corner(spot)
  top = draw(run).text().lines()[y].char_list()[x..x + pad_width]
  top.filter(c => c.is_digit()).map(c => "{c}").join(",")
}

test "each stick is drawn on its own spot" {
  run = run_of([(:c4, 9000)])
  expect place_of(run, "┃ F5  ┃") == (13, 11) and place_of(run, "┗━ L ━┛") == (13, 12)
  expect place_of(run, "┃ G5  ┃") == (27, 11) and place_of(run, "┗━ R ━┛") == (27, 12)
}

test "a stick glides across the screen the way that its key points" {
  (direction, on_the_way, arrived) = each(
    (Direction.up, (13, 11), (13, 9)),
    (Direction.down, (13, 13), (13, 15)),
    (Direction.left, (10, 12), (6, 12)),
    (Direction.right, (16, 12), (20, 12)),
  )
  var run = run_of([(:e4, 9000)])
  run.press(:left, :step(direction))
  expect place_of(run, "┗━ L ━┛") == (13, 12)
  run.advance_to(50)
  expect place_of(run, "┗━ L ━┛") == on_the_way
  run.advance_to(150)
  expect place_of(run, "┗━ L ━┛") == arrived
}

test "the numbers move on as soon as a note is hit, or it's too late to hit it" {
  spots: List<Spot> = [:f5, :e4, :c4, :b4, :a4]
  var run = run_of(List.filled_by(5, i => (spots[i], 1000 + i * 1000)))
  run.advance_to(900)
  expect spots.map(spot => number_on(run, spot)) == ["1", "2", "3", "", ""]
  run.press(:left, :strike)
  expect spots.map(spot => number_on(run, spot)) == ["", "1", "2", "3", ""]
  run.advance_to(2221)
  expect spots.map(spot => number_on(run, spot)) == ["", "", "1", "2", "3"]
}

test "the next note lights up once a strike would count" {
  (now, is_lit) = each((779, false), (780, true), (1220, true), (1221, false))
  var run = run_of([(:e4, 1000)])
  run.advance_to(now)
  pieces = draw(run).runs().flat_map(line => line)
  expect pieces.any(piece => piece.text.contains("E4") and piece.style.reverse) == is_lit
}

test "each number has its own note's hint, and they all fit on the pad" {
  (spots, badges) = each(
    ([Spot.e4, :c4, :b4], ["╭ 1L ─╮", "╭ 2R ─╮", "╭ 3L ─╮"]),
    ([Spot.e4, :e4, :b4], [" 1L,2R ", " 1L,2R ", "╭ 3L ─╮"]),
    ([Spot.e4, :e4, :e4], ["1L2R3L╮", "1L2R3L╮", "1L2R3L╮"]),
  )
  run = run_of(List.filled_by(3, i => (spots[i], 1000 + i * 1000)))
  lines = draw(run, [Hand.left, :right, :left][..]).text().lines()
  for i, spot in spots {
    (x, y) = corner(spot)
    expect lines[y].char_list()[x..x + pad_width] == badges[i].char_list()
  }
}

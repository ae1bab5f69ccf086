test "a step back undoes a step" {
  spot = each(Spot.all)
  if spot.neighbor(:up) is some(next) { expect next.neighbor(:down) == spot }
  if spot.neighbor(:left) is some(next) { expect next.neighbor(:right) == spot }
}

test "the rim stops a step" {
  expect Spot.c4.neighbor(:down) is none and Spot.f4.neighbor(:left) is none
  expect Spot.c4.neighbor(:up) == :c5 and Spot.c4.neighbor(:right) == :g4
}

test "the low octave goes around the rim in fifths" {
  semitone = each(0..12)
  spot = Spot.all[semitone]
  fifth = Spot.all[(semitone + 7) % 12]
  expect [spot.column, spot.row].any(line => line == 0 or line == 4)
  expect (spot.column - fifth.column).abs() <= 1 and (spot.row - fifth.row).abs() <= 1
}

test "no two neighbors in the low C major scale are next to each other" {
  scale: List<Spot> = [:c4, :d4, :e4, :f4, :g4, :a4, :b4, :c5]
  for i in 1..scale.size { expect scale[i - 1].distance(scale[i]) > 1 }
}

test "a step takes time" {
  var sticks = Sticks.new()
  expect sticks.step(:left, :up) == :moved and sticks.left.spot == :d_sharp5
  sticks.wait_until(step_ms - 1)
  expect not sticks.is_free(:left) and sticks.is_free(:right)
  sticks.wait_until(step_ms)
  expect sticks.is_free(:left)
}

test "the rim stops a stick" {
  var sticks = Sticks.new()
  _ = sticks.step(:left, :down)
  sticks.wait_until(step_ms)
  expect sticks.step(:left, :down) == :at_the_rim and sticks.is_free(:left)
}

test "the first stick to set off for a spot gets it" {
  var sticks = Sticks.new()
  expect sticks.step(:right, :left) == :moved
  expect sticks.step(:left, :right) == :blocked
}

test "a spot is taken until the stick that's leaving it has arrived" {
  var sticks = Sticks.new()
  _ = sticks.step(:right, :left)
  sticks.wait_until(1000)
  _ = sticks.step(:right, :up)
  sticks.wait_until(1000 + step_ms - 1)
  expect sticks.step(:left, :right) == :blocked
  sticks.wait_until(1000 + step_ms)
  expect sticks.step(:left, :right) == :moved
}

test "a stick rebounds from a strike" {
  var sticks = Sticks.new()
  expect sticks.strike(:right) == :g5 and not sticks.is_free(:right)
  sticks.wait_until(rebound_ms)
  expect sticks.is_free(:right)
}

test "a step goes the way that was asked, and holds both of its ends" {
  (direction, spot) = each(
    (Direction.up, Spot.d_sharp5),
    (Direction.down, Spot.f4),
    (Direction.left, Spot.a_sharp4),
    (Direction.right, Spot.c5),
  )
  var sticks = Sticks.new()
  expect sticks.step(:left, direction) == :moved
  expect sticks.left == Stick { spot, from: :f5, free_at: 150 }
}

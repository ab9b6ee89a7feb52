const origin = Point { x: 0, y: 0 }

test "points at exactly the distance aren't closer than it" {
  expect not origin.is_closer_than(5000, Point { x: 3000, y: -4000 })
  expect origin.is_closer_than(5000, Point { x: 3000, y: -3999 })
}

test "the farthest points don't overflow" {
  low = Point { x: -1_000_000_000, y: -1_000_000_000 }
  high = Point { x: 1_000_000_000, y: 1_000_000_000 }
  expect low.squared_distance(high) == 8_000_000_000_000_000_000
  expect not low.is_closer_than_half(1_000_000_000, high)
}

test "the distance to a rectangle is to its nearest edge or corner" {
  rect = Rect.between(Point { x: 100, y: 0 }, Point { x: 0, y: 50 })
  expect rect.is_closer_than(1, Point { x: 50, y: 25 })
  expect rect.is_closer_than(1, Point { x: 100, y: 50 })
  expect rect.is_closer_than(5, Point { x: 50, y: -4 })
  expect not rect.is_closer_than(5, Point { x: 50, y: -5 })
  expect rect.is_closer_than(5, Point { x: 103, y: 53 })
  expect not rect.is_closer_than(5, Point { x: 103, y: 54 })
}

test "cells are the same size on both sides of the origin" {
  expect Point { x: 9, y: 10 }.cell(10) == Cell { column: 0, row: 1 }
  expect Point { x: -10, y: -11 }.cell(10) == Cell { column: -1, row: -2 }
}

test nearest_multiple {
  14, 10  => 10
  15, 10  => 20
  -15, 10 => -10
  -16, 10 => -20
  -4, 10  => 0
  12, 25  => 0
  13, 25  => 25
  -12, 25 => 0
  -13, 25 => -25
  -7, 1   => -7
}

test "the farthest points can be put on any step, and still don't overflow" {
  step = each(1..=100)
  low = on_step(Point { x: -1_000_000_000, y: -1_000_000_000 }, step)
  high = on_step(Point { x: 1_000_000_000, y: 1_000_000_000 }, step)
  expect high.x % step == 0 and 2 * (high.x - 1_000_000_000).abs() <= step
  expect low == Point { x: -high.x, y: -high.y }
  expect low.squared_distance(high) == 8 * high.x * high.y
}

fn site(size: ProbeSize, x: Int = 0, y: Int = 0) -> Site { Site { at: Point { x, y }, size } }

test "two probes need the mean of their pitches" {
  (a, b, least) = each(
    (ProbeSize.p39, ProbeSize.p39, 1000),
    (:p39, :p50, 1135),
    (:p50, :p50, 1270),
    (:p75, :p75, 1905),
    (:p100, :p75, 2223),
    (:p100, :p100, 2540),
  )
  expect not site(a).crowds(site(b, least), 1)
  expect site(a).crowds(site(b, least - 1), 1)
  expect site(b).crowds(site(a, 0, 1 - least), 1)
}

test "a probe needs half its pitch from a keep-out" {
  (size, least) = each((ProbeSize.p39, 500), (:p50, 635), (:p75, 953), (:p100, 1270))
  area = Rect.between(Point { x: -9000, y: -9000 }, Point { x: 0, y: 9000 })
  expect not site(size, least).is_too_close_to(area, 1)
  expect site(size, least - 1).is_too_close_to(area, 1)
}

test "half a micrometre isn't rounded up or down on a diagonal" {
  // These are 2222.497 and 2222.518 apart, and need 2222.5.
  expect site(:p100).crowds(site(:p75, 2222, 47), 1)
  expect not site(:p100).crowds(site(:p75, 2222, 48), 1)

  // These are 952.473 and 952.505 from the corner, and need 952.5.
  area = Rect.between(Point { x: -9000, y: -9000 }, Point { x: 0, y: 0 })
  expect site(:p75, 952, 30).is_too_close_to(area, 1)
  expect not site(:p75, 952, 31).is_too_close_to(area, 1)
}

test "the clearance holds even where the pitch is less" {
  expect site(:p39).crowds(site(:p39, 2999), 3000)
  expect not site(:p39).crowds(site(:p39, 3000), 3000)

  area = Rect.between(Point { x: 0, y: 0 }, Point { x: 0, y: 0 })
  expect site(:p39, 2999).is_too_close_to(area, 3000)
  expect not site(:p39, 3000).is_too_close_to(area, 3000)
}

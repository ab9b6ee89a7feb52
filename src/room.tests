import ./samples { site_at }

test "two probes need the mean of their pitches" {
  (a, b, least) = each(
    (ProbeSize.p39, ProbeSize.p39, 1000),
    (:p39, :p50, 1135),
    (:p50, :p50, 1270),
    (:p75, :p75, 1905),
    (:p100, :p75, 2223),
    (:p100, :p100, 2540),
  )
  expect not site_at(0, 0, a).crowds(site_at(least, 0, b), 1)
  expect site_at(0, 0, a).crowds(site_at(least - 1, 0, b), 1)
  expect site_at(0, 0, b).crowds(site_at(0, 1 - least, a), 1)
}

test "a probe needs half its pitch from a keep-out" {
  (size, least) = each((ProbeSize.p39, 500), (:p50, 635), (:p75, 953), (:p100, 1270))
  area = Rect.between(Point { x: -9000, y: -9000 }, Point { x: 0, y: 9000 })
  expect not site_at(least, 0, size).is_too_close_to(area, 1)
  expect site_at(least - 1, 0, size).is_too_close_to(area, 1)
}

test "half a micrometre isn't rounded up or down on a diagonal" {
  // These are 2222.497 and 2222.518 apart, and need 2222.5.
  expect site_at(0, 0, :p100).crowds(site_at(2222, 47, :p75), 1)
  expect not site_at(0, 0, :p100).crowds(site_at(2222, 48, :p75), 1)

  // These are 952.473 and 952.505 from the corner, and need 952.5.
  area = Rect.between(Point { x: -9000, y: -9000 }, Point { x: 0, y: 0 })
  expect site_at(952, 30, :p75).is_too_close_to(area, 1)
  expect not site_at(952, 31, :p75).is_too_close_to(area, 1)
}

test "the clearance holds even where the pitch is less" {
  expect site_at(0, 0, :p39).crowds(site_at(2999, 0, :p39), 3000)
  expect not site_at(0, 0, :p39).crowds(site_at(3000, 0, :p39), 3000)

  area = Rect.between(Point { x: 0, y: 0 }, Point { x: 0, y: 0 })
  expect site_at(2999, 0, :p39).is_too_close_to(area, 3000)
  expect not site_at(3000, 0, :p39).is_too_close_to(area, 3000)
}

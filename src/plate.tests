import random
import ./model
import ./probes { ProbeSize }
import ./samples { site_at }

test "a site at exactly the clearance leaves room" {
  plate = Plate.of([site_at(-3000, 4000, :p39)], 5000)
  expect plate.has_room_for(site_at(0, 0, :p39))
  expect not plate.has_room_for(site_at(-1, 0, :p39))
}

test "the nearest site that's in the way may not be the nearest of all" {
  plate = Plate.of([site_at(-1000, 0, :p39), site_at(1700, 0, :p100)], 500)
  expect plate.nearest_in_the_way(2, site_at(0, 0, :p39)) == 1
  expect plate.nearest_in_the_way(2, site_at(0, 0, :p50)) == 0
  expect plate.nearest_in_the_way(0, site_at(0, 0, :p50)) == 1
}

fn random_site(edit rng: random.Rng) -> Site {
  Site { at: model.random_point(edit rng, 8), size: ProbeSize.all[rng.below(4)] }
}

test "a plate finds what a search of every site finds" (seed: Int) {
  var rng = random.new(seed)
  clearance = model.random_layout(edit rng, 1).rules.clearance
  wanted = random_site(edit rng)
  var plate = Plate.of([], clearance), in_the_way = List<(Int, Int)>()
  for i in 0..rng.below(20) {
    site = if rng.below(4) == 0 { none } else { random_site(edit rng) }
    plate.add(site)
    if site is some(other) and wanted.crowds(other, clearance) {
      in_the_way.push((wanted.at.squared_distance(other.at), i))
    }
  }

  expect plate.has_room_for(wanted) == in_the_way.is_empty()
  expect plate.nearest_in_the_way(plate.sites.size, wanted) == in_the_way.min()?.1
}

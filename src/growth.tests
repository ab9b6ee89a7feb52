import ./samples { probed, site_at }

// Takes the x of each P39 on a line, and returns their sizes once they've grown.
fn grown(xs: [Int], ceiling: ProbeSize = :p100) -> List<ProbeSize> {
  sites = xs.map(x => site_at(x, size: :p39))
  assignments = List.filled_by(sites.size, i => probed(i, sites[i], ceiling))
  var placed = Plate.of(sites, 1)
  grow(edit placed, assignments)
  expect placed.sites.map(site => site?.at) == sites.map(site => some(site.at))
  placed.sites.filter_map(site => site?.size)
}

test "a probe that's alone grows to its ceiling" {
  ceiling = each(ProbeSize.all)
  expect grown([0], ceiling) == [ceiling]
}

test "all get a turn at one size before any gets the next" {
  // A P75 and a P39 would fit too.
  expect grown([0, 1500]) == [:p50, :p50]
}

test "where only one can grow, it's the first in the netlist, wherever it is" {
  expect grown([0, 1600]) == [:p75, :p50]
  expect grown([1600, 0]) == [:p75, :p50]
}

test "a probe that can't grow doesn't hold back its neighbour" {
  expect grown([0, 1000, 2800]) == [:p39, :p39, :p100]
}

// Makers of the small values that tests write by hand. Lengths are in micrometres.
import ./draft { Probe }
import ./geometry { Point }
import ./panel { Land, Name }
import ./probes { ProbeSize }
import ./room { Site }
import ./survey { Ceiling, Survey }
import ./workers { Assignment }

pub const mm = 1000

// Returns a pad or via that's named for its position.
pub fn land_at(x: Int, y: Int = 0, diameter: Int = 1000, net: Name = "N") -> Land {
  Land { name: "at {x},{y}", net, at: Point { x, y }, diameter }
}

pub fn site_at(x: Int, y: Int = 0, size: ProbeSize = :p100) -> Site {
  Site { at: Point { x, y }, size }
}

// Returns a probe on a test point's own pad.
pub fn probe_on(site: Site, ceiling: ProbeSize = :p100) -> Probe {
  Probe { target: :pad, least_site: site, ceiling: Ceiling { size: ceiling } }
}

// Returns what a worker would, if it gave the test point that probe. Its survey is left empty.
pub fn probed(test_point: Size, site: Site, ceiling: ProbeSize = :p100) -> Assignment {
  Assignment { survey: Survey { test_point, spots: [] }, probe: probe_on(site, ceiling) }
}

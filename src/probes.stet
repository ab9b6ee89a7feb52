// The fixed table of probe sizes.
import cli

// A size is named for the probe's pitch in mils, as makers sell them. `pitch` is in micrometres.
pub table ProbeSize | label: Str | pitch: Pitch {
  p39               | "P39"      | 1000
  p50               | "P50"      | 1270
  p75               | "P75"      | 1905
  p100              | "P100"     | 2540
}

pub ProbeSize is cli.Cli { p39 as "P39", p50 as "P50", p75 as "P75", p100 as "P100" }

pub const largest_pitch = 2540

pub type Pitch = Int where 1 <= it <= largest_pitch

pub table next_size(size: ProbeSize) -> ProbeSize? {
  :p39  => :p50
  :p50  => :p75
  :p75  => :p100
  :p100 => none
}

// Returns the size for a pad of this diameter in micrometres, or none if no probe is sure to hit
// it.
pub table size_for(diameter: Int) -> ProbeSize? {
  ..=399    => none
  400..=599 => :p39
  600..=799 => :p50
  800..=999 => :p75
  else      => :p100
}

// A larger pad never gets a smaller probe, or loses its probe.
claim every smaller: Int, larger: Int {
  if smaller <= larger and size_for(smaller) is some(size) {
    size_for(larger) is some(other) and Int(size) <= Int(other)
  }
}

// Returns the smallest probe that a pad or via may be given.
pub fn least_size(diameter: Int, down_to: ProbeSize?) -> ProbeSize? {
  claim (result is none) == (size_for(diameter) is none)
  claim if down_to is none { result == size_for(diameter) }
  claim if result is some(least) and size_for(diameter) is some(full) and down_to is some(floor) {
    least.pitch == min(full.pitch, floor.pitch)
  }

  full = try size_for(diameter)
  if down_to is some(floor) and floor.pitch < full.pitch { floor } else { full }
}

test size_for {
  399  => none
  400  => :p39
  599  => :p39
  600  => :p50
  799  => :p50
  800  => :p75
  999  => :p75
  1000 => :p100
}

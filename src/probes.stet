// The fixed table of probe sizes.

// A size is named for the probe's pitch in mils, as makers sell them. `pitch` is in micrometres.
pub table ProbeSize | label: Str | pitch: Pitch {
  p39               | "P39"      | 1000
  p50               | "P50"      | 1270
  p75               | "P75"      | 1905
  p100              | "P100"     | 2540
}

pub const largest_pitch = 2540

pub type Pitch = Int where 1 <= it <= largest_pitch

// Returns the size for a pad of this diameter in micrometres, or none if no probe is sure to hit
// it.
pub table size_for(diameter: Int) -> ProbeSize? {
  ..=399    => none
  400..=599 => :p39
  600..=799 => :p50
  800..=999 => :p75
  else      => :p100
}

// A larger pad never gets a smaller probe, or loses its probe.
claim every smaller: Int, larger: Int {
  if smaller <= larger and size_for(smaller) is some(size) {
    size_for(larger) is some(other) and Int(size) <= Int(other)
  }
}

test size_for {
  399  => none
  400  => :p39
  599  => :p39
  600  => :p50
  799  => :p50
  800  => :p75
  999  => :p75
  1000 => :p100
}

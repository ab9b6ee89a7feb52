// What the engineer loads: a panel's nets, test points, vias and keep-outs.
import ./geometry { GivenPoint, PositiveLength, Rect }

// A tab or a line break in a name could forge a field or a line of the output.
pub type Name = Text
  where not it.is_blank(), "can't be blank",
    it.chars.all(c => not c.is_unsafe_to_print()), "can't have control characters"

// Copper that a probe could land on: a test point's pad, or a via.
pub data Land { name: Name, net: Name, at: GivenPoint, diameter: PositiveLength }

// N/C is the net of all copper that's joined to nothing, so two lands on it aren't connected.
pub fn Land.is_unconnected(self) -> Bool { @net == "N/C" }

// The outline of a tall part.
pub data KeepOut { name: Name, area: Rect }

// Each list is in the order of its file.
pub data Panel {
  nets: List<Name> = [],
  test_points: List<Land> = [],
  vias: List<Land> = [],
  keep_outs: List<KeepOut> = [],
}

// Finds where each test point could be probed, by a probe of its least size, leaving aside the
// other probes.
part proofs/survey

import ./geometry {
  Point, PositiveLength, Rect, Step, are_within, are_within_on_each_axis, is_inside,
}
import ./grid { Grid }
import ./panel { KeepOut, Land, Panel }
import ./probes { ProbeSize }
import ./room { Site, stays_clear }

// What the options say about where a site may be, and how small its probe.
pub data SiteRules {
  clearance: PositiveLength,  // From a site to another site, or to a keep-out.
  // The farthest that a via may be from the test point that it stands in for.
  reach: PositiveLength,
  down_to: ProbeSize? = none,  // How far a probe may be stepped down from the table's size.
  step: Step? = none,          // What each hole's x and y have to be multiples of.
}

// Returns where the land's hole would be drilled. Room is judged there, since rounding a finished
// plan could bring a hole too close to another, or to a keep-out.
pub fn SiteRules.hole_for(self, land: Land) -> Point {
  claim geometry.is_nearest_multiple(result.x, land.at.x, @step else 1)
    and geometry.is_nearest_multiple(result.y, land.at.y, @step else 1)

  // However coarse the step, a probe lands in the middle half of its pad or via.
  claim if @least_size(land) is not none { are_within(land.at, result, land.diameter / 4) }

  if @step is some(step) { geometry.on_step(land.at, step) } else { land.at }
}

pub fn SiteRules.least_size(self, land: Land) -> ProbeSize? {
  probes.least_size(land.diameter, @down_to)
}

pub fn SiteRules.widest_gap(self) -> PositiveLength { room.widest_gap(@clearance) }

// The farthest that a site can be from its test point, in x or y.
pub fn SiteRules.leeway(self) -> Int { @reach + (@step else 0) / 2 }

pub spec fn is_in_leeway(pad: Point, site: Point, rules: SiteRules) -> Bool {
  are_within_on_each_axis(pad, site, rules.leeway())
}

// Something at least this far from a test point, in x or y, can't be in the way of any of its
// sites.
pub fn SiteRules.influence(self) -> Int { @leeway() + @widest_gap() }

// The test point's own pad, or a via by its index in the panel.
pub type Target = pad | via(Size)

// The largest probe that a pad or via could take if there were no others. If that's below the
// table's size, `keep_out` is the index of the first one that's too close for the next size.
pub data Ceiling { size: ProbeSize, keep_out: Size? = none }

// A usable site has its least size. `kept_out` has the index of the first keep-out that's too
// close.
pub type Verdict = usable(Site, Ceiling) | too_small | kept_out(Size)
pub data Spot { target: Target, verdict: Verdict }

// A test point, by its index in the panel, and all of its spots, with the preferred ones first.
pub data Survey { test_point: Size, spots: List<Spot> }

pub fn land_of(panel: Panel, test_point: Size, target: Target) -> read Land {
  match target {
    :pad => panel.test_points[test_point]
    :via(index) => panel.vias[index]
  }
}

// A via has to be joined to the pad, and N/C is the net of all copper that's joined to nothing.
pub spec fn can_stand_in(via: Land, pad: Land, rules: SiteRules) -> Bool {
  via.net == pad.net and via.net != "N/C" and are_within(pad.at, via.at, rules.reach)
}

// Whether the target is the test point's own pad, or a via that can stand in for it.
pub spec fn can_land_on(target: Target, pad: Land, panel: Panel, rules: SiteRules) -> Bool {
  if target is :via(index) {
    index < panel.vias.size and can_stand_in(panel.vias[index], pad, rules)
  }
}

// Whether the keep-out at `index` is the first in the file that's too close to the site.
pub spec fn is_first_too_close(
  index: Int,
  keep_outs: [KeepOut],
  site: Site,
  clearance: Int,
) -> Bool {
  0 <= index < keep_outs.size
    and not stays_clear(site, keep_outs[index].area, clearance)
    and every earlier in 0..index { stays_clear(site, keep_outs[earlier].area, clearance) }
}

pub spec fn is_clear_of_all(site: Site, keep_outs: [KeepOut], clearance: Int) -> Bool {
  every keep_out in keep_outs { stays_clear(site, keep_out.area, clearance) }
}

pub spec fn is_ceiling_of(
  ceiling: Ceiling,
  land: Land,
  keep_outs: [KeepOut],
  rules: SiteRules,
) -> Bool {
  full = probes.size_for(land.diameter) else return false
  at = rules.hole_for(land)
  is_clear_of_all(Site { at, size: ceiling.size }, keep_outs, rules.clearance)
    and if ceiling.keep_out is some(index) {
      ceiling.size.pitch < full.pitch
        and probes.next_size(ceiling.size) is some(size)
        and is_first_too_close(index, keep_outs, Site { at, size }, rules.clearance)
    } else {
      ceiling.size == full
    }
}

// Whether the verdict is true of this pad or via, whichever test point wants it.
pub spec fn is_true_verdict(
  verdict: Verdict,
  land: Land,
  keep_outs: [KeepOut],
  rules: SiteRules,
) -> Bool {
  at = rules.hole_for(land)
  match verdict {
    :usable(site, ceiling) => site.at == at
      and rules.least_size(land) == site.size
      and is_clear_of_all(site, keep_outs, rules.clearance)
      and site.size.pitch <= ceiling.size.pitch
      and is_ceiling_of(ceiling, land, keep_outs, rules)
    :too_small => rules.least_size(land) is none
    :kept_out(index) => rules.least_size(land) is some(size)
      and is_first_too_close(index, keep_outs, Site { at, size }, rules.clearance)
  }
}

// Whether the spot is the pad or a via that can stand in for it, and its verdict is true.
pub spec fn is_allowed_and_true_spot(
  spot: Spot,
  pad: Land,
  panel: Panel,
  rules: SiteRules,
) -> Bool {
  match spot.target {
    :pad => is_true_verdict(spot.verdict, pad, panel.keep_outs, rules)
    :via(index) => index < panel.vias.size
      and can_stand_in(panel.vias[index], pad, rules)
      and is_true_verdict(spot.verdict, panel.vias[index], panel.keep_outs, rules)
  }
}

// Whether the spots leave out neither the pad nor any via that can stand in for it.
pub spec fn omits_no_land(spots: [Spot], pad: Land, panel: Panel, rules: SiteRules) -> Bool {
  spots.size > 0 and spots[0].target is :pad and every index, via in panel.vias {
    if can_stand_in(via, pad, rules) {
      any spot in spots { spot.target is :via(i) and i == index }
    }
  }
}

pub type Surveyor { pub readonly panel: read Panel, pub readonly rules: SiteRules, vias: Grid }
  claim @vias.radius == @rules.reach and @vias.points == @panel.vias.map(via => via.at)

pub fn Surveyor.new(panel: Panel, rules: SiteRules) -> Surveyor {
  Surveyor { panel, rules, vias: Grid.of(panel.vias.map(via => via.at), rules.reach) }
}

// Whether the survey has every spot that its test point is allowed and no other, each with a true
// verdict.
pub spec fn is_full_and_true_survey(survey: Survey, panel: Panel, rules: SiteRules) -> Bool {
  survey.test_point < panel.test_points.size
    and omits_no_land(survey.spots, panel.test_points[survey.test_point], panel, rules)
    and every spot in survey.spots {
      is_allowed_and_true_spot(spot, panel.test_points[survey.test_point], panel, rules)
    }
}

// Surveys these test points. It's quickest if they're close together.
pub fn Surveyor.survey(self, test_points: [Size]) -> List<Survey> {
  require not test_points.is_empty()
  claim result.size == test_points.size
  claim every i, survey in result {
    survey.test_point == test_points[i] and is_full_and_true_survey(survey, @panel, @rules)
  }

  nearby = @nearby(Rect.around(test_points.map(index => @panel.test_points[index].at)))
  test_points.map(test_point => @survey_one(test_point, nearby))
}

// The indexes of the only keep-outs that can matter to the test points in an area.
data Nearby { area: Rect, keep_outs: List<Size> }

spec fn is_enough(nearby: Nearby, pad: Land, panel: Panel, rules: SiteRules) -> Bool {
  is_inside(pad.at, nearby.area)
    and nearby.keep_outs.is_sorted()
    and (every index in nearby.keep_outs { index < panel.keep_outs.size })
    and every index, keep_out in panel.keep_outs {
      if nearby.area.is_near(keep_out.area, rules.influence()) { nearby.keep_outs.has(index) }
    }
}

fn Surveyor.nearby(self, area: Rect) -> Nearby {
  claim every pad in @panel.test_points {
    if is_inside(pad.at, area) { is_enough(result, pad, @panel, @rules) }
  }

  var keep_outs = List<Size>()
  for index, keep_out in @panel.keep_outs {
    if area.is_near(keep_out.area, @rules.influence()) { keep_outs.push(index) }
  }

  Nearby { area, keep_outs }
}

fn Surveyor.survey_one(self, test_point: Size, nearby: Nearby) -> Survey {
  proved require test_point < @panel.test_points.size
  proved require is_enough(nearby, @panel.test_points[test_point], @panel, @rules)
  claim result.test_point == test_point and is_full_and_true_survey(result, @panel, @rules)

  pad = @panel.test_points[test_point]
  var spots: List<Spot> = [Spot { target: :pad, verdict: @judge(pad, pad, nearby) }]
  vias = @vias_for(pad)
  for index in vias {
    spots.push(Spot { target: :via(index), verdict: @judge(@panel.vias[index], pad, nearby) })
  }

  Survey { test_point, spots }
}

// Returns the nearest via first, and breaks ties by the netlist's order.
fn Surveyor.vias_for(self, pad: Land) -> List<Size> {
  claim every i in result {
    i < @panel.vias.size and can_stand_in(@panel.vias[i], pad, @rules)
  }

  claim every i, via in @panel.vias {
    if can_stand_in(via, pad, @rules) { result.has(i) }
  }

  // A via that only shares the pad's net by name would carry none of its signal.
  if pad.is_unconnected() { return [] }

  var found = @vias.within_radius(pad.at).filter(i => @panel.vias[i].net == pad.net)
  found.sort_by(i => (pad.at.squared_distance(@panel.vias[i].at), i))
  found
}

fn Surveyor.judge(self, land: Land, pad: Land, nearby: Nearby) -> Verdict {
  proved require is_enough(nearby, pad, @panel, @rules), are_within(pad.at, land.at, @rules.reach)
  claim is_true_verdict(result, land, @panel.keep_outs, @rules)

  proof hole_is_in_leeway(pad, land, @rules)
  size = @rules.least_size(land) else return :too_small
  site = Site { at: @rules.hole_for(land), size }
  if @first_too_close(site, pad, nearby) is some(index) { return :kept_out(index) }

  :usable(site, @ceiling(land, size, pad, nearby))
}

fn Surveyor.ceiling(self, land: Land, least: ProbeSize, pad: Land, nearby: Nearby) -> Ceiling {
  proved require is_enough(nearby, pad, @panel, @rules),
    is_in_leeway(pad.at, @rules.hole_for(land), @rules)
  proved require @rules.least_size(land) == least
  proved require is_clear_of_all(
    Site { at: @rules.hole_for(land), size: least },
    @panel.keep_outs,
    @rules.clearance,
  )
  claim least.pitch <= result.size.pitch
  claim is_ceiling_of(result, land, @panel.keep_outs, @rules)

  at = @rules.hole_for(land)
  var size = least
  while size != probes.size_for(land.diameter) and probes.next_size(size) is some(larger) {
    keep_out = @first_too_close(Site { at, size: larger }, pad, nearby)
    if keep_out is not none { return Ceiling { size, keep_out } }
    size = larger
  }

  Ceiling { size }
}

// Returns the index of the first keep-out in the file that's too close to a site for this pad.
fn Surveyor.first_too_close(self, site: Site, pad: Land, nearby: Nearby) -> Size? {
  proved require is_enough(nearby, pad, @panel, @rules), is_in_leeway(pad.at, site.at, @rules)
  claim if result is some(index) {
    is_first_too_close(index, @panel.keep_outs, site, @rules.clearance)
  } else {
    is_clear_of_all(site, @panel.keep_outs, @rules.clearance)
  }

  proof far_keep_outs_are_clear(site, pad, nearby.area, @panel.keep_outs, @rules)
  nearby.keep_outs.first_where(
    index => site.is_too_close_to(@panel.keep_outs[index].area, @rules.clearance)
  )
}

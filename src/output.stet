// Writes a plan as a drill file and as a report. README.md describes both.
import ./geometry { Length, Step }
import ./growth { GrownProbe }
import ./panel { Name, Panel }
import ./plan { Outcome, Plan, Refusal }
import ./probes { ProbeSize }
import ./room { Obstacle }
import ./survey

// The drill file for this plan. Each hole's position comes from the panel's pad or via that it
// names and from the step, and not from the plan's probe.
pub spec fn drill_text(panel: Panel, plan: Plan, clearance: Length, step: Step?) -> [u8] {
  "PROBE-PLATE\t1\nUNITS\tum\nCLEARANCE\t{clearance}\n".bytes
    + range_list(0, plan.outcomes.size).flat_map(index => hole_text(panel, plan, index, step))
    + "END\t{plan.outcomes.count(outcome => outcome is :probed(_))}\n".bytes
}

spec fn hole_text(panel: Panel, plan: Plan, test_point: Int, step: Step?) -> [u8] {
  some(:probed(probe)) = plan.outcomes.get(test_point) else return []
  pad = panel.test_points.get(test_point) else return []
  land = (if probe.target is :via(index) { panel.vias.get(index) } else { pad }) else return []
  at = if step is some(length) { geometry.on_step(land.at, length) } else { land.at }
  "HOLE\t{at.x}\t{at.y}\t{probe.final_size.label}\t{land.net}\t{pad.name}\t{land.name}\n".bytes
}

pub fn drill_file(panel: Panel, plan: Plan) -> Text {
  proved require plan.outcomes.size == panel.test_points.size
  proved require every i, outcome in plan.outcomes {
    if outcome is :probed(probe) {
      survey.can_land_on(probe.target, panel.test_points[i], panel, plan.rules)
        and probe.at == plan.rules.hole_for(survey.land_of(panel, i, probe.target))
    }
  }

  claim result.bytes == drill_text(panel, plan, plan.rules.clearance, plan.rules.step)

  var text = "PROBE-PLATE\t1\nUNITS\tum\nCLEARANCE\t{plan.rules.clearance}\n"
  for test_point, outcome in plan.outcomes {
    invariant text.bytes
      == "PROBE-PLATE\t1\nUNITS\tum\nCLEARANCE\t{plan.rules.clearance}\n".bytes
        + range_list(0, test_point).flat_map(done => hole_text(panel, plan, done, plan.rules.step))

    :probed(GrownProbe { target, at, final_size, .. }) = outcome else continue
    pad = panel.test_points[test_point]
    land = survey.land_of(panel, test_point, target)
    text.add("HOLE\t{at.x}\t{at.y}\t{final_size.label}\t{pad.net}\t{pad.name}\t{land.name}\n")
  }

  text.add("END\t{plan.probe_count}\n")
  text
}

pub fn summary(panel: Panel, plan: Plan) -> Text {
  var text = "Test points probed: {plan.probe_count} of {plan.outcomes.size}"
  if plan.rules.down_to is not none { text.add("\n{describe_sizes(plan)}") }
  if plan.rules.step is not none { text.add("\n{describe_moves(panel, plan)}") }

  text
}

fn describe_sizes(plan: Plan) -> Text {
  counts = ProbeSize.all.map(size => {
    count = plan.outcomes.count(outcome => outcome is :probed(probe) and probe.final_size == size)
    "{count} {size.label}"
  })

  "Probes: {counts.join(", ")}; {plan.outcomes.count(is_stepped_down)} stepped down"
}

fn is_stepped_down(outcome: Outcome) -> Bool {
  outcome is :probed(probe) and probe.stepped_down_by is not none
}

fn describe_moves(panel: Panel, plan: Plan) -> Text {
  var moved = 0, largest = 0
  for test_point, outcome in plan.outcomes {
    :probed(probe) = outcome else continue
    (hole, centre) = (probe.at, survey.land_of(panel, test_point, probe.target).at)
    if hole != centre { moved += 1 }
    largest = max(largest, max((hole.x - centre.x).abs(), (hole.y - centre.y).abs()))
  }

  "Holes moved: {moved} of {plan.probe_count}, by at most {largest} in x or y"
}

// Lists each net that has no probe, or has a test point without one, and then each probe that's
// stepped down.
pub fn report(panel: Panel, plan: Plan) -> Text {
  var test_points_by_net = Map<Name, List<Size>>()
  for net in panel.nets { test_points_by_net[net] = [] }
  for index, pad in panel.test_points { test_points_by_net[pad.net].push(index) }

  var text = "{summary(panel, plan)}\n"
  for net, test_points in test_points_by_net {
    probed = test_points.count(index => plan.outcomes[index] is :probed(_))
    if test_points.is_empty() {
      text.add("\nNet {net} has no probe, as it has no test point.\n")
    } else if probed == 0 {
      text.add("\nNet {net} has no probe.\n")
    } else if probed < test_points.size {
      text.add("\nNet {net} is probed at {probed} of its {test_points.size} test points.\n")
    }

    for test_point in test_points {
      :missed(refusals) = plan.outcomes[test_point] else continue
      text.add("  {explain_miss(panel, test_point, refusals)}\n")
    }
  }

  if plan.outcomes.any(is_stepped_down) { text.add("\nStepped down:\n") }
  for test_point, outcome in plan.outcomes {
    if outcome is :probed(probe) and probe.stepped_down_by is some(obstacle) {
      text.add("  {explain_step_down(panel, test_point, probe, obstacle)}\n")
    }
  }

  text
}

fn explain_step_down(
  panel: Panel,
  test_point: Size,
  probe: GrownProbe,
  obstacle: Obstacle,
) -> Text {
  (size, land) = (probe.final_size, survey.land_of(panel, test_point, probe.target))
  (some(full), some(larger)) = (probes.size_for(land.diameter), probes.next_size(size))
    else panic("a probe with an obstacle is below the table's size")
  blamed = describe_obstacle(panel, obstacle)
  name = panel.test_points[test_point].name
  "{name}: {size.label} in place of {full.label}; {larger.label} is too close to {blamed}"
}

fn explain_miss(panel: Panel, test_point: Size, refusals: [Refusal]) -> Text {
  var clauses = refusals.map(refusal => explain_refusal(panel, refusal))
  if refusals.all(refusal => refusal.target is :pad) {
    clauses.push("no via of its net is within reach")
  }

  "{panel.test_points[test_point].name}: {clauses.join("; ")}"
}

fn explain_refusal(panel: Panel, refusal: Refusal) -> Text {
  subject = match refusal.target {
    :pad => "its pad"
    :via(index) => "via {panel.vias[index].name}"
  }

  match refusal.reason {
    :too_small => "{subject} is too small for any probe"
    :too_close_to(obstacle) => {
      relation = if obstacle is :keep_out(_) { "in or too close to" } else { "too close to" }
      "{subject} is {relation} {describe_obstacle(panel, obstacle)}"
    }
  }
}

fn describe_obstacle(panel: Panel, obstacle: Obstacle) -> Text {
  match obstacle {
    :keep_out(index) => "keep-out {panel.keep_outs[index].name}"
    :site_of(other) => "the site of {panel.test_points[other].name}"
  }
}

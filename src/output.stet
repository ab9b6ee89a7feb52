// Writes a plan as a drill file and as a report. README.md describes both.
import ./geometry { Length, Step }
import ./panel { Name, Panel }
import ./plan { Plan, Refusal }
import ./probes { ProbeSize }
import ./room { Obstacle }
import ./survey
import ./workers { Assignment }

// The drill file for this plan. Each hole's position comes from the panel's pad or via that it
// names and from the step, and not from the plan's site.
pub spec fn drill_text(panel: Panel, plan: Plan, clearance: Length, step: Step?) -> [u8] {
  "PROBE-PLATE\t1\nUNITS\tum\nCLEARANCE\t{clearance}\n".bytes
    + plan.assignments.flat_map(assignment => hole_text(panel, plan, assignment, step))
    + "END\t{plan.assignments.count(assignment => assignment.probe is not none)}\n".bytes
}

spec fn hole_text(panel: Panel, plan: Plan, assignment: Assignment, step: Step?) -> [u8] {
  probe = assignment.probe else return []
  pad = panel.test_points.get(assignment.survey.test_point) else return []
  land = (if probe.target is :via(index) { panel.vias.get(index) } else { pad }) else return []
  some(some(site)) = plan.sites.get(assignment.survey.test_point) else return []
  at = if step is some(length) { geometry.on_step(land.at, length) } else { land.at }
  "HOLE\t{at.x}\t{at.y}\t{site.size.label}\t{land.net}\t{pad.name}\t{land.name}\n".bytes
}

pub fn drill_file(panel: Panel, plan: Plan) -> Text {
  proved require every assignment in plan.assignments {
    workers.is_sound(assignment, panel, plan.spacing)
  }

  claim result.bytes == drill_text(panel, plan, plan.spacing.clearance, plan.spacing.step)

  var text = "PROBE-PLATE\t1\nUNITS\tum\nCLEARANCE\t{plan.spacing.clearance}\n"
  for test_point, assignment in plan.assignments {
    invariant text.bytes
      == "PROBE-PLATE\t1\nUNITS\tum\nCLEARANCE\t{plan.spacing.clearance}\n".bytes
        + plan.assignments[..test_point].flat_map(
          done => hole_text(panel, plan, done, plan.spacing.step)
        )

    probe = assignment.probe else continue
    pad = panel.test_points[test_point]
    target = survey.land_of(panel, test_point, probe.target)
    site = plan.sites[test_point] else panic("each probe has a site")
    prove site.at == probe.least_site.at
    prove site.at == plan.spacing.hole_for(target)
    prove hole_text(panel, plan, assignment, plan.spacing.step)
      == "HOLE\t{site.at.x}\t{site.at.y}\t{site.size.label}\t{pad.net}\t{pad.name}\t{target.name}\n".bytes
    text.add(
      "HOLE\t{site.at.x}\t{site.at.y}\t{site.size.label}\t{pad.net}\t{pad.name}\t{target.name}\n"
    )
  }

  text.add("END\t{plan.probe_count}\n")
  text
}

pub fn summary(panel: Panel, plan: Plan) -> Text {
  var text = "Test points probed: {plan.probe_count} of {plan.assignments.size}"
  if plan.spacing.down_to is not none { text.add("\n{describe_sizes(plan)}") }
  if plan.spacing.step is not none { text.add("\n{describe_moves(panel, plan)}") }

  text
}

fn describe_sizes(plan: Plan) -> Text {
  counts = ProbeSize.all.map(size => "{plan.sites.count(site => site?.size == size)} {size.label}")
  stepped_down = plan.obstacles.count(obstacle => obstacle is not none)
  "Probes: {counts.join(", ")}; {stepped_down} stepped down"
}

fn describe_moves(panel: Panel, plan: Plan) -> Text {
  var moved = 0, largest = 0
  for test_point, assignment in plan.assignments {
    probe = assignment.probe else continue
    (hole, centre) = (probe.least_site.at, survey.land_of(panel, test_point, probe.target).at)
    if hole != centre { moved += 1 }
    largest = max(largest, max((hole.x - centre.x).abs(), (hole.y - centre.y).abs()))
  }

  "Holes moved: {moved} of {plan.probe_count}, by at most {largest} in x or y"
}

// Lists each net that has no probe, or has a test point without one, and then each probe that's
// stepped down.
pub fn report(panel: Panel, plan: Plan) -> Text {
  var test_points_by_net = Map<Name, List<Size>>()
  for net in panel.nets { test_points_by_net[net] = [] }
  for index, pad in panel.test_points { test_points_by_net[pad.net].push(index) }

  var text = "{summary(panel, plan)}\n"
  for net, test_points in test_points_by_net {
    missed = test_points.filter(index => plan.assignments[index].probe is none)
    if test_points.is_empty() {
      text.add("\nNet {net} has no probe, as it has no test point.\n")
    } else if missed.size == test_points.size {
      text.add("\nNet {net} has no probe.\n")
    } else if not missed.is_empty() {
      text.add(
        "\nNet {net} is probed at {test_points.size - missed.size} of its {test_points.size} test points.\n"
      )
    }

    for test_point in missed { text.add("  {explain_miss(panel, plan, test_point)}\n") }
  }

  if plan.obstacles.any(obstacle => obstacle is not none) { text.add("\nStepped down:\n") }
  for test_point, stopped_by in plan.obstacles {
    obstacle = stopped_by else continue
    text.add("  {explain_step_down(panel, plan, test_point, obstacle)}\n")
  }

  text
}

fn explain_step_down(panel: Panel, plan: Plan, test_point: Size, obstacle: Obstacle) -> Text {
  (some(probe), some(site)) = (plan.assignments[test_point].probe, plan.sites[test_point])
    else panic("only a probe has an obstacle")
  land = survey.land_of(panel, test_point, probe.target)
  (some(full), some(larger)) = (probes.size_for(land.diameter), probes.next_size(site.size))
    else panic("a probe with an obstacle is below the table's size")
  blamed = describe_obstacle(panel, obstacle)
  name = panel.test_points[test_point].name
  "{name}: {site.size.label} in place of {full.label}; {larger.label} is too close to {blamed}"
}

fn explain_miss(panel: Panel, plan: Plan, test_point: Size) -> Text {
  refusals = plan.refusals[test_point]
  var clauses = refusals.map(refusal => explain_refusal(panel, refusal))
  if refusals.all(refusal => refusal.target is :pad) {
    clauses.push("no via of its net is within reach")
  }

  "{panel.test_points[test_point].name}: {clauses.join("; ")}"
}

fn explain_refusal(panel: Panel, refusal: Refusal) -> Text {
  subject = match refusal.target {
    :pad => "its pad"
    :via(index) => "via {panel.vias[index].name}"
  }

  match refusal.reason {
    :too_small => "{subject} is too small for any probe"
    :too_close_to(obstacle) => {
      relation = if obstacle is :keep_out(_) { "in or too close to" } else { "too close to" }
      "{subject} is {relation} {describe_obstacle(panel, obstacle)}"
    }
  }
}

fn describe_obstacle(panel: Panel, obstacle: Obstacle) -> Text {
  match obstacle {
    :keep_out(index) => "keep-out {panel.keep_outs[index].name}"
    :site_of(other) => "the site of {panel.test_points[other].name}"
  }
}

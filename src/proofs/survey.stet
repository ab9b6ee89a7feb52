// Why a test point's holes stay near it, so that only nearby keep-outs can matter.
part of survey

pub proof fn hole_is_in_leeway(pad: Land, land: Land, rules: SiteRules) {
  require are_within(pad.at, land.at, rules.reach)
  claim is_in_leeway(pad.at, rules.hole_for(land), rules)

  geometry.within_on_each_axis(pad.at, land.at, rules.reach)
}

proof fn far_keep_outs_are_clear(
  site: Site,
  pad: Land,
  area: Rect,
  keep_outs: [KeepOut],
  rules: SiteRules,
) {
  require is_inside(pad.at, area), is_in_leeway(pad.at, site.at, rules)
  claim every keep_out in keep_outs {
    if not area.is_near(keep_out.area, rules.influence()) {
      stays_clear(site, keep_out.area, rules.clearance)
    }
  } by {
    geometry.far_is_clear(area, pad.at, site.at, keep_out.area, rules.leeway(), rules.widest_gap())
  }
}

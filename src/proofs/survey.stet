// Why a test point's holes stay near it.
part of survey

pub proof fn hole_is_in_leeway(pad: Land, land: Land, rules: SiteRules) {
  require are_within(pad.at, land.at, rules.reach)
  claim is_in_leeway(pad.at, rules.hole_for(land), rules)

  geometry.within_on_each_axis(pad.at, land.at, rules.reach)
}

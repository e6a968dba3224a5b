// Each run covers its own plan, so any sum of runs covers the same sum of plans.
part of order

proof fn runs_cover_plans(plans: [Plan], role: Role, yarn: Yarn) {
  claim if runs_of(plans) returns runs {
    runs.filter(run => run.towel.yarn(role) == yarn).sum(run => run.grams(role)) * 1000
      >= plans.sum(plan => promised(plan, role, yarn))
  }

  accepted = plans.filter(plan => plan.outcome is :made(_))
  prove accepted.sum(plan => promised(plan, role, yarn))
    == plans.sum(plan => promised(plan, role, yarn))
  if runs_of(plans) returns runs { pairs_cover(runs, accepted, role, yarn) }
}

proof fn pairs_cover(runs: [Run], plans: [Plan], role: Role, yarn: Yarn) {
  require runs.size == plans.size, every i, run in runs { run.is_for(plans[i]) }
  claim runs.filter(run => run.towel.yarn(role) == yarn).sum(run => run.grams(role)) * 1000
    >= plans.sum(plan => promised(plan, role, yarn))

  if runs.is_empty() { return }
  last = runs.size - 1
  pairs_cover(runs[..last], plans[..last], role, yarn)
  prove runs[last].is_for(plans[last])
  prove runs[last].grams(role) >= 0
  prove runs[last].grams(role) * 1000 >= promised(plans[last], role, yarn)
}

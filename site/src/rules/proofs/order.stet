// Each run covers its own plan, so any sum of runs covers the same sum of plans.
part of order

proof fn runs_cover_plans(plans: [Plan], role: Role, yarn: Yarn) {
  claim if runs_of(plans) returns runs {
    runs.filter(run => run.yarn(role) == yarn).sum(run => run.grams(role)) * 1000
      >= plans.sum(plan => promised(plan, role, yarn))
  }

  accepted = plans.filter(plan => plan.outcome is :made(_))
  prove accepted.sum(plan => promised(plan, role, yarn))
    == plans.sum(plan => promised(plan, role, yarn))
}

proof fn accepted_has_a_run(plans: [Plan], plan: Plan) {
  require plans.has(plan), plan.outcome is :made(_)
  claim if runs_of(plans) returns runs {
    any run in runs {
      plan.outcome == :made(run.towel) and run.mill == plan.job.mill
    }
  }
}

// Everything about the style that the cursor is in.
import icons { Icon }
import ../rules/allowances { Allowances }
import ../rules/plan { Plan }
import ../rules/towel { Measure, Role, Towel }
import ../rules/weave { masses, pile_ratio, weave }
import ../rules/weight { Unit, shown_weight }
import ../words/figures
import ../words/verdict
import ./band_strip { BandStrip }
import ./loom_fits { LoomFits }
import ./loop_section { LoopSection }
import ./remedy_list { RemedyList }
import ./stage_table { StageTable }
import ./weight_chart { WeightChart }

pub view LoomCard(plan: Plan) {
  <article class="loom-card" aria-label="Loom card">
    <header>
      <h2>{plan.style.name}</h2>
      <p class="muted">
        "{plan.style.quantity.with_noun("piece", "pieces")} on {plan.job.loom.name}"
      </p>
    </header>
    <Verdict plan={plan}/>
    <div class="panels">
      // A refused style has no settings, so that nobody can take them to the loom.
      if plan.made() is some(towel) {
        <Settings plan={plan} towel={towel}/>
        <LoopSection towel={towel}/>
      }
      <WeightChart plan={plan}/>
      if plan.made() is some(towel) and towel.is_dobby() {
        <BandStrip towel={towel} mill={plan.job.mill}/>
      }
      <LoomFits plan={plan}/>
      if plan.made() is some(towel) { <StageTable towel={towel} mill={plan.job.mill}/> }
    </div>
  </article>
}

view Verdict(plan: Plan) {
  live is_made = plan.made() is not none

  <div class="verdict" class.refused={not @is_made}>
    <Icon name={if @is_made { icons.circle_check } else { icons.circle_x }}/>
    <p role="status"><strong>{verdict.headline(plan)}</strong>" {verdict.reason(plan)}"</p>
    <RemedyList plan={plan}/>
  </div>
}

view Settings(plan: Plan, towel: Towel) {
  live threads = weave(towel, plan.job.mill)

  <section class="panel settings">
    <h3>"Loom settings"</h3>
    <dl class="figures large">
      <Figure label="Loop height">{verdict.value_of(towel, :measure(:loop_height))}</Figure>
      <Figure label="Pile ratio">"{figures.fixed(pile_ratio(towel), 2)} : 1"</Figure>
      <Figure label="Ends × picks/cm">"{towel.ends} × {towel.picks}"</Figure>
    </dl>
    <h4>"Threads in one towel"</h4>
    <dl class="figures">
      <Figure label="Pile ends">{@threads.pile_ends.with_commas()}</Figure>
      <Figure label="Ground ends">{@threads.ground_ends.with_commas()}</Figure>
      <Figure label="Terry + flat picks">
        "{@threads.terry_picks().with_commas()} + {@threads.flat_picks.with_commas()}"
      </Figure>
    </dl>
    <h4>"Yarn in one towel, before washing"</h4>
    <dl class="figures">
      for role in [Role.pile, :ground, :weft] {
        <YarnFigure towel={towel} mill={plan.job.mill} role={role}/>
      }
    </dl>
    if towel.is_dobby() {
      <h4>"The two dobby borders"</h4>
      <dl class="figures dobby">
        <Figure label="Picks in each">{@threads.picks_per_border.with_commas()}</Figure>
        <Figure label="Picks per cm">"{towel.border_density()}"</Figure>
        <YarnFigure towel={towel} mill={plan.job.mill} role={:border_weft}/>
      </dl>
    }
    <h4>"Finished weight"</h4>
    <dl class="figures">
      for unit in Unit.all {
        <Figure label={unit.meaning}>
          {figures.weight_in(unit, shown_weight(towel, unit, plan.job.mill))}
        </Figure>
      }
    </dl>
  </section>
}

view YarnFigure(towel: Towel, mill: Allowances, role: Role) {
  <Figure label="{role.label} {figures.yarn_text(towel.yarn(role))}">
    "{figures.grams(masses(towel, mill).of(role))} g"
  </Figure>
}

view Figure(label: Str, children: view()) {
  <div><dt>{label}</dt><dd>children()</dd></div>
}

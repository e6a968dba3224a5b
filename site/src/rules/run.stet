// A style's run on its loom: how much is woven, and the yarn that takes.
import ./allowances { Allowances, whole }
import ./cell { Quantity }
import ./loom { Layout }
import ./plan { Plan }
import ./towel { Role, Towel, Yarn }
import ./weave { masses, milligrams_of, reed_width, weave, yarn_in_towel }

part proofs/run

must not panic

// Only this file can make one, so a run never has another towel's layout.
pub type Run {
  pub readonly key id: Int,
  pub readonly name: Text,
  pub readonly quantity: Quantity,
  pub readonly loom: Text,
  pub readonly towel: Towel,
  pub readonly layout: Layout,
  pub readonly mill: Allowances,
}
  claim @layout.towel_width == reed_width(@towel, @mill)

// Whether the run weaves all of the style's pieces as solved, on the loom that it was solved for.
pub spec fn Run.is_for(self, plan: Plan) -> Bool {
  plan.outcome == :made(@towel)
    and @id == plan.style.id
    and @name == plan.style.name
    and @quantity == plan.style.quantity
    and @loom == plan.job.loom.name
    and @mill == plan.job.mill
    and plan.job.loom.has_layout(@layout, @towel, @mill)
}

// A style that's refused has no run, so no yarn is ever ordered for it.
pub fn run_of(plan: Plan) -> Run? {
  claim (result is none) == (plan.outcome is not :made(_))
  claim if result is some(run) { run.is_for(plan) }

  Run {
    id: plan.style.id,
    name: plan.style.name,
    quantity: plan.style.quantity,
    loom: plan.job.loom.name,
    towel: try plan.made(),
    layout: try plan.layout(),
    mill: plan.job.mill,
  }
}

// Each accepted style has one run, in the order of the plans, and there are no others.
pub fn runs_of(plans: [Plan]) -> List<Run> {
  spec accepted = plans.filter(plan => plan.outcome is :made(_))
  claim result.size == accepted.size and every i, run in result { run.is_for(accepted[i]) }

  plans.filter_map(plan => run_of(plan))
}

// How many rows of towels are woven. The last row is woven whole, so there may be a few over.
pub fn Run.rows(self) -> Int {
  claim 0 <= result <= @quantity
  claim @quantity <= result * @layout.across < @quantity + @layout.across

  @quantity.ceil_div(@layout.across)
}

pub fn Run.woven(self) -> Int {
  claim @quantity <= result < @quantity + @layout.across

  @rows() * @layout.across
}

// The ends in both selvages together.
fn Run.selvage_ends(self) -> Int { 2 * (@layout.selvage * @towel.ends / 10) }

// The ends on each of the two beams.
pub fn Run.pile_ends(self) -> Int { @layout.across * weave(@towel, @mill).pile_ends }

pub fn Run.ground_ends(self) -> Int {
  // The warper is never sent more ends than the reed has room for beside the lanes.
  claim result * 10 <= (@layout.reed - (@layout.across - 1) * @layout.lane) * @towel.ends
  claim result >= @pile_ends()

  // Each towel's ends fit its own room. Saying so keeps the proof quick.
  prove @layout.across * weave(@towel, @mill).ground_ends * 10
    <= @layout.across * @layout.towel_width * @towel.ends
  prove (@layout.across * @layout.towel_width + 2 * @layout.selvage) * @towel.ends
    <= (@layout.reed - (@layout.across - 1) * @layout.lane) * @towel.ends
  @layout.across * weave(@towel, @mill).ground_ends + @selvage_ends()
}

// The length of each beam's threads that the run weaves off, in whole meters.
pub fn Run.pile_meters(self) -> Int {
  spec each = weave(@towel, @mill).pile_thread(@towel)
  claim 0 <= result * 1_000_000 - @rows() * each < 1_000_000

  (@rows() * weave(@towel, @mill).pile_thread(@towel)).ceil_div(1_000_000)
}

pub fn Run.ground_meters(self) -> Int {
  spec each = weave(@towel, @mill).ground_thread(@towel, @mill)
  claim 0 <= result * 1_000_000 - @rows() * each < 1_000_000

  (@rows() * weave(@towel, @mill).ground_thread(@towel, @mill)).ceil_div(1_000_000)
}

// The micrometers of one yarn in a row of towels, from one edge of the cloth to the other.
spec fn Run.yarn_in_row(self, role: Role) -> Int {
  (threads, across) = (weave(@towel, @mill), @layout.across)
  cloth = across * @layout.towel_width + (across - 1) * @layout.lane + 2 * @layout.selvage
  match role {
    :pile => across * threads.pile_ends * threads.pile_thread(@towel)
    :ground => (across * threads.ground_ends + 2 * (@layout.selvage * @towel.ends / 10))
      * threads.ground_thread(@towel, @mill)
    :weft => threads.weft_picks() * cloth * 1000
    :border_weft => threads.border_weft_picks() * cloth * 1000
  }
}

// Whether this many grams of a yarn are that many micrometers long, with the waste on top.
spec fn Run.goes_as_far(self, role: Role, grams: Int, micrometers: Int) -> Bool {
  yarn = @towel.yarn(role)
  waste = if role is :pile | :ground { @mill.warp_waste } else { @mill.weft_waste }
  grams * 1_000_000_000_000 * yarn.count * 1000
    >= micrometers * 590_541 * yarn.plies * (1000 + waste.units)
}

// The yarn that the run needs for one use, if it needs any.
pub fn Run.yarn(self, role: Role) -> Yarn? {
  claim (result is none) == (role == :border_weft and weave(@towel, @mill).picks_per_border == 0)
  claim if result is some(yarn) { yarn == @towel.yarn(role) }

  if @towel.has_yarn_for(role) { @towel.yarn(role) } else { none }
}

// The grams of one yarn to buy for the run.
pub fn Run.grams(self, role: Role) -> Int {
  // The mill never runs short: there's enough for every towel that the buyer ordered.
  claim result * 1000 >= @quantity * masses(@towel, @mill).of(role)

  // There's enough for every row that's woven, with its selvages, its lanes and the waste.
  claim @goes_as_far(role, result, @rows() * @yarn_in_row(role))

  // Nothing is bought for a use that has no line in the order.
  claim if @yarn(role) is none { result == 0 }

  // Rounding adds less than 4 g to that, and a gram for each 400 rows.
  claim not @goes_as_far(role, result - 4 - @rows() / 400, @rows() * @yarn_in_row(role))

  if not @towel.has_yarn_for(role) { return 0 }
  (rows, row) = (@rows(), @milligrams_in_row(role))
  woven = (rows * row).ceil_div(1000)
  waste = if role is :weft | :border_weft { @mill.weft_waste } else { @mill.warp_waste }
  grams = (woven * (whole + waste.units)).ceil_div(whole)

  spec yarn = @towel.yarn(role)
  spec (exact, scale) = (@yarn_in_row(role) * 590_541 * yarn.plies, yarn.count * 1_000_000_000)
  proof rounding_up_is_enough(rows, row, exact, scale, whole + waste.units, woven, grams)
  proof rounding_up_adds_little(rows, row, exact, scale, whole + waste.units, woven, grams)
  spec each = masses(@towel, @mill).of(role)
  prove @quantity * each <= rows * @layout.across * each
  grams
}

// Every pick crosses the whole cloth, and is ordered once, as weft or as border weft. `grams`
// claims that what's bought is these lengths and their waste, but for rounding.
pub proof fn every_pick_is_ordered_once(run: Run) {
  spec all = weave(run.towel, run.mill).all_picks() * run.layout.used() * 1000
  claim run.yarn_in_row(:weft) + run.yarn_in_row(:border_weft) == all
  claim if run.yarn(:border_weft) is none { run.yarn_in_row(:weft) == all }
}

// It's never under the exact weight, since what's dropped here would be dropped from every row.
fn Run.milligrams_in_row(self, role: Role) -> Int {
  spec yarn = @towel.yarn(role)
  claim 0
    <= result * yarn.count * 1_000_000_000 - @yarn_in_row(role) * 590_541 * yarn.plies
    <= 1_600_000_000 * yarn.count
  claim @layout.across * masses(@towel, @mill).of(role) <= result <= 100_000_000_000

  millimeters = @millimeters_in_row(role)
  proof longer_is_heavier(yarn, @layout.across, yarn_in_towel(@towel, @mill, role), millimeters)
  milligrams_of(@towel.yarn(role), millimeters) + 1
}

fn Run.millimeters_in_row(self, role: Role) -> Int {
  claim 0 <= result * 1000 - @yarn_in_row(role) < 1000
  claim @layout.across * yarn_in_towel(@towel, @mill, role) <= result <= 100_000_000_000

  threads = weave(@towel, @mill)

  // These bounds keep the proof quick.
  prove @pile_ends() <= @ground_ends() <= 24_000
  prove 0 <= threads.pile_thread(@towel) <= 3_000_000_000
  prove 0 <= threads.ground_thread(@towel, @mill) <= 3_000_000_000
  proof row_holds_its_towels(self, role)
  match role {
    :pile => (@pile_ends() * threads.pile_thread(@towel)).ceil_div(1000)
    :ground => (@ground_ends() * threads.ground_thread(@towel, @mill)).ceil_div(1000)
    :weft => threads.weft_picks() * @layout.used()
    :border_weft => threads.border_weft_picks() * @layout.used()
  }
}

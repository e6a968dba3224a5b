// A style's run on its loom: how much is woven, and the yarn that takes.
import ./allowances { Allowances, whole }
import ./cell { Quantity }
import ./loom { Layout }
import ./plan { Plan }
import ./towel { Role, Towel }
import ./weave { masses, milligrams_of, reed_width, weave }

must not panic

// Only this file can make one, so a run never has another towel's layout.
pub type Run {
  pub readonly key id: Int,
  pub readonly name: Text,
  pub readonly quantity: Quantity,
  pub readonly loom: Text,
  pub readonly towel: Towel,
  pub readonly layout: Layout,
  pub readonly mill: Allowances,
}
  claim @layout.towel_width == reed_width(@towel, @mill)

// Whether the run weaves all of the style's pieces as solved, on the loom that it was solved for.
pub spec fn Run.is_for(self, plan: Plan) -> Bool {
  plan.outcome == :made(@towel)
    and @id == plan.style.id
    and @name == plan.style.name
    and @quantity == plan.style.quantity
    and @loom == plan.job.loom.name
    and @mill == plan.job.mill
    and plan.job.loom.has_layout(@layout, @towel, @mill)
}

// A style that's refused has no run, so no yarn is ever ordered for it.
pub fn run_of(plan: Plan) -> Run? {
  claim (result is none) == (plan.outcome is not :made(_))
  claim if result is some(run) { run.is_for(plan) }

  Run {
    id: plan.style.id,
    name: plan.style.name,
    quantity: plan.style.quantity,
    loom: plan.job.loom.name,
    towel: try plan.made(),
    layout: try plan.layout(),
    mill: plan.job.mill,
  }
}

// How many rows of towels are woven. The last row is woven whole, so there may be a few over.
pub fn Run.rows(self) -> Int {
  claim 0 <= result <= @quantity

  @quantity.ceil_div(@layout.across)
}

pub fn Run.woven(self) -> Int {
  claim @quantity <= result < @quantity + @layout.across

  @rows() * @layout.across
}

// The ends in both selvages together.
fn Run.selvage_ends(self) -> Int { 2 * (@layout.selvage * @towel.ends / 10) }

// The ends on each of the two beams.
pub fn Run.pile_ends(self) -> Int { @layout.across * weave(@towel, @mill).pile_ends }

pub fn Run.ground_ends(self) -> Int {
  // The warper is never sent more ends than the reed has room for beside the lanes.
  claim result * 10 <= (@layout.reed - (@layout.across - 1) * @layout.lane) * @towel.ends
  claim result >= @pile_ends()

  @layout.across * weave(@towel, @mill).ground_ends + @selvage_ends()
}

// The length of each beam's threads that the run weaves off, in whole meters.
pub fn Run.pile_meters(self) -> Int {
  (@rows() * weave(@towel, @mill).pile_thread(@towel)).ceil_div(1_000_000)
}

pub fn Run.ground_meters(self) -> Int {
  (@rows() * weave(@towel, @mill).ground_thread(@towel, @mill)).ceil_div(1_000_000)
}

// The yarn in one row that's in no towel, in milligrams. The ground has the selvages, and the weft
// crosses both those and the lanes.
fn Run.trimmed_off(self, role: Role) -> Int {
  claim 0 <= result <= 100_000_000_000

  threads = weave(@towel, @mill)
  spare_width = @layout.used() - @layout.across * @layout.towel_width
  millimeters = match role {
    :pile => 0
    :ground => @selvage_ends() * threads.ground_thread(@towel, @mill) / 1000
    :weft => spare_width * threads.picks()
  }

  milligrams_of(@towel.yarn(role), millimeters)
}

// The grams of one yarn to buy for the run.
pub fn Run.grams(self, role: Role) -> Int {
  // The mill never runs short: there's enough for every towel that the buyer ordered.
  claim result * 1000 >= @quantity * masses(@towel, @mill).of(role)

  in_towels = @woven() * masses(@towel, @mill).of(role)
  woven = (in_towels + @rows() * @trimmed_off(role)).ceil_div(1000)
  waste = if role == :weft { @mill.weft_waste } else { @mill.warp_waste }
  (woven * (whole + waste.units)).ceil_div(whole)
}

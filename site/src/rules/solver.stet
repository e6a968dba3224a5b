// Finds the value for the open cell that comes nearest to the buyer's weight.
//
// Whole threads make the weight go up in uneven steps, and in gsm it doesn't even always go up. So
// there's no formula to invert, and the solver weighs every value that the loom allows.
import json { Json }
import ./allowances { Allowances, whole }
import ./loom { Fault, Loom, settings }
import ./towel { Measure, Towel, TowelCell, differ_only_in }
import ./weight { Weight, fine_weight, parts, shown_weight }

must not panic

// The cell that's left for the solver. With none open, the row is only checked against its target.
pub type Open = nothing | weight | measure(Measure)
pub Open is Json

pub data Job { towel: Towel, target: Weight, open: Open, loom: Loom, mill: Allowances }

// How a target is missed. It may be beyond all that the loom can do, or else no choice is within
// the tolerance of it.
pub type Miss = too_heavy | too_light | off_target

pub type Outcome = made(Towel) | missed(Miss, Towel) | blocked(Fault) | size_from_gsm

// The towel that the solver chose, whether or not it meets the target.
pub fn Outcome.towel(self) -> Towel? {
  if self is :made(towel) | :missed(_, towel) { towel } else { none }
}

// Whether the solver chooses this cell's value, which it never does for a border's.
pub fn Job.solves_for(self, cell: TowelCell) -> Bool {
  cell is :measure(measure) and @open == :measure(measure)
}

// Gsm hardly depends on a towel's size, so any width or length that it gave would be made up.
pub fn Job.asks_size_from_gsm(self) -> Bool {
  @open is :measure(:width | :length) and @target.unit == :gsm
}

// The value that's behind the open cell isn't typed, so it's never to blame.
pub spec fn Job.is_typed_past_limit(self, cell: TowelCell) -> Bool {
  @loom.is_past_limit(cell, @towel) and match cell {
    :measure(measure) => @open != :measure(measure)
    :dobby(_) => true
  }
}

// Whether a towel is one that the solver may choose: the loom can weave it, and only the open cell
// differs from what was typed. It may choose none for a size from gsm.
pub spec fn Job.permits(self, towel: Towel) -> Bool {
  not @asks_size_from_gsm() and @loom.can_weave(towel, @mill) and match @open {
    :measure(measure) => differ_only_in(towel, @towel, measure)
    else => towel == @towel
  }
}

// Whether the loom can weave the towel by changing the open cell or, if there's none, any one
// setting.
spec fn Job.can_reach(self, towel: Towel) -> Bool {
  if @open is not :nothing { return @permits(towel) }
  @loom.can_weave(towel, @mill)
    and any setting in settings { differ_only_in(towel, @towel, setting) }
}

pub fn Job.weight_of(self, towel: Towel) -> Int {
  claim -500 < result * 1000 - fine_weight(towel, @target.unit, @mill) <= 500

  shown_weight(towel, @target.unit, @mill)
}

// How far the weight that's shown is from the target.
pub fn Job.error(self, towel: Towel) -> Int {
  claim result == max(@weight_of(towel) - @target.steps, @target.steps - @weight_of(towel))

  (@weight_of(towel) - @target.steps).abs()
}

// Of two that are equally far off, the lighter comes first, since a half step is shown rounded up.
fn Job.distance(self, towel: Towel) -> Int {
  excess = fine_weight(towel, @target.unit, @mill) - @target.steps * parts
  if excess > 0 { 2 * excess + 1 } else { -2 * excess }
}

pub spec fn Job.is_as_near(self, towel: Towel, other: Towel) -> Bool {
  target = @target.steps * 1000
  (fine_weight(towel, @target.unit, @mill) - target).abs()
    <= (fine_weight(other, @target.unit, @mill) - target).abs()
}

spec fn Job.is_within_tolerance(self, towel: Towel) -> Bool {
  (@weight_of(towel) - @target.steps).abs() * 1000 <= @target.steps * @mill.tolerance.units
}

// Every towel that the solver may choose, in the order of the open cell's value.
pub fn Job.choices(self) -> List<Towel> {
  claim every towel in result { @permits(towel) }
  claim every towel: Towel {
    if @permits(towel) { result.has(towel) }
  }

  if @asks_size_from_gsm() { return [] }
  :measure(measure) = @open else {
    return if @loom.fault(@towel, @mill) is none { [@towel] } else { [] }
  }

  (least, most) = @loom.limits(:measure(measure), @towel)
  var found = List<Towel>()
  for steps in max(least, measure.low)..=min(most, measure.high) {
    invariant every other: Towel {
      if @permits(other) and other.get(measure) < steps { found.has(other) }
    }

    towel = @towel.having(measure, steps)

    // No other permitted towel has this value, so the loop misses none.
    prove every other: Towel {
      if @permits(other) and other.get(measure) == steps { other == towel }
    }

    if @loom.fault(towel, @mill) is none { found.push(towel) }
  }

  found
}

fn Job.choices_by_any_setting(self) -> List<Towel> {
  proved require @open is :nothing
  claim every towel in result { @can_reach(towel) }
  claim every towel: Towel {
    if @can_reach(towel) { result.has(towel) }
  }

  settings.flat_map(setting => Job { ..self, open: :measure(setting) }.choices())
}

pub fn Job.solve(self) -> Outcome {
  // Only the open cell changes, and the answer is within the machine limits.
  claim if result is :made(towel) | :missed(_, towel) { @permits(towel) }

  // Nothing that the loom can weave comes nearer to the target.
  claim if result is :made(towel) | :missed(_, towel) {
    @open is :weight or every other: Towel {
      if @permits(other) { @is_as_near(towel, other) and @error(towel) <= @error(other) }
    }
  }

  // The buyer is never promised a weight that the towel misses by more than the tolerance.
  claim if result is :made(towel) { @open is :weight or @is_within_tolerance(towel) }

  // Whichever cell is open, or if none is, no target is accepted that's past the machine limits.
  claim if result is :made(_) and @open is not :weight {
    (any towel: Towel { @can_reach(towel) and @weight_of(towel) >= @target.steps })
      and any towel: Towel { @can_reach(towel) and @weight_of(towel) <= @target.steps }
  }

  // A target is refused for the reason that's given.
  claim (result is :size_from_gsm) == (@open is :measure(:width | :length) and @target.unit == :gsm)
  claim (result is :blocked(_) | :size_from_gsm) == (every towel: Towel { not @permits(towel) })
  claim if result is :blocked(:outside(cell)) { @loom.is_past_limit(cell, @towel) }

  // A cell that's typed past a limit is refused. A setting is named first, then the border's picks,
  // and then its weft.
  claim every cell: TowelCell {
    if @is_typed_past_limit(cell) { result is :blocked(:outside(_)) | :size_from_gsm }
  }

  claim if result is :blocked(:outside(:dobby(_))) {
    every measure: Measure { not @is_typed_past_limit(:measure(measure)) }
  }

  claim if result is :blocked(:outside(:dobby(:border_weft))) {
    not @is_typed_past_limit(:dobby(:border_picks))
  }

  claim if result is :missed(_, _) { @open is not :weight }

  claim if result is :missed(:off_target, towel) { not @is_within_tolerance(towel) }

  // No order is turned down as off target when the loom has a towel that's within the tolerance.
  claim if result is :missed(:off_target, _) {
    every towel: Towel {
      if @permits(towel) { not @is_within_tolerance(towel) }
    }
  }

  // With no open cell, a towel that's outside the tolerance is simply off its target.
  claim if @open is :nothing and result is :missed(miss, _) {
    (miss == :off_target) == not @is_within_tolerance(@towel)
  }

  claim if result is :made(_) | :missed(_, _)
      and (@open is :measure(_) or (@open is :nothing and @is_within_tolerance(@towel))) {
    (result is :missed(:too_heavy, _)) == (every towel: Towel {
      if @can_reach(towel) { @weight_of(towel) < @target.steps }
    })
      and (result is :missed(:too_light, _)) == (every towel: Towel {
        if @can_reach(towel) { @weight_of(towel) > @target.steps }
      })
  }

  if @asks_size_from_gsm() { return :size_from_gsm }
  choices = @choices()

  // Solving for one cell can't mend another. Saying so here keeps the proof quick.
  prove every cell: TowelCell {
    if @is_typed_past_limit(cell) { choices.is_empty() }
  } by {
    if choices.first() is some(towel) { past_limit_stays(self, towel, cell) }
  }

  nearest = choices.min_by(towel => @distance(towel)) else return :blocked(@fault())
  if @open is :weight { return :made(nearest) }

  is_off_target = @error(nearest) * whole > @target.steps * @mill.tolerance.units
  if is_off_target and @open is :nothing { return :missed(:off_target, nearest) }

  // The tolerance is for whole threads. It doesn't excuse a target that's past a machine limit.
  reach = if @open is :nothing { @choices_by_any_setting() } else { choices }
  if reach.all(towel => @weight_of(towel) < @target.steps) { return :missed(:too_heavy, nearest) }
  if reach.all(towel => @weight_of(towel) > @target.steps) { return :missed(:too_light, nearest) }
  if is_off_target { return :missed(:off_target, nearest) }
  :made(nearest)
}

// The towel that the solver would show if this measure were the open one.
pub fn Job.by_opening(self, measure: Measure) -> Towel? {
  spec opened = Job { ..self, open: :measure(measure) }
  claim if result is some(towel) { opened.permits(towel) }
  claim every other: Towel {
    if opened.permits(other) { result is some(towel) and @error(towel) <= @error(other) }
  }

  Job { ..self, open: :measure(measure) }.solve().towel()
}

// The open cell is given its easiest value first, so that the fault is one of the typed cells'.
fn Job.fault(self) -> Fault {
  proved require not @asks_size_from_gsm() and every towel: Towel { not @permits(towel) }

  var easiest = @towel
  if @open is :measure(measure) {
    (least, most) = @loom.limits(:measure(measure), @towel)
    steps = if measure == :length { most } else { least }
    easiest = @towel.having(measure, steps.clamp(measure.low, measure.high))
  }

  @loom.fault(easiest, @mill) else panic("the loom can weave none of the choices")
}

proof fn past_limit_stays(job: Job, towel: Towel, cell: TowelCell) {
  require job.is_typed_past_limit(cell)
  claim not job.permits(towel)

  prove if job.permits(towel) { job.loom.is_past_limit(cell, towel) }
}

// A style together with what the solver made of it on one loom.
import ./allowances { Allowances }
import ./cell { Cell, Entry, entry_in }
import ./loom { Layout, Loom }
import ./solver { Job, Outcome }
import ./style { Style }
import ./towel { Towel, have_same_dobby }
import ./weight { Steps, Weight }

must not panic

pub type Plan { pub readonly style: Style, pub readonly job: Job, pub readonly outcome: Outcome }
  claim @job.towel == @style.towel and @job.open == @style.open and @job.target == @style.target
  claim if @outcome is :made(towel) | :missed(_, towel) { @job.permits(towel) }
  claim @outcome == @job.solve()
  claim if @outcome is :made(towel) | :missed(_, towel) { has_no_size_from_gsm(@style, towel) }

// Gsm hardly depends on a towel's size, so with a target in gsm the size is always the one typed.
pub spec fn has_no_size_from_gsm(style: Style, towel: Towel) -> Bool {
  style.target.unit != :gsm
    or (towel.get(:width) == style.towel.get(:width)
      and towel.get(:length) == style.towel.get(:length))
}

pub fn Plan.new(take style: Style, take loom: Loom, mill: Allowances) -> Plan {
  claim result.style == style and result.job.loom == loom and result.job.mill == mill

  job = Job { towel: style.towel, target: style.target, open: style.open, loom, mill }
  Plan { style, outcome: job.solve(), job }
}

// The towel that will be woven, which is none if the style is refused.
pub fn Plan.made(self) -> Towel? {
  claim if result is some(towel) { @outcome == :made(towel) } else { @outcome is not :made(_) }

  if @outcome is :made(towel) { towel } else { none }
}

// The towel whose weight is in the row's Result, accepted or not. It's the one as typed, with the
// solver's answer in any open cell.
pub fn Plan.result_towel(self) -> Towel? {
  // What goes to the loom has every locked value just as it was typed.
  claim if result is some(towel) {
    every cell in @style.locked {
      if cell is :measure(measure) { entry_in(towel, :measure(measure)) == @style.entry(cell) }
    }
  }

  // Nothing varies a border's weft or picks to reach a weight, whether or not they're locked.
  claim if result is some(towel) { have_same_dobby(towel, @style.towel) }

  @outcome.towel()
}

pub fn Plan.result_weight(self) -> Weight? {
  steps = @job.weight_of(try @result_towel())
  Weight { steps: try Steps.of(steps), unit: @style.target.unit }
}

pub fn Plan.layout(self) -> Layout? {
  claim (result is none) == (@made() is none)
  claim if result is some(layout) { layout.used() <= @job.loom.reed.units }

  // It's for the towel as solved, and not as typed, and it's on the loom that it was solved for.
  claim if result is some(layout) {
    @outcome is :made(towel) and @job.loom.has_layout(layout, towel, @job.mill)
  }

  @job.loom.lay_out(try @made(), @job.mill)
}

// What a cell shows: the solver's answer if it's open, and otherwise what was typed.
pub fn Plan.shown(self, cell: Cell) -> Entry? {
  claim if not @style.is_open(cell) or @style.is_locked(cell) { result == @style.entry(cell) }
  claim if result is some(entry) { entry.cell() == cell }
  claim if @style.is_open(cell) {
    result == match (@outcome, cell) {
      (:made(towel) | :missed(_, towel), :measure(measure)) =>
        some(entry_in(towel, :measure(measure)))
      (:made(towel), :weight) => Steps.of(@job.weight_of(towel))
        .map(steps => Entry.weight(Weight { steps, unit: @style.target.unit }))
      else => none
    }
  }

  if not @style.is_open(cell) { return @style.entry(cell) }
  if cell is :measure(measure) { return entry_in(try @result_towel(), :measure(measure)) }
  Entry.weight(try @result_weight())
}

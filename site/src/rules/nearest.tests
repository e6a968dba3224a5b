import ./cell { entry_in }
import ./helpers { with_one_style }
import ./sheet { Sheet }
import ./towel { LoopHeight, Measure, bath_towel }
import ./weight { Weight }

type Gsm = Int where 200 <= it <= 1600
type Loop = LoopHeight where 3 <= it <= 7

// A sheet with one style, which has no open cell.
fn typed_in(towel: Towel, gsm: Gsm) -> Sheet {
  var (sheet, id) = with_one_style()
  sheet.change_style(id, settings.map(setting => :enter(entry_in(towel, setting))))
  sheet.change_style(id, [:enter(:weight(Weight { steps: gsm, unit: :gsm }))])
  sheet
}

// What the planner would get by clearing that cell, which is none if it's locked.
fn by_clearing(sheet: Sheet, setting: Measure) -> Towel? {
  opened = sheet.preview(sheet.styles[0], [:open(:measure(setting))]) catch _ { return none }
  sheet.plan(opened).nearest()
}

test "the nearest is the first of the best that clearing a cell gives, or else the towel as typed" (
  loop_height: Loop,
  gsm: Gsm,
  locks: List<Measure>,
) {
  var best = Towel { ..bath_towel, loop_height }
  var sheet = typed_in(best, gsm)
  for measure in locks {
    sheet.set_locked(sheet.styles[0].id, :measure(measure), true)
  }

  plan = sheet.plans()[0]
  if plan.made() is not none { return }
  for setting in [Measure.loop_height, :picks, :ends, :pile, :ground, :weft] {
    towel = by_clearing(sheet, setting) else continue
    if plan.job.error(towel) < plan.job.error(best) { best = towel }
  }

  expect nearest_achievable(plan) == best
}

test "for a setting that's past a limit, the nearest is what clearing its cell gives" (gsm: Gsm) {
  setting = each(settings)
  sheet = typed_in(bath_towel.having(setting, each(setting.low, setting.high)), gsm)
  plan = sheet.plans()[0]
  expect plan.outcome == :blocked(:outside(setting))
  expect nearest_achievable(plan) is some(towel) and by_clearing(sheet, setting) == towel
}

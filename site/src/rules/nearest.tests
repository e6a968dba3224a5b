import ./cell { entry_in }
import ./helpers { asking, test_loom, with_one_style }
import ./loom { Loom }
import ./sheet { Sheet }
import ./towel { LoopHeight, Yarn, bath_towel }
import ./weight { Weight }

type Gsm = Int where 200 <= it <= 1600
type Loop = LoopHeight where 3 <= it <= 7

// A sheet with one style, which has no open cell.
fn typed_in(towel: Towel, gsm: Gsm) -> Sheet {
  var (sheet, id) = with_one_style()
  sheet.change_style(id, settings.map(setting => :enter(entry_in(towel, :measure(setting)))))
  sheet.change_style(id, [:enter(:weight(Weight { steps: gsm, unit: :gsm }))])
  sheet
}

// What the planner would get by clearing that cell, which is none if it's locked.
fn by_clearing(sheet: Sheet, setting: Measure) -> Towel? {
  opened = sheet.edited(sheet.styles[0], [:open(:measure(setting))]) catch _ { return none }
  sheet.plan(opened).result_towel()
}

test "the nearest is the first of the best that clearing a cell gives, or else the towel as typed" (
  loop_height: Loop,
  gsm: Gsm,
  locks: List<Measure>,
) {
  var best = Towel { ..bath_towel, loop_height }
  var sheet = typed_in(best, gsm)
  for measure in locks {
    sheet.set_locked(sheet.styles[0].id, :measure(measure), true)
  }

  plan = sheet.plans()[0]
  if plan.made() is not none { return }
  for setting in [Measure.loop_height, :picks, :ends, :pile, :ground, :weft] {
    towel = by_clearing(sheet, setting) else continue
    if plan.job.error(towel) < plan.job.error(best) { best = towel }
  }

  expect nearest_achievable(plan) == best
}

test "for a setting that's past a limit, the nearest is what clearing its cell gives" (gsm: Gsm) {
  setting = each(settings)
  sheet = typed_in(bath_towel.having(setting, each(setting.low, setting.high)), gsm)
  plan = sheet.plans()[0]
  expect plan.outcome == :blocked(:outside(:measure(setting)))
  expect nearest_achievable(plan) is some(towel) and by_clearing(sheet, setting) == towel
}

test "the open cell is solved again, and stops at its own limit" {
  typed = Towel { ..bath_towel, picks: 30 }
  expect nearest_within_limits(asking(typed, 900), :picks)
    == Towel { ..bath_towel, picks: 22, loop_height: 7 }
  expect nearest_within_limits(asking(typed, 900, open: :nothing), :picks)
    == Towel { ..bath_towel, picks: 22 }
}

test "there's no nearest towel if it's too wide as well, or if no count suits its plies" {
  expect nearest_within_limits(asking(Towel { ..bath_towel, picks: 30, width: 250 }, 500), :picks)
    is none
  fine_only = Loom { ..test_loom, coarsest: 30, finest: 40 }
  four_ply = asking(Towel { ..bath_towel, pile: Yarn { count: 100, plies: 4 } }, 500)
  expect nearest_within_limits(Job { ..four_ply, loom: fine_only }, :pile) is none
}

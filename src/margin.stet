// What it means for cores to have a margin, and proofs of what a plot's shape says about that.
import ./loom { stands_for }
import ./plane { Drive, Plane, Temperature, grade_tolerance, nominal_grade, suits, threshold }
import ./shmoo { Setting, Shmoo, current_at, level_milliamps, levels }
import ./tuning { Middle, is_clear }

// The safety allowance, in milliamps: the least margin with which the memory is driven.
pub type Allowance = Int where 10 <= it <= 60 and it % 10 == 0, "must be 10, 20, 30, 40, 50 or 60"

// Whether every core would work at this temperature, even if both currents were off by `spare`.
pub spec fn has_margin(cores: Plane, temperature: Temperature, drive: Drive, spare: Int) -> Bool {
  every grade in cores.grades { suits(drive, threshold(grade, temperature), spare) }
}

// Whether a setting has the whole allowance for these cores, with all of its square on the plot.
pub spec fn has_allowance_at(
  setting: Setting,
  cores: Plane,
  temperature: Temperature,
  allowance: Allowance,
) -> Bool {
  reach = allowance / level_milliamps
  reach <= setting.row < levels - reach
    and reach <= setting.column < levels - reach
    and has_margin(cores, temperature, setting.drive(), allowance)
}

pub spec fn has_allowance(cores: Plane, temperature: Temperature, allowance: Allowance) -> Bool {
  any setting: Setting { has_allowance_at(setting, cores, temperature, allowance) }
}

// Below this temperature, even the worst cores that could be woven have this margin. That's 55 °C
// for 40 mA, and 10 °C less for each 10 mA more.
//
// The worst cores' thresholds are 60 mA apart. A square whose upper corner is at 4 * margin + 70 mA
// has a lower corner whose two currents add up to 70 mA more than that. So it passes whenever that
// upper corner is the last step below the softest threshold, and a higher square does better still.
// The softest threshold is 450 mA at 0 °C and falls by 4 mA a degree, so it stays above that corner
// until 95 - margin degrees. Temperatures are in tenths.
pub spec fn cool_limit(margin: Int) -> Int { 950 - 10 * margin }

// The margin that a plot shows for the patch is one that the store really has. The square's upper
// corner disturbs no core, and its lower corner still switches them all.
pub proof fn store_has_margin(plot: Shmoo, middle: Middle, patch: Plane, store: Plane) {
  require plot.is_true_of(patch), stands_for(patch, store)
  require is_clear(plot, middle.setting, middle.reach)
  claim has_margin(store, patch.temperature, middle.setting.drive(), middle.margin())

  Middle { setting, reach } = middle
  upper = Setting { row: setting.row + reach, column: setting.column + reach }
  lower = Setting { row: setting.row - reach, column: setting.column - reach }
  prove plot.passes(upper) and plot.passes(lower)
  prove suits(upper.drive(), threshold(patch.grades[0], patch.temperature), 0)
  prove suits(lower.drive(), threshold(patch.grades[1], patch.temperature), 0)
}

// A setting has the allowance exactly if the plot passes for that far around it.
pub proof fn plot_shows_allowance(
  plot: Shmoo,
  patch: Plane,
  center: Setting,
  allowance: Allowance,
) {
  require plot.is_true_of(patch)

  spec reach = allowance / level_milliamps
  claim is_clear(plot, center, reach)
    == has_allowance_at(center, patch, patch.temperature, allowance)

  if is_clear(plot, center, reach) {
    upper = Setting { row: center.row + reach, column: center.column + reach }
    lower = Setting { row: center.row - reach, column: center.column - reach }
    prove plot.passes(upper) and plot.passes(lower)
    prove patch.works_with(upper.drive()) and patch.works_with(lower.drive())
  }
}

// The strongest step that's too weak to disturb the softest core always switches the hardest, on
// both wires. So a plot is blank only if even its weakest current disturbs a core.
pub proof fn blank_plot_has_soft_core(plot: Shmoo, patch: Plane) {
  require plot.is_true_of(patch), patch.grades.size > 0
  claim if every setting: Setting { not plot.passes(setting) } {
    any grade in patch.grades { threshold(grade, patch.temperature) <= current_at(0) }
  }

  if patch.grades.min() is some(grade) {
    spec softest = threshold(grade, patch.temperature)
    spec level = ((softest - 1 - current_at(0)) / level_milliamps).clamp(0, levels - 1)
    spec strongest = Setting { row: level, column: level }
    prove if softest > current_at(0) { patch.works_with(strongest.drive()) }
    prove if softest > current_at(0) { plot.passes(strongest) }
  }
}

// The square of passes whose upper corner is just too weak to disturb the softest possible core.
spec fn safest_square(temperature: Temperature, reach: Int) -> Setting {
  upper =
    (threshold(nominal_grade - grade_tolerance, temperature) - 1 - current_at(0)) / level_milliamps
  level = (min(upper, levels - 1) - reach).clamp(0, levels - 1)
  Setting { row: level, column: level }
}

// The most levels of margin that a sweep ever has to find: six for the largest allowance, and one
// more to restart. A wider square would run off the top of the plot in the coldest attic.
const max_reach = 7

// In a cool attic, that square's lower corner still switches the hardest possible core.
pub proof fn cool_cores_have_margin(plot: Shmoo, patch: Plane, reach: Int) {
  require plot.is_true_of(patch), 1 <= reach <= max_reach
  claim if patch.temperature < cool_limit(reach * level_milliamps) {
    is_clear(plot, safest_square(patch.temperature, reach), reach)
  }
}

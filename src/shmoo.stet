// Sweeps both half currents over a test patch, and records which pairs work.
import ./plane { Drive, Milliamps, Plane, mat_side, suits, threshold }

// Each current driver is a 5-bit converter, which runs from 90 to 400 mA.
pub const levels = 32
pub const level_milliamps = 10
pub type Level = Int where 0 <= it < levels

pub fn current_at(level: Level) -> Milliamps { 90 + level * level_milliamps }

// A point of the plot: the level of each driver.
pub data Setting { row: Level, column: Level }

pub fn Setting.drive(self) -> Drive { Drive { row: current_at(@row), column: current_at(@column) } }

// The patch is four rows of a mat, so each core has a neighbor on both of its wires.
pub const patch_cores = 4 * mat_side

pub data Shmoo { points: [Bool; levels * levels] }

pub fn Shmoo.passes(self, setting: Setting) -> Bool {
  @points[setting.row * levels + setting.column]
}

// Whether the plot passes at exactly the settings that work for every one of these cores.
pub spec fn Shmoo.is_true_of(self, patch: Plane) -> Bool {
  every setting: Setting { @passes(setting) == patch.works_with(setting.drive()) }
}

// Leaves the patch's bits in no particular state.
pub fn sweep(edit patch: Plane) -> Shmoo {
  require patch.bits.size == patch_cores
  claim patch.is_like(old patch)
  claim result.is_true_of(patch)

  var points = [false; levels * levels]
  for point in 0..points.size {
    points[point] = test_patch(edit patch, setting_at(point).drive())
  }

  Shmoo { points }
}

fn setting_at(point: Size) -> Setting {
  require point < levels * levels

  Setting { row: point / levels, column: point % levels }
}

fn test_patch(edit patch: Plane, drive: Drive) -> Bool {
  require patch.bits.size == patch_cores
  claim patch.is_like(old patch)
  claim result == (old patch).works_with(drive)

  for at in 0..patch_cores {
    if not test_core(edit patch, at, drive) { return false }
  }

  true
}

// Writes a 1, tries to knock it out by clearing a neighbor on each wire, and then reads it.
//
// This doesn't depend on what earlier points left in the patch. Any other core that the read could
// switch has already been cleared by a neighbor's pulse, so only this one can reach the sense wire.
fn test_core(edit patch: Plane, at: Size, drive: Drive) -> Bool {
  require patch.bits.size == patch_cores, at < patch_cores
  claim patch.is_like(old patch)
  claim result == suits(drive, threshold(patch.grades[at], patch.temperature), 0)
  claim last Plane.pulse returned result  // The verdict comes from the sense wire.

  row_neighbor = if at % 2 == 0 { at + 1 } else { at - 1 }
  column_neighbor = (at + mat_side) % patch_cores
  _ = patch.pulse(at, true, drive)
  _ = patch.pulse(row_neighbor, false, drive)
  _ = patch.pulse(column_neighbor, false, drive)
  patch.pulse(at, false, drive)
}

// Finds the middle of a shmoo plot's passing region: the center of the largest square of passes.
import ./shmoo { Level, Setting, Shmoo, current_at, level_milliamps, levels }

// `reach` is how many levels the square extends on each side of its center.
pub data Middle { setting: Setting, reach: Level }

// How far both currents can stray, in any direction, and still pass.
pub fn Middle.margin(self) -> Int {
  claim result == current_at(@reach) - current_at(0)

  @reach * level_milliamps
}

// Whether a square lies on the plot and holds only passes. What wasn't swept isn't trusted.
pub spec fn is_clear(shmoo: Shmoo, center: Setting, reach: Int) -> Bool {
  reach <= center.row < levels - reach
    and reach <= center.column < levels - reach
    and every point: Setting {
      if (point.row - center.row).abs() <= reach and (point.column - center.column).abs() <= reach {
        shmoo.passes(point)
      }
    }
}

// Returns none if nothing passes.
pub fn find_middle(shmoo: Shmoo) -> Middle? {
  claim if result is some(middle) { is_clear(shmoo, middle.setting, middle.reach) }
  claim every other: Setting, reach: Level {
    if is_clear(shmoo, other, reach) { result is some(middle) and reach <= middle.reach }
  }

  var widest: Middle? = none
  for reach in 0..levels {
    widest = Middle { setting: most_central(clear_centers(shmoo, reach)) else break, reach }
  }

  widest
}

fn clear_centers(shmoo: Shmoo, reach: Level) -> List<Setting> {
  claim every center: Setting { result.has(center) == is_clear(shmoo, center, reach) }
  claim result.size <= levels * levels

  var centers = List<Setting>()
  for row in 0..levels {
    invariant centers.size <= row * levels

    for column in 0..levels {
      invariant every done: Setting {
        is_done = done.row < row or (done.row == row and done.column < column)
        centers.has(done) == (is_done and is_clear(shmoo, done, reach))
      }

      center = Setting { row, column }
      if passes_around(shmoo, center, reach) { centers.push(center) }
    }
  }

  centers
}

fn passes_around(shmoo: Shmoo, center: Setting, reach: Level) -> Bool {
  claim result == is_clear(shmoo, center, reach)

  if min(center.row, center.column) < reach or max(center.row, center.column) + reach >= levels {
    return false
  }

  for row in center.row - reach..center.row + reach + 1 {
    invariant every done: Setting {
      if center.row - reach <= done.row < row and (done.column - center.column).abs() <= reach {
        shmoo.passes(done)
      }
    }

    for column in center.column - reach..center.column + reach + 1 {
      if not shmoo.passes(Setting { row, column }) { return false }
    }
  }

  true
}

// Breaks a tie by choosing the setting that's nearest to the average of them all.
fn most_central(settings: [Setting]) -> Setting? {
  require settings.size <= levels * levels
  claim if result is some(chosen) { settings.has(chosen) } else { settings.is_empty() }

  row_total = settings.sum(setting => Int(setting.row))
  column_total = settings.sum(setting => Int(setting.column))
  settings.min_by(setting => {
    row_offset = setting.row * settings.size - row_total
    column_offset = setting.column * settings.size - column_total
    row_offset * row_offset + column_offset * column_offset
  })
}

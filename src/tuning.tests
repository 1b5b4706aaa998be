import ./shmoo { shmoo_where }

fn middle_at(row: Level, column: Level, reach: Level) -> Middle {
  Middle { setting: Setting { row, column }, reach }
}

test "a plot with no passes has no middle" {
  expect find_middle(shmoo_where((_, _) => false)) is none
}

test "a lone pass has no margin" {
  expect find_middle(shmoo_where((row, column) => row == 31 and column == 0)) == middle_at(31, 0, 0)
}

test "the edge of the plot counts as a failure" {
  expect find_middle(shmoo_where((_, _) => true))?.margin() == 150
}

test "the middle of a triangle is as far from its slope as from its sides" {
  triangle = shmoo_where((row, column) => row <= 27 and column <= 27 and row + column >= 26)
  expect find_middle(triangle) == middle_at(20, 20, 7)
}

test "a tie along a band goes to the middle of the band" {
  band = shmoo_where((row, column) => 2 <= row <= 22 and 10 <= column <= 14)
  expect find_middle(band) == middle_at(12, 12, 2)
}

test "a hole at the center of the region is avoided" {
  ring = shmoo_where((row, column) => row <= 10 and column <= 10 and (row, column) != (5, 5))
  expect find_middle(ring) is some(middle) and middle.reach == 2
}

test "no point is farther from a failure than the middle" (failures: List<Setting>) {
  // The distance to the nearest failure, or to the first point that's off the plot.
  var distances = List<Int>()
  for row in 0..32 {
    for column in 0..32 {
      var nearest = min(min(row + 1, 32 - row), min(column + 1, 32 - column))
      for failure in failures {
        nearest = min(nearest, max((failure.row - row).abs(), (failure.column - column).abs()))
      }

      distances.push(nearest)
    }
  }

  shmoo = shmoo_where((row, column) => distances[32 * row + column] > 0)
  middle = find_middle(shmoo) else panic("a short list of failures leaves some passes")
  expect distances[32 * middle.setting.row + middle.setting.column] == middle.reach + 1
  expect distances.max() == middle.reach + 1
}

import ./plane { Grade, Temperature }

// A plot that passes wherever this says so of the row's level and the column's.
pub fn shmoo_where(passes: fn(Int, Int) -> Bool) -> Shmoo {
  var points = [false; levels * levels]
  for point in 0..points.size { points[point] = passes(point / levels, point % levels) }
  Shmoo { points }
}

// The softest and the hardest core are the only ones of their grades.
fn patch_with(softest_at: Size, hardest_at: Size) -> Plane {
  var grades = List.filled(patch_cores, Grade(400))
  grades[softest_at] = 380
  grades[hardest_at] = 420
  Plane(grades)
}

test "the drivers run from 90 to 400 mA" {
  expect Setting { row: 0, column: 31 }.drive() == Drive { row: 90, column: 400 }
}

test "one odd core sets an edge of the passing region, wherever it is" {
  var patch = patch_with(each(0, 63, 255), each(1, 64, 254))
  shmoo = sweep(edit patch)
  for row in 0..levels {
    for column in 0..levels {
      x = 90 + 10 * row
      y = 90 + 10 * column
      expect shmoo.passes(Setting { row, column }) == (x < 380 and y < 380 and x + y >= 420)
    }
  }
}

test "a sweep isn't misled by what the last one left in the patch" {
  var used = patch_with(9, 200), fresh = patch_with(9, 200)
  used.set_temperature(each(0, 600, 1000))
  _ = sweep(edit used)
  used.set_temperature(400)
  fresh.set_temperature(400)
  expect sweep(edit used) == sweep(edit fresh)
}

test "nothing passes at 100 °C" {
  var patch = patch_with(9, 200)
  patch.set_temperature(1000)
  expect not sweep(edit patch).points.has(true)
}

test "the store has as many mats as the poem needs" {
  expect [0, 1, 512, 513].map(bytes => weave(1, bytes).store.bits.size) == [4096, 4096, 4096, 8192]
}

test "a seed always gives the same cores, and another seed gives others" {
  expect weave(7, 1).store.grades == weave(7, 1).store.grades
  expect weave(7, 1).store.grades != weave(8, 1).store.grades
}

test "the cores vary around the nominal grade, and the patch has the extremes" {
  Weave { store, patch } = weave(each(-1, 0, 1, Int.max_value()), 512)
  expect (store.grades.sum(grade => Int(grade) - 400)).abs() < 4096
  expect store.grades.min() == patch.grades[0] and patch.grades[0] < 380
  expect store.grades.max() == patch.grades[1] and patch.grades[1] > 420
}

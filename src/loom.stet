// Weaves the memory and its test patch from a bag of cores that all differ slightly.
import random
import ./plane { Grade, Plane, grade_tolerance, mat_cores, nominal_grade }
import ./shmoo { patch_cores }

// Two planes that share no wire.
pub data Weave { store: Plane, patch: Plane }

// Whether the patch's first core is as soft as any in the store, and its second as hard. If so,
// currents that work on the patch work on the store.
pub spec fn stands_for(patch: Plane, store: Plane) -> Bool {
  patch.grades.size == patch_cores
    and every grade in store.grades { patch.grades[0] <= grade <= patch.grades[1] }
}

// The store gets as many whole mats as these bytes need, and at least one.
pub fn weave(seed: Int, bytes: Size) -> Weave {
  proved require bytes <= 1 << 48  // No list is longer.
  claim result.store.bits.size >= 8 * bytes and stands_for(result.patch, result.store)

  // Those two are matches for cores of the store, so they call for no stop that it doesn't need.
  claim result.store.grades.has(result.patch.grades[0])
  claim result.store.grades.has(result.patch.grades[1])

  var bag = random.stream(seed, 0)
  store_grades = draw_cores(edit bag, max(8 * bytes, 1).round_up(mat_cores))
  var patch_grades = draw_cores(edit bag, patch_cores)
  patch_grades[0] = store_grades.min() else panic("the store has a mat")
  patch_grades[1] = store_grades.max() else panic("the store has a mat")
  Weave { store: Plane(store_grades), patch: Plane(patch_grades) }
}

fn draw_cores(edit bag: random.Rng, count: Size) -> List<Grade> {
  claim result.size == count

  var grades = List<Grade>()
  for _ in 0..count { grades.push(draw_core(edit bag)) }
  grades
}

// The sum of five dice makes a bell curve, whose ends are the limits of the tolerance.
fn draw_core(edit bag: random.Rng) -> Grade {
  dice = 5
  var grade = nominal_grade
  for _ in 0..dice {
    grade += bag.between(-grade_tolerance / dice, grade_tolerance / dice)
  }

  Grade(grade)
}

import ./memory
import ./plane { Drive, mixed_plane }

fn flips_of(edit cores: Plane, address: Size, text: [u8], drive: Drive) -> Size {
  snapshot = Snapshot(cores, address, text.size)
  memory.write(edit cores, address, text, drive)
  snapshot.flips(cores)
}

test "inside the margin, a write flips the bits that differ, even across two mats" {
  address = each(0, 508, 510, 512, 1532)
  drive = Drive { row: 290, column: 290 }
  var cores = mixed_plane(3 * mat_cores)
  expect flips_of(edit cores, address, "iron", drive) == 19
  expect flips_of(edit cores, address, "ring", drive) == 11
  expect flips_of(edit cores, address, "ring", drive) == 0
}

test "with too much current, the cores along the wires count too" {
  var cores = mixed_plane(3 * mat_cores)
  expect flips_of(edit cores, 600, [0b11], Drive { row: 290, column: 430 }) == 2 * 64

  // The first bit sets its whole row, and the second clears it again.
  expect flips_of(edit cores, 0, [0b01], Drive { row: 430, column: 290 }) == 0
}

type NearMatEnd = Int where 505 <= it <= 515
type Current = Int where 150 <= it <= 450

test "no flip is missed, whatever the currents" (
  writes: [(NearMatEnd, [u8; 3], Current, Current); 3],
) {
  var cores = mixed_plane(3 * mat_cores)
  for (address, text, row, column) in writes {
    before = copy cores.bits
    flips = flips_of(edit cores, address, text, Drive { row, column })
    expect flips == List.filled_by(before.size, core => Int(before[core] != cores.bits[core])).sum()
  }
}

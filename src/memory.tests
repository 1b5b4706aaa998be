import ./plane { mixed_plane }

const centered = Drive { row: 290, column: 290 }

test "a byte is stored lowest bit first" {
  var cores = mixed_plane(256)
  write(edit cores, 1, [0b1000_0110], centered)
  expect cores.bits[8..16] == [false, true, true, false, false, false, false, true]
  expect cores.bits.count(bit => bit) == 3
}

test "reads and writes work at each corner of the margin" {
  (row, column) = each((369, 369), (369, 61), (61, 369), (215, 215))
  drive = Drive { row: Int(row), column: Int(column) }
  var cores = mixed_plane(256)
  write(edit cores, 0, "the rafters tick as the day warms"[..32], drive)
  write(edit cores, 4, "shutter", drive)
  for _ in 0..2 {
    expect read(edit cores, 0, 16, drive) == "the shutter tick".bytes
  }
}

test "a write with one milliamp too much clears a soft core elsewhere on the row" {
  var cores = mixed_plane(256)
  write(edit cores, 0, [0xff; 32], centered)
  write(edit cores, 1, [0], Drive { row: 370, column: 290 })
  expect not cores.bits[0]
}

test "a read with one milliamp too little misses the hardest cores" {
  var cores = mixed_plane(256)
  write(edit cores, 0, [0xff; 32], centered)
  expect read(edit cores, 0, 32, Drive { row: 215, column: 214 }) != [0xff; 32]
  expect cores.bits.all(bit => bit)
}

type Address = Int where 0 <= it <= 29

test "the cores behave like a list of bytes" (writes: List<(Address, [u8; 3])>) {
  var cores = mixed_plane(256), model = List.filled(32, u8(0))
  for (address, bytes) in writes {
    write(edit cores, address, bytes, centered)
    model[address..address + 3].copy_from(bytes)
    expect read(edit cores, 0, 32, centered) == model
  }
}

// Counts the cores that a write flips. It looks at them directly, as only the simulation can.
import ./plane { Plane, mat_cores }

// The bits of the mats that a write is aimed at, starting with core `first`. Each mat has its own
// wires, so no currents can flip a core in any other, and a long poem's needn't be compared.
pub type Snapshot { first: Size, bits: List<Bool> }

pub fn Snapshot.new(cores: Plane, address: Size, size: Size) -> Snapshot {
  require 8 * (address + size) <= cores.bits.size

  first = 8 * address / mat_cores * mat_cores
  end = min((8 * (address + size)).round_up(mat_cores), cores.bits.size)
  Snapshot { first, bits: copy cores.bits[first..end] }
}

// How many cores have changed since the snapshot was taken of them.
pub fn Snapshot.flips(self, cores: Plane) -> Size {
  require @first + @bits.size <= cores.bits.size

  var count: Size = 0
  for i, bit in @bits { count += Int(bit != cores.bits[@first + i]) }
  count
}

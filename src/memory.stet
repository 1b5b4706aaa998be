// Reads and writes a plane of cores as bytes, by pulses alone. A byte is eight neighbors on a row,
// with its lowest bit first.
//
// Nothing here checks the currents. Outside the working margin, these calls do whatever damage the
// physics says.
import ./plane { Drive, Plane }

pub spec fn byte_at(bits: [Bool], address: Int) -> Int {
  if address < 0 or 8 * address + 8 > bits.size { return 0 }

  first = 8 * address
  Int(bits[first])
    + 2 * Int(bits[first + 1])
    + 4 * Int(bits[first + 2])
    + 8 * Int(bits[first + 3])
    + 16 * Int(bits[first + 4])
    + 32 * Int(bits[first + 5])
    + 64 * Int(bits[first + 6])
    + 128 * Int(bits[first + 7])
}

// Whether the cores hold these bytes, starting at an address.
pub spec fn holds(bits: [Bool], address: Int, bytes: [u8]) -> Bool {
  every i in 0..bytes.size { bytes[i] == byte_at(bits, address + i) }
}

// Whether the cores of every byte outside a range of addresses are the same in both.
pub spec fn agree_outside(a: [Bool], b: [Bool], address: Int, size: Int) -> Bool {
  a.size == b.size and every core in 0..a.size {
    if core < 8 * address or core >= 8 * (address + size) { a[core] == b[core] }
  }
}

pub fn read(edit cores: Plane, address: Size, size: Size, drive: Drive) -> List<u8> {
  require 8 * (address + size) <= cores.bits.size
  claim cores.is_like(old cores) and result.size == size
  claim if cores.works_with(drive) {
    cores.bits == old cores.bits and holds(cores.bits, address, result)
  }

  // Every pulse has these currents, and is aimed at one of the addressed cores.
  claim before Plane.pulse(_, at, _, used) {
    used == drive and 8 * address <= at < 8 * (address + size)
  }

  // Whatever the currents, each byte is what was sensed at its own address.
  claim every i in 0..size {
    any read_byte(_, at, _) returned byte { at == address + i and byte == result[i] }
  }

  var bytes = List<u8>()
  for i in 0..size { bytes.push(read_byte(edit cores, address + i, drive)) }
  bytes
}

pub fn write(edit cores: Plane, address: Size, bytes: [u8], drive: Drive) {
  require 8 * (address + bytes.size) <= cores.bits.size
  claim cores.is_like(old cores)
  claim if cores.works_with(drive) {
    holds(cores.bits, address, bytes)
      and agree_outside(cores.bits, old cores.bits, address, bytes.size)
  }

  claim before Plane.pulse(_, at, _, used) {
    used == drive and 8 * address <= at < 8 * (address + bytes.size)
  }

  for i, byte in bytes { write_byte(edit cores, address + i, byte, drive) }
}

fn read_byte(edit cores: Plane, address: Size, drive: Drive) -> u8 {
  require 8 * address + 8 <= cores.bits.size
  claim cores.is_like(old cores)
  claim if cores.works_with(drive) {
    cores.bits == old cores.bits and result == byte_at(cores.bits, address)
  }

  // Whatever the currents, each bit is what was sensed at its own core.
  claim every place in 0..8 {
    any read_bit(_, at, _) returned bit {
      at == 8 * address + place and bit == ((result >> place) & 1 == 1)
    }
  }

  var byte = 0
  for place in 0..8 {
    byte += Int(read_bit(edit cores, 8 * address + place, drive)) << place
  }

  u8(byte)
}

fn write_byte(edit cores: Plane, address: Size, byte: u8, drive: Drive) {
  require 8 * address + 8 <= cores.bits.size
  claim cores.is_like(old cores)
  claim if cores.works_with(drive) {
    byte_at(cores.bits, address) == byte and agree_outside(cores.bits, old cores.bits, address, 1)
  }

  for place in 0..8 {
    write_bit(edit cores, 8 * address + place, (byte >> place) & 1 == 1, drive)
  }
}

// The only way to learn a core's bit is to clear it and sense whether it switched, so a 1 has to be
// written back.
inline fn read_bit(edit cores: Plane, at: Size, drive: Drive) -> Bool {
  require at < cores.bits.size
  claim cores.is_like(old cores)
  claim if cores.works_with(drive) { cores.bits == old cores.bits and result == cores.bits[at] }

  // The bit comes from the sense wire, as the core is cleared.
  claim any Plane.pulse(_, aimed_at, stored, _) returned sensed {
    aimed_at == at and not stored and sensed == result
  }

  bit = cores.pulse(at, false, drive)
  if bit { _ = cores.pulse(at, true, drive) }
  bit
}

inline fn write_bit(edit cores: Plane, at: Size, bit: Bool, drive: Drive) {
  require at < cores.bits.size
  claim cores.is_like(old cores)
  claim if cores.works_with(drive) {
    every core in 0..cores.bits.size {
      cores.bits[core] == if core == at { bit } else { (old cores.bits)[core] }
    }
  }

  claim Plane.pulse(_, at, bit, drive) called  // It can't know that the core is already right.

  _ = cores.pulse(at, bit, drive)
}

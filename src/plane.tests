fn ones(plane: Plane) -> List<Int> {
  List.filled_by(plane.bits.size, core => core).filter(core => plane.bits[core])
}

fn even_plane(cores: Size) -> Plane { Plane(List.filled(cores, Grade(400))) }

// The thresholds run from 370 to 430 mA at 20 °C. So each half current has to be under 370 mA, and
// the two have to reach 430 mA.
pub fn mixed_plane(cores: Size) -> Plane {
  Plane(List.filled_by(cores, core => Grade(370 + core * 37 % 61)))
}

test "a threshold falls by 4 mA a degree, and never to nothing" {
  expect threshold(400, 200) == 400
  expect threshold(400, 450) == 300
  expect threshold(370, 1000) == 50
}

test "two half currents switch only the core where they cross, and only once" {
  var plane = even_plane(mat_cores)
  drive = Drive { row: 200, column: 200 }
  expect plane.pulse(70, true, drive)
  expect ones(plane) == [70]
  expect not plane.pulse(70, true, drive)
  expect plane.pulse(70, false, drive)
  expect ones(plane) == []
}

test "currents that fall short do nothing, until the core warms" {
  var plane = even_plane(mat_cores)
  drive = Drive { row: 200, column: 199 }
  expect not plane.pulse(70, true, drive)
  plane.set_temperature(203)
  expect plane.pulse(70, true, drive)
}

test "too much current switches a whole wire, but only in its own mat" {
  var plane = even_plane(2 * mat_cores)
  _ = plane.pulse(70, true, Drive { row: 400, column: 0 })
  expect ones(plane) == List.filled_by(64, column => 64 + column)

  plane = even_plane(2 * mat_cores)
  _ = plane.pulse(4096 + 70, true, Drive { row: 0, column: 400 })
  expect ones(plane) == List.filled_by(64, row => 4096 + 64 * row + 6)
}

type NearThreshold = Int where 100 <= it <= 450
data Pulse { at: u16, bit: Bool, row: NearThreshold, column: NearThreshold, warmth: Temperature }

test "a pulse agrees with a plain version that visits every core" (pulses: [Pulse; 6], mix: u8) {
  // The second mat is unfinished, and ends in the middle of a row.
  grades = List.filled_by(4096 + 200, core => Grade(370 + (core * 37 + mix) % 61))
  var plane = Plane(grades), model = List.filled(grades.size, false)
  for pulse in pulses {
    at = Int(pulse.at) * 67 % grades.size
    var is_sensed = false
    for core, grade in grades {
      var current = 0
      if core / 64 == at / 64 { current += pulse.row }
      if core / 4096 == at / 4096 and core % 64 == at % 64 { current += pulse.column }
      if current >= Int(grade) - (4 * (pulse.warmth - 200)).floor_div(10) {
        if model[core] != pulse.bit { is_sensed = true }
        model[core] = pulse.bit
      }
    }

    plane.set_temperature(pulse.warmth)
    expect plane.pulse(at, pulse.bit, Drive { row: pulse.row, column: pulse.column }) == is_sensed
    expect plane.bits == model
  }
}

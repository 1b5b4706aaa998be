// The magnetic model: ferrite cores, threaded on row and column wires.
//
// Cores are woven in mats of 64 rows by 64 columns, and numbered row by row, one mat after another.
// Each mat has its own rows and columns. A core switches when the currents through it add up to its
// threshold or more, and otherwise stays as it is. One sense wire passes through every core.

pub const mat_side = 64
pub const mat_cores = mat_side * mat_side

pub const nominal_grade = 400
pub const grade_tolerance = 30

pub type Milliamps = Int where 0 <= it <= 1000

// In tenths of a degree Celsius. The model is a straight line, which only holds over this range.
pub type Temperature = Int where 0 <= it <= 1000

// A core's threshold at 20 °C, in milliamps.
pub type Grade = u16 where nominal_grade - grade_tolerance <= it <= nominal_grade + grade_tolerance

// The two half currents of a pulse.
pub data Drive { row: Milliamps, column: Milliamps }

// Every threshold falls by 4 mA for each degree.
pub fn threshold(grade: Grade, temperature: Temperature) -> Int {
  // It's the grade at 20 °C, and on the line through that point, rounded up to a whole milliamp.
  claim 0 <= 10 * (result - grade) + 4 * (temperature - 200) < 10

  Int(grade) + 80 - temperature * 2 / 5
}

pub type Plane {
  pub readonly grades: List<Grade>,
  pub readonly bits: List<Bool>,
  pub readonly temperature: Temperature,
  softest: Grade,
}
  claim @bits.size == @grades.size
  claim every grade in @grades { @softest <= grade }

// Every core starts at 0, and at 20 °C.
pub fn Plane.new(take grades: List<Grade>) -> Plane {
  require grades.size > 0
  claim result.grades == old grades and not result.bits.has(true)

  softest = grades.min() else panic("a plane has at least one core")
  bits = List.filled(grades.size, false)
  Plane { grades, bits, temperature: 200, softest }
}

// How many bytes the cores can hold.
pub fn Plane.capacity(self) -> Size {
  claim 8 * result <= @bits.size < 8 * (result + 1)  // Other claims rely on this function.

  @bits.size / 8
}

pub fn Plane.set_temperature(edit self, temperature: Temperature) { @temperature = temperature }

// Whether a core switches on both half currents together and on neither alone, and would still do
// so if each were off by `spare` in either direction.
pub spec fn suits(drive: Drive, core_threshold: Int, spare: Int) -> Bool {
  drive.row + spare < core_threshold
    and drive.column + spare < core_threshold
    and core_threshold <= drive.row + drive.column - 2 * spare
}

// Whether the currents are inside the working margin of every core.
pub spec fn Plane.works_with(self, drive: Drive) -> Bool {
  every grade in @grades { suits(drive, threshold(grade, @temperature), 0) }
}

// Whether two planes differ in nothing but their bits.
pub spec fn Plane.is_like(self, other: Plane) -> Bool {
  @grades == other.grades and @temperature == other.temperature
}

pub spec fn shares_row(a: Int, b: Int) -> Bool { a / mat_side == b / mat_side }

pub spec fn shares_column(a: Int, b: Int) -> Bool {
  a / mat_cores == b / mat_cores and a % mat_side == b % mat_side
}

// Whether a pulse that's aimed at one core sends enough current through `core` to switch it.
pub spec fn Plane.is_forced(self, core: Int, aimed_at: Int, drive: Drive) -> Bool {
  row = if shares_row(core, aimed_at) { drive.row } else { 0 }
  column = if shares_column(core, aimed_at) { drive.column } else { 0 }
  0 <= core < @grades.size and row + column >= threshold(@grades[core], @temperature)
}

// Pulses the row and the column that cross at a core, in the direction that stores `bit`. Returns
// whether the sense wire picked up any core switching.
pub inline fn Plane.pulse(edit self, at: Size, bit: Bool, drive: Drive) -> Bool {
  require at < @bits.size
  claim @is_like(old self)
  claim every core in 0..@bits.size {
    @bits[core] == if (old self).is_forced(core, at, drive) { bit } else { (old @bits)[core] }
  }

  claim result == (@bits != old @bits)

  // Nearly every pulse is too weak to switch a half-selected core, and needn't visit any.
  if max(drive.row, drive.column) >= threshold(@softest, @temperature) {
    return @pulse_whole_wires(at, bit, drive)
  }

  is_switched =
    (drive.row + drive.column >= threshold(@grades[at], @temperature)) & (@bits[at] != bit)
  @bits[at] = @bits[at] != is_switched
  is_switched
}

fn Plane.pulse_whole_wires(edit self, at: Size, bit: Bool, drive: Drive) -> Bool {
  require at < @bits.size
  claim @is_like(old self)
  claim every core in 0..@bits.size {
    @bits[core] == if (old self).is_forced(core, at, drive) { bit } else { (old @bits)[core] }
  }

  claim result == (@bits != old @bits)

  var is_sensed = @energize(at, bit, drive.row + drive.column)

  row_start = at - at % mat_side
  for core in row_start..min(row_start + mat_side, @bits.size) {
    if @energize(core, bit, drive.row) { is_sensed = true }
  }

  mat_start = at - at % mat_cores
  for row in 0..mat_side {
    invariant every other in 0..@bits.size {
      is_done = shares_row(other, at) or other < mat_start + row * mat_side
      @bits[other]
        == if is_done and (old self).is_forced(other, at, drive) { bit } else { (old @bits)[other] }
    }

    core = mat_start + row * mat_side + at % mat_side
    if core < @bits.size and @energize(core, bit, drive.column) { is_sensed = true }
  }

  is_sensed
}

// Sends a current through one core, and returns whether it switched.
inline fn Plane.energize(edit self, core: Size, bit: Bool, current: Int) -> Bool {
  require core < @bits.size

  if @bits[core] == bit or current < threshold(@grades[core], @temperature) { return false }
  @bits[core] = bit
  true
}

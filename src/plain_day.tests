// A plain version of a tended day, written from README.md, that says what the command should print.
//
// It sends no pulses, and works each plot out from the patch's softest and hardest cores. It takes
// the cores and the weather from the program, and has to share no other code or constant with it.
import ./loom
import ./weather { Weather }

pub data Settings {
  seed: Int,
  dawn: Int,
  peak: Int,
  period: Int,
  is_brief: Bool,
  allowance: Int = 40,
}

pub data Printout { exit_code: Int, lines: List<Text> }

// A read of `size` bytes, or a write of that many copies of a letter. `minute` counts from 06:00.
pub data Errand { minute: Int, address: Int, size: Int, letter: u8? }

// The thresholds of the softest and the hardest core. Everything here is in milliamps.
data Region { softest: Int, hardest: Int }
data Square { row: Int, column: Int, margin: Int }

fn Region.passes(self, row: Int, column: Int) -> Bool {
  90 <= min(row, column)
    and max(row, column) <= 400
    and max(row, column) < @softest
    and row + column >= @hardest
}

// The region is convex, and its edges face the square's upper and lower corners.
fn Region.squares(self, margin: Int) -> List<Square> {
  var squares = List<Square>()
  for row in 90..=400 by 10 {
    for column in 90..=400 by 10 {
      if @passes(row + margin, column + margin) and @passes(row - margin, column - margin) {
        squares.push(Square { row, column, margin })
      }
    }
  }

  squares
}

// Of the widest squares, the first that's nearest to their average.
fn Region.middle(self) -> Square? {
  var margin = 0
  while not @squares(margin + 10).is_empty() { margin += 10 }
  widest = @squares(margin)
  widest.min_by(a => widest.sum(b => (a.row - b.row).pow(2) + (a.column - b.column).pow(2)))
}

fn Region.draw(self, middle: Square?, is_driving: Bool) -> List<Text> {
  var lines: List<Text> = ["  column mA"]
  for step in 0..32 {
    column = 400 - 10 * step
    var line = if column % 50 == 0 { "    {column} +" } else { "        |" }
    for row in 90..=400 by 10 {
      var mark = if @passes(row, column) { '*' } else { '.' }
      if middle is some(square) {
        away = max((row - square.row).abs(), (column - square.column).abs())
        if away <= square.margin {
          mark = if away == 0 and is_driving { '@' } else { '#' }
        }
      }

      line.add(" {Char(mark)}")
    }

    lines.push(line)
  }

  lines.push("        +---+---------+---------+---------+---------+---------+---------+")
  lines.push("  row mA   100       150       200       250       300       350       400")
  lines.push("")
  lines
}

fn why_stopped(middle: Square?, allowance: Int) -> Text {
  square = middle else return "no pair of currents from 90 to 400 mA works on the test patch"
  limit = if square.margin < allowance {
    "{allowance} mA safety allowance"
  } else {
    "{allowance + 10} mA needed to restart"
  }

  "margin {square.margin} mA is under the {limit}"
}

pub fn clock(minute: Int) -> Text {
  "{((minute + 360) % 1440 / 60).zero_pad(2)}:{(minute % 60).zero_pad(2)}"
}

fn stamped(minute: Int, tenths: Int, text: Str) -> Text {
  "{clock(minute)} {"{tenths / 10}".pad_start(3)}.{tenths % 10} °C  {text}"
}

fn Errand.place(self) -> Text { "{@size.with_noun("byte", "bytes")} at {@address}" }

// Returns what the errand's line says.
fn Errand.run(self, edit poem: List<u8>) -> Text {
  end = @address + @size
  letter = @letter else return "read {@place()}: \"{poem[@address..end].utf8_lossy()}\""
  var flipped = 0
  for at in @address..end {
    if at == poem.size { poem.push(0) }
    flipped += Int(poem[at] ^ letter).to_radix(2, 8).count("1")
    poem[at] = letter
  }

  "wrote {@place()}, {flipped.with_noun("core", "cores")} flipped"
}

// The poem is one line of letters, which fits in one mat. The errands are in their file's order,
// and there's no file if there are none.
pub fn expected(poem: Str, settings: Settings, errands: [Errand]) -> Printout {
  var lines: List<Text> = [
    "A poem of {poem.size} bytes, 4,096 cores, and a test patch of 256 more.",
    "The attic is {settings.dawn}.0 °C at dawn, and will reach {settings.peak}.0 °C.",
  ]

  if not settings.is_brief {
    lines.push("Plots:  . fails   * passes   # passes, within the margin   @ the chosen currents")
  }

  lines.push("")
  grades = loom.weave(settings.seed, poem.size).patch.grades.map(grade => Int(grade)).sorted()
  weather = Weather(settings.seed, 10 * settings.dawn, 10 * settings.peak)
  var chosen: Square? = none, reason = "", swept_at = 0, sweeps = 0, readings = 0, skipped = 0
  var stored = copy poem.bytes, waiting = List<Errand>(), done = List<Errand>(), late = 0
  for minute in 0..=1440 {
    tenths: Int = weather.at(minute)
    is_due = minute % settings.period == 0
    has_drifted =
      (tenths - swept_at).abs() >= 50 or (chosen?.margin == 10 and tenths - swept_at >= 25)
    if is_due or has_drifted or (minute == 1440 and chosen is none) {
      fall = (4 * (tenths - 200)).floor_div(10)
      region = Region { softest: grades[0] - fall, hardest: grades[255] - fall }
      middle = region.middle()
      was_stopped = minute > 0 and chosen is none
      var verdict = ""
      needed = settings.allowance + if was_stopped and minute < 1440 { 10 } else { 0 }
      if middle is some(square) and square.margin >= needed {
        has_moved = chosen is some(last) and (last.row, last.column) != (square.row, square.column)
        verb = if was_stopped {
          "RESTARTED at"
        } else if has_moved {
          "retuned to"
        } else {
          "driving at"
        }

        verdict = "{verb} row {square.row} mA, column {square.column} mA, margin {square.margin} mA"
        chosen = square
      } else {
        reason = why_stopped(middle, settings.allowance)
        verdict = if was_stopped { "still stopped: {reason}" } else { "STOPPED: {reason}" }
        chosen = none
      }

      if not is_due {
        verdict.add(if has_drifted { " (early sweep)" } else { " (last sweep)" })
      }

      lines.push(stamped(minute, tenths, verdict))
      if not settings.is_brief { lines.append(region.draw(middle, chosen is not none)) }
      swept_at = tenths
      sweeps += 1
    }

    if chosen is not none { readings += 1 } else if minute == 0 { break } else { skipped += 1 }
    for errand in errands {
      if errand.minute != minute { continue }
      waiting.push(errand)
      if chosen is none {
        noun = if errand.letter is none { "read" } else { "write" }
        lines.push(stamped(minute, tenths, "{noun} of {errand.place()} waits: {reason}"))
      }
    }

    while chosen is not none and not waiting.is_empty() {
      errand = waiting.remove(0)
      var text = errand.run(edit stored)
      if errand.minute != minute {
        text.add(" (asked at {clock(errand.minute)})")
        late += 1
      }

      lines.push(stamped(minute, tenths, text))
      done.push(errand)
    }
  }

  if lines[lines.size - 1] != "" { lines.push("") }
  lines.push(
    "{sweeps.with_noun("sweep", "sweeps")}, {readings.with_noun("reading", "readings")} of the poem, {skipped.with_commas()} skipped while stopped."
  )
  if not errands.is_empty() {
    total = errands.size.with_noun("request", "requests")
    lines.push("{done.size.with_commas()} of {total} carried out, {late.with_commas()} late.")
  }

  if readings == 0 {
    lines.push("The poem was never stored: {reason}.")
  } else {
    expect chosen is not none  // The closing dawn always restarts the controller.
    version = if done.any(errand => errand.letter is not none) { "revised" } else { "written" }
    lines.append(["At dawn, the poem reads as it was {version}:", "", "    {stored.utf8_lossy()}"])
  }

  Printout { exit_code: if chosen is none { 3 } else { 0 }, lines }
}

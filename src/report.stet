// Words the day's events, and draws the shmoo plots. Printing a text adds its last newline.
import printf
import ./controller { State, Stop, Sweep, restart_margin }
import ./day { Outcome }
import ./loom { Weave }
import ./plane { Temperature }
import ./queue { Answer, Event, Progress }
import ./requests { Request }
import ./shmoo { Setting, current_at, levels }
import ./tuning { Middle }
import ./weather { Minute, Weather, dawn_hour }

pub const legend =
  "Plots:  . fails   * passes   # passes, within the margin   @ the chosen currents"

fn clock(minute: Minute) -> Text {
  "{((dawn_hour + minute / 60) % 24).zero_pad(2)}:{(minute % 60).zero_pad(2)}"
}

fn degrees(temperature: Temperature) -> Text { "{temperature / 10}.{temperature % 10} °C" }

pub fn opening(poem_size: Size, weave: Weave, weather: Weather) -> Text {
  "A poem of {poem_size.with_noun("byte", "bytes")}, {weave.store.bits.size.with_commas()} cores, "
    + "and a test patch of {weave.patch.bits.size} more.\n"
    + "The attic is {degrees(weather.dawn)} at dawn, and will reach {degrees(weather.peak)}."
}

pub fn event_line(minute: Minute, temperature: Temperature, event: Event) -> Text {
  text = match event {
    :swept(sweep) => sweep_text(sweep)
    :waits(request, reason) => wait_text(request, reason)
    :carried_out(request, answer) => answer_text(minute, request, answer)
  }

  "{clock(minute)} {degrees(temperature).pad_start(8)}  {text}"
}

fn wait_text(request: Request, reason: Stop) -> Text {
  noun = if request.action is :read(_) { "read" } else { "write" }
  "{noun} of {place_text(request)} waits: {stop_text(reason)}"
}

fn answer_text(minute: Minute, request: Request, answer: Answer) -> Text {
  lateness = if request.minute < minute { " (asked at {clock(request.minute)})" } else { "" }
  match answer {
    :read(bytes) => "read {place_text(request)}: \"{escaped(bytes)}\"{lateness}"
    :wrote(flipped) =>
      "wrote {place_text(request)}, {flipped.with_noun("core", "cores")} flipped{lateness}"
  }
}

fn place_text(request: Request) -> Text {
  "{request.size().with_noun("byte", "bytes")} at {request.address}"
}

// Spells any bytes in printable ASCII, as a requests file could.
fn escaped(bytes: [u8]) -> Text {
  var out = ""
  for byte in bytes {
    match byte {
      '\n' => out.add("\\n")
      '"' | '\\' => out.add("\\{Char(byte)}")
      ' '..='~' => out.push(byte)
      else => out.add("\\x{byte.hex(2)}")
    }
  }

  out
}

fn sweep_text(sweep: Sweep) -> Text {
  was_stopped = sweep.before.is_stopped_by_sweep()
  verdict = match sweep.after {
    :driving(middle) if was_stopped => "RESTARTED at {tuning_text(middle)}"
    :driving(middle) if sweep.before is :driving(last) and last.setting != middle.setting => {
      "retuned to {tuning_text(middle)}"
    }
    :driving(middle) => "driving at {tuning_text(middle)}"
    :stopped(reason) if was_stopped => "still stopped: {stop_text(reason)}"
    :stopped(reason) => "STOPPED: {stop_text(reason)}"
  }

  cause = match sweep.cause {
    :schedule => ""
    :drift => " (early sweep)"
    :closing_dawn => " (last sweep)"
  }

  "{verdict}{cause}"
}

fn tuning_text(middle: Middle) -> Text {
  drive = middle.setting.drive()
  "row {drive.row} mA, column {drive.column} mA, margin {middle.margin()} mA"
}

fn stop_text(reason: Stop) -> Text {
  match reason {
    :not_swept => "the test patch hasn't been swept"
    :nothing_passes => {
      swept = "from {current_at(0)} to {current_at(levels - 1)} mA"
      "no pair of currents {swept} works on the test patch"
    }
    :too_narrow(middle, allowance) if middle.margin() < allowance => {
      "margin {middle.margin()} mA is under the {allowance} mA safety allowance"
    }
    :too_narrow(middle, allowance) =>
      "margin {middle.margin()} mA is under the {restart_margin(allowance)} mA needed to restart"
  }
}

// The row current runs to the right, and the column current upward.
pub fn plot(sweep: Sweep) -> Text {
  var out = "  column mA\n"
  for column in reverse 0..levels {
    out.add(if is_labeled(column) { "    {current_at(column)} +" } else { "        |" })
    for row in 0..levels { out.add(" {mark(sweep, Setting { row, column })}") }
    out.add("\n")
  }

  var ticks = "", labels = ""
  for row in 0..levels {
    ticks.add(if is_labeled(row) { "-+" } else { "--" })
    if is_labeled(row) { labels = "{labels.pad_end(2 * row)}{current_at(row)}" }
  }

  out + "        +{ticks}\n  row mA {labels}"
}

fn is_labeled(level: shmoo.Level) -> Bool { current_at(level) % 50 == 0 }

fn mark(sweep: Sweep, point: Setting) -> Char {
  claim (result == '.') == not sweep.shmoo.passes(point)

  if not sweep.shmoo.passes(point) { return '.' }
  middle = middle_of(sweep.after) else return '*'
  distance =
    max((point.row - middle.setting.row).abs(), (point.column - middle.setting.column).abs())
  if distance == 0 and sweep.after is :driving(_) {
    '@'
  } else if distance <= middle.reach {
    '#'
  } else {
    '*'
  }
}

fn middle_of(state: State) -> Middle? {
  match state {
    :driving(middle) | :stopped(:too_narrow(middle, _)) => middle
    :stopped(:not_swept | :nothing_passes) => none
  }
}

// `request_count` is none if there was no file of requests.
pub fn closing(outcome: Outcome, request_count: Size?) -> Text {
  // A day that ends without the poem says why, in its last line.
  claim if outcome.ending is :never_stored(reason) { result.ends_with(": {stop_text(reason)}.") }

  // Any other day ends by quoting the reading that it was judged on.
  claim if outcome.ending is :intact(reading) | :damaged(_, reading) {
    result.ends_with(quoted(reading))
  }

  tally = "{outcome.sweeps.with_noun("sweep", "sweeps")}, "
    + "{outcome.readings.with_noun("reading", "readings")} of the poem, "
    + "{outcome.skipped.with_commas()} skipped while stopped."
  served = if request_count is some(count) {
    "\n{progress_text(outcome.requests, count)}"
  } else {
    ""
  }

  version = if outcome.requests.is_revised { "revised" } else { "written" }
  ending = match outcome.ending {
    :never_stored(reason) => "The poem was never stored: {stop_text(reason)}."
    :intact(reading) => "At dawn, the poem reads as it was {version}:\n{quoted(reading)}"
    :damaged(minute, reading) => "At {clock(minute)}, the poem is DAMAGED:\n{quoted(reading)}"
  }

  "{tally}{served}\n{ending}"
}

fn progress_text(progress: Progress, request_count: Size) -> Text {
  "{progress.done.with_commas()} of {request_count.with_noun("request", "requests")} carried out, "
    + "{progress.late.with_commas()} late."
}

// Starts a new line for each of the reading's, so an empty reading adds none. The cores can hold
// any bytes, and those that would command the terminal are replaced.
fn quoted(reading: [u8]) -> Text {
  var out = ""
  for line in reading.utf8_lossy().lines() {
    out.add(if line.is_empty() { "\n" } else { "\n    " })
    out.add(printf.replace_control_chars(line.replace("\t", "    ")))
  }

  out
}

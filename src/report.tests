import ./controller { Controller }
import ./loom
import ./margin { Allowance }
import ./plane { Plane, threshold }
import ./shmoo { shmoo_where }

// The sweeps of a controller that meets these temperatures, one each half hour.
fn sweeps_at(temperatures: [Temperature]) -> List<Sweep> {
  var controller = Controller(loom.weave(1, 0), 30, 40)
  temperatures.filter_map(temperature => controller.tick(0, temperature))
}

expect [0, 59, 1079, 1080, 1440].map(minute => clock(minute))
  == ["06:00", "06:59", "23:59", "00:00", "06:00"]

test "a sweep's line has its own words for each change of the controller's state" {
  temperatures: List<Temperature> = [200, 200, 450, 560, 570, 1000, 200]
  var lines = List<Text>()
  for i, sweep in sweeps_at(temperatures) {
    lines.push(event_line(30 * i, temperatures[i], :swept(sweep)))
  }

  expect lines == [
    "06:00  20.0 °C  driving at row 290 mA, column 290 mA, margin 70 mA",
    "06:30  20.0 °C  driving at row 290 mA, column 290 mA, margin 70 mA",
    "07:00  45.0 °C  retuned to row 220 mA, column 220 mA, margin 50 mA",
    "07:30  56.0 °C  STOPPED: margin 30 mA is under the 40 mA safety allowance",
    "08:00  57.0 °C  still stopped: margin 40 mA is under the 50 mA needed to restart",
    "08:30 100.0 °C  still stopped: no pair of currents from 90 to 400 mA works on the test patch",
    "09:00  20.0 °C  RESTARTED at row 290 mA, column 290 mA, margin 70 mA",
  ]
}

test "a stop's reason gives the numbers that apply to its allowance" {
  setting = Setting { row: 8, column: 8 }
  expect stop_text(:too_narrow(Middle { setting, reach: 2 }, 30))
    == "margin 20 mA is under the 30 mA safety allowance"
  expect stop_text(:too_narrow(Middle { setting, reach: 3 }, 30))
    == "margin 30 mA is under the 40 mA needed to restart"
}

// Whether a current on both wires would work, even if each were off by `spare`. If any pair works,
// so does its larger current on both wires, so these tests needn't try the others.
fn works(patch: Plane, current: Int, spare: Int) -> Bool {
  patch.grades.all(grade => {
    current + spare < threshold(grade, patch.temperature) <= 2 * (current - spare)
  })
}

// A margin is counted in the plot's steps, and only as far as its edge.
fn has_plotted_margin(patch: Plane, margin: Int) -> Bool {
  for current in 90 + margin..=400 - margin by 10 {
    if works(patch, current, margin) { return true }
  }

  false
}

// Takes a reason at its word, and tries it on the cores.
fn expect_true(reason: Str, patch: Plane, allowance: Allowance) {
  match reason.words().filter_map(word => word.to_int()) {
    [least, most] if reason.starts_with("no pair of currents from ") => {
      for current in least..=most { expect not works(patch, current, 0) }
    }
    [margin, limit] if reason.starts_with("margin {margin} mA is under the {limit} mA ") => {
      expect has_plotted_margin(patch, margin) and not has_plotted_margin(patch, margin + 10)
      expect margin < limit
      expect limit == if reason.ends_with("safety allowance") { allowance } else { allowance + 10 }
    }
    else => panic("this test can't judge the reason: {reason}")
  }
}

test "every reason for a stop is true of the patch, as it's worded" (
  seed: Int,
  allowance: Allowance,
  temperature: Temperature,
  minute: Minute,
) {
  // The first sweep can refuse the poem, the second stops the controller, and the third can fail to
  // restart it.
  var controller = Controller(loom.weave(seed, 0), 1, allowance)
  for (at, heat) in [(0, temperature), (1, 1000), (minute, temperature)] {
    _ = controller.tick(at, heat)
    if controller.state is :stopped(reason) {
      expect_true(stop_text(reason), controller.patch, allowance)
    }
  }
}

test "a last sweep that finds less than the allowance says why" {
  var controller = Controller(loom.weave(1, 0), 500, 40)
  _ = controller.tick(0, 650)
  sweep = controller.tick(1440, 650) else panic("a stopped controller makes a last sweep")
  why = "margin 30 mA is under the 40 mA safety allowance"
  expect event_line(1440, 650, :swept(sweep)) == "06:00  65.0 °C  still stopped: {why} (last sweep)"
}

test "a plot has the row current across, and the column current up" {
  // Rows of 100 to 180 mA pass with columns of 310 to 400 mA.
  passes = shmoo_where((row, column) => 1 <= row <= 9 and column >= 22)
  middle = Middle { setting: Setting { row: 5, column: 26 }, reach: 4 }
  sweep = Sweep { cause: :drift, shmoo: passes, before: :driving(middle), after: :driving(middle) }

  text = plot(sweep)
  lines = text.lines()
  failures = " .".repeat(22)
  expect lines.size == 35
  expect lines[1] == "    400 + . * * * * * * * * *{failures}"
  expect lines[6] == "    350 + . # # # # @ # # # #{failures}"
  expect lines[11] == "    300 + . . . . . . . . . .{failures}"
  expect lines[33] == "        +---+---------+---------+---------+---------+---------+---------+"
  expect lines[34] == "  row mA   100       150       200       250       300       350       400"
  expect event_line(1, 5, :swept(sweep))
    == "06:01   0.5 °C  driving at row 140 mA, column 350 mA, margin 40 mA (early sweep)"
}

test "no currents are marked as chosen during a stop" {
  expect not plot(sweeps_at([each(600, 1000)])[0]).contains("@")
}

test "every count in the tally has a comma from 1,000 up" {
  (count, shown) = each((999, "999"), (1000, "1,000"), (1081, "1,081"))
  outcome = Outcome { ending: :intact([]), sweeps: count, readings: count, skipped: count }
  expect closing(outcome, none).lines()[0]
    == "{shown} sweeps, {shown} readings of the poem, {shown} skipped while stopped."
}

test "a poem keeps its own spaces and blank lines" {
  expect quoted("\n  a  b \n \n\n") == "\n\n      a  b \n     \n"
}

test "a quoted poem drops a leading byte order mark, and replaces a direction mark" {
  expect quoted("\u{feff}a\u{202e}b") == "\n    a�b"
}

test "a poem can't command the terminal" {
  expect quoted(concat(["é\tb\r\n\n", [0x1b, 0xff], "[2J"])) == "\n    é    b\n\n    ��[2J"
}

test "no bytes of a quoted poem are unsafe to print" (bytes: List<u8>, text: Text) {
  expect quoted(concat([bytes, text])).chars.all(c => c == '\n' or not c.is_unsafe_to_print())
}

test "a request's counts get singulars and commas, and its address gets neither" {
  one = Request { line: 1, minute: 60, address: 1000, action: :write([1]) }
  many = Request { ..one, action: :write(List.filled(1000, u8(1))) }
  expect event_line(60, 95, :carried_out(one, :wrote(1)))
    == "07:00   9.5 °C  wrote 1 byte at 1000, 1 core flipped"
  expect event_line(61, 95, :carried_out(many, :wrote(1000)))
    == "07:01   9.5 °C  wrote 1,000 bytes at 1000, 1,000 cores flipped (asked at 07:00)"
  expect event_line(60, 1000, :waits(many, :nothing_passes))
    == "07:00 100.0 °C  write of 1,000 bytes at 1000 waits: no pair of currents from 90 to 400 mA works on the test patch"
}

test "the tally has a second line if there was a file of requests, even an empty one" {
  outcome = Outcome { ending: :intact([]), requests: Progress { done: 1001, late: 1000 } }
  expect closing(outcome, 1002).lines()[1] == "1,001 of 1,002 requests carried out, 1,000 late."
  expect closing(outcome, 1002).lines()[2] == "At dawn, the poem reads as it was written:"
  expect closing(Outcome { ending: :intact([]) }, 0).lines()[1]
    == "0 of 0 requests carried out, 0 late."
}

expect escaped(concat([" ~\n\"\\\t\r", [0, 0x1f, 0x7f, 0xff], "é"]))
  == ` ~\n\"\\\x09\x0d\x00\x1f\x7f\xff\xc3\xa9`

test "what a read shows is printable, and can be written back" (first: u8, rest: List<u8>) {
  bytes = concat([[first], rest])
  expect escaped(bytes).bytes.all(byte => 0x20 <= byte <= 0x7e)
  expect requests.parse("06:00 write 0 \"{escaped(bytes)}\"")[0].action == :write(bytes)
}

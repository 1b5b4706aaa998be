import ./controller { Minutes }
import ./loom
import ./queue { Progress }

const verse = "slates"

fn run_day(dawn: Temperature, peak: Temperature, period: Minutes, seed: Int = 1) -> Outcome {
  var tender = Controller(loom.weave(seed, verse.size), period)
  run(verse, [], edit tender, Weather(seed, dawn, peak), (_, _, _) => {})
}

test "on a mild day the poem is read every minute" {
  expect run_day(180, 300, 120)
    == Outcome { ending: :intact(copy verse.bytes), sweeps: 13, readings: 1441 }
}

test "on a hot day the controller sits out the afternoon" {
  var tender = Controller(loom.weave(1, verse.size), 60), stops = List<Int>()
  outcome = run(verse, [], edit tender, Weather(1, 180, 620), (minute, _, event) => {
    if event is :swept(sweep) and sweep.after is :stopped(_) { stops.push(minute) }
  })

  expect outcome.ending == :intact(copy verse.bytes)
  expect stops.has(9 * 60) and stops.all(minute => 6 * 60 <= minute <= 13 * 60)
  expect outcome.skipped > 0 and outcome.readings + outcome.skipped == 1441
}

test "the thermometer alone is enough to save the poem" {
  expect run_day(0, 1000, Int.max_value(), seed: each(1, 2)).ending == :intact(copy verse.bytes)
}

test "the thermometer saves the poem with the least allowance, which wouldn't last for 5 °C" {
  poem = List.filled(512, u8(0b0101_0101))
  seed = each(1, 2)
  var tender = Controller(loom.weave(seed, poem.size), Int.max_value(), 10)
  outcome = run(poem, [], edit tender, Weather(seed, 700, 1000), (_, _, _) => {})
  expect outcome.ending is :intact(reading) and reading == poem
}

test "a poem isn't stored if the dawn is already too hot" {
  expect run_day(700, 800, 30)
    is Outcome { ending: :never_stored(:too_narrow(_, _)), sweeps: 1, .. }
}

test "a day doesn't end before the sweep that finds the margin again" {
  expect run_day(450, 620, 500).ending == :intact(copy verse.bytes)
}

test "the margin that stored the poem is enough to read it back at the closing dawn" {
  (dawn, period) = each((Temperature(490), 30), (Temperature(575), 721))
  expect run_day(dawn, 620, period).ending == :intact(copy verse.bytes)
}

test "the poem is still there after the closing dawn's reading, once the attic cools" {
  var tender = Controller(loom.weave(1, verse.size), 30)
  expect run(verse, [], edit tender, Weather(1, 500, 1000), (_, _, _) => {}).ending is :intact(_)
  _ = tender.tick(0, 200)
  expect tender.read(0, verse.size) == verse.bytes
}

test "a write that waits all night is made at the closing dawn, before the last reading" {
  asked = requests.parse("06:00 write 0 \"S\"\n15:00 write 5 \" roof\"")
  var tender = Controller(loom.weave(1, verse.size), 500), minutes = List<Int>()
  outcome = run(verse, asked, edit tender, Weather(1, 500, 620), (minute, _, event) => {
    if event is :carried_out(_, _) { minutes.push(minute) }
  })

  expect minutes == [0, 1440]
  expect outcome == Outcome {
    ..run_day(500, 620, 500),
    ending: :intact(copy "Slate roof".bytes),
    requests: Progress { done: 2, late: 1, is_revised: true },
  }
}

import ./controller { Minutes }

const verse = "slates"

fn run_day(dawn: Temperature, peak: Temperature, period: Minutes, seed: Int = 1) -> Outcome {
  var tender = Controller(loom.weave(seed, verse.size), period)
  run(verse, [], edit tender, Weather(seed, dawn, peak), (_, _, _) => {})
}

test "on a mild day the poem is read every minute" {
  expect run_day(180, 300, 120)
    == Outcome { ending: :intact(copy verse.bytes), sweeps: 13, readings: 1441 }
}

test "on a hot day the controller sits out the afternoon" {
  var tender = Controller(loom.weave(1, verse.size), 60), stops = List<Int>()
  outcome = run(verse, [], edit tender, Weather(1, 180, 620), (minute, _, event) => {
    if event is :swept(sweep) and sweep.after is :stopped(_) { stops.push(minute) }
  })

  expect outcome.ending == :intact(copy verse.bytes)
  expect stops.has(9 * 60) and stops.all(minute => 6 * 60 <= minute <= 13 * 60)
  expect outcome.skipped > 0 and outcome.readings + outcome.skipped == 1441
}

test "the thermometer alone is enough to save the poem" {
  expect run_day(0, 1000, Int.max_value(), seed: each(1, 2)).ending == :intact(copy verse.bytes)
}

test "the thermometer saves the poem with the least allowance, which wouldn't last for 5 °C" {
  poem = List.filled(512, u8(0b0101_0101))
  seed = each(1, 2)
  var tender = Controller(loom.weave(seed, poem.size), Int.max_value(), 10)
  outcome = run(poem, [], edit tender, Weather(seed, 700, 1000), (_, _, _) => {})
  expect outcome.ending is :intact(reading) and reading == poem
}

test "a poem isn't stored if the dawn is already too hot" {
  expect run_day(700, 800, 30)
    is Outcome { ending: :never_stored(:too_narrow(_, _)), sweeps: 1, .. }
}

test "a day doesn't end before the sweep that finds the margin again" {
  expect run_day(450, 620, 500).ending == :intact(copy verse.bytes)
}

test "the margin that stored the poem is enough to read it back at the closing dawn" {
  (dawn, period) = each((Temperature(490), 30), (Temperature(575), 721))
  expect run_day(dawn, 620, period).ending == :intact(copy verse.bytes)
}

test "the poem is still there after the closing dawn's reading, once the attic cools" {
  var tender = Controller(loom.weave(1, verse.size), 30)
  expect run(verse, [], edit tender, Weather(1, 500, 1000), (_, _, _) => {}).ending is :intact(_)
  _ = tender.tick(0, 200)
  expect tender.read(0, verse.size) == verse.bytes
}

test "a write that waits all night is made at the closing dawn, before the last reading" {
  asked = requests.parse("06:00 write 0 \"S\"\n15:00 write 5 \" roof\"")
  var tender = Controller(loom.weave(1, verse.size), 500), minutes = List<Int>()
  outcome = run(verse, asked, edit tender, Weather(1, 500, 620), (minute, _, event) => {
    if event is :carried_out(_, _) { minutes.push(minute) }
  })

  expect minutes == [0, 1440]
  expect outcome == Outcome {
    ..run_day(500, 620, 500),
    ending: :intact(copy "Slate roof".bytes),
    requests: Progress { done: 2, late: 1, is_revised: true },
  }
}

fn untended_day(dawn: Temperature, peak: Temperature) -> Outcome {
  poem = "slates".repeat(10)
  run_untended(poem, [], loom.weave(1, poem.size), 40, Weather(1, dawn, peak), (_, _, _) => {})
}

test "without retuning, the poem survives a mild day, but not a hot morning" {
  expect untended_day(180, 300) is Outcome { ending: :intact(_), sweeps: 1, readings: 1441, .. }
  expect untended_day(180, 620).ending is :damaged(minute, _) and 3 * 60 < minute < 6 * 60
  expect untended_day(700, 800).ending is :never_stored(:too_narrow(_, _))
}

test "an untended mat spoils in the minute that a half current can switch its softest core" {
  seed = each(1, 2)
  poem = List.filled(512, u8(0b0101_0101))
  weave = loom.weave(seed, poem.size)
  weather = Weather(seed, 180, 620)
  softest = weave.store.grades.min() else panic("the store has a mat")

  // Both half currents are 300 mA at dawn.
  var first = 0
  while plane.threshold(softest, weather.at(first)) > 300 { first += 1 }
  expect run_untended(poem, [], weave, 40, weather, (_, _, _) => {}).ending is :damaged(minute, _)
    and minute == first
}

test "an untended write is made in any heat, and nothing is made after the reading that it spoils" {
  // Reading zeros sets no core, so only the write can do harm. By 15:00 either half current
  // switches every core, so each of its 1s sets a whole row and a whole column.
  poem = List.filled(16, u8(0))
  asked = requests.parse("14:00 read 0 2\n15:00 write 0 \"\\xff\"\n15:00 read 8 1\n15:01 read 0 1")
  var answers = List<queue.Answer>()
  outcome = run_untended(
    poem,
    asked,
    loom.weave(1, 16),
    40,
    Weather(1, 180, 620),
    (_, _, event) => {
      if event is :carried_out(_, answer) { answers.push(answer) }
    },
  )

  expect answers == [:read([0, 0]), :wrote(64 + 8 * 63), :read([0xff])]
  expect outcome.ending is :damaged(540, _)
  expect outcome.requests == Progress { done: 3, is_revised: true }
}

test "an untended poem is judged as revised" {
  asked = requests.parse("12:00 write 5 \" roof\"")
  expect run_untended(
    verse,
    asked,
    loom.weave(1, 6),
    40,
    Weather(1, 180, 280),
    (_, _, _) => {},
  ).ending == :intact(copy "slate roof".bytes)
}

test "the allowance decides whether an untended poem is stored, and nothing else" {
  // The dawn's sweep finds 30 mA.
  allowance = each(Allowance(10), 20, 30, 40, 50, 60)
  outcome =
    run_untended(verse, [], loom.weave(1, 6), allowance, Weather(1, 600, 620), (_, _, _) => {})
  if allowance <= 30 {
    expect outcome == Outcome { ending: :intact(copy verse.bytes), sweeps: 1, readings: 1441 }
  } else {
    expect outcome.ending is :never_stored(:too_narrow(_, named)) and named == allowance
  }
}

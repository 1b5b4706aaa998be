import ./queue { Answer, Progress }
import ./requests { parse }

const verse = "slates"

// What a day returned, and what it answered to each request.
data Record { outcome: Outcome, answers: List<Answer> }

fn run_day(
  dawn: Temperature,
  peak: Temperature,
  seed: Int = 1,
  allowance: Allowance = 40,
  poem: [u8] = verse,
  requests: Str = "",
) -> Record {
  weave = loom.weave(seed, poem.size)
  weather = Weather(seed, dawn, peak)
  var answers = List<Answer>()
  outcome = run(poem, parse(requests), weave, allowance, weather, (_, _, event) => {
    if event is :carried_out(_, answer) { answers.push(answer) }
  })

  Record { outcome, answers }
}

test "without retuning, the poem survives a mild day, but not a hot morning" {
  poem = verse.repeat(10)
  expect run_day(180, 300, poem: poem).outcome
    is Outcome { ending: :intact(_), sweeps: 1, readings: 1441, .. }
  expect run_day(180, 620, poem: poem).outcome.ending is :damaged(minute, _)
    and 3 * 60 < minute < 6 * 60
  expect run_day(700, 800, poem: poem).outcome.ending is :never_stored(:too_narrow(_, _))
}

test "an untended mat spoils in the minute that a half current can switch its softest core" {
  seed = each(1, 2)
  poem = List.filled(512, u8(0b0101_0101))
  weather = Weather(seed, 180, 620)
  softest = loom.weave(seed, poem.size).store.grades.min() else panic("the store has a mat")

  // Both half currents are 300 mA at dawn.
  var first = 0
  while plane.threshold(softest, weather.at(first)) > 300 { first += 1 }
  expect run_day(180, 620, seed, poem: poem).outcome.ending is :damaged(minute, _)
    and minute == first
}

test "an untended write is made in any heat, and nothing is made after the reading that it spoils" {
  // Reading zeros sets no core, so only the write can do harm. By 15:00 either half current
  // switches every core, so each of its 1s sets a whole row and a whole column.
  file = "14:00 read 0 2\n15:00 write 0 \"\\xff\"\n15:00 read 8 1\n15:01 read 0 1"
  Record { outcome, answers } = run_day(180, 620, poem: List.filled(16, u8(0)), requests: file)
  expect answers == [:read([0, 0]), :wrote(64 + 8 * 63), :read([0xff])]
  expect outcome.ending is :damaged(540, _)
  expect outcome.requests == Progress { done: 3, is_revised: true }
}

test "an untended poem is judged as revised" {
  expect run_day(180, 280, requests: `12:00 write 5 " roof"`).outcome.ending
    == :intact(copy "slate roof".bytes)
}

test "the allowance decides whether an untended poem is stored, and nothing else" {
  // The dawn's sweep finds 30 mA.
  allowance = each(Allowance(10), 20, 30, 40, 50, 60)
  outcome = run_day(600, 620, allowance: allowance).outcome
  if allowance <= 30 {
    expect outcome == Outcome { ending: :intact(copy verse.bytes), sweeps: 1, readings: 1441 }
  } else {
    expect outcome.ending is :never_stored(:too_narrow(_, named)) and named == allowance
  }
}

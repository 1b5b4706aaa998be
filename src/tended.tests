import ./controller { Minutes }
import ./loom
import ./margin { Allowance }
import ./queue { Progress }
import ./requests { parse }

const verse = "slates"

// What a day returned and reported, and its controller as the day left it.
data Record { outcome: Outcome, events: List<(Minute, Event)>, controller: Controller }

fn run_day(
  dawn: Temperature,
  peak: Temperature,
  period: Minutes,
  seed: Int = 1,
  allowance: Allowance = 40,
  poem: [u8] = verse,
  requests: Str = "",
) -> Record {
  weather = Weather(seed, dawn, peak)
  var controller = Controller(loom.weave(seed, poem.size), period, allowance)
  var events = List<(Minute, Event)>()
  outcome = run(poem, parse(requests), edit controller, weather, (minute, _, event) => {
    events.push((minute, event))
  })

  Record { outcome, events, controller }
}

fn Record.minutes_where(self, is_wanted: fn(Event) -> Bool) -> List<Minute> {
  @events.filter(((_, event)) => is_wanted(event)).map(((minute, _)) => minute)
}

test "on a mild day the poem is read every minute" {
  expect run_day(180, 300, 120).outcome
    == Outcome { ending: :intact(copy verse.bytes), sweeps: 13, readings: 1441 }
}

test "on a hot day the controller sits out the afternoon" {
  hot = run_day(180, 620, 60)
  stops = hot.minutes_where(event => event is :swept(sweep) and sweep.after is :stopped(_))
  expect hot.outcome.ending == :intact(copy verse.bytes)
  expect stops.has(9 * 60) and stops.all(minute => 6 * 60 <= minute <= 13 * 60)
  expect hot.outcome.skipped > 0 and hot.outcome.readings + hot.outcome.skipped == 1441
}

test "the thermometer alone is enough to save the poem" {
  expect run_day(0, 1000, Int.max_value(), seed: each(1, 2)).outcome.ending
    == :intact(copy verse.bytes)
}

test "the thermometer saves the poem with the least allowance, which wouldn't last for 5 °C" {
  poem = List.filled(512, u8(0b0101_0101))
  thin = run_day(700, 1000, Int.max_value(), seed: each(1, 2), allowance: 10, poem)
  expect thin.outcome.ending is :intact(reading) and reading == poem
}

test "a poem isn't stored if the dawn is already too hot" {
  expect run_day(700, 800, 30).outcome
    is Outcome { ending: :never_stored(:too_narrow(_, _)), sweeps: 1, .. }
}

test "a day doesn't end before the sweep that finds the margin again" {
  expect run_day(450, 620, 500).outcome.ending == :intact(copy verse.bytes)
}

test "the margin that stored the poem is enough to read it back at the closing dawn" {
  (dawn, period) = each((Temperature(490), 30), (Temperature(575), 721))
  expect run_day(dawn, 620, period).outcome.ending == :intact(copy verse.bytes)
}

test "the poem is still there after the closing dawn's reading, once the attic cools" {
  var hot = run_day(500, 1000, 30)
  expect hot.outcome.ending is :intact(_)
  _ = hot.controller.tick(0, 200)
  expect hot.controller.read(0, verse.size) == verse.bytes
}

test "a write that waits all night is made at the closing dawn, before the last reading" {
  busy = run_day(500, 620, 500, requests: "06:00 write 0 \"S\"\n15:00 write 5 \" roof\"")
  expect busy.minutes_where(event => event is :carried_out(_, _)) == [0, 1440]
  expect busy.outcome == Outcome {
    ..run_day(500, 620, 500).outcome,
    ending: :intact(copy "Slate roof".bytes),
    requests: Progress { done: 2, late: 1, is_revised: true },
  }
}

// attic [POEM]: keeps a poem in simulated core memory through a hot day.
must not panic

import cli
import io
import ./controller { Controller, Minutes }
import ./day { Ending, Outcome }
import ./loom { Weave, stands_for }
import ./margin { Allowance }
import ./plane { Temperature }
import ./printer { Printer }
import ./queue { Event }
import ./report
import ./requests { Request, all_fit, in_order }
import ./tended
import ./untended
import ./weather { Minute, Weather }

const default_poem: [u8] = embed "poem.txt"

type Celsius = Int where 0 <= it <= 100

// Keeps a poem in simulated core memory through a hot day in the attic.
data Options {
  poem: cli.File?,       // a file to store in place of the built-in poem
  dawn: Celsius = 18,    // the attic's temperature at 06:00, in °C
  peak: Celsius = 62,    // its temperature at 15:00, in °C
  period: Minutes = 30,  // the time between sweeps
  seed: Int = 1,         // chooses the cores and the clouds
  brief: Bool,           // print a line for each sweep, without its plot
  untended: Bool,        // keep the dawn's currents all day, and see what becomes of the poem
  requests: cli.File?,   // a file of reads and writes, with lines such as: 14:10 write 4 "ring"

  // the least margin to drive with: 10, 20, 30, 40, 50 or 60
  allowance: Allowance = 40,
} where dawn <= peak, "--dawn is above --peak"

Options is cli.Cli {
  poem as "POEM",
  dawn as "--dawn DEGREES",
  peak as "--peak DEGREES",
  period as "--every MINUTES",
  brief as "-b --brief",
  requests as "--requests FILE",
  allowance as "--allowance MA"
}

table exit_code(ending: Ending) -> u8 {
  :intact(_)       => 0
  :damaged(_, _)   => 1
  :never_stored(_) => 3
}

// The exit codes that README.md promises.
spec fn is_exit_for(code: Int, ending: Ending) -> Bool {
  (code == 0) == (ending is :intact(_))
    and (code == 1) == (ending is :damaged(_, _))
    and (code == 3) == (ending is :never_stored(_))
}

// Whether the command line or one of its files was refused.
spec fn is_refused() -> Bool {
  cli.read<Options> failed _ or read_poem failed _ or read_requests failed _
}

fn main() -> u8 {
  // The day is the one that was asked for.
  claim before read_poem(file) {
    any cli.read<Options> returned options { file == options.poem }
  }

  claim before read_requests(file, poem, capacity) {
    any cli.read<Options> returned options { file == options.requests }
      and any read_poem returned given { given == poem }
      and any loom.weave returned weave { capacity == weave.store.capacity() }
  }

  claim before loom.weave(seed, _) {
    any cli.read<Options> returned options { seed == options.seed }
  }

  claim before Weather.new(seed, dawn, peak) {
    any cli.read<Options> returned options {
      seed == options.seed and dawn == 10 * options.dawn and peak == 10 * options.peak
    }
  }

  // It's given the very options, poem, requests, cores and weather that were prepared.
  claim before run_day(options, poem, requests, weave, weather, _) {
    any cli.read<Options> returned chosen { chosen == options }
      and any read_poem returned given { given == poem }
      and any read_requests returned listed { listed == requests }
      and any loom.weave returned woven { identical(woven, weave) }
      and any Weather.new returned made { identical(made, weather) }
  }

  claim never uses tended.run except [run_day]
  claim never uses untended.run except [run_day]

  // The exit code tells the truth about it, and only bad input keeps it from being run.
  claim run_day called or is_refused()
  claim if read_poem failed _ or read_requests failed _ { result == 2 }
  claim every run_day returned outcome { is_exit_for(result, outcome.ending) }

  // So does the closing text, which is about that day.
  claim is_refused() or Printer.print_closing called
  claim before Printer.print_closing(_, reported, _) {
    any run_day returned outcome { outcome == reported }
  }

  // Only a refused command line prints without the one printer, which is made once the files are
  // accepted. The closing text uses it up, and so is the last thing printed.
  claim before cli.read<Options> { Printer.new never called }
  claim before cli.report { cli.read<Options> failed _ and Printer.new never called }
  claim before Printer.new { read_requests returned _ and Printer.new never called }
  claim never uses Console.print except [
    cli.read,
    cli.report,
    Printer.print_opening,
    Printer.print_event,
    Printer.print_closing,
  ]

  options = cli.read<Options>("attic", reject_repeats: true) catch e { return cli.report(e) }
  poem = read_poem(options.poem) catch e { return io.report(2, "attic: {e}") }

  weave = loom.weave(options.seed, poem.size)
  requests = read_requests(options.requests, poem, weave.store.capacity()) catch e {
    return io.report(2, "attic: {e}")
  }

  weather = Weather(options.seed, 10 * options.dawn, 10 * options.peak)
  var printer = Printer(options.brief)
  printer.print_opening(poem.size, weave, weather)
  outcome = run_day(options, poem, requests, weave, weather, (minute, temperature, event) => {
    printer.print_event(minute, temperature, event)
  })

  printer.print_closing(outcome, options.requests.map(_ => Size(requests.size)))
  exit_code(outcome.ending)
}

fn run_day(
  options: Options,
  poem: [u8],
  requests: [Request],
  take weave: Weave,
  weather: Weather,
  on_event: fn(Minute, Temperature, Event),
) -> Outcome {
  proved require weave.store.bits.size >= 8 * poem.size
  proved require stands_for(weave.patch, weave.store)
  proved require in_order(requests) and all_fit(requests, poem, weave.store.capacity())

  // It runs one day, of the kind that the options choose, and returns that day's outcome.
  claim tended.run.calls.size + untended.run.calls.size == 1
  claim last tended.run returned result or last untended.run returned result
  claim before tended.run(given, listed, controller, met, _) {
    not options.untended
      and controller.period == options.period
      and controller.allowance == options.allowance
      and identical(controller.store, old weave.store)
      and given == poem
      and listed == requests
      and identical(met, weather)
  }

  claim before untended.run(given, listed, woven, allowance, met, _) {
    options.untended
      and allowance == options.allowance
      and identical(woven, old weave)
      and given == poem
      and listed == requests
      and identical(met, weather)
  }

  if options.untended {
    untended.run(poem, requests, weave, options.allowance, weather, on_event)
  } else {
    var controller = Controller(weave, options.period, options.allowance)
    tended.run(poem, requests, edit controller, weather, on_event)
  }
}

fn read_poem(file: cli.File?) -> List<u8> {
  // The poem is the named file, byte for byte, or else the built-in one.
  claim fails == (io.read failed _)
  claim if succeeds {
    if file is some(named) {
      any io.read(path, _) returned contents { path == named.path() and result == contents }
    } else {
      result == default_poem
    }
  }

  if file is some(named) { io.read(named.path()) } else { copy default_poem }
}

fn read_requests(file: cli.File?, poem: [u8], capacity: Size) -> List<Request> {
  claim if succeeds { in_order(result) and all_fit(result, poem, capacity) }

  // They're all that the named file lists, and are refused only if it's unreadable or has a fault.
  claim fails == (io.read failed _ or requests.parse failed _ or requests.check failed _)
  claim before requests.parse(listed) {
    file is some(named)
      and any io.read(path, _) returned contents { path == named.path() and listed == contents }
  }

  claim before requests.check(listed, checked, room) {
    last requests.parse returned listed and checked == poem and room == capacity
  }

  claim if succeeds {
    if file is none { result.is_empty() } else { last requests.parse returned result }
  }

  named = file else return []
  parsed = requests.parse(io.read(named.path()))
  requests.check(parsed, poem, capacity)
  parsed
}

// Compares all that the command prints on a tended day with what plain_day.tests says it should.
import server/scenarios { CommandResult, run_command, write_file }
import ./main { with_tool }
import ./margin { Allowance }
import ./plain_day { Errand, Settings }

type Celsius = Int where 0 <= it <= 100

fn line_for(errand: Errand) -> Text {
  time = plain_day.clock(errand.minute)
  letter = errand.letter else return "{time} read {errand.address} {errand.size}"
  "{time} write {errand.address} \"{"{Char(letter)}".repeat(errand.size)}\""
}

fn expect_plain_day(arguments: Str, settings: Settings, errands: [Errand] = []) {
  printout = plain_day.expected("slates", settings, errands)
  option = if errands.is_empty() { "" } else { "--requests errands" }
  with_tool(() => {
    write_file("verse", "slates")
    write_file("errands", errands.map(line_for).join("\n"))
    expect run_command("verse {arguments} {option}")
      == CommandResult { exit_code: printout.exit_code, stdout: printout.lines.join("\n") + "\n" }
  })
}

fn arguments_for(settings: Settings) -> Text {
  "--seed {settings.seed} --dawn {settings.dawn} --peak {settings.peak} --every {settings.period}"
    + " --allowance {settings.allowance}"
    + if settings.is_brief { " --brief" } else { "" }
}

test "the default day prints what the plain version says" with scenarios {
  expect_plain_day("", Settings { seed: 1, dawn: 18, peak: 62, period: 30, is_brief: false })
}

test "the extreme days print what the plain version says" with scenarios {
  settings = each(
    Settings {
      seed: Int.min_value(),
      dawn: 0,
      peak: 100,
      period: Int.max_value(),
      is_brief: false,
    },
    Settings { seed: 2, dawn: 50, peak: 100, period: 721, is_brief: false },
    Settings { seed: 3, dawn: 56, peak: 56, period: 1440, is_brief: true },
    Settings { seed: 4, dawn: 100, peak: 100, period: 1, is_brief: false },
  )

  expect_plain_day(arguments_for(settings), settings)
}

test "a day that stops each allowance prints what the plain version says" with scenarios {
  allowance = each(10, 20, 30, 50, 60)
  dawn = 90 - allowance
  settings = Settings { seed: 1, dawn, peak: 100, period: 721, is_brief: false, allowance }
  expect_plain_day(arguments_for(settings), settings)
}

// Sweeps are slow in a test, so test/run.sh has the day with one each minute.
type LongPeriod = Int where 120 <= it <= 1500

test "any day prints what the plain version says" (
  seed: Int,
  a: Celsius,
  b: Celsius,
  period: LongPeriod,
  is_brief: Bool,
  allowance: Allowance,
) with scenarios {
  settings = Settings { seed, dawn: min(a, b), peak: max(a, b), period, is_brief, allowance }
  expect_plain_day(arguments_for(settings), settings)
}

type Letter = u8 where 'a' <= it <= 'z'
type Hour = Int where 0 <= it < 24
type MinuteOfHour = Int where 0 <= it < 60

// Those that are on the hour often tie with each other, or with a sweep.
data Wish { hour: Hour, past: MinuteOfHour?, address: u8, size: u8, letter: Letter? }

// Bends each wish to fit the poem as it will be by then, and leaves them in the same order.
fn errands_for(wishes: [Wish]) -> List<Errand> {
  var errands = wishes.map(wish => Errand {
    minute: 60 * wish.hour + (wish.past else 0),
    address: wish.address,
    size: wish.size,
    letter: wish.letter.map(letter => u8(letter)),
  })

  var poem_size = "slates".size
  for index in List.filled_by(errands.size, i => i).sorted_by(i => errands[i].minute) {
    edit errand = errands[index]
    if errand.letter is none {
      errand.address %= poem_size
      errand.size = 1 + errand.size % (poem_size - errand.address)
    } else {
      errand.address %= poem_size + 1
      errand.size = 1 + errand.size % 4
      poem_size = max(poem_size, errand.address + errand.size)
    }
  }

  errands
}

test "any day with requests prints what the plain version says" (
  seed: Int,
  a: Celsius,
  b: Celsius,
  period: LongPeriod,
  is_brief: Bool,
  allowance: Allowance,
  wishes: List<Wish>,
) with scenarios {
  settings = Settings { seed, dawn: min(a, b), peak: max(a, b), period, is_brief, allowance }
  expect_plain_day(arguments_for(settings), settings, errands_for(wishes))
}

test "a day with a request in every minute prints what the plain version says" with scenarios {
  dawn = each(18, 50)  // The stop ends in the evening, or at the closing dawn.
  settings = Settings { seed: 1, dawn, peak: 62, period: 500, is_brief: true }
  errands = List.filled_by(1440, i => Errand {
    minute: 1439 - i,
    address: i % 4,
    size: 3,
    letter: if i % 3 == 0 { u8('a' + i % 26) } else { none },
  })

  expect_plain_day(arguments_for(settings), settings, errands)
}

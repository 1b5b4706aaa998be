// These tests run the real main on a simulated machine.
import server/scenarios { CommandResult, run_command, write_file }
import ./plain_day { Request }

fn with_tool(scene: fn()) {
  files = [("haiku", "warm slates\nthe iron remembers".bytes), ("empty", "".bytes)]
  scenarios.run(main, autostart: false, files: files, scene)
}

test "a whole day, in brief" with scenarios {
  with_tool(() => {
    expect run_command("haiku -b --dawn 20 --peak 20 --every 720") == CommandResult {
      stdout: """
        A poem of 30 bytes, 4,096 cores, and a test patch of 256 more.
        The attic is 20.0 °C at dawn, and will reach 20.0 °C.

        06:00  20.0 °C  driving at row 290 mA, column 290 mA, margin 70 mA
        18:00  20.0 °C  driving at row 290 mA, column 290 mA, margin 70 mA
        06:00  20.0 °C  driving at row 290 mA, column 290 mA, margin 70 mA

        3 sweeps, 1,441 readings of the poem, 0 skipped while stopped.
        At dawn, the poem reads as it was written:

            warm slates
            the iron remembers

        """,
    }
  })
}

test "each sweep has a plot, and an empty poem is a poem" with scenarios {
  with_tool(() => {
    result = run_command("empty --peak 20 --every 720")
    expect result.exit_code == 0 and result.stdout.count("  column mA\n") == 3
    expect result.stdout.starts_with("A poem of 0 bytes, ")
    expect result.stdout.ends_with("the poem reads as it was written:\n\n")
  })
}

test "a poem's last blank lines are printed too" with scenarios {
  with_tool(() => {
    write_file("verse", "slates \n\n\n")
    expect run_command("verse -b --peak 20 --every 1440").stdout.ends_with("\n    slates \n\n\n")
  })
}

test "a poem needn't be text, and none of its bytes is dropped" with scenarios {
  with_tool(() => {
    write_file("bytes", concat([" a", [0, 0xff], "b\r\n"]))
    result = run_command("bytes -b --peak 20 --every 1440")
    expect result.exit_code == 0 and result.stdout.starts_with("A poem of 7 bytes, ")
    expect result.stdout.ends_with("as it was written:\n\n     a��b\n")
  })
}

test "the seed chooses the cores" with scenarios {
  // With no warming the clouds change nothing, so only the cores can tell these days apart.
  with_tool(() => {
    still_day = "-b --dawn 56 --peak 56 --every 720"
    expect run_command("{still_day} --seed 1").exit_code == 3
    expect run_command("{still_day} --seed 3").exit_code == 0
  })
}

test "a dawn that's too hot exits with 3, and says why" with scenarios {
  with_tool(() => {
    result = run_command("--dawn 100 --peak 100")
    expect result.exit_code == 3
    expect result.stdout.ends_with("never stored: no pair of currents works on the test patch.\n")
  })
}

test "a stop that lasts all night ends at the closing dawn, and exits with 0" with scenarios {
  arguments = each("--dawn 50 --peak 62", "--dawn 57 --peak 62 --every 721")
  with_tool(() => {
    result = run_command("haiku --brief {arguments}")
    expect result.exit_code == 0 and result.stdout.count("RESTARTED") == 1
    expect result.stdout.ends_with("written:\n\n    warm slates\n    the iron remembers\n")
  })
}

// No command line ends a day this way, since the closing dawn is never warmer than the first.
expect exit_code(:out_of_reach(:nothing_passes)) == 3

test "an untended day shows its first wrong reading, and exits with 1" with scenarios {
  with_tool(() => {
    expect run_command("haiku -b --untended --every 1") == CommandResult {
      exit_code: 1,
      stdout: """
        A poem of 30 bytes, 4,096 cores, and a test patch of 256 more.
        The attic is 18.0 °C at dawn, and will reach 62.0 °C.

        06:00  18.0 °C  driving at row 300 mA, column 300 mA, margin 80 mA

        1 sweep, 243 readings of the poem, 0 skipped while stopped.
        At 10:02, the poem is DAMAGED:

            ��������tes
            the�iron re�emcers

        """,
    }
  })
}

test "if the heat never changes, tending makes no difference" with scenarios {
  degrees = each(20, 70, 100)
  with_tool(() => {
    still_day = "haiku --dawn {degrees} --peak {degrees}"
    expect run_command("{still_day} --untended") == run_command("{still_day} --every 2000")
  })
}

test "a bad command line exits with 2, before anything is printed" with scenarios {
  (arguments, message) = each(
    ("missing", "no such file or folder"),
    (".", "it's a folder"),
    ("--peak 101", "--peak"),
    ("--dawn -1", "--dawn"),
    ("--every 0", "--every"),
    ("--dawn 30 --peak 29", "--dawn is above --peak"),
  )

  with_tool(() => {
    result = run_command(arguments)
    expect result.exit_code == 2 and result.stdout == "" and result.stderr.contains(message)
  })
}

fn expect_brief_day(arguments: Str, exit_code: Int, stdout: Str) {
  with_tool(() => {
    write_file("poem.txt", "The iron holds\nthe line unread.\n")
    expect run_command("--brief poem.txt {arguments}") == CommandResult { exit_code, stdout }
  })
}

test "a stopped controller sweeps once more at the closing dawn" with scenarios {
  expect_brief_day("--dawn 45 --peak 62 --every 500", exit_code: 0, stdout: """
    A poem of 32 bytes, 4,096 cores, and a test patch of 256 more.
    The attic is 45.0 °C at dawn, and will reach 62.0 °C.

    06:00  45.0 °C  driving at row 220 mA, column 220 mA, margin 50 mA
    08:48  50.0 °C  retuned to row 200 mA, column 200 mA, margin 40 mA (early sweep)
    10:55  55.0 °C  retuned to row 190 mA, column 190 mA, margin 40 mA (early sweep)
    13:22  60.0 °C  STOPPED: margin 30 mA is under the 40 mA safety allowance (early sweep)
    14:20  61.6 °C  still stopped: margin 30 mA is under the 40 mA safety allowance
    18:23  56.6 °C  still stopped: margin 40 mA is under the 50 mA needed to restart (early sweep)
    20:54  51.6 °C  still stopped: margin 40 mA is under the 50 mA needed to restart (early sweep)
    22:40  49.0 °C  still stopped: margin 40 mA is under the 50 mA needed to restart
    06:00  45.0 °C  RESTARTED at row 220 mA, column 220 mA, margin 50 mA (last sweep)

    9 sweeps, 443 readings of the poem, 998 skipped while stopped.
    At dawn, the poem reads as it was written:

        The iron holds
        the line unread.

    """)
}

test "a scheduled sweep at the closing dawn restarts it with 40 mA" with scenarios {
  expect_brief_day("--dawn 49 --peak 62 --every 240", exit_code: 0, stdout: """
    A poem of 32 bytes, 4,096 cores, and a test patch of 256 more.
    The attic is 49.0 °C at dawn, and will reach 62.0 °C.

    06:00  49.0 °C  driving at row 200 mA, column 200 mA, margin 40 mA
    09:23  54.0 °C  retuned to row 190 mA, column 190 mA, margin 40 mA (early sweep)
    10:00  55.1 °C  driving at row 190 mA, column 190 mA, margin 40 mA
    13:08  60.1 °C  STOPPED: margin 30 mA is under the 40 mA safety allowance (early sweep)
    14:00  61.5 °C  still stopped: margin 30 mA is under the 40 mA safety allowance
    18:00  58.8 °C  still stopped: margin 30 mA is under the 40 mA safety allowance
    21:04  53.8 °C  still stopped: margin 40 mA is under the 50 mA needed to restart (early sweep)
    22:00  52.5 °C  still stopped: margin 40 mA is under the 50 mA needed to restart
    02:00  49.8 °C  still stopped: margin 40 mA is under the 50 mA needed to restart
    06:00  49.0 °C  RESTARTED at row 200 mA, column 200 mA, margin 40 mA

    10 sweeps, 429 readings of the poem, 1,012 skipped while stopped.
    At dawn, the poem reads as it was written:

        The iron holds
        the line unread.

    """)
}

test "so does a last sweep" with scenarios {
  expect_brief_day("--dawn 50 --peak 62 --every 500", exit_code: 0, stdout: """
    A poem of 32 bytes, 4,096 cores, and a test patch of 256 more.
    The attic is 50.0 °C at dawn, and will reach 62.0 °C.

    06:00  50.0 °C  driving at row 200 mA, column 200 mA, margin 40 mA
    09:36  55.0 °C  retuned to row 190 mA, column 190 mA, margin 40 mA (early sweep)
    12:55  60.0 °C  STOPPED: margin 30 mA is under the 40 mA safety allowance (early sweep)
    14:20  61.7 °C  still stopped: margin 30 mA is under the 40 mA safety allowance
    19:10  56.7 °C  still stopped: margin 40 mA is under the 50 mA needed to restart (early sweep)
    22:40  52.8 °C  still stopped: margin 40 mA is under the 50 mA needed to restart
    06:00  50.0 °C  RESTARTED at row 200 mA, column 200 mA, margin 40 mA (last sweep)

    7 sweeps, 416 readings of the poem, 1,025 skipped while stopped.
    At dawn, the poem reads as it was written:

        The iron holds
        the line unread.

    """)
}

test "the same 40 mA isn't enough 17 minutes sooner" with scenarios {
  expect_brief_day("--dawn 54 --peak 100 --seed 7 --every 5000", exit_code: 0, stdout: """
    A poem of 32 bytes, 4,096 cores, and a test patch of 256 more.
    The attic is 54.0 °C at dawn, and will reach 100.0 °C.

    06:00  54.0 °C  driving at row 190 mA, column 190 mA, margin 40 mA
    07:33  59.0 °C  STOPPED: margin 30 mA is under the 40 mA safety allowance (early sweep)
    08:21  64.0 °C  still stopped: margin 30 mA is under the 40 mA safety allowance (early sweep)
    09:02  69.0 °C  still stopped: margin 20 mA is under the 40 mA safety allowance (early sweep)
    09:46  74.0 °C  still stopped: margin 20 mA is under the 40 mA safety allowance (early sweep)
    10:36  79.0 °C  still stopped: margin 10 mA is under the 40 mA safety allowance (early sweep)
    11:23  84.0 °C  still stopped: margin 10 mA is under the 40 mA safety allowance (early sweep)
    12:06  89.0 °C  still stopped: margin 0 mA is under the 40 mA safety allowance (early sweep)
    13:12  94.0 °C  still stopped: no pair of currents works on the test patch (early sweep)
    14:43  99.0 °C  still stopped: no pair of currents works on the test patch (early sweep)
    16:34  94.0 °C  still stopped: no pair of currents works on the test patch (early sweep)
    17:34  89.0 °C  still stopped: margin 0 mA is under the 40 mA safety allowance (early sweep)
    18:26  84.0 °C  still stopped: margin 10 mA is under the 40 mA safety allowance (early sweep)
    19:23  79.0 °C  still stopped: margin 10 mA is under the 40 mA safety allowance (early sweep)
    20:09  74.0 °C  still stopped: margin 20 mA is under the 40 mA safety allowance (early sweep)
    21:22  69.0 °C  still stopped: margin 20 mA is under the 40 mA safety allowance (early sweep)
    22:55  64.0 °C  still stopped: margin 30 mA is under the 40 mA safety allowance (early sweep)
    00:52  59.0 °C  still stopped: margin 30 mA is under the 40 mA safety allowance (early sweep)
    05:43  54.0 °C  still stopped: margin 40 mA is under the 50 mA needed to restart (early sweep)
    06:00  54.0 °C  RESTARTED at row 190 mA, column 190 mA, margin 40 mA (last sweep)

    20 sweeps, 94 readings of the poem, 1,347 skipped while stopped.
    At dawn, the poem reads as it was written:

        The iron holds
        the line unread.

    """)
}

test "a warm day with no stop has no last sweep" with scenarios {
  expect_brief_day("--dawn 50 --peak 52 --every 500", exit_code: 0, stdout: """
    A poem of 32 bytes, 4,096 cores, and a test patch of 256 more.
    The attic is 50.0 °C at dawn, and will reach 52.0 °C.

    06:00  50.0 °C  driving at row 200 mA, column 200 mA, margin 40 mA
    14:20  51.9 °C  retuned to row 190 mA, column 190 mA, margin 40 mA
    22:40  50.4 °C  retuned to row 200 mA, column 200 mA, margin 40 mA

    3 sweeps, 1,441 readings of the poem, 0 skipped while stopped.
    At dawn, the poem reads as it was written:

        The iron holds
        the line unread.

    """)
}

test "nor has a day that restarted in the evening" with scenarios {
  expect_brief_day("--dawn 18 --peak 62 --every 500", exit_code: 0, stdout: """
    A poem of 32 bytes, 4,096 cores, and a test patch of 256 more.
    The attic is 18.0 °C at dawn, and will reach 62.0 °C.

    06:00  18.0 °C  driving at row 300 mA, column 300 mA, margin 80 mA
    07:38  23.0 °C  retuned to row 280 mA, column 280 mA, margin 70 mA (early sweep)
    08:26  28.1 °C  retuned to row 270 mA, column 270 mA, margin 70 mA (early sweep)
    09:06  33.1 °C  retuned to row 250 mA, column 250 mA, margin 60 mA (early sweep)
    09:53  38.1 °C  retuned to row 240 mA, column 240 mA, margin 60 mA (early sweep)
    10:46  43.1 °C  retuned to row 220 mA, column 220 mA, margin 50 mA (early sweep)
    11:27  48.1 °C  retuned to row 210 mA, column 210 mA, margin 50 mA (early sweep)
    12:08  53.1 °C  retuned to row 190 mA, column 190 mA, margin 40 mA (early sweep)
    13:35  58.1 °C  retuned to row 180 mA, column 180 mA, margin 40 mA (early sweep)
    14:20  60.9 °C  STOPPED: margin 30 mA is under the 40 mA safety allowance
    16:37  55.9 °C  still stopped: margin 40 mA is under the 50 mA needed to restart (early sweep)
    18:02  50.9 °C  still stopped: margin 40 mA is under the 50 mA needed to restart (early sweep)
    18:41  45.9 °C  RESTARTED at row 220 mA, column 220 mA, margin 50 mA (early sweep)
    19:43  40.9 °C  retuned to row 230 mA, column 230 mA, margin 50 mA (early sweep)
    20:47  35.9 °C  retuned to row 250 mA, column 250 mA, margin 60 mA (early sweep)
    21:47  30.9 °C  retuned to row 260 mA, column 260 mA, margin 60 mA (early sweep)
    22:40  28.4 °C  retuned to row 270 mA, column 270 mA, margin 70 mA
    00:42  23.4 °C  retuned to row 280 mA, column 280 mA, margin 70 mA (early sweep)
    04:52  18.4 °C  retuned to row 300 mA, column 300 mA, margin 80 mA (early sweep)

    19 sweeps, 1,180 readings of the poem, 261 skipped while stopped.
    At dawn, the poem reads as it was written:

        The iron holds
        the line unread.

    """)
}

test "nor has a day whose poem was never stored" with scenarios {
  expect_brief_day("--dawn 56 --peak 56 --every 30", exit_code: 3, stdout: """
    A poem of 32 bytes, 4,096 cores, and a test patch of 256 more.
    The attic is 56.0 °C at dawn, and will reach 56.0 °C.

    06:00  56.0 °C  STOPPED: margin 30 mA is under the 40 mA safety allowance

    1 sweep, 0 readings of the poem, 0 skipped while stopped.
    The poem was never stored: margin 30 mA is under the 40 mA safety allowance.

    """)
}

fn expect_plain_day(arguments: Str, request: Request) {
  printout = plain_day.expected("slates", request)
  with_tool(() => {
    write_file("verse", "slates")
    expect run_command("verse {arguments}")
      == CommandResult { exit_code: printout.exit_code, stdout: printout.lines.join("\n") + "\n" }
  })
}

fn arguments_for(request: Request) -> Text {
  "--seed {request.seed} --dawn {request.dawn} --peak {request.peak} --every {request.period}"
    + if request.is_brief { " --brief" } else { "" }
}

test "the default day prints what the plain version says" with scenarios {
  expect_plain_day("", Request { seed: 1, dawn: 18, peak: 62, period: 30, is_brief: false })
}

test "so do the extreme days" with scenarios {
  request = each(
    Request { seed: Int.min_value(), dawn: 0, peak: 100, period: Int.max_value(), is_brief: false },
    Request { seed: 2, dawn: 50, peak: 100, period: 721, is_brief: false },
    Request { seed: 3, dawn: 56, peak: 56, period: 1440, is_brief: true },
    Request { seed: 4, dawn: 100, peak: 100, period: 1, is_brief: false },
  )

  expect_plain_day(arguments_for(request), request)
}

// Sweeps are slow in a test, so test/run.sh has the day with one each minute.
type LongPeriod = Int where 120 <= it <= 1500

test "so does any day" (seed: Int, a: Celsius, b: Celsius, period: LongPeriod, is_brief: Bool)
    with scenarios {
  request = Request { seed, dawn: min(a, b), peak: max(a, b), period, is_brief }
  expect_plain_day(arguments_for(request), request)
}

// These tests run the real main on a simulated machine.
import server/scenarios { CommandResult, run_command, write_file }

pub fn with_tool(scene: fn()) {
  files = [("haiku", "warm slates\nthe iron remembers".bytes), ("empty", "".bytes)]
  scenarios.run(main, autostart: false, files: files, scene)
}

const two_lines = "The iron holds\nthe line unread.\n"

// Runs the command on a poem. If there are any lines of requests, it's given a file of them too.
pub fn run_poem(arguments: Str, requests: [Str] = [], poem: Str = two_lines) -> CommandResult {
  write_file("poem.txt", poem)
  if requests.is_empty() { return run_command("{arguments} poem.txt") }
  write_file("requests.txt", requests.join("\n") + "\n")
  run_command("{arguments} poem.txt --requests requests.txt")
}

pub fn expect_brief_day(
  arguments: Str,
  requests: [Str] = [],
  poem: Str = two_lines,
  exit_code: Int,
  stdout: Str,
) {
  with_tool(() => {
    expect run_poem("--brief {arguments}", requests, poem) == CommandResult { exit_code, stdout }
  })
}

test "--brief prints a line for each sweep, the tally and the poem" with scenarios {
  with_tool(() => {
    expect run_command("haiku -b --dawn 20 --peak 20 --every 720") == CommandResult {
      stdout: """
        A poem of 30 bytes, 4,096 cores, and a test patch of 256 more.
        The attic is 20.0 °C at dawn, and will reach 20.0 °C.

        06:00  20.0 °C  driving at row 290 mA, column 290 mA, margin 70 mA
        18:00  20.0 °C  driving at row 290 mA, column 290 mA, margin 70 mA
        06:00  20.0 °C  driving at row 290 mA, column 290 mA, margin 70 mA

        3 sweeps, 1,441 readings of the poem, 0 skipped while stopped.
        At dawn, the poem reads as it was written:

            warm slates
            the iron remembers

        """,
    }
  })
}

test "each sweep has a plot, and an empty poem is a poem" with scenarios {
  with_tool(() => {
    result = run_command("empty --peak 20 --every 720")
    expect result.exit_code == 0 and result.stdout.count("  column mA\n") == 3
    expect result.stdout.starts_with("A poem of 0 bytes, ")
    expect result.stdout.ends_with("the poem reads as it was written:\n\n")
  })
}

test "a poem's last blank lines are printed too" with scenarios {
  with_tool(() => {
    write_file("verse", "slates \n\n\n")
    expect run_command("verse -b --peak 20 --every 1440").stdout.ends_with("\n    slates \n\n\n")
  })
}

test "a poem needn't be text, and none of its bytes is dropped" with scenarios {
  with_tool(() => {
    write_file("bytes", concat([" a", [0, 0xff], "b\r\n"]))
    result = run_command("bytes -b --peak 20 --every 1440")
    expect result.exit_code == 0 and result.stdout.starts_with("A poem of 7 bytes, ")
    expect result.stdout.ends_with("as it was written:\n\n     a��b\n")
  })
}

test "the seed chooses the cores" with scenarios {
  // With no warming the clouds change nothing, so only the cores can tell these days apart.
  with_tool(() => {
    still_day = "-b --dawn 56 --peak 56 --every 720"
    expect run_command("{still_day} --seed 1").exit_code == 3
    expect run_command("{still_day} --seed 3").exit_code == 0
  })
}

test "a dawn that's too hot exits with 3, and says why" with scenarios {
  with_tool(() => {
    result = run_command("--dawn 100 --peak 100")
    expect result.exit_code == 3
    expect result.stdout.ends_with(
      "never stored: no pair of currents from 90 to 400 mA works on the test patch.\n"
    )
  })
}

test "a stop that lasts all night ends at the closing dawn, and exits with 0" with scenarios {
  arguments = each("--dawn 50 --peak 62", "--dawn 57 --peak 62 --every 721")
  with_tool(() => {
    result = run_command("haiku --brief {arguments}")
    expect result.exit_code == 0 and result.stdout.count("RESTARTED") == 1
    expect result.stdout.ends_with("written:\n\n    warm slates\n    the iron remembers\n")
  })
}

// No command line ends a day this way, since the closing dawn is never warmer than the first.
expect exit_code(:out_of_reach(:nothing_passes)) == 3

test "an untended day shows its first wrong reading, and exits with 1" with scenarios {
  with_tool(() => {
    expect run_command("haiku -b --untended --every 1") == CommandResult {
      exit_code: 1,
      stdout: """
        A poem of 30 bytes, 4,096 cores, and a test patch of 256 more.
        The attic is 18.0 °C at dawn, and will reach 62.0 °C.

        06:00  18.0 °C  driving at row 300 mA, column 300 mA, margin 80 mA

        1 sweep, 243 readings of the poem, 0 skipped while stopped.
        At 10:02, the poem is DAMAGED:

            ��������tes
            the�iron re�emcers

        """,
    }
  })
}

test "if the heat never changes, tending makes no difference" with scenarios {
  degrees = each(20, 70, 100)
  with_tool(() => {
    still_day = "haiku --dawn {degrees} --peak {degrees}"
    expect run_command("{still_day} --untended") == run_command("{still_day} --every 2000")
  })
}

test "a bad command line exits with 2, before anything is printed" with scenarios {
  (arguments, message) = each(
    ("missing", "no such file or folder"),
    (".", "it's a folder"),
    ("--requests missing", "no such file or folder"),
    ("--requests .", "it's a folder"),
    ("--peak 101", "--peak"),
    ("--dawn -1", "--dawn"),
    ("--every 0", "--every"),
    ("--allowance 35", "--allowance"),
    ("--allowance 0", "--allowance"),
    ("--allowance 70", "--allowance"),
    ("--allowance -10", "--allowance"),
    ("--allowance forty", "--allowance"),
    ("--dawn 30 --peak 29", "--dawn is above --peak"),
  )

  with_tool(() => {
    result = run_command(arguments)
    expect result.exit_code == 2 and result.stdout == "" and result.stderr.contains(message)
  })
}

test "an option that takes a value is refused the second time, and named" with scenarios {
  (arguments, option) = each(
    ("--requests a --requests b", "--requests"),
    ("--requests a --requests a", "--requests"),
    ("--allowance 15 --allowance 30", "--allowance"),
    ("--dawn 20 --peak 20 --dawn 20", "--dawn"),
    ("--peak=30 --peak 40", "--peak"),
    ("--every 720 --every=720", "--every"),
    ("--seed 1 --seed 1", "--seed"),
  )

  with_tool(() => {
    write_file("a", "07:00 write 0 \"A\"\n")
    write_file("b", "07:00 read 0 2\n")
    expect run_command("haiku --brief {arguments}")
      == CommandResult { exit_code: 2, stderr: "attic: {option} was given twice (see --help)\n" }
  })
}

test "a flag may be repeated" with scenarios {
  flags = each("--brief --untended --brief --untended", "-bb --untended --brief")
  with_tool(() => {
    expect run_command("haiku {flags}") == run_command("haiku --brief --untended")
  })
}

test "an untended day makes no request after its first wrong reading" with scenarios {
  lines = ["06:30 read 4 4", `06:45 write 4 "iron"`, `20:00 write 4 "ring"`]
  expect_brief_day("--untended --seed 2", lines, exit_code: 1, stdout: """
    A poem of 32 bytes, 4,096 cores, and a test patch of 256 more.
    The attic is 18.0 °C at dawn, and will reach 62.0 °C.

    06:00  18.0 °C  driving at row 300 mA, column 300 mA, margin 80 mA
    06:30  19.1 °C  read 4 bytes at 4: "iron"
    06:45  19.6 °C  wrote 4 bytes at 4, 0 cores flipped

    1 sweep, 248 readings of the poem, 0 skipped while stopped.
    2 of 3 requests carried out, 0 late.
    At 10:07, the poem is DAMAGED:

        The iron holds�the"line unread/

    """)
}

test "a plot's own blank line is the only one before the tally" with scenarios {
  with_tool(() => {
    result = run_poem("--peak 20 --every 1440", ["07:00 read 0 1"])
    expect result.stdout.contains("350       400\n\n2 sweeps, ")
    expect result.stdout.contains("0 late.\nAt dawn, the poem reads as it was written:")
  })
}

test "a faulty request exits with 2 and names its line, before anything is printed" with scenarios {
  filling = "07:00 write 32 \"{"x".repeat(480)}\""
  with_tool(() => {
    expect run_poem("-b", [filling, "# The memory is full.", `08:00 write 511 "yz"`])
      == CommandResult {
        exit_code: 2,
        stderr: "attic: line 3: the write goes past the memory's end, which is at 512\n",
      }

    expect run_poem("-b", [`02:00 write 32 "more"`, "23:00 read 32 4"]) == CommandResult {
      exit_code: 2,
      stderr: "attic: line 2: the read goes past the poem's end, which by then is at 32\n",
    }

    expect run_poem("--dawn 100 --peak 100", ["", "07:00 erase 0 1"]) == CommandResult {
      exit_code: 2,
      stderr: "attic: line 2: expected read or write after the time\n",
    }
  })
}

test "requests after a comment that ends in CR alone aren't lost in it" with scenarios {
  with_tool(() => {
    write_file("requests.txt", "# My changes\r07:00 write 0 \"A\"\r08:00 read 0 2\r")
    expect run_command("haiku --brief --requests requests.txt") == CommandResult {
      exit_code: 2,
      stderr: "attic: line 1: lines have to end in LF or CR LF, but this comment goes on after a CR\n",
    }
  })
}

test "a leading byte order mark moves no line number, and only one is ignored" with scenarios {
  bad_time = "expected a time from 00:00 to 23:59, and then a space"
  lone_cr = "lines have to end in LF or CR LF, but this comment goes on after a CR"
  (file, line, message) = each(
    ("\u{feff}07:00 read 0 2\r\n# A good comment\r\n# A bad one\r08:00 write 0 \"A\"", 3, lone_cr),
    ("\u{feff}07:00 read 0 2\n\u{feff}08:00 read 0 2", 2, bad_time),
    ("\u{feff}\u{feff}07:00 read 0 2", 1, bad_time),
    (" \u{feff}# A comment", 1, bad_time),
  )

  with_tool(() => {
    expect run_poem("--brief", [file])
      == CommandResult { exit_code: 2, stderr: "attic: line {line}: {message}\n" }
  })
}

const ring_requests: [Str] = [`14:10 write 4 "ring"`, "15:00 read 0 14"]

test "with an allowance of 30 mA, the usual afternoon brings no stop" with scenarios {
  arguments = "--dawn 18 --peak 62 --every 240 --seed 1 --allowance 30"
  expect_brief_day(arguments, ring_requests, exit_code: 0, stdout: """
    A poem of 32 bytes, 4,096 cores, and a test patch of 256 more.
    The attic is 18.0 °C at dawn, and will reach 62.0 °C.

    06:00  18.0 °C  driving at row 300 mA, column 300 mA, margin 80 mA
    07:38  23.0 °C  retuned to row 280 mA, column 280 mA, margin 70 mA (early sweep)
    08:26  28.1 °C  retuned to row 270 mA, column 270 mA, margin 70 mA (early sweep)
    09:06  33.1 °C  retuned to row 250 mA, column 250 mA, margin 60 mA (early sweep)
    09:53  38.1 °C  retuned to row 240 mA, column 240 mA, margin 60 mA (early sweep)
    10:00  38.9 °C  retuned to row 230 mA, column 230 mA, margin 50 mA
    10:55  43.9 °C  retuned to row 220 mA, column 220 mA, margin 50 mA (early sweep)
    11:33  49.0 °C  retuned to row 200 mA, column 200 mA, margin 40 mA (early sweep)
    12:36  54.0 °C  retuned to row 190 mA, column 190 mA, margin 40 mA (early sweep)
    13:45  59.0 °C  retuned to row 170 mA, column 170 mA, margin 30 mA (early sweep)
    14:00  60.5 °C  driving at row 170 mA, column 170 mA, margin 30 mA
    14:10  60.7 °C  wrote 4 bytes at 4, 11 cores flipped
    15:00  62.0 °C  read 14 bytes at 0: "The ring holds"
    16:40  55.5 °C  retuned to row 190 mA, column 190 mA, margin 40 mA (early sweep)
    18:00  51.2 °C  retuned to row 200 mA, column 200 mA, margin 40 mA
    18:39  46.2 °C  retuned to row 210 mA, column 210 mA, margin 40 mA (early sweep)
    19:38  41.2 °C  retuned to row 230 mA, column 230 mA, margin 50 mA (early sweep)
    20:44  36.2 °C  retuned to row 240 mA, column 240 mA, margin 50 mA (early sweep)
    21:43  31.2 °C  retuned to row 260 mA, column 260 mA, margin 60 mA (early sweep)
    22:00  29.8 °C  driving at row 260 mA, column 260 mA, margin 60 mA
    00:06  24.8 °C  retuned to row 280 mA, column 280 mA, margin 70 mA (early sweep)
    02:00  21.0 °C  retuned to row 290 mA, column 290 mA, margin 70 mA
    06:00  18.0 °C  retuned to row 300 mA, column 300 mA, margin 80 mA

    21 sweeps, 1,441 readings of the poem, 0 skipped while stopped.
    2 of 2 requests carried out, 0 late.
    At dawn, the poem reads as it was revised:

        The ring holds
        the line unread.

    """)
}

test "a stop's reasons give the allowance, and 10 mA more for a restart" with scenarios {
  arguments = "--dawn 50 --peak 85 --every 240 --seed 1 --allowance 20"
  expect_brief_day(arguments, ring_requests, exit_code: 0, stdout: """
    A poem of 32 bytes, 4,096 cores, and a test patch of 256 more.
    The attic is 50.0 °C at dawn, and will reach 85.0 °C.

    06:00  50.0 °C  driving at row 200 mA, column 200 mA, margin 40 mA
    07:54  55.0 °C  retuned to row 190 mA, column 190 mA, margin 40 mA (early sweep)
    08:45  60.0 °C  retuned to row 170 mA, column 170 mA, margin 30 mA (early sweep)
    09:41  65.0 °C  retuned to row 160 mA, column 160 mA, margin 30 mA (early sweep)
    10:00  66.6 °C  retuned to row 150 mA, column 150 mA, margin 30 mA
    11:06  71.7 °C  retuned to row 130 mA, column 130 mA, margin 20 mA (early sweep)
    11:51  76.7 °C  retuned to row 120 mA, column 120 mA, margin 20 mA (early sweep)
    13:32  81.7 °C  STOPPED: margin 10 mA is under the 20 mA safety allowance (early sweep)
    14:00  83.8 °C  still stopped: margin 10 mA is under the 20 mA safety allowance
    14:10  83.9 °C  write of 4 bytes at 4 waits: margin 10 mA is under the 20 mA safety allowance
    15:00  85.0 °C  read of 14 bytes at 0 waits: margin 10 mA is under the 20 mA safety allowance
    16:51  78.8 °C  still stopped: margin 10 mA is under the 20 mA safety allowance (early sweep)
    18:00  76.4 °C  still stopped: margin 10 mA is under the 20 mA safety allowance
    18:49  71.4 °C  still stopped: margin 20 mA is under the 30 mA needed to restart (early sweep)
    20:15  66.4 °C  still stopped: margin 20 mA is under the 30 mA needed to restart (early sweep)
    21:29  61.4 °C  RESTARTED at row 170 mA, column 170 mA, margin 30 mA (early sweep)
    21:29  61.4 °C  wrote 4 bytes at 4, 11 cores flipped (asked at 14:10)
    21:29  61.4 °C  read 14 bytes at 0: "The ring holds" (asked at 15:00)
    22:00  59.4 °C  driving at row 170 mA, column 170 mA, margin 30 mA
    00:38  54.4 °C  retuned to row 190 mA, column 190 mA, margin 40 mA (early sweep)
    02:00  52.4 °C  driving at row 190 mA, column 190 mA, margin 40 mA
    06:00  50.0 °C  retuned to row 200 mA, column 200 mA, margin 40 mA

    18 sweeps, 964 readings of the poem, 477 skipped while stopped.
    2 of 2 requests carried out, 2 late.
    At dawn, the poem reads as it was revised:

        The ring holds
        the line unread.

    """)
}

test "a chosen allowance is enough for a restart at the closing dawn" with scenarios {
  arguments = "--dawn 32 --peak 45 --every 500 --seed 1 --allowance 60"
  expect_brief_day(arguments, ring_requests, exit_code: 0, stdout: """
    A poem of 32 bytes, 4,096 cores, and a test patch of 256 more.
    The attic is 32.0 °C at dawn, and will reach 45.0 °C.

    06:00  32.0 °C  driving at row 250 mA, column 250 mA, margin 60 mA
    09:23  37.0 °C  retuned to row 240 mA, column 240 mA, margin 60 mA (early sweep)
    11:54  42.0 °C  STOPPED: margin 50 mA is under the 60 mA safety allowance (early sweep)
    14:10  44.6 °C  write of 4 bytes at 4 waits: margin 50 mA is under the 60 mA safety allowance
    14:20  44.7 °C  still stopped: margin 50 mA is under the 60 mA safety allowance
    15:00  45.0 °C  read of 14 bytes at 0 waits: margin 50 mA is under the 60 mA safety allowance
    18:54  39.7 °C  still stopped: margin 50 mA is under the 60 mA safety allowance (early sweep)
    22:40  35.0 °C  still stopped: margin 60 mA is under the 70 mA needed to restart
    06:00  32.0 °C  RESTARTED at row 250 mA, column 250 mA, margin 60 mA (last sweep)
    06:00  32.0 °C  wrote 4 bytes at 4, 11 cores flipped (asked at 14:10)
    06:00  32.0 °C  read 14 bytes at 0: "The ring holds" (asked at 15:00)

    7 sweeps, 355 readings of the poem, 1,086 skipped while stopped.
    2 of 2 requests carried out, 2 late.
    At dawn, the poem reads as it was revised:

        The ring holds
        the line unread.

    """)
}

test "a dawn without the allowance doesn't store the poem" with scenarios {
  arguments = "--dawn 45 --peak 62 --every 30 --seed 1 --allowance 60"
  expect_brief_day(arguments, exit_code: 3, stdout: """
    A poem of 32 bytes, 4,096 cores, and a test patch of 256 more.
    The attic is 45.0 °C at dawn, and will reach 62.0 °C.

    06:00  45.0 °C  STOPPED: margin 50 mA is under the 60 mA safety allowance

    1 sweep, 0 readings of the poem, 0 skipped while stopped.
    The poem was never stored: margin 50 mA is under the 60 mA safety allowance.

    """)
}

test "an untended poem is stored with the allowance" with scenarios {
  arguments = "--dawn 60 --peak 62 --untended --seed 1 --allowance 30"
  expect_brief_day(arguments, exit_code: 0, stdout: """
    A poem of 32 bytes, 4,096 cores, and a test patch of 256 more.
    The attic is 60.0 °C at dawn, and will reach 62.0 °C.

    06:00  60.0 °C  driving at row 170 mA, column 170 mA, margin 30 mA

    1 sweep, 1,441 readings of the poem, 0 skipped while stopped.
    At dawn, the poem reads as it was written:

        The iron holds
        the line unread.

    """)
}

test "--help lists the allowance" with scenarios {
  with_tool(() => {
    expect run_command("--help").stdout.contains(
      "--allowance MA   the least margin to drive with: 10, 20, 30, 40, 50 or 60 (40 by default)\n"
    )
  })
}

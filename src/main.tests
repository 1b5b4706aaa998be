// These tests run the real main on a simulated machine. Those in transcripts/ and
// against_plain_day.tests use the same helpers, to check all that a day prints.
import server/scenarios { CommandResult, run_command, write_file }

pub fn with_tool(scene: fn()) {
  files = [("haiku", "warm slates\nthe iron remembers".bytes), ("empty", "".bytes)]
  scenarios.run(main, autostart: false, files: files, scene)
}

const two_lines = "The iron holds\nthe line unread.\n"

// Runs the command on a poem. If there are any lines of requests, it's given a file of them too.
pub fn run_poem(arguments: Str, requests: [Str] = [], poem: Str = two_lines) -> CommandResult {
  write_file("poem.txt", poem)
  if requests.is_empty() { return run_command("{arguments} poem.txt") }
  write_file("requests.txt", requests.join("\n") + "\n")
  run_command("{arguments} poem.txt --requests requests.txt")
}

pub fn expect_brief_day(
  arguments: Str,
  requests: [Str] = [],
  poem: Str = two_lines,
  exit_code: Int,
  stdout: Str,
) {
  with_tool(() => {
    expect run_poem("--brief {arguments}", requests, poem) == CommandResult { exit_code, stdout }
  })
}

// The command line

test "--help lists the allowance" with scenarios {
  with_tool(() => {
    expect run_command("--help").stdout.contains(
      "--allowance MA   the least margin to drive with: 10, 20, 30, 40, 50 or 60 (40 by default)\n"
    )
  })
}

test "a bad command line exits with 2, before anything is printed" with scenarios {
  (arguments, message) = each(
    ("missing", "no such file or folder"),
    (".", "it's a folder"),
    ("--requests missing", "no such file or folder"),
    ("--requests .", "it's a folder"),
    ("--peak 101", "--peak"),
    ("--dawn -1", "--dawn"),
    ("--every 0", "--every"),
    ("--allowance 35", "--allowance"),
    ("--allowance 0", "--allowance"),
    ("--allowance 70", "--allowance"),
    ("--allowance -10", "--allowance"),
    ("--allowance forty", "--allowance"),
    ("--dawn 30 --peak 29", "--dawn is above --peak"),
  )

  with_tool(() => {
    result = run_command(arguments)
    expect result.exit_code == 2 and result.stdout == "" and result.stderr.contains(message)
  })
}

test "an option that takes a value is refused the second time, and named" with scenarios {
  (arguments, option) = each(
    ("--requests a --requests b", "--requests"),
    ("--requests a --requests a", "--requests"),
    ("--allowance 15 --allowance 30", "--allowance"),
    ("--dawn 20 --peak 20 --dawn 20", "--dawn"),
    ("--peak=30 --peak 40", "--peak"),
    ("--every 720 --every=720", "--every"),
    ("--seed 1 --seed 1", "--seed"),
  )

  with_tool(() => {
    write_file("a", "07:00 write 0 \"A\"\n")
    write_file("b", "07:00 read 0 2\n")
    expect run_command("haiku --brief {arguments}")
      == CommandResult { exit_code: 2, stderr: "attic: {option} was given twice (see --help)\n" }
  })
}

test "a flag may be repeated" with scenarios {
  flags = each("--brief --untended --brief --untended", "-bb --untended --brief")
  with_tool(() => {
    expect run_command("haiku {flags}") == run_command("haiku --brief --untended")
  })
}

test "the seed chooses the cores" with scenarios {
  // With no warming the clouds change nothing, so only the cores can tell these days apart.
  with_tool(() => {
    still_day = "-b --dawn 56 --peak 56 --every 720"
    expect run_command("{still_day} --seed 1").exit_code == 3
    expect run_command("{still_day} --seed 3").exit_code == 0
  })
}

test "if the heat never changes, tending makes no difference" with scenarios {
  degrees = each(20, 70, 100)
  with_tool(() => {
    still_day = "haiku --dawn {degrees} --peak {degrees}"
    expect run_command("{still_day} --untended") == run_command("{still_day} --every 2000")
  })
}

// The file of requests

test "a faulty request exits with 2 and names its line, before anything is printed" with scenarios {
  filling = "07:00 write 32 \"{"x".repeat(480)}\""
  with_tool(() => {
    expect run_poem("-b", [filling, "# The memory is full.", `08:00 write 511 "yz"`])
      == CommandResult {
        exit_code: 2,
        stderr: "attic: line 3: the write goes past the memory's end, which is at 512\n",
      }

    expect run_poem("-b", [`02:00 write 32 "more"`, "23:00 read 32 4"]) == CommandResult {
      exit_code: 2,
      stderr: "attic: line 2: the read goes past the poem's end, which by then is at 32\n",
    }

    expect run_poem("--dawn 100 --peak 100", ["", "07:00 erase 0 1"]) == CommandResult {
      exit_code: 2,
      stderr: "attic: line 2: expected read or write after the time\n",
    }
  })
}

test "requests after a comment that ends in CR alone aren't lost in it" with scenarios {
  with_tool(() => {
    write_file("requests.txt", "# My changes\r07:00 write 0 \"A\"\r08:00 read 0 2\r")
    expect run_command("haiku --brief --requests requests.txt") == CommandResult {
      exit_code: 2,
      stderr: "attic: line 1: lines have to end in LF or CR LF, but this comment goes on after a CR\n",
    }
  })
}

test "a leading byte order mark moves no line number, and only one is ignored" with scenarios {
  bad_time = "expected a time from 00:00 to 23:59, and then a space"
  lone_cr = "lines have to end in LF or CR LF, but this comment goes on after a CR"
  (file, line, message) = each(
    ("\u{feff}07:00 read 0 2\r\n# A good comment\r\n# A bad one\r08:00 write 0 \"A\"", 3, lone_cr),
    ("\u{feff}07:00 read 0 2\n\u{feff}08:00 read 0 2", 2, bad_time),
    ("\u{feff}\u{feff}07:00 read 0 2", 1, bad_time),
    (" \u{feff}# A comment", 1, bad_time),
  )

  with_tool(() => {
    expect run_poem("--brief", [file])
      == CommandResult { exit_code: 2, stderr: "attic: line {line}: {message}\n" }
  })
}

// The layout of what's printed

test "--brief prints a line for each sweep, the tally and the poem" with scenarios {
  with_tool(() => {
    expect run_command("haiku -b --dawn 20 --peak 20 --every 720") == CommandResult {
      stdout: """
        A poem of 30 bytes, 4,096 cores, and a test patch of 256 more.
        The attic is 20.0 °C at dawn, and will reach 20.0 °C.

        06:00  20.0 °C  driving at row 290 mA, column 290 mA, margin 70 mA
        18:00  20.0 °C  driving at row 290 mA, column 290 mA, margin 70 mA
        06:00  20.0 °C  driving at row 290 mA, column 290 mA, margin 70 mA

        3 sweeps, 1,441 readings of the poem, 0 skipped while stopped.
        At dawn, the poem reads as it was written:

            warm slates
            the iron remembers

        """,
    }
  })
}

test "each sweep has a plot, and an empty poem is a poem" with scenarios {
  with_tool(() => {
    result = run_command("empty --peak 20 --every 720")
    expect result.exit_code == 0 and result.stdout.count("  column mA\n") == 3
    expect result.stdout.starts_with("A poem of 0 bytes, ")
    expect result.stdout.ends_with("the poem reads as it was written:\n\n")
  })
}

test "a plot's own blank line is the only one before the tally" with scenarios {
  with_tool(() => {
    result = run_poem("--peak 20 --every 1440", ["07:00 read 0 1"])
    expect result.stdout.contains("350       400\n\n2 sweeps, ")
    expect result.stdout.contains("0 late.\nAt dawn, the poem reads as it was written:")
  })
}

test "a poem's last blank lines are printed too" with scenarios {
  with_tool(() => {
    write_file("verse", "slates \n\n\n")
    expect run_command("verse -b --peak 20 --every 1440").stdout.ends_with("\n    slates \n\n\n")
  })
}

test "a poem needn't be text, and none of its bytes is dropped" with scenarios {
  with_tool(() => {
    write_file("bytes", concat([" a", [0, 0xff], "b\r\n"]))
    result = run_command("bytes -b --peak 20 --every 1440")
    expect result.exit_code == 0 and result.stdout.starts_with("A poem of 7 bytes, ")
    expect result.stdout.ends_with("as it was written:\n\n     a��b\n")
  })
}

// The exit codes of a day

test "a dawn that's too hot exits with 3, and says why" with scenarios {
  with_tool(() => {
    result = run_command("--dawn 100 --peak 100")
    expect result.exit_code == 3
    expect result.stdout.ends_with(
      "never stored: no pair of currents from 90 to 400 mA works on the test patch.\n"
    )
  })
}

test "a stop that lasts all night ends at the closing dawn, and exits with 0" with scenarios {
  arguments = each("--dawn 50 --peak 62", "--dawn 57 --peak 62 --every 721")
  with_tool(() => {
    result = run_command("haiku --brief {arguments}")
    expect result.exit_code == 0 and result.stdout.count("RESTARTED") == 1
    expect result.stdout.ends_with("written:\n\n    warm slates\n    the iron remembers\n")
  })
}

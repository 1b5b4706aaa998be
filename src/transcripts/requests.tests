// What the command prints on tended days with requests.
import server/scenarios { CommandResult, run_command, write_file }
import ../main { expect_brief_day, with_tool }

test "requests are made in order of time, after any sweep" with scenarios {
  lines = [
    "# Not in order of time.",
    "01:00 read 0 14",
    "",
    "09:15 read 4 4",
    `09:15  write  4  "ring"`,
    "09:15 read 4 4",
    "06:00 read 0 1",
    `14:00 write 30 "/"`,
  ]
  expect_brief_day("--dawn 18 --peak 22 --every 480", lines, exit_code: 0, stdout: """
    A poem of 32 bytes, 4,096 cores, and a test patch of 256 more.
    The attic is 18.0 °C at dawn, and will reach 22.0 °C.

    06:00  18.0 °C  driving at row 300 mA, column 300 mA, margin 80 mA
    06:00  18.0 °C  read 1 byte at 0: "T"
    09:15  19.4 °C  read 4 bytes at 4: "iron"
    09:15  19.4 °C  wrote 4 bytes at 4, 11 cores flipped
    09:15  19.4 °C  read 4 bytes at 4: "ring"
    14:00  21.8 °C  retuned to row 280 mA, column 280 mA, margin 70 mA
    14:00  21.8 °C  wrote 1 byte at 30, 1 core flipped
    22:00  19.0 °C  retuned to row 290 mA, column 290 mA, margin 70 mA
    01:00  18.4 °C  read 14 bytes at 0: "The ring holds"
    06:00  18.0 °C  retuned to row 300 mA, column 300 mA, margin 80 mA

    4 sweeps, 1,441 readings of the poem, 0 skipped while stopped.
    6 of 6 requests carried out, 0 late.
    At dawn, the poem reads as it was revised:

        The ring holds
        the line unread/

    """)
}

test "requests wait in order for the restart" with scenarios {
  lines = [
    `19:38 write 4 "wool"`,
    "13:44 read 0 3",
    "13:45 read 4 4",
    `14:00 write 4 "ring"`,
    "15:30 read 4 4",
    `18:10 write 6 "sk"`,
    "19:00 read 0 14",
  ]
  expect_brief_day("--dawn 18 --peak 62 --every 240", lines, exit_code: 0, stdout: """
    A poem of 32 bytes, 4,096 cores, and a test patch of 256 more.
    The attic is 18.0 °C at dawn, and will reach 62.0 °C.

    06:00  18.0 °C  driving at row 300 mA, column 300 mA, margin 80 mA
    07:38  23.0 °C  retuned to row 280 mA, column 280 mA, margin 70 mA (early sweep)
    08:26  28.1 °C  retuned to row 270 mA, column 270 mA, margin 70 mA (early sweep)
    09:06  33.1 °C  retuned to row 250 mA, column 250 mA, margin 60 mA (early sweep)
    09:53  38.1 °C  retuned to row 240 mA, column 240 mA, margin 60 mA (early sweep)
    10:00  38.9 °C  retuned to row 230 mA, column 230 mA, margin 50 mA
    10:55  43.9 °C  retuned to row 220 mA, column 220 mA, margin 50 mA (early sweep)
    11:33  49.0 °C  retuned to row 200 mA, column 200 mA, margin 40 mA (early sweep)
    12:36  54.0 °C  retuned to row 190 mA, column 190 mA, margin 40 mA (early sweep)
    13:44  58.9 °C  read 3 bytes at 0: "The"
    13:45  59.0 °C  STOPPED: margin 30 mA is under the 40 mA safety allowance (early sweep)
    13:45  59.0 °C  read of 4 bytes at 4 waits: margin 30 mA is under the 40 mA safety allowance
    14:00  60.5 °C  still stopped: margin 30 mA is under the 40 mA safety allowance
    14:00  60.5 °C  write of 4 bytes at 4 waits: margin 30 mA is under the 40 mA safety allowance
    15:30  61.1 °C  read of 4 bytes at 4 waits: margin 30 mA is under the 40 mA safety allowance
    16:40  55.5 °C  still stopped: margin 40 mA is under the 50 mA needed to restart (early sweep)
    18:00  51.2 °C  still stopped: margin 40 mA is under the 50 mA needed to restart
    18:10  49.9 °C  write of 2 bytes at 6 waits: margin 40 mA is under the 50 mA needed to restart
    18:39  46.2 °C  still stopped: margin 40 mA is under the 50 mA needed to restart (early sweep)
    19:00  43.5 °C  read of 14 bytes at 0 waits: margin 40 mA is under the 50 mA needed to restart
    19:38  41.2 °C  RESTARTED at row 230 mA, column 230 mA, margin 50 mA (early sweep)
    19:38  41.2 °C  read 4 bytes at 4: "iron" (asked at 13:45)
    19:38  41.2 °C  wrote 4 bytes at 4, 11 cores flipped (asked at 14:00)
    19:38  41.2 °C  read 4 bytes at 4: "ring" (asked at 15:30)
    19:38  41.2 °C  wrote 2 bytes at 6, 6 cores flipped (asked at 18:10)
    19:38  41.2 °C  read 14 bytes at 0: "The risk holds" (asked at 19:00)
    19:38  41.2 °C  wrote 4 bytes at 4, 10 cores flipped
    20:44  36.2 °C  retuned to row 240 mA, column 240 mA, margin 50 mA (early sweep)
    21:43  31.2 °C  retuned to row 260 mA, column 260 mA, margin 60 mA (early sweep)
    22:00  29.8 °C  driving at row 260 mA, column 260 mA, margin 60 mA
    00:06  24.8 °C  retuned to row 280 mA, column 280 mA, margin 70 mA (early sweep)
    02:00  21.0 °C  retuned to row 290 mA, column 290 mA, margin 70 mA
    06:00  18.0 °C  retuned to row 300 mA, column 300 mA, margin 80 mA

    21 sweeps, 1,088 readings of the poem, 353 skipped while stopped.
    7 of 7 requests carried out, 5 late.
    At dawn, the poem reads as it was revised:

        The wool holds
        the line unread.

    """)
}

test "requests wait all night for a restart at the closing dawn" with scenarios {
  lines = ["15:00 write 32 \"Still here.\\n\"\r", "05:59 read 24 20\r"]
  expect_brief_day("--dawn 50 --peak 62 --every 500", lines, exit_code: 0, stdout: """
    A poem of 32 bytes, 4,096 cores, and a test patch of 256 more.
    The attic is 50.0 °C at dawn, and will reach 62.0 °C.

    06:00  50.0 °C  driving at row 200 mA, column 200 mA, margin 40 mA
    09:36  55.0 °C  retuned to row 190 mA, column 190 mA, margin 40 mA (early sweep)
    12:55  60.0 °C  STOPPED: margin 30 mA is under the 40 mA safety allowance (early sweep)
    14:20  61.7 °C  still stopped: margin 30 mA is under the 40 mA safety allowance
    15:00  62.0 °C  write of 12 bytes at 32 waits: margin 30 mA is under the 40 mA safety allowance
    19:10  56.7 °C  still stopped: margin 40 mA is under the 50 mA needed to restart (early sweep)
    22:40  52.8 °C  still stopped: margin 40 mA is under the 50 mA needed to restart
    05:59  50.0 °C  read of 20 bytes at 24 waits: margin 40 mA is under the 50 mA needed to restart
    06:00  50.0 °C  RESTARTED at row 200 mA, column 200 mA, margin 40 mA (last sweep)
    06:00  50.0 °C  wrote 12 bytes at 32, 42 cores flipped (asked at 15:00)
    06:00  50.0 °C  read 20 bytes at 24: "unread.\\nStill here.\\n" (asked at 05:59)

    7 sweeps, 416 readings of the poem, 1,025 skipped while stopped.
    2 of 2 requests carried out, 2 late.
    At dawn, the poem reads as it was revised:

        The iron holds
        the line unread.
        Still here.

    """)
}

test "no request is made if the poem is never stored" with scenarios {
  lines = [`06:00 write 4 "ring"`]
  expect_brief_day("--dawn 56 --peak 56", lines, exit_code: 3, stdout: """
    A poem of 32 bytes, 4,096 cores, and a test patch of 256 more.
    The attic is 56.0 °C at dawn, and will reach 56.0 °C.

    06:00  56.0 °C  STOPPED: margin 30 mA is under the 40 mA safety allowance

    1 sweep, 0 readings of the poem, 0 skipped while stopped.
    0 of 1 request carried out, 0 late.
    The poem was never stored: margin 30 mA is under the 40 mA safety allowance.

    """)
}

test "an empty poem can be written during the day, among the plots" with scenarios {
  with_tool(() => {
    lines = [`06:00 write 0 "caf\xC3\xa9 \"#1\"\n"`, `12:00 write 11 "é\\"`, "23:00 read 0 14"]
    write_file("requests.txt", lines.join("\n"))
    result = run_command("empty --dawn 20 --peak 20 --every 1000 --requests requests.txt")
    expect result.exit_code == 0
    expect result.stdout.contains("""
      350       400

      06:00  20.0 °C  wrote 11 bytes at 0, 32 cores flipped
      12:00  20.0 °C  wrote 3 bytes at 11, 12 cores flipped
      22:40  20.0 °C  driving at row 290 mA, column 290 mA, margin 70 mA
        column mA
      """)

    expect result.stdout.ends_with("""
      350       400

      23:00  20.0 °C  read 14 bytes at 0: "caf\\xc3\\xa9 \\"#1\\"\\n\\xc3\\xa9\\\\"

      2 sweeps, 1,441 readings of the poem, 0 skipped while stopped.
      3 of 3 requests carried out, 0 late.
      At dawn, the poem reads as it was revised:

          café "#1"
          é\\

      """)
  })
}

test "requests may start with a byte order mark, and in a text it's three bytes" with scenarios {
  lines = [
    "\u{feff}# My changes\r",
    "07:00 write 0 \"\u{feff}a\rb\"\r",
    "08:00 read 0 7\r",
    "09:00 write 0 \"Lovely\"\r",
  ]
  expect_brief_day("--dawn 20 --peak 20 --every 1000 --seed 1 -b", lines, exit_code: 0, stdout: """
    A poem of 32 bytes, 4,096 cores, and a test patch of 256 more.
    The attic is 20.0 °C at dawn, and will reach 20.0 °C.

    06:00  20.0 °C  driving at row 290 mA, column 290 mA, margin 70 mA
    07:00  20.0 °C  wrote 6 bytes at 0, 22 cores flipped
    08:00  20.0 °C  read 7 bytes at 0: "\\xef\\xbb\\xbfa\\x0dbo"
    09:00  20.0 °C  wrote 6 bytes at 0, 20 cores flipped
    22:40  20.0 °C  driving at row 290 mA, column 290 mA, margin 70 mA

    2 sweeps, 1,441 readings of the poem, 0 skipped while stopped.
    3 of 3 requests carried out, 0 late.
    At dawn, the poem reads as it was revised:

        Lovelyon holds
        the line unread.

    """)
}

test "requests read and revise the built-in poem" with scenarios {
  with_tool(() => {
    write_file("requests.txt", "09:15 read 9 5\n14:10 write 9 \"Rings\"\n")
    expect run_command("--brief --peak 22 --every 720 --requests requests.txt") == CommandResult {
      stdout: """
        A poem of 433 bytes, 4,096 cores, and a test patch of 256 more.
        The attic is 18.0 °C at dawn, and will reach 22.0 °C.

        06:00  18.0 °C  driving at row 300 mA, column 300 mA, margin 80 mA
        09:15  19.4 °C  read 5 bytes at 9: "Cores"
        14:10  21.8 °C  wrote 5 bytes at 9, 8 cores flipped
        18:00  21.0 °C  retuned to row 290 mA, column 290 mA, margin 70 mA
        06:00  18.0 °C  retuned to row 300 mA, column 300 mA, margin 80 mA

        3 sweeps, 1,441 readings of the poem, 0 skipped while stopped.
        2 of 2 requests carried out, 0 late.
        At dawn, the poem reads as it was revised:

            What the Rings Keep

            All winter, by a lamp, I strung
            four thousand rings, and one by one
            I taught each ring a single thing:
            which way to lean, and how to cling.

            Now summer climbs the attic stair,
            and dust hangs golden in the air.
            To read a word, I wipe it clear,
            then write it back, and it's still here.

            So ask more softly as it warms,
            and at the worst, don't ask at all.
            The iron holds the line unread
            until the cool of evenfall.

        """,
    }
  })
}

test "a write and a read may cross from one mat into the next" with scenarios {
  arguments = "--dawn 20 --peak 20 --every 1440 --seed 1 --allowance 40"
  lines = [`07:00 write 510 "RING\n"`, "08:00 read 508 7"]
  start = "iron".repeat(127)
  expect_brief_day(arguments, lines, poem: "{start}iron\n", exit_code: 0, stdout: """
    A poem of 513 bytes, 8,192 cores, and a test patch of 256 more.
    The attic is 20.0 °C at dawn, and will reach 20.0 °C.

    06:00  20.0 °C  driving at row 290 mA, column 290 mA, margin 70 mA
    07:00  20.0 °C  wrote 5 bytes at 510, 17 cores flipped
    08:00  20.0 °C  read 7 bytes at 508: "irRING\\n"
    06:00  20.0 °C  driving at row 290 mA, column 290 mA, margin 70 mA

    2 sweeps, 1,441 readings of the poem, 0 skipped while stopped.
    2 of 2 requests carried out, 0 late.
    At dawn, the poem reads as it was revised:

        {start}irRING

    """)
}

test "a file with no requests is tallied, and leaves any poem as it was written" with scenarios {
  arguments = "--dawn 20 --peak 20 --every 1440 --seed 1 --allowance 40"
  poem = "\u{feff}The\tiron\r\n\r\n\u{1b}[2Jholds"
  expect_brief_day(arguments, ["# Nothing today."], poem, exit_code: 0, stdout: """
    A poem of 24 bytes, 4,096 cores, and a test patch of 256 more.
    The attic is 20.0 °C at dawn, and will reach 20.0 °C.

    06:00  20.0 °C  driving at row 290 mA, column 290 mA, margin 70 mA
    06:00  20.0 °C  driving at row 290 mA, column 290 mA, margin 70 mA

    2 sweeps, 1,441 readings of the poem, 0 skipped while stopped.
    0 of 0 requests carried out, 0 late.
    At dawn, the poem reads as it was written:

        The    iron

        �[2Jholds

    """)
}

// All that the command prints on days when the controller stops, restarts or refuses the poem.
import server/scenarios { CommandResult }
import ../main { expect_brief_day, run_poem, with_tool }

test "a day whose poem was never stored has no last sweep" with scenarios {
  expect_brief_day("--dawn 56 --peak 56 --every 30", exit_code: 3, stdout: """
    A poem of 32 bytes, 4,096 cores, and a test patch of 256 more.
    The attic is 56.0 °C at dawn, and will reach 56.0 °C.

    06:00  56.0 °C  STOPPED: margin 30 mA is under the 40 mA safety allowance

    1 sweep, 0 readings of the poem, 0 skipped while stopped.
    The poem was never stored: margin 30 mA is under the 40 mA safety allowance.

    """)
}

test "a refused dawn's plot shows its widest square, and no chosen currents" with scenarios {
  with_tool(() => {
    expect run_poem("--dawn 56 --peak 56") == CommandResult {
      exit_code: 3,
      stdout: """
        A poem of 32 bytes, 4,096 cores, and a test patch of 256 more.
        The attic is 56.0 °C at dawn, and will reach 56.0 °C.
        Plots:  . fails   * passes   # passes, within the margin   @ the chosen currents

        06:00  56.0 °C  STOPPED: margin 30 mA is under the 40 mA safety allowance
          column mA
            400 + . . . . . . . . . . . . . . . . . . . . . . . . . . . . . . . .
                | . . . . . . . . . . . . . . . . . . . . . . . . . . . . . . . .
                | . . . . . . . . . . . . . . . . . . . . . . . . . . . . . . . .
                | . . . . . . . . . . . . . . . . . . . . . . . . . . . . . . . .
                | . . . . . . . . . . . . . . . . . . . . . . . . . . . . . . . .
            350 + . . . . . . . . . . . . . . . . . . . . . . . . . . . . . . . .
                | . . . . . . . . . . . . . . . . . . . . . . . . . . . . . . . .
                | . . . . . . . . . . . . . . . . . . . . . . . . . . . . . . . .
                | . . . . . . . . . . . . . . . . . . . . . . . . . . . . . . . .
                | . . . . . . . . . . . . . . . . . . . . . . . . . . . . . . . .
            300 + . . . . . . . . . . . . . . . . . . . . . . . . . . . . . . . .
                | . . . . . . . . . . . . . . . . . . . . . . . . . . . . . . . .
                | . . . . . . . . . . . . . . . . . . . . . . . . . . . . . . . .
                | . . . . . . . . . . . . . . . . . . . . . . . . . . . . . . . .
                | . . . . . . . . . . . . . . . . . . . . . . . . . . . . . . . .
            250 + . . . . . . . . . . . . . . . . . . . . . . . . . . . . . . . .
                | . . . . . . . . . . . . . . . . . . . . . . . . . . . . . . . .
                | . . . . . . . . . . . . . . . . . . . . . . . . . . . . . . . .
                | * * * * * * * * * * * * * * . . . . . . . . . . . . . . . . . .
                | * * * * * * # # # # # # # * . . . . . . . . . . . . . . . . . .
            200 + * * * * * * # # # # # # # * . . . . . . . . . . . . . . . . . .
                | . * * * * * # # # # # # # * . . . . . . . . . . . . . . . . . .
                | . . * * * * # # # # # # # * . . . . . . . . . . . . . . . . . .
                | . . . * * * # # # # # # # * . . . . . . . . . . . . . . . . . .
                | . . . . * * # # # # # # # * . . . . . . . . . . . . . . . . . .
            150 + . . . . . * # # # # # # # * . . . . . . . . . . . . . . . . . .
                | . . . . . . * * * * * * * * . . . . . . . . . . . . . . . . . .
                | . . . . . . . * * * * * * * . . . . . . . . . . . . . . . . . .
                | . . . . . . . . * * * * * * . . . . . . . . . . . . . . . . . .
                | . . . . . . . . . * * * * * . . . . . . . . . . . . . . . . . .
            100 + . . . . . . . . . . * * * * . . . . . . . . . . . . . . . . . .
                | . . . . . . . . . . . * * * . . . . . . . . . . . . . . . . . .
                +---+---------+---------+---------+---------+---------+---------+
          row mA   100       150       200       250       300       350       400

        1 sweep, 0 readings of the poem, 0 skipped while stopped.
        The poem was never stored: margin 30 mA is under the 40 mA safety allowance.

        """,
    }
  })
}

test "a dawn at which only currents under 90 mA work names those that were swept" with scenarios {
  arguments = "--dawn 91 --peak 91 --every 30 --seed 1 --allowance 10"
  expect_brief_day(arguments, exit_code: 3, stdout: """
    A poem of 32 bytes, 4,096 cores, and a test patch of 256 more.
    The attic is 91.0 °C at dawn, and will reach 91.0 °C.

    06:00  91.0 °C  STOPPED: no pair of currents from 90 to 400 mA works on the test patch

    1 sweep, 0 readings of the poem, 0 skipped while stopped.
    The poem was never stored: no pair of currents from 90 to 400 mA works on the test patch.

    """)
}

test "a blank plot's reason names the swept currents, and a waiting request repeats it"
    with scenarios {
  arguments = "--dawn 54 --peak 100 --every 5000 --seed 1"
  expect_brief_day(arguments, [`15:00 write 0 "A"`], exit_code: 0, stdout: """
    A poem of 32 bytes, 4,096 cores, and a test patch of 256 more.
    The attic is 54.0 °C at dawn, and will reach 100.0 °C.

    06:00  54.0 °C  driving at row 190 mA, column 190 mA, margin 40 mA
    07:35  59.0 °C  STOPPED: margin 30 mA is under the 40 mA safety allowance (early sweep)
    08:22  64.0 °C  still stopped: margin 30 mA is under the 40 mA safety allowance (early sweep)
    08:59  69.0 °C  still stopped: margin 20 mA is under the 40 mA safety allowance (early sweep)
    09:44  74.0 °C  still stopped: margin 20 mA is under the 40 mA safety allowance (early sweep)
    10:33  79.0 °C  still stopped: margin 10 mA is under the 40 mA safety allowance (early sweep)
    11:17  84.1 °C  still stopped: margin 10 mA is under the 40 mA safety allowance (early sweep)
    11:52  89.2 °C  still stopped: margin 0 mA is under the 40 mA safety allowance (early sweep)
    13:17  94.2 °C  still stopped: no pair of currents from 90 to 400 mA works on the test patch (early sweep)
    14:30  99.2 °C  still stopped: no pair of currents from 90 to 400 mA works on the test patch (early sweep)
    15:00 100.0 °C  write of 1 byte at 0 waits: no pair of currents from 90 to 400 mA works on the test patch
    16:32  94.2 °C  still stopped: no pair of currents from 90 to 400 mA works on the test patch (early sweep)
    17:44  89.2 °C  still stopped: margin 0 mA is under the 40 mA safety allowance (early sweep)
    18:33  84.2 °C  still stopped: margin 10 mA is under the 40 mA safety allowance (early sweep)
    19:23  79.2 °C  still stopped: margin 10 mA is under the 40 mA safety allowance (early sweep)
    20:30  74.2 °C  still stopped: margin 20 mA is under the 40 mA safety allowance (early sweep)
    21:27  69.2 °C  still stopped: margin 20 mA is under the 40 mA safety allowance (early sweep)
    22:57  64.2 °C  still stopped: margin 30 mA is under the 40 mA safety allowance (early sweep)
    00:53  59.2 °C  still stopped: margin 30 mA is under the 40 mA safety allowance (early sweep)
    05:19  54.2 °C  still stopped: margin 40 mA is under the 50 mA needed to restart (early sweep)
    06:00  54.0 °C  RESTARTED at row 190 mA, column 190 mA, margin 40 mA (last sweep)
    06:00  54.0 °C  wrote 1 byte at 0, 3 cores flipped (asked at 15:00)

    20 sweeps, 96 readings of the poem, 1,345 skipped while stopped.
    1 of 1 request carried out, 1 late.
    At dawn, the poem reads as it was revised:

        Ahe iron holds
        the line unread.

    """)
}

test "a warm day with no stop has no last sweep" with scenarios {
  expect_brief_day("--dawn 50 --peak 52 --every 500", exit_code: 0, stdout: """
    A poem of 32 bytes, 4,096 cores, and a test patch of 256 more.
    The attic is 50.0 °C at dawn, and will reach 52.0 °C.

    06:00  50.0 °C  driving at row 200 mA, column 200 mA, margin 40 mA
    14:20  51.9 °C  retuned to row 190 mA, column 190 mA, margin 40 mA
    22:40  50.4 °C  retuned to row 200 mA, column 200 mA, margin 40 mA

    3 sweeps, 1,441 readings of the poem, 0 skipped while stopped.
    At dawn, the poem reads as it was written:

        The iron holds
        the line unread.

    """)
}

test "a day that restarted in the evening has no last sweep" with scenarios {
  expect_brief_day("--dawn 18 --peak 62 --every 500", exit_code: 0, stdout: """
    A poem of 32 bytes, 4,096 cores, and a test patch of 256 more.
    The attic is 18.0 °C at dawn, and will reach 62.0 °C.

    06:00  18.0 °C  driving at row 300 mA, column 300 mA, margin 80 mA
    07:38  23.0 °C  retuned to row 280 mA, column 280 mA, margin 70 mA (early sweep)
    08:26  28.1 °C  retuned to row 270 mA, column 270 mA, margin 70 mA (early sweep)
    09:06  33.1 °C  retuned to row 250 mA, column 250 mA, margin 60 mA (early sweep)
    09:53  38.1 °C  retuned to row 240 mA, column 240 mA, margin 60 mA (early sweep)
    10:46  43.1 °C  retuned to row 220 mA, column 220 mA, margin 50 mA (early sweep)
    11:27  48.1 °C  retuned to row 210 mA, column 210 mA, margin 50 mA (early sweep)
    12:08  53.1 °C  retuned to row 190 mA, column 190 mA, margin 40 mA (early sweep)
    13:35  58.1 °C  retuned to row 180 mA, column 180 mA, margin 40 mA (early sweep)
    14:20  60.9 °C  STOPPED: margin 30 mA is under the 40 mA safety allowance
    16:37  55.9 °C  still stopped: margin 40 mA is under the 50 mA needed to restart (early sweep)
    18:02  50.9 °C  still stopped: margin 40 mA is under the 50 mA needed to restart (early sweep)
    18:41  45.9 °C  RESTARTED at row 220 mA, column 220 mA, margin 50 mA (early sweep)
    19:43  40.9 °C  retuned to row 230 mA, column 230 mA, margin 50 mA (early sweep)
    20:47  35.9 °C  retuned to row 250 mA, column 250 mA, margin 60 mA (early sweep)
    21:47  30.9 °C  retuned to row 260 mA, column 260 mA, margin 60 mA (early sweep)
    22:40  28.4 °C  retuned to row 270 mA, column 270 mA, margin 70 mA
    00:42  23.4 °C  retuned to row 280 mA, column 280 mA, margin 70 mA (early sweep)
    04:52  18.4 °C  retuned to row 300 mA, column 300 mA, margin 80 mA (early sweep)

    19 sweeps, 1,180 readings of the poem, 261 skipped while stopped.
    At dawn, the poem reads as it was written:

        The iron holds
        the line unread.

    """)
}

test "a stopped controller sweeps once more at the closing dawn" with scenarios {
  usual = each("", "--seed 1 --allowance 40")
  expect_brief_day("--dawn 45 --peak 62 --every 500 {usual}", exit_code: 0, stdout: """
    A poem of 32 bytes, 4,096 cores, and a test patch of 256 more.
    The attic is 45.0 °C at dawn, and will reach 62.0 °C.

    06:00  45.0 °C  driving at row 220 mA, column 220 mA, margin 50 mA
    08:48  50.0 °C  retuned to row 200 mA, column 200 mA, margin 40 mA (early sweep)
    10:55  55.0 °C  retuned to row 190 mA, column 190 mA, margin 40 mA (early sweep)
    13:22  60.0 °C  STOPPED: margin 30 mA is under the 40 mA safety allowance (early sweep)
    14:20  61.6 °C  still stopped: margin 30 mA is under the 40 mA safety allowance
    18:23  56.6 °C  still stopped: margin 40 mA is under the 50 mA needed to restart (early sweep)
    20:54  51.6 °C  still stopped: margin 40 mA is under the 50 mA needed to restart (early sweep)
    22:40  49.0 °C  still stopped: margin 40 mA is under the 50 mA needed to restart
    06:00  45.0 °C  RESTARTED at row 220 mA, column 220 mA, margin 50 mA (last sweep)

    9 sweeps, 443 readings of the poem, 998 skipped while stopped.
    At dawn, the poem reads as it was written:

        The iron holds
        the line unread.

    """)
}

test "a scheduled sweep at the closing dawn restarts the controller with 40 mA" with scenarios {
  expect_brief_day("--dawn 49 --peak 62 --every 240", exit_code: 0, stdout: """
    A poem of 32 bytes, 4,096 cores, and a test patch of 256 more.
    The attic is 49.0 °C at dawn, and will reach 62.0 °C.

    06:00  49.0 °C  driving at row 200 mA, column 200 mA, margin 40 mA
    09:23  54.0 °C  retuned to row 190 mA, column 190 mA, margin 40 mA (early sweep)
    10:00  55.1 °C  driving at row 190 mA, column 190 mA, margin 40 mA
    13:08  60.1 °C  STOPPED: margin 30 mA is under the 40 mA safety allowance (early sweep)
    14:00  61.5 °C  still stopped: margin 30 mA is under the 40 mA safety allowance
    18:00  58.8 °C  still stopped: margin 30 mA is under the 40 mA safety allowance
    21:04  53.8 °C  still stopped: margin 40 mA is under the 50 mA needed to restart (early sweep)
    22:00  52.5 °C  still stopped: margin 40 mA is under the 50 mA needed to restart
    02:00  49.8 °C  still stopped: margin 40 mA is under the 50 mA needed to restart
    06:00  49.0 °C  RESTARTED at row 200 mA, column 200 mA, margin 40 mA

    10 sweeps, 429 readings of the poem, 1,012 skipped while stopped.
    At dawn, the poem reads as it was written:

        The iron holds
        the line unread.

    """)
}

test "a last sweep restarts the controller with 40 mA" with scenarios {
  expect_brief_day("--dawn 50 --peak 62 --every 500", exit_code: 0, stdout: """
    A poem of 32 bytes, 4,096 cores, and a test patch of 256 more.
    The attic is 50.0 °C at dawn, and will reach 62.0 °C.

    06:00  50.0 °C  driving at row 200 mA, column 200 mA, margin 40 mA
    09:36  55.0 °C  retuned to row 190 mA, column 190 mA, margin 40 mA (early sweep)
    12:55  60.0 °C  STOPPED: margin 30 mA is under the 40 mA safety allowance (early sweep)
    14:20  61.7 °C  still stopped: margin 30 mA is under the 40 mA safety allowance
    19:10  56.7 °C  still stopped: margin 40 mA is under the 50 mA needed to restart (early sweep)
    22:40  52.8 °C  still stopped: margin 40 mA is under the 50 mA needed to restart
    06:00  50.0 °C  RESTARTED at row 200 mA, column 200 mA, margin 40 mA (last sweep)

    7 sweeps, 416 readings of the poem, 1,025 skipped while stopped.
    At dawn, the poem reads as it was written:

        The iron holds
        the line unread.

    """)
}

test "40 mA doesn't restart the controller 17 minutes before the closing dawn" with scenarios {
  expect_brief_day("--dawn 54 --peak 100 --seed 7 --every 5000", exit_code: 0, stdout: """
    A poem of 32 bytes, 4,096 cores, and a test patch of 256 more.
    The attic is 54.0 °C at dawn, and will reach 100.0 °C.

    06:00  54.0 °C  driving at row 190 mA, column 190 mA, margin 40 mA
    07:33  59.0 °C  STOPPED: margin 30 mA is under the 40 mA safety allowance (early sweep)
    08:21  64.0 °C  still stopped: margin 30 mA is under the 40 mA safety allowance (early sweep)
    09:02  69.0 °C  still stopped: margin 20 mA is under the 40 mA safety allowance (early sweep)
    09:46  74.0 °C  still stopped: margin 20 mA is under the 40 mA safety allowance (early sweep)
    10:36  79.0 °C  still stopped: margin 10 mA is under the 40 mA safety allowance (early sweep)
    11:23  84.0 °C  still stopped: margin 10 mA is under the 40 mA safety allowance (early sweep)
    12:06  89.0 °C  still stopped: margin 0 mA is under the 40 mA safety allowance (early sweep)
    13:12  94.0 °C  still stopped: no pair of currents from 90 to 400 mA works on the test patch (early sweep)
    14:43  99.0 °C  still stopped: no pair of currents from 90 to 400 mA works on the test patch (early sweep)
    16:34  94.0 °C  still stopped: no pair of currents from 90 to 400 mA works on the test patch (early sweep)
    17:34  89.0 °C  still stopped: margin 0 mA is under the 40 mA safety allowance (early sweep)
    18:26  84.0 °C  still stopped: margin 10 mA is under the 40 mA safety allowance (early sweep)
    19:23  79.0 °C  still stopped: margin 10 mA is under the 40 mA safety allowance (early sweep)
    20:09  74.0 °C  still stopped: margin 20 mA is under the 40 mA safety allowance (early sweep)
    21:22  69.0 °C  still stopped: margin 20 mA is under the 40 mA safety allowance (early sweep)
    22:55  64.0 °C  still stopped: margin 30 mA is under the 40 mA safety allowance (early sweep)
    00:52  59.0 °C  still stopped: margin 30 mA is under the 40 mA safety allowance (early sweep)
    05:43  54.0 °C  still stopped: margin 40 mA is under the 50 mA needed to restart (early sweep)
    06:00  54.0 °C  RESTARTED at row 190 mA, column 190 mA, margin 40 mA (last sweep)

    20 sweeps, 94 readings of the poem, 1,347 skipped while stopped.
    At dawn, the poem reads as it was written:

        The iron holds
        the line unread.

    """)
}

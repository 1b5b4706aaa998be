// All that the command prints on tended days with a chosen allowance.
import server/scenarios
import ../main { expect_brief_day }

const ring_requests: [Str] = [`14:10 write 4 "ring"`, "15:00 read 0 14"]

test "a dawn without the allowance doesn't store the poem" with scenarios {
  arguments = "--dawn 45 --peak 62 --every 30 --seed 1 --allowance 60"
  expect_brief_day(arguments, exit_code: 3, stdout: """
    A poem of 32 bytes, 4,096 cores, and a test patch of 256 more.
    The attic is 45.0 °C at dawn, and will reach 62.0 °C.

    06:00  45.0 °C  STOPPED: margin 50 mA is under the 60 mA safety allowance

    1 sweep, 0 readings of the poem, 0 skipped while stopped.
    The poem was never stored: margin 50 mA is under the 60 mA safety allowance.

    """)
}

test "with an allowance of 30 mA, the usual afternoon brings no stop" with scenarios {
  arguments = "--dawn 18 --peak 62 --every 240 --seed 1 --allowance 30"
  expect_brief_day(arguments, ring_requests, exit_code: 0, stdout: """
    A poem of 32 bytes, 4,096 cores, and a test patch of 256 more.
    The attic is 18.0 °C at dawn, and will reach 62.0 °C.

    06:00  18.0 °C  driving at row 300 mA, column 300 mA, margin 80 mA
    07:38  23.0 °C  retuned to row 280 mA, column 280 mA, margin 70 mA (early sweep)
    08:26  28.1 °C  retuned to row 270 mA, column 270 mA, margin 70 mA (early sweep)
    09:06  33.1 °C  retuned to row 250 mA, column 250 mA, margin 60 mA (early sweep)
    09:53  38.1 °C  retuned to row 240 mA, column 240 mA, margin 60 mA (early sweep)
    10:00  38.9 °C  retuned to row 230 mA, column 230 mA, margin 50 mA
    10:55  43.9 °C  retuned to row 220 mA, column 220 mA, margin 50 mA (early sweep)
    11:33  49.0 °C  retuned to row 200 mA, column 200 mA, margin 40 mA (early sweep)
    12:36  54.0 °C  retuned to row 190 mA, column 190 mA, margin 40 mA (early sweep)
    13:45  59.0 °C  retuned to row 170 mA, column 170 mA, margin 30 mA (early sweep)
    14:00  60.5 °C  driving at row 170 mA, column 170 mA, margin 30 mA
    14:10  60.7 °C  wrote 4 bytes at 4, 11 cores flipped
    15:00  62.0 °C  read 14 bytes at 0: "The ring holds"
    16:40  55.5 °C  retuned to row 190 mA, column 190 mA, margin 40 mA (early sweep)
    18:00  51.2 °C  retuned to row 200 mA, column 200 mA, margin 40 mA
    18:39  46.2 °C  retuned to row 210 mA, column 210 mA, margin 40 mA (early sweep)
    19:38  41.2 °C  retuned to row 230 mA, column 230 mA, margin 50 mA (early sweep)
    20:44  36.2 °C  retuned to row 240 mA, column 240 mA, margin 50 mA (early sweep)
    21:43  31.2 °C  retuned to row 260 mA, column 260 mA, margin 60 mA (early sweep)
    22:00  29.8 °C  driving at row 260 mA, column 260 mA, margin 60 mA
    00:06  24.8 °C  retuned to row 280 mA, column 280 mA, margin 70 mA (early sweep)
    02:00  21.0 °C  retuned to row 290 mA, column 290 mA, margin 70 mA
    06:00  18.0 °C  retuned to row 300 mA, column 300 mA, margin 80 mA

    21 sweeps, 1,441 readings of the poem, 0 skipped while stopped.
    2 of 2 requests carried out, 0 late.
    At dawn, the poem reads as it was revised:

        The ring holds
        the line unread.

    """)
}

test "a stop's reasons give the allowance, and 10 mA more for a restart" with scenarios {
  arguments = "--dawn 50 --peak 85 --every 240 --seed 1 --allowance 20"
  expect_brief_day(arguments, ring_requests, exit_code: 0, stdout: """
    A poem of 32 bytes, 4,096 cores, and a test patch of 256 more.
    The attic is 50.0 °C at dawn, and will reach 85.0 °C.

    06:00  50.0 °C  driving at row 200 mA, column 200 mA, margin 40 mA
    07:54  55.0 °C  retuned to row 190 mA, column 190 mA, margin 40 mA (early sweep)
    08:45  60.0 °C  retuned to row 170 mA, column 170 mA, margin 30 mA (early sweep)
    09:41  65.0 °C  retuned to row 160 mA, column 160 mA, margin 30 mA (early sweep)
    10:00  66.6 °C  retuned to row 150 mA, column 150 mA, margin 30 mA
    11:06  71.7 °C  retuned to row 130 mA, column 130 mA, margin 20 mA (early sweep)
    11:51  76.7 °C  retuned to row 120 mA, column 120 mA, margin 20 mA (early sweep)
    13:32  81.7 °C  STOPPED: margin 10 mA is under the 20 mA safety allowance (early sweep)
    14:00  83.8 °C  still stopped: margin 10 mA is under the 20 mA safety allowance
    14:10  83.9 °C  write of 4 bytes at 4 waits: margin 10 mA is under the 20 mA safety allowance
    15:00  85.0 °C  read of 14 bytes at 0 waits: margin 10 mA is under the 20 mA safety allowance
    16:51  78.8 °C  still stopped: margin 10 mA is under the 20 mA safety allowance (early sweep)
    18:00  76.4 °C  still stopped: margin 10 mA is under the 20 mA safety allowance
    18:49  71.4 °C  still stopped: margin 20 mA is under the 30 mA needed to restart (early sweep)
    20:15  66.4 °C  still stopped: margin 20 mA is under the 30 mA needed to restart (early sweep)
    21:29  61.4 °C  RESTARTED at row 170 mA, column 170 mA, margin 30 mA (early sweep)
    21:29  61.4 °C  wrote 4 bytes at 4, 11 cores flipped (asked at 14:10)
    21:29  61.4 °C  read 14 bytes at 0: "The ring holds" (asked at 15:00)
    22:00  59.4 °C  driving at row 170 mA, column 170 mA, margin 30 mA
    00:38  54.4 °C  retuned to row 190 mA, column 190 mA, margin 40 mA (early sweep)
    02:00  52.4 °C  driving at row 190 mA, column 190 mA, margin 40 mA
    06:00  50.0 °C  retuned to row 200 mA, column 200 mA, margin 40 mA

    18 sweeps, 964 readings of the poem, 477 skipped while stopped.
    2 of 2 requests carried out, 2 late.
    At dawn, the poem reads as it was revised:

        The ring holds
        the line unread.

    """)
}

test "a chosen allowance is enough for a restart at the closing dawn" with scenarios {
  arguments = "--dawn 32 --peak 45 --every 500 --seed 1 --allowance 60"
  expect_brief_day(arguments, ring_requests, exit_code: 0, stdout: """
    A poem of 32 bytes, 4,096 cores, and a test patch of 256 more.
    The attic is 32.0 °C at dawn, and will reach 45.0 °C.

    06:00  32.0 °C  driving at row 250 mA, column 250 mA, margin 60 mA
    09:23  37.0 °C  retuned to row 240 mA, column 240 mA, margin 60 mA (early sweep)
    11:54  42.0 °C  STOPPED: margin 50 mA is under the 60 mA safety allowance (early sweep)
    14:10  44.6 °C  write of 4 bytes at 4 waits: margin 50 mA is under the 60 mA safety allowance
    14:20  44.7 °C  still stopped: margin 50 mA is under the 60 mA safety allowance
    15:00  45.0 °C  read of 14 bytes at 0 waits: margin 50 mA is under the 60 mA safety allowance
    18:54  39.7 °C  still stopped: margin 50 mA is under the 60 mA safety allowance (early sweep)
    22:40  35.0 °C  still stopped: margin 60 mA is under the 70 mA needed to restart
    06:00  32.0 °C  RESTARTED at row 250 mA, column 250 mA, margin 60 mA (last sweep)
    06:00  32.0 °C  wrote 4 bytes at 4, 11 cores flipped (asked at 14:10)
    06:00  32.0 °C  read 14 bytes at 0: "The ring holds" (asked at 15:00)

    7 sweeps, 355 readings of the poem, 1,086 skipped while stopped.
    2 of 2 requests carried out, 2 late.
    At dawn, the poem reads as it was revised:

        The ring holds
        the line unread.

    """)
}

test "driving with 10 mA brings a sweep after 2.5 °C of warming, and a stop doesn't"
    with scenarios {
  arguments = "--dawn 76 --peak 92 --every 5000 --seed 1 --allowance 10"
  expect_brief_day(arguments, exit_code: 0, stdout: """
    A poem of 32 bytes, 4,096 cores, and a test patch of 256 more.
    The attic is 76.0 °C at dawn, and will reach 92.0 °C.

    06:00  76.0 °C  driving at row 120 mA, column 120 mA, margin 10 mA
    08:01  78.5 °C  retuned to row 110 mA, column 110 mA, margin 10 mA (early sweep)
    08:55  81.0 °C  driving at row 110 mA, column 110 mA, margin 10 mA (early sweep)
    09:58  83.5 °C  retuned to row 100 mA, column 100 mA, margin 10 mA (early sweep)
    11:08  86.0 °C  STOPPED: margin 0 mA is under the 10 mA safety allowance (early sweep)
    13:47  91.0 °C  still stopped: no pair of currents from 90 to 400 mA works on the test patch (early sweep)
    18:43  86.0 °C  still stopped: margin 0 mA is under the 10 mA safety allowance (early sweep)
    21:34  81.0 °C  still stopped: margin 10 mA is under the 20 mA needed to restart (early sweep)
    05:19  76.0 °C  still stopped: margin 10 mA is under the 20 mA needed to restart (early sweep)
    06:00  76.0 °C  RESTARTED at row 120 mA, column 120 mA, margin 10 mA (last sweep)

    10 sweeps, 309 readings of the poem, 1,132 skipped while stopped.
    At dawn, the poem reads as it was written:

        The iron holds
        the line unread.

    """)
}

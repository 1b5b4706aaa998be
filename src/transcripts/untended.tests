// All that the command prints on untended days.
import server/scenarios { CommandResult, run_command }
import ../main { expect_brief_day, with_tool }

test "an untended poem is stored with the allowance" with scenarios {
  arguments = "--dawn 60 --peak 62 --untended --seed 1 --allowance 30"
  expect_brief_day(arguments, exit_code: 0, stdout: """
    A poem of 32 bytes, 4,096 cores, and a test patch of 256 more.
    The attic is 60.0 °C at dawn, and will reach 62.0 °C.

    06:00  60.0 °C  driving at row 170 mA, column 170 mA, margin 30 mA

    1 sweep, 1,441 readings of the poem, 0 skipped while stopped.
    At dawn, the poem reads as it was written:

        The iron holds
        the line unread.

    """)
}

test "an untended day shows its first wrong reading, and exits with 1" with scenarios {
  with_tool(() => {
    expect run_command("haiku -b --untended --every 1") == CommandResult {
      exit_code: 1,
      stdout: """
        A poem of 30 bytes, 4,096 cores, and a test patch of 256 more.
        The attic is 18.0 °C at dawn, and will reach 62.0 °C.

        06:00  18.0 °C  driving at row 300 mA, column 300 mA, margin 80 mA

        1 sweep, 243 readings of the poem, 0 skipped while stopped.
        At 10:02, the poem is DAMAGED:

            ��������tes
            the�iron re�emcers

        """,
    }
  })
}

test "an untended day makes no request after its first wrong reading" with scenarios {
  lines = ["06:30 read 4 4", `06:45 write 4 "iron"`, `20:00 write 4 "ring"`]
  expect_brief_day("--untended --seed 2", lines, exit_code: 1, stdout: """
    A poem of 32 bytes, 4,096 cores, and a test patch of 256 more.
    The attic is 18.0 °C at dawn, and will reach 62.0 °C.

    06:00  18.0 °C  driving at row 300 mA, column 300 mA, margin 80 mA
    06:30  19.1 °C  read 4 bytes at 4: "iron"
    06:45  19.6 °C  wrote 4 bytes at 4, 0 cores flipped

    1 sweep, 248 readings of the poem, 0 skipped while stopped.
    2 of 3 requests carried out, 0 late.
    At 10:07, the poem is DAMAGED:

        The iron holds�the"line unread/

    """)
}

test "an untended read can be wrong on a day that ends intact" with scenarios {
  zeros = `"\x00\x00\x00\x00"`
  lines = ["06:00 write 0 {zeros}", `15:00 write 0 "A"`, "15:00 read 0 4", "15:00 write 0 {zeros}"]
  expect_brief_day("--untended", lines, poem: "", exit_code: 0, stdout: """
    A poem of 0 bytes, 4,096 cores, and a test patch of 256 more.
    The attic is 18.0 °C at dawn, and will reach 62.0 °C.

    06:00  18.0 °C  driving at row 300 mA, column 300 mA, margin 80 mA
    06:00  18.0 °C  wrote 4 bytes at 0, 0 cores flipped
    15:00  62.0 °C  wrote 1 byte at 0, 126 cores flipped
    15:00  62.0 °C  read 4 bytes at 0: "\\xff\\xff\\xff\\xff"
    15:00  62.0 °C  wrote 4 bytes at 0, 2,080 cores flipped

    1 sweep, 1,441 readings of the poem, 0 skipped while stopped.
    4 of 4 requests carried out, 0 late.
    At dawn, the poem reads as it was revised:

        ����

    """)
}

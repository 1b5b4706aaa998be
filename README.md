# Core Memory in the Attic

Someone wove a core memory, stored a poem in it, and left it in an attic on a hot day. `attic`
simulates the memory from one dawn to the next, and runs the controller that has to keep the poem
safe.

*Core memory* is how early computers remembered. Each bit is a tiny magnetic ring, called a core,
that's threaded where a row wire crosses a column wire. A core flips when the current through it
reaches its *threshold*. To flip just one, the controller sends a *half current* along its row and
another along its column. Either is too weak alone, so only the core that gets both flips. Reading a
core clears it, so the controller then writes it back.

Currents that are too weak miss the chosen core, and ones that are too strong flip others along the
wires. The *margin* is how far both currents could stray, in milliamps (mA), and still work.
Thresholds fall as the cores warm, so the currents that work at dawn would spoil the poem by noon.

So every half hour the controller makes a *sweep*. It tries pairs of currents on a spare *test patch*
of cores, and moves to the middle of those that work. If the margin is under a *safety allowance*, it
stops, says why, and waits for the attic to cool. The cores need no current to keep the poem.

## Running a day
Build the program, and run a day with the built-in poem:

    stet build -o tmp/attic
    tmp/attic --brief

It prints a line for each sweep, and ends with a tally and the poem. These are some of its lines:

    06:00  18.0 °C  driving at row 300 mA, column 300 mA, margin 80 mA
    10:00  38.9 °C  retuned to row 230 mA, column 230 mA, margin 50 mA
    14:00  60.5 °C  STOPPED: margin 30 mA is under the 40 mA safety allowance
    18:30  47.3 °C  RESTARTED at row 210 mA, column 210 mA, margin 50 mA

    49 sweeps, 1,171 readings of the poem, 270 skipped while stopped.
    At dawn, the poem reads as it was written:

A *reading* is a check of the whole poem. One is due each minute, which makes 1,441 with both dawns.

Here are some other days to try:

    tmp/attic                                # Draw a plot of each sweep.
    tmp/attic SPEC.md --peak 45 --every 60   # Keep any file as the poem, on a milder day.
    tmp/attic --brief --allowance 30         # Accept less margin, and work all afternoon.
    tmp/attic --brief --untended --seed 2    # Never retune, and see the poem spoil.

An *untended* day shows what the controller is for. It keeps the dawn's currents, ends at the first
wrong reading, and prints that. Every other day is *tended*.

`--help` lists the options. One that takes a value may be given only once, and a repeat is refused,
even with the same value. `--brief` and `--untended` may be repeated.

The exit code is 0 if the poem is read back intact at the end, 1 if it's damaged, 2 for a bad
option, an unreadable file or a faulty request, and 3 if the dawn had too little margin to store it.
If the output can't be written, as on a full disk, a day that would have exited with 0 exits with
101, and any other keeps its 1 or 3. A closed pipe ends any day with 141.

## Reading a shmoo plot
A *shmoo plot* shows which pairs of currents worked in a sweep. This is the first one that
`tmp/attic` prints:

    06:00  18.0 °C  driving at row 300 mA, column 300 mA, margin 80 mA
      column mA
        400 + . . . . . . . . . . . . . . . . . . . . . . . . . . . . . . . .
            | . . . . . . . . . . . . . . . . . . . . . . . . . . . . . . . .
            | * * * * * * * * * * * * * # # # # # # # # # # # # # # # # # . .
            | * * * * * * * * * * * * * # # # # # # # # # # # # # # # # # . .
            | * * * * * * * * * * * * * # # # # # # # # # # # # # # # # # . .
        350 + * * * * * * * * * * * * * # # # # # # # # # # # # # # # # # . .
            | . * * * * * * * * * * * * # # # # # # # # # # # # # # # # # . .
            | . . * * * * * * * * * * * # # # # # # # # # # # # # # # # # . .
            | . . . * * * * * * * * * * # # # # # # # # # # # # # # # # # . .
            | . . . . * * * * * * * * * # # # # # # # # # # # # # # # # # . .
        300 + . . . . . * * * * * * * * # # # # # # # # @ # # # # # # # # . .
            | . . . . . . * * * * * * * # # # # # # # # # # # # # # # # # . .
            | . . . . . . . * * * * * * # # # # # # # # # # # # # # # # # . .
            | . . . . . . . . * * * * * # # # # # # # # # # # # # # # # # . .
            | . . . . . . . . . * * * * # # # # # # # # # # # # # # # # # . .
        250 + . . . . . . . . . . * * * # # # # # # # # # # # # # # # # # . .
            | . . . . . . . . . . . * * # # # # # # # # # # # # # # # # # . .
            | . . . . . . . . . . . . * # # # # # # # # # # # # # # # # # . .
            | . . . . . . . . . . . . . # # # # # # # # # # # # # # # # # . .
            | . . . . . . . . . . . . . . * * * * * * * * * * * * * * * * . .
        200 + . . . . . . . . . . . . . . . * * * * * * * * * * * * * * * . .
            | . . . . . . . . . . . . . . . . * * * * * * * * * * * * * * . .
            | . . . . . . . . . . . . . . . . . * * * * * * * * * * * * * . .
            | . . . . . . . . . . . . . . . . . . * * * * * * * * * * * * . .
            | . . . . . . . . . . . . . . . . . . . * * * * * * * * * * * . .
        150 + . . . . . . . . . . . . . . . . . . . . * * * * * * * * * * . .
            | . . . . . . . . . . . . . . . . . . . . . * * * * * * * * * . .
            | . . . . . . . . . . . . . . . . . . . . . . * * * * * * * * . .
            | . . . . . . . . . . . . . . . . . . . . . . . * * * * * * * . .
            | . . . . . . . . . . . . . . . . . . . . . . . . * * * * * * . .
        100 + . . . . . . . . . . . . . . . . . . . . . . . . . * * * * * . .
            | . . . . . . . . . . . . . . . . . . . . . . . . . . * * * * . .
            +---+---------+---------+---------+---------+---------+---------+
      row mA   100       150       200       250       300       350       400

The row's current runs to the right and the column's runs upward, each from 90 to 400 mA in steps of
10 mA. A `.` is a pair that failed, and every other mark is a pass. The passes make a triangle, which
the plot's edges cut short here. Above it or to its right, one half current is strong enough to flip
a core alone. Below its slope, the two together are too weak.

The `#` marks are the largest square of passes, and the `@` at its center is the pair that the
controller chose. The square reaches eight steps each way, so the margin is 80 mA. The edge of the
plot counts as a failure. As the attic warms, the triangle shrinks and slides to the lower left.
While the controller is stopped, there's no `@`.

## Reading and revising the poem
`--requests FILE` reads and writes the poem at times that you choose. Each line has a time, `read` or
`write`, the address of a byte, and then a length or a text:

    cat > tmp/requests.txt <<'END'
    # Read one word of the title, and later change it.
    09:15 read 9 5
    14:10 write 9 "Rings"
    END
    tmp/attic --brief --requests tmp/requests.txt

While the controller is stopped, requests wait in order for the restart:

    09:15  34.1 °C  read 5 bytes at 9: "Cores"
    14:10  60.7 °C  write of 5 bytes at 9 waits: margin 30 mA is under the 40 mA safety allowance
    18:30  47.3 °C  wrote 5 bytes at 9, 8 cores flipped (asked at 14:10)

On an untended day they never wait, whatever harm they do. Only readings are judged, so a requested
read can come back wrong on such a day without ending it.

Requests are made in order of time, from 06:00 round to 05:59, and ties go in the file's order. If a
line breaks one of these rules, it's named, and the day isn't run:
- A read has to lie inside the poem as earlier requests leave it. A write starts inside it or right
  at its end, and may lengthen it to fill the cores that were woven.
- Text stands for its own bytes, with the escapes `\n`, `\"`, `\\` and `\xHH`.
- Lines end in LF or CR LF, and CR alone doesn't end one. So that it can't hide a request, a comment
  may have nothing but whitespace after a CR. A CR inside quoted text stands for itself.
- One UTF-8 byte order mark at the very start of the file is ignored, and changes no line's number.
  Anywhere else it's three ordinary bytes.

## When the controller sweeps, stops and restarts
`--allowance` may be 10, 20, 30, 40, 50 or 60 mA, and is 40 by default. The poem is stored if the
dawn's sweep finds that much margin, which is all that the allowance decides on an untended day. On a
tended one, the controller stops when a sweep finds less. It goes on sweeping, and restarts when it
finds 10 mA more than the allowance, or just the allowance at the closing dawn.

Besides its schedule, it makes an "early sweep" once the attic is 5 °C warmer or cooler than at the
last one. While it's driving with a margin of only 10 mA, 2.5 °C of warming is enough. If it's
stopped at the closing dawn and no sweep is due, it makes a "last sweep" before the final reading.

## The model
- The cores are woven in mats of 64 by 64, as many as the poem needs. Each has a threshold of
  400 ± 30 mA at 20 °C, which falls by 4 mA a degree. Below its threshold, a core doesn't change.
- The test patch has 256 cores on wires of their own. Two of them match the memory's lowest and
  highest thresholds, and the others may be more extreme. So a stop can come a little before the
  memory needs it: `--dawn 56 --peak 56` refuses a poem that the memory itself has the margin for.
- A margin counts only as far as the plot's edge. So above 85 °C, a stop's reason can understate the
  real margin, and `--allowance 10` can refuse a poem although the cores have that much.
- By default the attic climbs from 18 °C at 06:00 to 62 °C at 15:00, with a few clouds, and cools all
  night. The closing dawn is always as cool as the first.

The default day takes about a tenth of a second, and one with a poem of 100 KB about eight seconds.
10,000 requests on the built-in poem take under half a second. An untended day can be far slower
once its currents stop working, since each pulse then flips cores all along its wires. A poem of
100 KB whose bits are all the same can take two minutes, and 10,000 requests for the whole memory in
one hot minute can take 25 seconds.

## What's proved
The compiler proves these promises for every poem, seed, allowance, schedule, file of requests and
weather that the model allows. None of them relies on a check at run time.

1. **Your poem comes back.** On a tended day, a poem that was stored is read back intact at the
   closing dawn, with all your revisions, however hot the afternoon. The cores still hold it then.
2. **Only your writes change it.** On such a day it's stored once, and each write changes only its
   own cores. Every read comes from the cores, and gives the poem with all earlier writes applied.
3. **No request is lost.** Unless the file is refused, each line that isn't blank or a comment gives
   a request. If a tended day stores the poem, each is carried out exactly once, in order, at the
   first minute from its time when the controller is driving.
4. **The controller doesn't stop without cause.** It stops exactly when a sweep finds less than the
   allowance, and never below 55 °C by default. That limit is 10 °C lower for each 10 mA more of
   allowance, and 10 °C higher for each 10 mA less. A dawn below it always stores the poem.
5. **The exit code tells the truth.** The command runs the day that you asked for, and exits with 0,
   1 or 3 according to how it ended. A file that's refused gives 2, and nothing of the day is printed.

These are proved too, and `stet prove --list-claims` gives the exact words of every claim:
- With currents that work, a read leaves every core as it was, and a write changes no other core.
- A sweep pulses only the patch, and records a pass exactly where the currents work for all of it.
- The controller chooses the center of a largest square of passes. The memory has that margin too,
  and the currents still work until the next sweep, though drift can use up to 20 mA of the margin.
- It sweeps and restarts just when this page says. While it's stopped it sends the memory no pulse,
  and the reason that it records is true of its last sweep.
- An untended day stores the poem on the same dawns, makes each request in its own minute, and ends
  at the first wrong reading. None is wrong if the attic warms by at most 2.5 °C for each 10 mA of
  the allowance.
- The program's own code never panics.

The proofs are about this model, in which the patch and the memory are always at one temperature.
They don't cover time, running out of memory on a huge poem, or output that can't be written.

## What's only tested
- **Nearly all that's printed is only tested.** That includes the drawn plots, the wording of the
  reasons, each request's line, the tally and the quoted poem. Tended days are compared in full with
  a separate plain version, which takes only its cores and weather from the program. They are the
  default day, some extreme ones, and generated ones with sweeps at least two hours apart. Untended
  days are checked by examples, and the words of each reason are tried on the patch's cores.
- **That a line becomes the request that it spells is only tested,** on generated files. So is
  accepting every well-formed line, and naming the faulty one.
- **The rest is tested mostly by examples.** That covers the command line and its defaults, the
  spread of the thresholds, the shape of the weather, the choice among equally wide squares, the
  exit codes on a full disk, and speed with 100 KB poems and with 10,000 requests.

## Finding your way in the code
`stet prove` checks the claims, and `stet test --scripts` runs the tests. SPEC.md is the owner's
brief, and NOTES.md has the rules that must always hold and the finer points that this page omits.

| In src/ | What it does |
|-|-|
| plane, loom, memory, weather | They simulate the cores, their weaving, bytes in them, and the attic. |
| shmoo, tuning, controller | They sweep the patch, find the plot's middle, and decide whether to drive. |
| margin | It defines a margin, and proves what a plot says about one. |
| requests, queue, flips | They parse requests, carry them out, and count the cores that a write flips. |
| tended, untended, day | They run each kind of day, and say how a day can end. |
| main, printer, report | They read the command line, print the day, and choose its words. |

A module's tests are beside it. src/transcripts/ has whole days as they're printed, and
src/against_plain_day.tests compares the command with the plain version in src/plain_day.tests. That
version and the spec functions repeat some of the code on purpose, so that one slip can't change both.

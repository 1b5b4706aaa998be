# Core Memory in the Attic

Someone wove a core memory, stored a poem in it, and left it in an attic on a hot day. `attic`
simulates the cores and runs their controller from one dawn to the next. Every half hour the
controller sweeps both drive currents over a test patch, prints a shmoo plot, and moves to the
middle of the passing region. When too little margin remains it stops, says why, and waits for the
evening.

    stet build -o tmp/attic

    tmp/attic                                      # the whole day, with 49 plots
    tmp/attic --brief                              # a line for each sweep
    tmp/attic --brief --untended --seed 2          # never retune, and see the poem spoil
    tmp/attic SPEC.md --peak 45 --every 60         # your own poem, on a milder day

Some of the lines from `--brief`:

    06:00  18.0 °C  driving at row 300 mA, column 300 mA, margin 80 mA
    10:00  38.9 °C  retuned to row 230 mA, column 230 mA, margin 50 mA
    14:00  60.5 °C  STOPPED: margin 30 mA is under the 40 mA safety allowance
    18:30  47.3 °C  RESTARTED at row 210 mA, column 210 mA, margin 50 mA

`--help` lists the options. The exit code is 0 if the poem is read back intact at the end, 1 if it's
damaged, 2 for a bad option or an unreadable file, and 3 if the controller couldn't store the poem
or was stopped when the day ended. The default day takes about a tenth of a second, and a day with a
poem of 100 KB about eight seconds.

## The model
- **Cores** are woven in mats of 64 by 64, as many as the poem needs. Each switches at 400 ± 30 mA at
  20 °C, and 4 mA sooner for each degree warmer. Below its threshold, a core doesn't change at all.
- **The working margin** is where the two half currents together switch the hardest core, and neither
  alone switches the softest. That's the triangle in each plot. It shrinks as the attic warms.
- **The test patch** has 256 cores on wires of their own, including a match for the memory's softest
  and hardest. The controller learns about cores only by pulsing them.
- **The middle** is the center of the largest square of passes, and its margin is how far both
  currents could stray inside that square. The safety allowance is 40 mA, and 50 mA after a stop.
- **The weather** climbs from 18 °C at 06:00 to 62 °C at 15:00, with a few clouds, and cools all
  night. The controller also sweeps early if its thermometer has moved 5 °C since the last sweep.

## What's proved
These hold for every poem, seed and sequence of temperatures that the model allows.
- A pulse switches exactly the cores whose thresholds it reaches, and is sensed only if one switched.
- With currents inside the working margin, a read returns what's stored and leaves every core as it
  was, and a write stores its bytes and changes no other core.
- Sweeping and retuning change no bit of the memory.
- A sweep records a pass exactly where the currents work for every core of the patch.
- The controller chooses the center of a largest square of passes. It stops exactly when that margin
  is under what's needed, and the reason that it records is true of the sweep.
- While it's stopped, reads and writes are refused, and send no pulse. Otherwise they succeed, with
  currents at least 20 mA inside the memory's own margin. So no reading on a tended day is wrong.

## What's only tested
The threshold's formula, the drivers' currents and the margin that's needed to run or restart, which
the proofs take as given; which of several equally wide squares is chosen; that the day reads the
poem every minute; the shape of the weather; the drawing of the plots and the wording of the
messages; the command line; `--untended`; and speed. A few indexes and sums are checked at run time.

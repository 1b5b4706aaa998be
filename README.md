# Core Memory in the Attic

Someone wove a core memory, stored a poem in it, and left it in an attic on a hot day. `attic`
simulates the cores and runs their controller from one dawn to the next. Every half hour the
controller sweeps both drive currents over a test patch, prints a shmoo plot, and moves to the
middle of the passing region. When too little margin remains it stops, says why, and waits for the
evening.

    stet build -o tmp/attic

    tmp/attic                                      # the whole day, with 49 plots
    tmp/attic --brief                              # a line for each sweep
    tmp/attic --brief --untended --seed 2          # never retune, and see the poem spoil
    tmp/attic SPEC.md --peak 45 --every 60         # your own poem, on a milder day
    tmp/attic --brief --requests requests.txt      # read and revise the poem during the day
    tmp/attic --brief --allowance 30               # accept less margin, and work all afternoon

Some of the lines from `--brief`:

    06:00  18.0 °C  driving at row 300 mA, column 300 mA, margin 80 mA
    10:00  38.9 °C  retuned to row 230 mA, column 230 mA, margin 50 mA
    14:00  60.5 °C  STOPPED: margin 30 mA is under the 40 mA safety allowance
    18:30  47.3 °C  RESTARTED at row 210 mA, column 210 mA, margin 50 mA

`--help` lists the options. One that takes a value may be given only once, and a repeat is refused,
even with the same value. `--brief` and `--untended` may be repeated.

The exit code is 0 if the poem is read back intact at the end, 1 if it's damaged, 2 for a bad
option, an unreadable file or a faulty request, and 3 if the dawn had too little margin to store it.
If the output can't be written, as on a full disk, a day that would have exited with 0 exits with
101, and any other keeps its 1 or 3. A closed pipe ends any day with 141.

The default day takes about a tenth of a second, and a day with a poem of 100 KB about eight
seconds. `--untended` can be much slower if the heat doesn't spoil the poem, as when its bits are
all the same: 100 KB of those can take two minutes.

## Requests
`--requests FILE` reads and writes the poem at the times that you choose, one request to a line:

    # A time, a word, a byte's address, and then a length or a text.
    09:15 read 9 5
    14:10 write 9 "Rings"

Text stands for its own bytes, with the escapes `\n`, `\"`, `\\` and `\xHH`. Requests go in order of
time, from 06:00 round to 05:59, and ties go in the file's order. A read has to lie inside the poem
as earlier requests leave it. A write starts inside it or right at its end, and may lengthen it to
fill the cores that were woven.

Lines end in LF or CR LF, and CR alone doesn't end one. So that it can't hide a request, a comment
may have nothing but whitespace after a CR. A CR inside quoted text stands for itself. One
UTF-8 byte order mark at the very start of the file is ignored, and changes no line's number.
Anywhere else it's three ordinary bytes.

A line that breaks these rules is named before anything is printed.

While the controller is stopped, requests wait in order for the restart:

    09:15  34.1 °C  read 5 bytes at 9: "Cores"
    14:10  60.7 °C  write of 5 bytes at 9 waits: margin 30 mA is under the 40 mA safety allowance
    18:30  47.3 °C  wrote 5 bytes at 9, 8 cores flipped (asked at 14:10)

With `--untended` they never wait, whatever harm they do. 10,000 requests on the built-in poem take
under half a second while the currents work. Once they don't, each pulse flips cores all along its
wires, so 10,000 untended requests for the whole memory, all in one hot minute, can take 25 seconds.

## The safety allowance
`--allowance MA` is the margin that a sweep has to find for the memory to be driven: 10, 20, 30, 40,
50 or 60 mA, and 40 by default. The poem is stored if the dawn's sweep finds that much, and the
controller stops when a sweep finds less. It restarts with 10 mA more, or with just the allowance at
the closing dawn. With `--untended`, the allowance decides only whether the poem is stored. The
reasons give the numbers that apply, so with `--allowance 30` they read:

    margin 20 mA is under the 30 mA safety allowance
    margin 30 mA is under the 40 mA needed to restart

No allowance puts a tended poem at risk. A margin of 10 mA wouldn't last for the usual 5 °C between
sweeps, so a controller that's driving with that little also sweeps after 2.5 °C of warming.

## The model
- **Cores** are woven in mats of 64 by 64, as many as the poem needs. Each switches at 400 ± 30 mA at
  20 °C, and 4 mA sooner for each degree warmer. Below its threshold, a core doesn't change at all.
- **The working margin** is where the two half currents together switch the hardest core, and neither
  alone switches the softest. That's the triangle in each plot. It shrinks as the attic warms.
- **The test patch** has 256 cores on wires of their own, including a match for the memory's softest
  and hardest. The controller learns about cores only by pulsing them.
- **The middle** is the center of the largest square of passes, and its margin is how far both
  currents could stray inside that square.
- **The weather** climbs from 18 °C at 06:00 to 62 °C at 15:00, with a few clouds, and cools all
  night. The controller also sweeps early if its thermometer has moved 5 °C since the last sweep.
- **The closing dawn** is as cool as the first. A controller that's stopped then sweeps before that
  minute's reading. If no sweep was due anyway, its line ends with "(last sweep)". Either way,
  the allowance restarts it.

## What's proved
These hold for every poem, seed, allowance, file of requests and sequence of temperatures that the
model allows. Below the *cool limit*, even the worst cores have the allowance. It's 55 °C for 40 mA,
and moves 10 °C for each 10 mA, from 85 °C for 10 mA to 35 °C for 60 mA. A *reading* is the check
of the whole poem that's made each minute, as opposed to a read that you request.

**The cores**
- A threshold falls by 4 mA a degree. A pulse switches exactly the cores whose thresholds it reaches,
  and is sensed only if one switched.
- With currents inside the working margin, a read returns what's stored and leaves every core as it
  was, and a write stores its bytes and changes no other core.
- Each bit that's read comes from the sense wire, as its core is cleared.

**The controller**
- It sweeps at these times and no others: on schedule; after 5 °C of drift; after 2.5 °C of warming,
  if it's driving with a margin of 10 mA; and at the closing dawn, if it's stopped.
- Sweeping and retuning pulse only the patch, and change no bit of the memory.
- A sweep records a pass exactly where the currents work for every core of the patch.
- It chooses the center of a largest square of passes, and the memory has at least that margin too.
- It stops exactly when a sweep finds less than the allowance. It restarts exactly when one finds
  10 mA more than the allowance, or just the allowance at the closing dawn. The reason that it
  records is true of that sweep's plot, and has the allowance that you chose.
- When a sweep finds no pass, no pair of currents from 90 to 400 mA works on the patch, even between
  the plot's steps.
- It never stops below the cool limit, and a sweep more than 10 °C below that always restarts it.
- While it's stopped, it sends the memory no pulse, and refuses reads and writes with its reason.
- Otherwise it reads and writes with the currents for which the last sweep found the whole allowance.
  It pulses the memory's own cores at their present temperature, and undoes nothing.
- Those currents always work. But drift between sweeps can use up to 20 mA of the allowance, so with
  an allowance of 10 or 20 there may be nothing to spare.

**A tended day**
- The poem is stored once, before any request or reading. Each minute the cores then take the
  weather's temperature, and unless the controller is stopped, the requests that are due are carried
  out and the poem is read. The counts of requests carried out, and of readings made and skipped,
  are exact.
- If the poem is stored, every request is carried out exactly once, in order, at the first minute
  from its time when the controller is driving. If it isn't, none is.
- Every read and every reading comes from the cores, and gives the poem with all earlier writes
  applied. Once it's stored, only requests write, and each changes only its addressed cores.
- A poem that was stored is read back intact at the closing dawn, with all its revisions, however
  hot the afternoon and whatever `--every` is. The cores still hold it afterwards.
- The poem is stored exactly if the patch has the allowance at dawn, so always if the dawn is below
  the cool limit. If the peak is too, no reading is skipped.

**An untended day**
- It stores the poem on just the same dawns as a tended day. It stores it once, and reads the same
  cores each minute, with the currents that the dawn's sweep chose.
- Until the day ends, each request is made once, in order, in its own minute and with those
  currents. Nothing else writes, and no harm is undone.
- It ends as damaged at the first reading that isn't the poem as revised so far, and as intact only
  if all 1,441 were right. Requested reads aren't judged, so one can be wrong on an intact day.
- No reading is wrong if the attic warms by at most 2.5 °C for each 10 mA of the allowance, which is
  10 °C by default.

**The command**
- It runs a day unless the command line or one of its files is refused. The seed goes to both the
  cores and the clouds, and `--dawn`, `--peak`, `--every`, `--allowance` and `--untended` choose
  the day.
- The poem is what was read from the named file, byte for byte, or else the built-in one. If the
  file can't be read, the exit code is 2.
- The day is given the requests that were parsed from the named file, in order of time and then of
  line. They're accepted exactly if each fits the poem and the cores as the earlier ones leave them.
  If the file is refused, the exit code is 2, and nothing of the day is printed.
- No line is lost in parsing. Unless the file is refused, each line gives a request, apart from
  blank ones and comments with nothing but whitespace after a CR. Those are never called malformed.
  It's only tested that a well-formed line is accepted, that it becomes the request that it spells,
  and that the faulty one is named.
- The exit code is 0, 1 or 3 according to how the day ended. The last thing printed is that day's
  closing text, which ends with the controller's reason or else quotes the last reading.
- Its own code never panics.

## Where the proofs stop
- They're about this model. They rest on the patch holding cores as extreme as the memory's,
  which is proved of the weaving, and on both planes being at one temperature.
- A stop is judged on the patch, whose other cores may be more extreme than any in the memory. So it
  can come a little before the memory itself needs it.
- Only currents from 90 to 400 mA are swept, and a margin counts only as far as the plot's edge. So
  above 85 °C, a stop's reason can understate the cores' real margin, and a poem can be refused with
  `--allowance 10` although the cores have that much.
- They cover little of what's printed. It's only tested that every sweep is shown, with the right
  time, temperature and plot, and every request with its answer, its wait and its count of flipped
  cores. So are the closing text's counts, including the late requests, its verdict of written,
  revised or damaged, and how it words the reason and quotes the reading.
- They don't cover time, running out of memory on a huge poem, or output that can't be written.

## What's only tested
All that a tended day prints is compared with a plain version, src/plain_day.tests, for the default
day, a few extreme ones, and generated ones with any allowance and sweeps at least two hours apart,
with and without requests. That covers the plots, the wording, the default of 40 mA, the count of
sweeps, the drivers' currents, which of several equally wide squares is chosen, the requests' lines,
and that unused cores hold 0. The plain version takes its cores and weather from the program.

Generated requests files, with any line endings and with or without a byte order mark, have to give
back each request as it was spelled, or be refused at the line where CR alone joins two. The words
of each reason for a stop are tried on the patch's cores, for generated seeds, allowances and
temperatures.

Other tests cover how the cores' grades are spread; the weather between dawn and the peak, and back;
parsing the command line, and exiting with 2 for a bad one or a repeated option; the exit codes on a
full disk; the escapes in a request's text and in what a read shows; making the poem safe to print;
when an untended poem spoils on a hotter day, and how that's printed; that the allowance changes
nothing else on such a day; the stray cores that an untended write flips; and speed, with poems of
up to 100 KB, and with 10,000 requests.
No day reaches a closing sweep with less than the allowance, so its wording is tested apart from the
command.
No rule relies on a check at run time.

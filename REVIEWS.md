# Reviews

## 2027-01-07, after `--allowance` (a8196e4)
**No bug found.**

### What was tried
- 3,000 random tended days through the built program, with every allowance, dawns around each cool
  limit, odd `--every`s, poems at the edges of a mat, and shuffled requests with ties. A separate
  checker worked out each stop, restart, reason and middle from the printed plots, and each wait,
  answer, flip count, tally and exit code. All agreed. 1,091 days had a stop, and 320 were refused.
- 300 random days, tended and untended, against the build from before the ticket. They print the same
  bytes, both without the option and with `--allowance 40`.
- Bad, missing and repeated values of `--allowance`, and the extremes of `--every` and `--seed`.
- Files that are links, pipes, folders or empty, or have odd names; one file as both poem and
  requests; malformed and huge requests; and poems with control characters, emoji and invalid UTF-8.
- Size: a poem of 100 KB took 5 s, one of 1 MB took 42 s, and 1,000,000 short writes took 2 s.

### For the owner to decide
1. **An untended read can be wrong on a day that exits with 0.** NOTES.md allows this. Take a poem
   of four zero bytes, `--untended`, and the requests `15:00 write 0 "A"`, `15:00 read 0 4` and
   `15:00 write 0 "\x00\x00\x00\x00"`. The read shows `"\xff\xff\xff\xff"` for `"A\x00\x00\x00"`,
   with no warning, and the day ends intact. Should a wrong read be marked?
2. **10,000 untended requests can take longer than the "seconds at most" that their ticket asked
   for.** README.md admits it. On the built-in poem, 10,000 lines of `10:00 read 0 433` took 9 s.
   Filling the cores with `\xff` and reading them all 9,999 times, with `--dawn 0 --peak 100`, took
   14 s. Is that fast enough?
3. **With `--allowance 10`, the edge of the plot can cause a stop.** NOTES.md says that the edge
   counts as a failure. `--allowance 10 --dawn 87 --peak 87` exits with 3, citing a margin of 0 mA.
   The patch's thresholds then run from 106 to 158 mA, so 90 mA on both wires has 10 mA of margin,
   but 80 mA isn't swept. Likewise at 91 °C it says "no pair of currents works", though 80 mA on
   both would. This errs on the safe side. Should a reason mention the drivers' range?
4. **Two kinds of requests file are misread.** With a leading byte order mark, line 1 is refused with
   "expected a time", even if it's a comment, although a poem may have the mark. If lines end in CR
   alone and the first is a comment, the whole file is that comment, and the day exits with 0 after
   "0 of 0 requests carried out". The ticket promises neither kind. Should they be accepted?

Two gaps that the owner has already settled are unchanged: 100 KB of `\xff` took 134 s with
`--untended`, and a poem's size has no limit.

## 2027-01-07, a second look at the same code (69f3819)
**No bug found.**

### What was tried
The first review worked from the printed plots, and compared untended days only with an older build.
So this one used a separate model of the physics, which took only the cores' grades and the hourly
heat from the program.
- 2,000 random untended days, with poems of up to three mats, writes across a mat's edge, and writes
  that lengthen the poem. The model pulsed every core on both wires. Each dawn's plot, read, flip
  count, minute of damage, tally, quoted poem and exit code agreed. 499 days ended damaged, 993
  intact, and 508 were refused.
- 600 random tended days, with every allowance. All 10,865 sweeps agreed in their time, temperature,
  cause, margin and passes, and in where `@` and `#` stand while the controller is driving.
- The program's own output as a poem and as requests, output appended to the poem's file, files
  replaced or removed during the day, and pipes that stall for 70 s.
- A requests file cut short at every byte, text that looks like a request or a comment, and all 256
  bytes read out and written back. Poems with joiners, lone CRs and blank lines at either end, and
  one in UTF-16.
- Output that's full or closed, an empty environment, and options that are repeated, cut short or
  oddly spelled.
- Size: 200,000 scattered writes to a 100 KB poem, 300,000 requests that wait from one minute, a write
  of 100 KB, and 3,000,000 comments each took under 3 s.

### For the owner to decide
1. **A second `--requests` silently replaces the first.** Let `a` hold `07:00 write 0 "A"`, and `b`
   hold `07:00 read 0 2`. With `--requests a --requests b`, the write is never made, and the day
   exits with 0 after "1 of 1 request carried out". `a` needn't even exist. It's usual for the last
   option to win, but someone who keeps reads and writes in two files would lose the first file's.
   Should a repeat be refused?
2. **Lost output gives 101 only on a day that would have exited with 0.** README.md says, without that
   condition, that output that can't be written ends the command with 101. `--untended > /dev/full`
   exits with 1, and `--dawn 56 > /dev/full` with 3, and neither says that its output was lost. Those
   codes are true of the day, and lost output never gave 0. Is it enough to correct README.md?

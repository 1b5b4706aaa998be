# Notes

## Open questions about the spec
None.

## Rules that must always hold
1. With currents inside the working margin, a read gives me what's stored, and leaves the poem as it was.
2. With currents inside the working margin, a write stores what I gave it, and changes only the addressed cores.
3. Sweeping never disturbs the poem.
4. The plot tells the truth about which currents work, and the controller moves to the middle of those that do.
5. When too little margin remains, the controller stops driving the memory and says why. It never drives the memory unless its last sweep found the whole safety allowance that I chose, and every reason that it gives for a stop is true. It never stops without cause, and too little margin on the test patch is cause enough.
6. Whatever the weather and the allowance, the controller never damages my poem.
7. The cores keep my poem by themselves. It's stored once, and then only my writes change it, each in only its addressed cores. They still hold it when the day ends, however long the controller was stopped. (`--untended` is there to show what happens without this care.)
8. The command runs the day that I asked for, and exits with 0 only if my poem, as I revised it, was read back intact at its end.
9. On a tended day, a poem that was stored at dawn is read back intact at the closing dawn, however hot the afternoon and whatever `--every` is.
10. On a tended day that stores my poem, every request is carried out exactly once, in order, at the first minute from its time when the controller is driving.
11. On such a day, heat changes only when requests happen. Every read, and the closing dawn, gives my poem with all earlier writes applied.
12. Without `--allowance`, or with `--allowance 40`, every day is exactly as it was before that option, apart from how the reason for a plot with no pass is worded.
13. No request of mine is dropped in silence. If the day runs, it's given every request in the file that I named, as I spelled it. Otherwise I'm told what's wrong, and the exit code is 2.

## Other rules that a user would notice
- A day is 1,441 readings, since both dawns count. Scheduled sweeps are counted from 06:00, and an early sweep doesn't move them.
- The allowance is 10, 20, 30, 40, 50 or 60 mA. It decides whether the poem is stored, and on a tended day when the controller stops, but never which currents it chooses.
- A stop isn't for good. The controller goes on sweeping the patch, and restarts once a sweep finds 10 mA more than the allowance, or just the allowance at the closing dawn.
- A reason names the allowance if the margin is under that, and otherwise the margin that's needed to restart. If the plot has no pass, it's "no pair of currents from 90 to 400 mA works on the test patch".
- A reason says what the last sweep found. A waiting request's line repeats it, even if the attic has cooled or warmed since.
- 5 °C of drift since the last sweep, up or down, brings an early sweep, even during a stop. So does 2.5 °C of warming, while the controller is driving with a margin of 10 mA.
- There's never more than one sweep in a minute. One that's on schedule isn't marked as early or last, and an early one isn't marked as last. A last sweep is counted and plotted like any other, and a controller that's driving makes none.
- The patch matches the memory's softest and hardest cores, and its other cores may be more extreme. So `--dawn 56 --peak 56` refuses a poem that the memory itself has the margin for.
- Every count in the tally has a comma from 1,000 up.
- Only currents from 90 to 400 mA are swept, in steps of 10 mA, and the edge of the plot counts as a failure.
- If the first sweep finds too little margin, the run ends there, since dawn is the coolest time of the day.
- Temperatures outside 0 to 100 °C are refused, because the magnetic model doesn't cover them.
- A poem is any bytes, and may be empty. When it's printed, a tab becomes four spaces, CR LF becomes LF, a leading byte order mark is dropped, and other control characters, direction marks and invalid UTF-8 become U+FFFD.
- `--untended` sweeps only at dawn, so it ignores `--every`. It ends at the first wrong reading, and prints that.
- The same options always give the same day.
- Each minute goes: any sweep, storing the poem (first minute only), waiting requests, that minute's requests, then the reading, which is judged against the poem as revised so far. Requests bring no sweep, and aren't readings.
- A request's time is HH:MM, with two digits each, from 00:00 to 23:59. 06:00 is the first dawn. Addresses and lengths are decimal digits, with no sign or comma.
- Only spaces separate a request's fields. Whitespace around a line is ignored, so a comment may be indented, but nothing may follow a request on its line. Whitespace is spaces, tabs, form feeds and CRs, so a CR before a comment's `#` is ignored too.
- A requests file is checked whole, even on a day that won't store the poem. Lines count from 1, with blank ones and comments. One fault is named: the first line that's malformed, or else the first request, in order of time, that doesn't fit.
- A write counts the cores that it leaves changed, so one that an untended write flips and flips back isn't counted. A write that flips none still makes the poem "revised".
- A requests file with no requests still adds the tally's second line, "0 of 0 requests carried out, 0 late."
- On an untended day, a requested read that comes back wrong doesn't end the day. Only a reading of the whole poem does.

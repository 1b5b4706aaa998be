# Notes

## Open questions about the spec
None.

## Rules that must always hold
1. With currents inside the working margin, a read gives me what's stored, and leaves the poem as it was.
2. With currents inside the working margin, a write stores what I gave it, and changes only the addressed cores.
3. Sweeping never disturbs the poem.
4. The plot tells the truth about which currents work, and the controller moves to the middle of those that do.
5. When too little margin remains, the controller stops driving the memory and says why. It never drives the memory unless its last sweep found the whole safety allowance that I chose, and every reason that it gives for a stop is true. It never stops without cause, and too little margin on the test patch is cause enough.
6. Whatever the weather, the allowance and `--every`, the controller never damages my poem. The cores keep it by themselves: it's stored once, and then only my writes change it, each in only its addressed cores. Once it's stored, every read gives my poem with all earlier writes applied. So does the reading at the closing dawn, and the cores still hold it afterwards, however long the controller was stopped. (`--untended` is there to show what happens without this care.)
7. On a tended day that stores my poem, heat changes only when my requests happen. Each is carried out exactly once, in order, at the first minute from its time when the controller is driving.
8. No request of mine is dropped in silence. If the day runs, it's given every request in the file that I named, as I spelled it. Otherwise I'm told what's wrong, and the exit code is 2.
9. The command runs the day that I asked for, and exits with 0 only if my poem, as I revised it, was read back intact at its end.

## Other rules that a user would notice
- Scheduled sweeps are counted from 06:00, and an early sweep doesn't move them. Drift brings an early sweep even during a stop.
- There's never more than one sweep in a minute. One that's on schedule isn't marked as early or last, and an early one isn't marked as last. A last sweep is counted and plotted like any other.
- The allowance never affects which currents are chosen.
- A reason names the allowance if the margin is under that, and otherwise the margin that's needed to restart. If the plot has no pass, it's "no pair of currents from 90 to 400 mA works on the test patch".
- A reason says what the last sweep found. A waiting request's line repeats it, even if the attic has cooled or warmed since.
- If the first sweep finds too little margin, the run ends there, since dawn is the coolest time of the day.
- Each minute goes: any sweep, storing the poem (first minute only), waiting requests, that minute's requests, then the reading, which is judged against the poem as revised so far. Requests bring no sweep, and aren't readings.
- `--untended` sweeps only at dawn, so it ignores `--every`.
- Temperatures outside 0 to 100 °C are refused, because the magnetic model doesn't cover them.
- The same options always give the same day.
- A poem is any bytes, and may be empty. When it's printed, a tab becomes four spaces, CR LF becomes LF, a leading byte order mark is dropped, and other control characters, direction marks and invalid UTF-8 become U+FFFD.
- A request's time is HH:MM, with two digits each, from 00:00 to 23:59. 06:00 is the first dawn. Addresses and lengths are decimal digits, with no sign or comma.
- Only spaces separate a request's fields. Whitespace around a line is ignored, so a comment may be indented, but nothing may follow a request on its line. Whitespace is spaces, tabs, form feeds and CRs, so a CR before a comment's `#` is ignored too.
- A requests file is checked whole, even on a day that won't store the poem. Lines count from 1, with blank ones and comments. One fault is named: the first line that's malformed, or else the first request, in order of time, that doesn't fit.
- A write counts the cores that it leaves changed, so one that an untended write flips and flips back isn't counted. A write that flips none still makes the poem "revised".
- Every count in the tally has a comma from 1,000 up. A requests file with no requests still adds its second line, "0 of 0 requests carried out, 0 late."

# Notes

## Open questions about the spec
- **Is a stop for good?** The spec says that the controller stops, and not what comes next. Cores keep their bits without power, and the patch has its own wires. So the controller goes on sweeping the patch, and drives the memory again once a sweep finds 10 mA more margin than the allowance. At the closing dawn, the allowance is enough.
- **How well does the patch stand for the memory?** A random patch would miss the memory's most extreme cores. Here the hobbyist has graded the cores, and woven a match for the softest and the hardest into the patch. Both planes are at the same temperature. The patch's other cores are random, and for about one seed in eleven, including the default, one is more extreme than any in the memory. That errs on the safe side, but `--dawn 56 --peak 56` refuses a poem that the memory has the margin for. Keeping those cores within the memory's range would end such stops, and change the default day's plots.
- **What if the attic warms faster than the sweeps come?** The controller has a thermometer, and sweeps early when the temperature has moved far enough to use up half of the safety allowance.

## Rules that must always hold
1. With currents inside the working margin, a read gives me what's stored, and leaves the poem as it was.
2. With currents inside the working margin, a write stores what I gave it, and changes only the addressed cores.
3. Sweeping never disturbs the poem.
4. The plot tells the truth about which currents work, and the controller moves to the middle of those that do.
5. When too little margin remains, the controller stops driving the memory and says why. It never stops without cause.
6. Whatever the weather, the controller never damages my poem.
7. The cores keep my poem by themselves. It's written once, and they still hold it when the day ends, even during a stop.
8. The command runs the day that I asked for, and exits with 0 only if my poem was read back intact at its end.

## Other rules that a user would notice
- A day is 1,441 readings, since both dawns count. Scheduled sweeps are counted from 06:00, and an early sweep doesn't move them.
- Only currents from 90 to 400 mA are swept, in steps of 10 mA, and the edge of the plot counts as a failure.
- If the first sweep finds too little margin, the run ends there, since dawn is the coolest time of the day.
- Temperatures outside 0 to 100 °C are refused, because the magnetic model doesn't cover them.
- A poem is any bytes, and may be empty. When it's printed, a tab becomes four spaces, CR LF becomes LF, a leading byte order mark is dropped, and other control characters, direction marks and invalid UTF-8 become U+FFFD.
- `--untended` sweeps only at dawn, so it ignores `--every`. It ends at the first wrong reading, and prints that.
- The same options always give the same day.

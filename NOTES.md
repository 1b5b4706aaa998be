# Notes

## Open questions about the spec
- **Is a stop for good?** The spec says that the controller stops, and not what comes next. Cores keep their bits without power, and the patch has its own wires. So the controller goes on sweeping the patch, and drives the memory again once a sweep finds 10 mA more margin than the allowance.
- **How well does the patch stand for the memory?** A random patch would miss the memory's most extreme cores. Here the hobbyist has graded the cores, and woven a match for the softest and the hardest into the patch. Both planes are at the same temperature.
- **What if the attic warms faster than the sweeps come?** The controller has a thermometer, and sweeps early when the temperature has moved far enough to use up half of the safety allowance.

## Rules that must always hold
1. With currents inside the working margin, a read gives me what's stored, and leaves the poem as it was.
2. With currents inside the working margin, a write stores what I gave it, and changes only the addressed cores.
3. Sweeping never disturbs the poem.
4. The plot tells the truth about which currents work, and the controller moves to the middle of those that do.
5. When too little margin remains, the controller stops driving the memory and says why. It doesn't stop while there's enough.
6. Whatever the weather, the controller never damages my poem.

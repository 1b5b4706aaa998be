What the Cores Keep

All winter, by a lamp, I strung
four thousand rings, and one by one
I taught each ring a single thing:
which way to lean, and how to cling.

Now summer climbs the attic stair,
and dust hangs golden in the air.
To read a word, I wipe it clear,
then write it back, and it's still here.

So ask more softly as it warms,
and at the worst, don't ask at all.
The iron holds the line unread
until the cool of evenfall.

# Two Sticks, One Pan

A silent rhythm game for the terminal. A tune scrolls toward a line, and you play it by moving two
sticks around a steel pan, whose notes lie in fifths and not in scale order. The sticks take time to
travel and block each other, so plan which hand will be free. Afterward, your choice of hands is
shown beside an easy one that the game worked out, and you can watch that one being played.

    stet build
    tmp/main

It needs a terminal of at least 80 by 24.

## Playing
Pick a tune with ↑ and ↓ and a tempo with ← and →, and press Enter. Press v to view the easy way.

|             | Up | Left | Down | Right | Strike |
|-|-|-|-|-|-|
| Left stick  | W  | A    | S    | D     | F      |
| Right stick | I  | J    | K    | L     | H      |

Strike as a note's first letter reaches the line. The next three notes are numbered on the pan. You
can press keys ahead, and a stick carries them out in turn. Space pauses, and Esc goes back.

## Your own tunes
Press t in the menu to type a list of notes, or name a file that holds one:

    echo 'C E G C5:2 | - Bb:1/2 A:1/2 G:1.5' > tune.txt
    tmp/main tune.txt

A note is a letter, then `#` or `b` if it needs one, then its octave if that isn't 4. The pan goes
from C4 to G#5. `-` is a rest. Each lasts a beat, unless it ends in a length such as `:2`, `:1/2` or
`:1.5`. Commas and bar lines count as spaces.

## How sure it is
Proved:
- The two sticks never occupy the same spot, counting both ends of a step that's under way.
- A step goes to the next spot and takes its full time, and only the rim or the other stick stops it.
- A strike that lands claims at most one note, and never one that's already claimed. It claims one
  exactly when an unclaimed note on its spot is due within 220 ms. Turning keys into steps and
  strikes is only tested.
- The notes in a run are the ones that its tempo's plan was checked against.
- The record that the review is drawn from gives each note the hand that claimed it.

Checked at run time, for every tempo before it's offered: the game plays its plan through under the
same rules as yours, and every note is hit at exactly its time. It's proved that this check can't be
skipped.

Only tested: that plans are found and are easy (for short, slow tunes, against every choice of
hands), reading note lists, timing notes from the tempo, the review's totals, pausing and the
screens. The tests play each built-in tune by its keys at its fastest tempo.

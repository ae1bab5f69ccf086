# Notes

## Rules that must always hold
1. If I'm offered a tempo, I can hit every note at it: the game has found a way, with the same
   sticks and keys that I have. That goes for any passage too, from where my sticks start.
2. A strike on the spot of an unclaimed note, within 220 ms of it, always claims exactly one note,
   and any other strike is a stray. No note is claimed twice. A strike that's within 90 ms of an
   unclaimed note on its spot is always perfect.
3. My two sticks are never on the same spot, at the start or while one of them is on its way.
4. A stick never jumps. It moves one spot at a time, and each step takes time.
5. The review shows the hands that I really used, beside ones that really work.
6. When a hand hits several notes without moving between them, the review gives the steps that
   brought it there to the earliest of those notes, whichever was claimed first. The others get none.
7. When a word is refused, I can read why, on a terminal of 80 by 24.
8. A passage's easy way gives each note the same hand and number of steps as the whole tune's easy
   way does at that tempo, even where that costs a lock a faster tempo or a shorter way.
9. While a tune is locked, every easy way that I'm shown for it has the locked hand on every note.
10. An unlocked tune behaves as if it had never been locked.
11. If the routes that I locked can strike every note at exactly its time at one of the unlocked
    tune's tempos, however their keys are timed, I'm offered that tempo, with an easy way that takes
    no more steps. This gives way to rule 8 only at a faster tempo, so slowing down from the lock's
    tempo never loses a tempo or adds steps.

## Other rules
### Tunes
- The note lists that SPEC.md calls "supplied" are the built-in tunes and a file that's named on the
  command line.
- A tune has one note at a time.
- A length is one number, or two with `/` between them. A number has one or more digits, at most one
  decimal point, and nothing else. A length is accepted just when its exact value is a whole number
  of twelfths of a beat, from one twelfth to 64 beats.
- A message shows a refused word of more than 20 characters as its first 20 and then `…`. A letter
  with its accents is one character. If those 20 are somehow wider than a line, it shows fewer.
- The tempos that are tried are 30 to 240 beats a minute, in tens. A tune with no plan at any of them
  is refused, and for a file the program then exits with 1.
- Nothing is saved. A typed tune, and each tune's passage, last until the program ends.

### Playing
- A run from the menu starts four seconds before the tune, even if that opens with a rest.
- A stick is busy for 100 ms after a strike.
- A busy stick remembers up to seven keys, and drops any more. A strike is judged when it lands, not
  when its key was pressed.
- A stick that's blocked forgets its waiting keys. A step into the rim is ignored. If both sticks
  are waiting to act at the same instant, the left goes first.
- A stray is counted, and has no other cost.
- A note's row in the lane is its row on the pan, or the nearest free one if two names would overlap.
- The game pauses itself at Ctrl-Z, if over a second passes between frames, or if the terminal is too
  small. While it's too small, Space and the sticks' keys do nothing.

### The easy way and the review
- A choice of hands is easy if it takes little effort. Effort is the steps taken on the way to hits,
  even those before a stray, plus two for each rushed trip. Whether a hand's first trip is rushed
  is measured from the start of the run.
- Of two ways that are equally easy, the game takes the one that crosses the arms less.
- The planner has to find a workable, easy way, but not every playable tempo or the very easiest way.
  It never moves a stick just to clear a path, and doesn't try every route. So a player may do better
  than it does, and a tempo that could be played may not be offered.
- Only a run with no misses is judged on effort. The choice of hands is blamed only if it would take
  more effort than the easy way even with each stick going straight to its notes.
- A locked easy way may take other routes than those that were locked, and a passage's may take other
  routes than the whole tune's.
- A run is judged against the locked easy way if there is one, so other hands may be called easier
  than the game's own way.

### Passages
- A passage is one or more notes in a row, counted from 1 without rests. If `[` or `]` would put its
  ends out of order, it becomes the cursor's note alone.
- The cursor starts on the passage's first note, but after a demonstration it's where it was. ↑ on the
  top line and ↓ on the bottom line do nothing, and ↓ onto a line that's too short goes to its end.
- A passage that's set around a miss stays within the tune. Only P in the review of a run from the
  menu, or of its retry, sets it. Misses in a passage never move it, even if it's the whole tune.
- The lane's beat marks stay on the tune's beats, even if a passage starts between two.
- A passage's demonstration has hints too, and so does a passage that's the whole tune. A run or a
  demonstration from the menu has none.

### Keys
- Each capital does what its small letter does, except while a tune is being typed, when letters are
  just text.
- Esc in a passage's run goes to the choosing screen. A demonstration returns to the screen that
  started it.
- The tempo keys skip any tempo that a lock leaves out. At the fastest or slowest, the keys that
  would go further do nothing.
- When another tempo is picked, a review still shows the run as it was played, and its R, V and P use
  the picked one.

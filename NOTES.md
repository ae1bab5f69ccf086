# Notes

## Open questions
- What should a lock do at a faster tempo where its routes can be played in the whole tune, but a
  passage can't have their steps by any route? Rules 8 and 12 clash there, in about one short random
  tune in a million. For now rule 8 wins, so that tempo has a longer easy way, or isn't offered if
  the game finds none. Lock `D5:2 D#5 D#5 C#:1/4 D#:2 G#5` at 30, where it takes 9 steps. At 140 its
  routes work only if the right stick crosses D#5 before the left gets there. But in a passage from
  note 3 the left starts on D#5, so the easy way goes around it, and takes 11.

## Rules that must always hold
1. If I'm offered a tempo, I can hit every note at it: the game has found a way, with the same
   sticks and keys that I have. That goes for any passage too, from where my sticks start.
2. One strike never claims more than one note, and no note is claimed twice. A strike is a stray only
   if there's no note that it could claim.
3. My two sticks are never on the same spot, at the start or while one of them is on its way.
4. A strike on the right note at the right time always counts, unless that note is already claimed.
   No other strike does. One that's within 90 ms of an unclaimed note on its spot is always perfect.
5. A stick never jumps. It moves one spot at a time, and each step takes time.
6. The review shows the hands that I really used, beside ones that really work.
7. When a word is refused, I can read why, on a terminal of 80 by 24.
8. A passage's easy way gives each note the same hand and number of steps as the whole tune's easy
   way does at that tempo.
9. While a tune is locked, every easy way that I'm shown for it has the locked hand on every note.
10. An unlocked tune behaves as if it had never been locked.
11. If a hand hits two notes without moving between them, the review never gives the later note any
    steps.
12. If the routes that I locked can be played at one of the unlocked tune's tempos, however their keys
    are timed, I'm offered that tempo, with an easy way that takes no more steps. The one exception
    is in the open question. Slowing down from the lock's tempo never loses a tempo or adds steps.

## Other rules
- The note lists that SPEC.md calls "supplied" are the built-in tunes and a file that's named on the
  command line.
- A tune has one note at a time.
- A choice of hands is easy if it takes few steps, and few trips that have to be rushed.
- A step takes 150 ms, and a stick is busy for 100 ms after a strike. Sticks don't move diagonally.
- A busy stick remembers up to seven keys, and drops any more. A strike is judged when it lands, not
  when its key was pressed.
- A stick that's blocked forgets its waiting keys. A step into the rim is ignored. If both sticks
  are waiting to act at the same instant, the left goes first.
- A stray is counted, and has no other cost.
- In a run from the menu, the sticks start on F5 and G5, four seconds before the tune.
- The tempos that are tried are 30 to 240 beats a minute, in tens. A tune with no plan at any of them
  is refused, and for a file the program then exits with 1.
- The planner has to find a workable, easy way, but not every playable tempo or the very easiest way.
  It never moves a stick just to clear a path, and doesn't try every route. So a player may do better
  than it does, and a tempo that could be played may not be offered.
- When a hand hits several notes without moving between them, the steps that brought it there belong
  to the earliest of those notes, whichever was claimed first.
- Effort is the steps taken on the way to hits, even those before a stray, plus two for each rushed
  trip. A trip is rushed if it takes over half the time since that hand's last note, or since the
  start of the run if it's that hand's first. Only a run with no misses is judged on effort. The
  choice of hands is blamed only if it would take more effort than the easy way even with each stick
  going straight to its notes.
- A note's row in the lane is its row on the pan, or the nearest free one if two names would overlap.
- A length is one number, or two with `/` between them. A number has one or more digits, at most one
  decimal point, and nothing else. A length is accepted just when its exact value is a whole number
  of twelfths of a beat, from one twelfth to 64 beats.
- A message shows a refused word of more than 20 characters as its first 20 and then `…`. A letter
  with its accents is one character. If those 20 are somehow wider than a line, it shows fewer.
- Each capital does what its small letter does, except while a tune is being typed, when letters are
  just text.
- The game pauses itself at Ctrl-Z, if over a second passes between frames, or if the terminal is too
  small. While it's too small, Space and the sticks' keys do nothing.
- Nothing is saved. A typed tune, and each tune's passage and lock, last until the program ends.
- A passage is one or more notes in a row, counted from 1 without rests. If `[` or `]` would put its
  ends out of order, it becomes the cursor's note alone.
- The cursor starts on the passage's first note, but after a demonstration it's where it was. ↑ on the
  top line and ↓ on the bottom line do nothing, and ↓ onto a line that's too short goes to its end.
- A passage that's set around a miss stays within the tune. Only P in the review of a run from the
  menu, or of its retry, sets it. Misses in a passage never move it, even if it's the whole tune.
- The lane's beat marks stay on the tune's beats, even if a passage starts between two.
- A passage's demonstration has hints too, and so does a passage that's the whole tune. A run or a
  demonstration from the menu has none.
- Esc in a passage's run goes to the choosing screen. A demonstration returns to the screen that
  started it.
- At the fastest or slowest tempo, the keys that would go further do nothing. When another tempo is
  picked, a review still shows the run as it was played, and its R, V and P use the picked one.
- A lock never adds a tempo that the unlocked tune isn't offered at. The tempo keys skip any that it
  leaves out.
- A lock's routes can be played at a tempo if they can strike every note at exactly its time.
- A locked easy way may take other routes than those that were locked, and a passage's may take other
  routes than the whole tune's.
- While a tune is locked, a run is judged against the locked easy way. So other hands may be called
  easier than the game's own way.

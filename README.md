# Two Sticks, One Pan

A silent rhythm game for the terminal. A tune scrolls toward a line, and you play it by moving two
sticks around a steel pan, whose notes lie in fifths and not in scale order. The sticks take time to
travel and block each other, so plan which hand will be free. Afterward, your choice of hands is
shown beside an easy one that the game worked out, and you can watch that one being played.

    stet build
    tmp/main

It needs a terminal of at least 80 by 24.

## Playing
Pick a tune with ↑ and ↓ and a tempo with ← and →, and press Enter. Press v to view the easy way, or
p to practise a passage.

|             | Up | Left | Down | Right | Strike |
|-|-|-|-|-|-|
| Left stick  | W  | A    | S    | D     | F      |
| Right stick | I  | J    | K    | L     | H      |

Strike as a note's first letter reaches the line. The next three notes are numbered on the pan. You
can press keys ahead, and a stick carries them out in turn. Space pauses, and Esc goes back.

A strike claims one of the unclaimed notes on its spot that are due within 220 ms of it, and is a
stray if there are none. If any is within 90 ms, it claims the nearest, or the earlier in a tie, and
is perfect. Otherwise it claims the earliest, and is early or late.

So on repeated notes, a late strike is taken for a perfect hit on the next note if it's within 90 ms
of that note, and nearer to it than to its own. Where repeated notes are under 180 ms apart, being
late by over half the gap is enough. At 120, the notes of `F5:1/4 F5:1/4 F5:1/4 F5:1/4` are 125 ms
apart. If you're just 70 ms late throughout, the first is a miss, the other three are perfect, and
your last strike is a stray.

## Practice
Press p, in the menu or a review, to drill a passage as it lies in the tune. If you've just played
the whole tune and missed a note, the passage is set from two notes before your earliest miss to two
after. Otherwise each tune keeps the passage that it had, which at first is all of it.

| On the choosing screen | |
|-|-|
| ← → ↑ ↓ Home End | Move the cursor by a note, by a line, or to an end of the tune |
| `[` and `]`      | Make the cursor's note the first or the last |
| m                | Lock or unlock the tune's hands |
| Enter            | Play the passage |
| v                | View its easy way |
| Esc              | Go to the menu |

Only the passage's notes are played. The first is due after four seconds, and each stick starts on
the last note that the whole tune's easy way gives it before the passage, or on its usual spot if
there's none. The easy way has the same hands and steps as in the whole tune. Each number on the pan
has its easy hand beside it, so `1L` means that the next note is for the left.

In the review, r replays the passage and Esc goes back to choosing. To work the tempo up, press `+`
or `=` for the next faster one, or `-` for the next slower, in the menu, the choosing screen or any
review. A tune and its passage share that tempo. Another tempo may have other easy hands, and so
other starting spots, unless you lock the hands.

## Locking the hands
To keep the hands that you've learned while you change the tempo, press m on the choosing screen. It
locks the easy hand of every note in the tune, as it is at the picked tempo, and m again unlocks
them. The picked tempo, the passage and the cursor stay as they are. The screen then says, for
example, `Hands locked from 50`, and the tune's row in the menu says `locked`. Each tune has its own
lock, which lasts until you unlock it or quit.

While a tune is locked, its easy way has those hands at every tempo: on the choosing screen, in hints,
starting spots, demonstrations and reviews, and in runs from the menu. Its steps and rushed trips are
worked out for the tempo being played. You may still strike any note with either hand.

A lock also remembers the routes: the spots that each stick passes through in the easy way. If they
can be played in time at another of the tune's tempos, however their keys are timed, then that tempo
is offered, and its easy way takes no more steps than they do. So slowing down from the lock's tempo
never loses a tempo or adds steps. Beyond that, a locked easy way needn't be the very shortest for
its hands. Very rarely, the routes work at a faster tempo in the whole tune, but some passage
couldn't have the same steps. That tempo then has a longer easy way, or isn't offered.

Hands that are easy at a slow tempo may not reach their notes in time at a fast one. A tempo at which
the game finds no way for the locked hands can't be picked until you unlock them, and the menu shows
the fastest that's left. Greensleeves goes up to 120, but only to 80 with its hands from 50. To learn
hands that work all the way up, lock them at the fastest tempo and then slow down.

When you've picked the fastest tempo that a lock leaves, and the unlocked tune has a faster one, the
choosing screen, reviews and the menu say so, as in `Unlock to go above 80`.

## Your own tunes
Press t in the menu to type a list of notes, or name a file that holds one:

    echo 'C E G C5:2 | - Bb:1/2 A:1/2 G:1.5' > tune.txt
    tmp/main tune.txt

A note is a letter, then `#` or `b` if it needs one, then its octave if that isn't 4. The pan goes
from C4 to G#5. `-` is a rest. Each lasts a beat, unless it ends in a length such as `:2`, `:1/2` or
`:1.5`. Commas and bar lines count as spaces.

## How sure it is
### Proved
These are rules of the game behind the screens. That a screen passes on your keys and choices, and
draws the result, is only tested. The proofs also don't rule out a panic, which stops the program.

The sticks:
- They never occupy the same spot, counting both ends of a step that's under way.
- A step starts where the stick was, goes to the next spot in the direction asked for, and takes
  150 ms. Only the rim or the other stick stops it. A stick never jumps, or acts while it's busy.

Keys and strikes:
- A stick's key reaches it once, at the time that it was pressed. A free stick obeys at once. In a
  pause, keys and time change nothing.
- A strike key makes at most one strike. A step's key makes none, and nor does waiting.
- What's scored is the hand, spot and time of the stick that struck.
- A strike claims one note if an unclaimed note on its spot is due within 220 ms, and is one stray
  otherwise. If any is within 90 ms, it claims the nearest, or the earlier in a tie, and is perfect.
  Otherwise it claims the earliest.
- You're never judged early while you're late for a note that the strike could claim.
- A hit is never taken back, and no note is claimed twice.

Tempos and the review:
- At every tempo, a tune has all the notes that were read from its list, in order.
- A run has the notes and starting spots that go with its easy way.
- The review has the hand that you hit each note with, and your numbers of strays and perfect hits.
  Its total of steps is the sum of your hits' steps. Counting each hit's steps is only tested.
- If a hand hits two notes with no step counted between them, the review gives the later note none.
- Beside your hands are those of that run's easy way, which misses no note.

A passage:
- It has just the notes from its first to its last. The first is due after four seconds, and the
  others are spaced exactly as in the whole tune.
- Each stick starts on the last note that the whole tune's easy way gives it before the passage, or
  on its usual spot if there's none.

A lock:
- It holds the easy hands of the whole tune at the picked tempo. Locking and unlocking keep the
  picked tempo and the passage, and changing either of those keeps the lock.
- It adds no tempo, and changes no note or time. A tune starts unlocked, and whenever it's unlocked
  it has the very tempos and easy ways that it began with.

### Checked at run time
The game checks each easy way before you're given it, and panics if a check fails:
- It plays the easy way through, under the same rules as yours. Every note has to be hit at exactly
  its time, with no strays.
- In a passage, the sticks have to start on different spots, and each note has to have the same hand
  and number of steps as in the whole tune.
- While a tune is locked, every note has to have its locked hand. That goes for each tempo, run and
  demonstration, of the whole tune or of a passage.

It's proved that these checks can't be skipped. That every easy way passes them is only tested. So is
the play-through itself: that it presses the easy way's keys, from the spots that you start on.

### Only tested
- Keys that wait for a busy stick: that they're carried out in turn and on time, which are dropped,
  and that the left hand wins a tie. So is the count of steps that each hit is given. Generated keys
  for both hands are compared with a plain model of the rules, in src/model.tests.
- That the screen starts the tune, passage and tempo that were picked, passes on each key once, as
  the right command, and pauses for Space, Ctrl-Z or a small terminal. That capitals work as small
  letters do.
- That plans are found and are easy. For short, slow tunes they're compared with every choice of
  hands. The plans for generated tunes are played in the plain model, and each built-in tune is
  played by its keys at its fastest tempo.
- That a passage's plan passes its checks. Every passage of each built-in tune, and of generated
  ones, is tried at every offered tempo. Some are played in the plain model, and some by their keys.
- Choosing a passage, setting it around a miss, picking its tempo, and where each screen leads.
- Which tempos a lock keeps, and that its easy ways take no more steps than its routes. Generated
  tunes are compared with a plain model that tries every order of the keys. A built-in tune loses
  only the tempos at which the hands couldn't be in time even going straight. Another tune may rarely
  lose a faster one that other routes could play, since the game doesn't try every route.
- That M locks only the tune on the choosing screen, and leaves the cursor where it is. That the lock
  lasts through runs and from screen to screen. When `Unlock to go above` is shown.
- Reading note lists, and timing notes from the tempo. That the reason for refusing a word fits on
  the screen.
- That a demonstration follows the plan.
- The review's rushed trips, its verdict, and its count of hands that agree. That when notes are
  claimed out of order, the steps to a spot go to the earliest note that's hit there.
- All that's drawn: the sticks, the word that's shown for a strike, the numbers and hints on the
  pan, the lane, the menu, the choosing screen and the review.

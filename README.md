# Two Sticks, One Pan

This is a silent rhythm game for the terminal, about planning which hand plays which note. On a steel
pan, notes that are neighbors in a scale can lie far apart. A tune scrolls toward a line, and you
play it by moving two sticks around the pan. The sticks take time to travel and block each other, so
you have to think ahead. Afterward, your choice of hands is shown beside the *easy way*, which is one
that the game worked out.

To build and start it, run these in a terminal of at least 80 by 24:

    stet build
    tmp/main

## Your first tune
The game opens on a menu of tunes. To begin with something shorter, press t, type `E D C` and press
Enter. Press ← until the tempo is 30, and then Enter to play. The notes scroll along a lane at the
top of the screen, and below that is the pan:

           ╭─────╮╭─────╮╭─────╮
           │ C#4 ││ F#4 ││ B4  │
           ╰─────╯╰─────╯╰─────╯
    ╭─────╮╭─────╮╭─────╮╭─────╮╭─ 1 ─╮
    │ G#4 ││ C#5 ││ F#5 ││ E5  ││ E4  │
    ╰─────╯╰─────╯╰─────╯╰─────╯╰─────╯
    ╭─────╮╭─────╮╭─────╮╭─────╮╭─────╮
    │ D#4 ││ D#5 ││ G#5 ││ D5  ││ A4  │
    ╰─────╯╰─────╯╰─────╯╰─────╯╰─────╯
    ╭─────╮┏━━━━━┓╭─────╮┏━━━━━┓╭─ 2 ─╮
    │ A#4 │┃ F5  ┃│ C5  │┃ G5  ┃│ D4  │
    ╰─────╯┗━ L ━┛╰─────╯┗━ R ━┛╰─────╯
           ╭─────╮╭─ 3 ─╮╭─────╮
           │ F4  ││ C4  ││ G4  │
           ╰─────╯╰─────╯╰─────╯

The heavy boxes are your sticks, which start on F5 and G5, and the next three notes are numbered.
Each key moves a stick by one spot, or strikes the spot that it's on.

|             | Up | Left | Down | Right | Strike |
|-|-|-|-|-|-|
| Left stick  | W  | A    | S    | D     | F      |
| Right stick | I  | J    | K    | L     | H      |

Move a stick ahead of time, and strike as the note's first letter reaches the line. You can press
keys ahead, and the stick carries them out in turn. Play all three notes with the right stick:

1. Press I I L to reach E4. Press H when it's due, four seconds after the start.
2. Press K K to reach D4, and H at six seconds.
3. Press J J K to reach C4, and H at eight seconds.

If your timing was perfect, the review then says:

    Your tune 1 at 30 beats a minute
    Every note, but there's an easier choice of hands.

    You   3 of 3 hit, 3 perfect, 8 steps, 0 rushed, 0 strays
    Easy  3 of 3 hit, 3 perfect, 7 steps, 0 rushed
    You used the easy hand for 2 of the 3 that you hit.

    Note  E4   D4   C4≠
    You   R3   R2   R3
    Easy  R3   R2   L2

`R3` means that the right hand played the note, and took three steps to get there. `≠` marks a note
for which the easy way uses the other hand. Here the left stick was only two steps from C4, so press
r to retry, and play that note with S D and then F. Or press v to watch the easy way being played.

In a quicker tune you'll also see trips such as `R3!`. The `!` means that the trip was *rushed*: it
took over half the time since that hand's last note. A *stray* is a strike that hit no note.

Space pauses a run, and Esc goes back. In the menu, pick a tune with ↑ and ↓ and a tempo with ← and →.
Then press Enter to play it, v to view its easy way, or p to practise a passage. Press q to quit.

## Your own tunes
Press t in the menu to type a list of notes, or name a file that holds one:

    echo 'C E G C5:2 | - Bb:1/2 A:1/2 G:1.5' > tune.txt
    tmp/main tune.txt

A note is a letter, then `#` or `b` if it needs one, then its octave if that isn't 4. The pan goes
from C4 to G#5. `-` is a rest. Each lasts a beat, unless it ends in a length such as `:2`, `:1/2` or
`:1.5`. Commas and bar lines count as spaces.

## Practice
Press p, in the menu or a review, to drill a passage as it lies in the tune. If you've just played
the whole tune and missed a note, the passage is set from two notes before your earliest miss to two
after. Otherwise each tune keeps the passage that it had, which at first is all of it.

| On the choosing screen | |
|-|-|
| ← → ↑ ↓ Home End | Move the cursor by a note, by a line, or to an end of the tune |
| `[` and `]`      | Make the cursor's note the first or the last |
| m                | Lock or unlock the tune's hands |
| Enter            | Play the passage |
| v                | View its easy way |
| Esc              | Go to the menu |

Only the passage's notes are played. The first is due after four seconds, and each stick starts on
the last note that the whole tune's easy way gives it before the passage, or on its usual spot if
there's none. The easy way has the same hands and steps as in the whole tune. Each number on the pan
has its easy hand beside it, so `1L` means that the next note is for the left.

In the review, r replays the passage and Esc goes back to choosing. To work the tempo up, press `+`
or `=` for the next faster one, or `-` for the next slower, in the menu, the choosing screen or any
review. A tune and its passage share that tempo. Another tempo may have other easy hands, and so
other starting spots, unless you lock the hands.

## Locking the hands
To keep the hands that you've learned while you change the tempo, press m on the choosing screen. It
locks the easy hand of every note in the tune, as it is at the picked tempo, and m again unlocks
them. The picked tempo, the passage and the cursor stay as they are. The screen then says, for
example, `Hands locked from 50`, and the tune's row in the menu says `locked`. Each tune has its own
lock, which lasts until you unlock it or quit.

While a tune is locked, its easy way has those hands at every tempo: on the choosing screen, in hints,
starting spots, demonstrations and reviews, and in runs from the menu. Its steps and rushed trips are
worked out for the tempo being played. You may still strike any note with either hand.

Hands that are easy at a slow tempo may not reach their notes in time at a fast one. A tempo at which
the game finds no way for the locked hands can't be picked until you unlock them, and the menu shows
the fastest that's left. Greensleeves goes up to 120, but only to 80 with its hands from 50. To learn
hands that work all the way up, lock them at the fastest tempo and then slow down.

When you've picked the fastest tempo that a lock leaves, and the unlocked tune has a faster one, the
choosing screen, reviews and the menu say so, as in `Unlock to go above 80`.

## Fine points and limits
### Late strikes
A strike claims one of the unclaimed notes on its spot that are due within 220 ms of it, and is a
stray if there are none. If any is within 90 ms, it claims the nearest, or the earlier in a tie, and
is perfect. Otherwise it claims the earliest, and is early or late.

So on repeated notes, a late strike is taken for a perfect hit on the next note if it's within 90 ms
of that note, and nearer to it than to its own. Where repeated notes are under 180 ms apart, being
late by over half the gap is enough. At 120, the notes of `F5:1/4 F5:1/4 F5:1/4 F5:1/4` are 125 ms
apart. If you're just 70 ms late throughout, the first is a miss, the other three are perfect, and
your last strike is a stray.

### What a lock keeps
A lock also remembers the routes: the spots that each stick passes through in the easy way. If they
can be played in time at another of the tune's tempos, however their keys are timed, then that tempo
is offered, and its easy way takes no more steps than they do. So slowing down from the lock's tempo
never loses a tempo or adds steps. Beyond that, a locked easy way needn't be the very shortest for
its hands. Very rarely, the routes work at a faster tempo in the whole tune, but some passage
couldn't have the same steps. That tempo then has a longer easy way, or isn't offered.

## How sure it is
### Proved
These are rules of the game behind the screens. That a screen passes on your keys and choices, and
draws the result, is only tested. The proofs also don't rule out a panic, which stops the program.

The sticks:
- They never occupy the same spot, counting both ends of a step that's under way.
- A step starts where the stick was, goes to the next spot in the direction asked for, and takes
  150 ms. Only the rim or the other stick stops it. A stick never jumps, or acts while it's busy.

Keys and strikes:
- A stick's key reaches it once, at the time that it was pressed. A free stick obeys at once. In a
  pause, keys and time change nothing.
- A strike key makes at most one strike. A step's key makes none, and nor does waiting.
- What's scored is the hand, spot and time of the stick that struck.
- A strike claims one note if an unclaimed note on its spot is due within 220 ms, and is one stray
  otherwise. If any is within 90 ms, it claims the nearest, or the earlier in a tie, and is perfect.
  Otherwise it claims the earliest.
- You're never judged early while you're late for a note that the strike could claim.
- A hit is never taken back, and no note is claimed twice.

Tempos and the review:
- At every tempo, a tune has all the notes that were read from its list, in order.
- A run has the notes and starting spots that go with its easy way.
- The review has the hand that you hit each note with, and your numbers of strays and perfect hits.
  Its total of steps is the sum of your hits' steps. Counting each hit's steps is only tested.
- If a hand hits two notes with no step counted between them, the review gives the later note none.
- Beside your hands are those of that run's easy way, which misses no note.

A passage:
- It has just the notes from its first to its last. The first is due after four seconds, and the
  others are spaced exactly as in the whole tune.
- Each stick starts on the last note that the whole tune's easy way gives it before the passage, or
  on its usual spot if there's none.

A lock:
- It holds the easy hands of the whole tune at the picked tempo. Locking and unlocking keep the
  picked tempo and the passage, and changing either of those keeps the lock.
- It adds no tempo, and changes no note or time. A tune starts unlocked, and whenever it's unlocked
  it has the very tempos and easy ways that it began with.

### Checked at run time
The game checks each easy way before you're given it, and panics if a check fails:
- It plays the easy way through, under the same rules as yours. Every note has to be hit at exactly
  its time, with no strays.
- In a passage, the sticks have to start on different spots, and each note has to have the same hand
  and number of steps as in the whole tune.
- While a tune is locked, every note has to have its locked hand. That goes for each tempo, run and
  demonstration, of the whole tune or of a passage.

It's proved that these checks can't be skipped. That every easy way passes them is only tested. So is
the play-through itself: that it presses the easy way's keys, from the spots that you start on.

### Only tested
Everything else is tested and not proved.

Keys:
- Keys that wait for a busy stick are carried out in turn and on time, the right ones are dropped,
  and the left hand wins a tie. Each hit is given the right count of steps. To test these, generated
  keys for both hands are compared with a plain model of the rules, in src/model.tests.
- The screen starts the tune, passage and tempo that were picked, and passes on each key once, as the
  right command. It pauses for Space, Ctrl-Z or a small terminal. Capitals work as small letters do.

Easy ways:
- The game finds ways to play a tune, and they're easy. For short, slow tunes they're compared with
  every choice of hands. The ways for generated tunes are played in the plain model, and each
  built-in tune is played by its keys at its fastest tempo.
- A passage's easy way passes its checks. Every passage of each built-in tune, and of generated ones,
  is tried at every offered tempo. Some are played in the plain model, and some by their keys.
- A lock keeps the tempos that it should, and its easy ways take no more steps than its routes.
  Generated tunes are compared with a model that tries every order of the keys, in
  src/timing_model.tests. A built-in tune loses only the tempos at which the hands couldn't be in
  time even going straight. Another tune may rarely lose a faster one that other routes could play,
  since the game doesn't try every route.
- A demonstration follows the easy way.

Tunes and screens:
- Note lists are read rightly, and their notes are timed by the tempo. The reason for refusing a word
  fits on the screen.
- A passage is chosen, set around a miss and given its tempo as this page describes, and each screen
  leads where it should.
- M locks only the tune on the choosing screen, and leaves the cursor where it is. The lock lasts
  through runs and from screen to screen. `Unlock to go above` is shown just when it applies.
- The review has the right rushed trips, verdict and count of hands that agree. When notes are
  claimed out of order, the steps to a spot go to the earliest note that's hit there.
- Everything is drawn as it should be. That covers the sticks, the word that's shown for a strike,
  the numbers and hints on the pan, the lane, the menu, the choosing screen and the review.

NOTES.md has the rules that this page leaves out, and AGENTS.md is a guide to the code.

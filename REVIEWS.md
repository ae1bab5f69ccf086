# Reviews

## 2027-01-09, after locking (91ff094)
No bug found. Three gaps that README.md or NOTES.md already names are listed below for the owner.

### What I tried
- In a real terminal: the ticket's first two cases, tempo keys in a locked review, locking twice,
  twelve typed and locked tunes in the menu, pastes, resizing down to 1 by 1, Ctrl-Z and Ctrl-C.
- Files: empty, only rests, CRLF, a byte-order mark, not UTF-8, odd spellings such as `Cb5`, control
  characters in a word or the name, a link, a pipe and a folder. Each was read rightly or refused with
  a reason. Tunes of 2,000 and 200,000 notes can be locked and started. The larger loads in 14 s.
- Every lock of each built-in tune at every tempo: each trip goes straight, so no steps are wasted.
- 6,000 generated tunes of up to 22 notes, with each lock, tempo and first note of a passage: no
  plan failed its run-time checks.

### For the owner to decide
1. **A locked easy way can take more steps than those hands need.** The ticket says that it "takes as
   few steps as it can with those hands", but NOTES.md says that it needn't be the very easiest.
   Which holds for a lock? If it's the ticket, this is a bug.
   - Type `F D#5:1/2 A#:2 C:2 C#`, lock at 60, and go up to 130. The third note's trip of 3 steps
     becomes one of 7, so the easy row is `L1 L2! R7 R3 L2`. Three still work: press S and then J J J
     in the lead-in. I hit every note perfectly with the locked hands in 11 steps, against its 15.
   - It happens with time to spare too. Type `F# G# F#5 C`, lock at 150, and go down to 30. The easy
     row is `R4 L3 L2 R6`, and I played `R4 L3 L2 R4`, pressing K K K K just after the first note.
   - It's rare. Of 12,000 short generated tunes, 46 had a locked trip that didn't go straight.
2. **A lock can take away half of a tune's tempos, and the choosing screen doesn't say so.** This is
   NOTES.md's open question. Hot Cross Buns, locked at its opening 50, stops at 70 and not 140.
   Greensleeves locked at 30 stops at 50. `+` then does nothing, with no word of why, and only the
   menu's Fastest shows the limit. The whole tune sets it, even for a passage of two notes.
3. **A lock can lose a tempo that's slower than its own.** Type `C5 D#5:2 D5:1/2 E4:1/4 E5:2 F5` and
   lock at 170, its fastest. `-` goes to 160 and then 140, though 150 is offered when it's unlocked.

## 2027-01-09, a second look (adb5e50)
One bug, in the review after a run, and one more gap for the owner. The three gaps above still stand.

### Bug
1. **After late strikes on two quick repeated notes, the review reports a rushed trip that never
   happened, and says that the sticks went a long way around.**
   - Input: type `E:1/4 E:1/4` and play it at 120, so that the notes are due at 4000 and 4125 ms.
     Press I I L at 500, which takes the right stick straight to E4. Then press H at 4080 and 4205,
     each 80 ms late. Any steady lateness from 63 to 95 ms does the same.
   - Right answer: `R3 R0`, 3 steps, 0 rushed, and "Every note, and as easily as the game's own way."
     The same keys get that when they're on time. The stick took the easy way's three steps in the
     lead-in, and never moved again. By NOTES.md, a hand's first trip is rushed only if it takes over
     half the time since the start of the run, and this took 450 ms of 4000.
   - What it did: `R0 R3!`, which shows no steps to reach E4 and then three rushed ones from E4 to E4.
     It gave 2 of 2 hit, 3 steps, 1 rushed, and "Every note, but the sticks went a long way around."
     So a player whose only fault is timing is told to mend a route that was the best.
   - A built-in tune has it too, though in a narrow window. Play Ode to Joy at 150 by the easy way's
     keys, but strike 115 ms after note 29 is due, and 15 ms after note 30. The row ends `L0 L2!` and
     not `L2 L0`, with 11 rushed against 10, and the same verdict.

### For the owner to decide
1. **On quick repeated notes, being only a little late costs a miss.** README.md allows for "a very
   late strike" being taken for the next note, but it can be less than the 90 ms that's perfect. Type
   `F5:1/4 F5:1/4 F5:1/4 F5:1/4`, play it at 120, and strike each note 70 ms late. The first is a miss,
   the other three are perfect, the last strike is a stray, and nothing says "Late". This follows the
   rule that you gave. So does Hot Cross Buns at 140, where being 130 ms late throughout, as in your
   earlier ticket, still gives two misses and two strays.

### What I tried
- Players who are off the beat: each built-in tune at each tempo, by the easy way's keys, from 220 ms
  early to 220 ms late in steps of 10. Of those 4,545 runs, each was either judged as easy as the
  game's way, or was a late one that had misses, in Hot Cross Buns, Twinkle or Ode to Joy.
- 8,400 random keys and waits, singly and in bursts, in the menu, the choosing screen, runs,
  demonstrations and reviews. The screen, tune, tempo, passage, cursor, lock and easy hands always
  agreed with a plain model of them.
- In a real terminal: stopping a run by a signal and resuming it, closing the terminal, scrolling a
  long review, the sticks' keys in a review, the cursor after a resize, and going back to edit a
  refused or an accepted tune.
- Pasted tunes with line breaks, tabs, odd spaces, `♭` and 6,000 notes, and command lines with odd file
  names, two files, or input or output redirected. Each was read rightly or refused with a reason.

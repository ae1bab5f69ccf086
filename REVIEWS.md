# Reviews

## 2027-01-09, after locking (91ff094)
No bug found. Three gaps that README.md or NOTES.md already names are listed below for the owner.

### What I tried
- In a real terminal: the ticket's first two cases, tempo keys in a locked review, locking twice,
  twelve typed and locked tunes in the menu, pastes, resizing down to 1 by 1, Ctrl-Z and Ctrl-C.
- Files: empty, only rests, CRLF, a byte-order mark, not UTF-8, odd spellings such as `Cb5`, control
  characters in a word or the name, a link, a pipe and a folder. Each was read rightly or refused with
  a reason. Tunes of 2,000 and 200,000 notes can be locked and started. The larger loads in 14 s.
- Every lock of each built-in tune at every tempo: each trip goes straight, so no steps are wasted.
- 6,000 generated tunes of up to 22 notes, with each lock, tempo and first note of a passage: no
  plan failed its run-time checks.

### For the owner to decide
1. **A locked easy way can take more steps than those hands need.** The ticket says that it "takes as
   few steps as it can with those hands", but NOTES.md says that it needn't be the very easiest.
   Which holds for a lock? If it's the ticket, this is a bug.
   - Type `F D#5:1/2 A#:2 C:2 C#`, lock at 60, and go up to 130. The third note's trip of 3 steps
     becomes one of 7, so the easy row is `L1 L2! R7 R3 L2`. Three still work: press S and then J J J
     in the lead-in. I hit every note perfectly with the locked hands in 11 steps, against its 15.
   - It happens with time to spare too. Type `F# G# F#5 C`, lock at 150, and go down to 30. The easy
     row is `R4 L3 L2 R6`, and I played `R4 L3 L2 R4`, pressing K K K K just after the first note.
   - It's rare. Of 12,000 short generated tunes, 46 had a locked trip that didn't go straight.
2. **A lock can take away half of a tune's tempos, and the choosing screen doesn't say so.** This is
   NOTES.md's open question. Hot Cross Buns, locked at its opening 50, stops at 70 and not 140.
   Greensleeves locked at 30 stops at 50. `+` then does nothing, with no word of why, and only the
   menu's Fastest shows the limit. The whole tune sets it, even for a passage of two notes.
3. **A lock can lose a tempo that's slower than its own.** Type `C5 D#5:2 D5:1/2 E4:1/4 E5:2 F5` and
   lock at 170, its fastest. `-` goes to 160 and then 140, though 150 is offered when it's unlocked.

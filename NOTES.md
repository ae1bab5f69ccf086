# Notes

## Open questions
- SPEC.md says that a note list is "supplied or typed". Supplied is taken to mean both the tunes
  that come with the game and a file named on the command line.
- It doesn't say what makes a choice of hands easy. Here that means few steps, and few trips that
  have to be rushed.
- It doesn't mention chords, so a tune has one note at a time.

## Rules that must always hold
1. If I'm offered a tempo, I can hit every note at it: the game has found a way, with the same
   sticks and keys that I have.
2. One strike never claims more than one note, and no note is claimed twice.
3. My two sticks are never on the same spot, even while one of them is on its way.
4. A strike on the right note at the right time always counts, and no other strike does.
5. A stick never jumps. It moves one spot at a time, and each step takes time.
6. The review shows the hands that I really used, beside ones that really work.

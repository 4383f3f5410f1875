# Reviews

## 2027-01-08, of commit 7dcb491

I drove the released page in headless Chromium, with its real audio clock, and logged each sound that
it gave to Web Audio. I tried:

- Random tunes of 4, 7 and 48 notes, for pitches, times and decoys after "From the top". That button
  pressed 20 times in a row, on small screens, and with the fastest tune on a CPU four times slower.
- Every cut of one single link and one set's link, a wrong character at each place, the longest set
  played to its end, and huge scores to beat.
- Odd names (markup, NUL, a byte order mark, emoji, wide spaces) through the set, a reload, a link and
  the scoreboard, and some 30 guesses in several scripts.
- Two windows playing, guessing and arranging at once, a hidden tab, Back from another site, a reload
  after each of 25 guesses, full storage and a killed browser.
- Replacing a tune and getting it back from the shelf, the set and Undo, and keys pressed while tapping.

No proved rule failed. I didn't try a real phone or sound device, a screen reader or another browser.

### Bugs

**1. After a crash, an edit just as the page opens loses the player's tune for good.**
- Input: on a first visit, start afresh, write C4 F4 G4 A4 B4, and name it "Mine". Wait three seconds,
  and kill the browser. Start it again, open the page, and press "New decoys" as soon as it shows.
- Right answer: "Mine" comes back, in the editor or on the shelf. README.md says that work outlasts a
  killed browser, and it does come back if nothing is pressed.
- What it did: the editor has "Frère Jacques" and the shelf is empty, after a reload too. There's no
  notice. That happened three times out of three, with nothing slowed.
- The press has to be quick. The page showed the wrong tune for 0.13 seconds, or 0.54 on a CPU six times
  slower. `open_with_slow_disk` in test/chromium.py holds that moment, and a piano key then loses the
  tune too.
- A set's listening goes the same way, though I saw that only with the slow disk. Listen for 20 seconds,
  guess wrong (0:25.0), wait three seconds and kill the browser. Open the link, press the big button
  before the disk is released, and stop 1.5 seconds later. The clock shows 0:11.4, and should show at
  least 0:25.0.

**2. After a pause, a bead lights up before it sounds.** This one is small.
- Input: borrow "When the Saints Go Marching In". On "Listen", press "Play", pause just after the long
  fourth note starts (0.9 seconds in), and press "Play" again.
- Right answer: the next bead lights when its sound starts. README.md says "Beads light up as they
  sound".
- What it did: that bead lit at once, in silence, 0.49 seconds before its sound. In a friend's round of
  four-beat notes at tempo 80, "Keep listening" lit it 1.18 seconds early.

### For the owner to decide

These follow the rules as they're written, but could hurt someone.

- **"Count it as right" gives any score.** Stop at 0:00.0, guess "zzz", listen on, give up (1:20.0), and
  press it: 0:00.0. That goes into the score to beat, with nothing to mark it.
- **"Let them play here" can show all the answers.** Once the player or one friend has finished a set on
  a device, it opens on the scoreboard, with every name, for the next friend.
- **Letters with a stroke don't count as accented.** "Bjorn" is right for "Björn" but wrong for "Bjørn",
  and "Lodz" is wrong for "Łódź". Hindi's vowel signs do count as accents, so "दाल" is right for "दिल".
- **Numbers in words or Roman numerals can slip.** "Beethoven's Ninth" is right for "Beethoven's Fifth",
  and "Symphony IV" for "Symphony II".
- **With full storage, "Add to the set" says "Added to your set."** beside the notice that changes
  couldn't be saved. The tune has left the set after a reload.

These limits in README.md, which the owner has already accepted, are as it says:

- A reload clears a single tune's time and wrong guesses.
- 35 of 46 single links with one wrong character still opened. No damaged set's link did.
- A stall of 0.6 seconds stretched one gap from 167 to 506 ms.
- Of 20 wrong guesses, sent in pairs from two windows in the same millisecond, 10 counted.
- The longest set's link had 3,307 characters.
- "Prelude in G", "Rock and Roll" and a mostly dotted rhythm come out as it describes.

# Reviews

## 2027-01-08, of commit 7dcb491

I drove the released page in headless Chromium, with its real audio clock, and logged each sound that
it gave to Web Audio. I tried:

- Random tunes of 4, 7 and 48 notes, for pitches, times and decoys after "From the top". That button
  pressed 20 times in a row, on small screens, and with the fastest tune on a CPU four times slower.
- Every cut of one single link and one set's link, a wrong character at each place, the longest set
  played to its end, and huge scores to beat.
- Odd names (markup, NUL, a byte order mark, emoji, wide spaces) through the set, a reload, a link and
  the scoreboard, and some 30 guesses in several scripts.
- Two windows playing, guessing and arranging at once, a hidden tab, Back from another site, a reload
  after each of 25 guesses, full storage and a killed browser.
- Replacing a tune and getting it back from the shelf, the set and Undo, and keys pressed while tapping.

No proved rule failed. I didn't try a real phone or sound device, a screen reader or another browser.

### Bugs

**1. After a crash, an edit just as the page opens loses the player's tune for good.**
- Input: on a first visit, start afresh, write C4 F4 G4 A4 B4, and name it "Mine". Wait three seconds,
  and kill the browser. Start it again, open the page, and press "New decoys" as soon as it shows.
- Right answer: "Mine" comes back, in the editor or on the shelf. README.md says that work outlasts a
  killed browser, and it does come back if nothing is pressed.
- What it did: the editor has "Frère Jacques" and the shelf is empty, after a reload too. There's no
  notice. That happened three times out of three, with nothing slowed.
- The press has to be quick. The page showed the wrong tune for 0.13 seconds, or 0.54 on a CPU six times
  slower. `open_with_slow_disk` in test/chromium.py holds that moment, and a piano key then loses the
  tune too.
- A set's listening goes the same way, though I saw that only with the slow disk. Listen for 20 seconds,
  guess wrong (0:25.0), wait three seconds and kill the browser. Open the link, press the big button
  before the disk is released, and stop 1.5 seconds later. The clock shows 0:11.4, and should show at
  least 0:25.0.

**2. After a pause, a bead lights up before it sounds.** This one is small.
- Input: borrow "When the Saints Go Marching In". On "Listen", press "Play", pause just after the long
  fourth note starts (0.9 seconds in), and press "Play" again.
- Right answer: the next bead lights when its sound starts. README.md says "Beads light up as they
  sound".
- What it did: that bead lit at once, in silence, 0.49 seconds before its sound. In a friend's round of
  four-beat notes at tempo 80, "Keep listening" lit it 1.18 seconds early.

### For the owner to decide

These follow the rules as they're written, but could hurt someone.

- **"Count it as right" gives any score.** Stop at 0:00.0, guess "zzz", listen on, give up (1:20.0), and
  press it: 0:00.0. That goes into the score to beat, with nothing to mark it.
- **"Let them play here" can show all the answers.** Once the player or one friend has finished a set on
  a device, it opens on the scoreboard, with every name, for the next friend.
- **Letters with a stroke don't count as accented.** "Bjorn" is right for "Björn" but wrong for "Bjørn",
  and "Lodz" is wrong for "Łódź". Hindi's vowel signs do count as accents, so "दाल" is right for "दिल".
- **Numbers in words or Roman numerals can slip.** "Beethoven's Ninth" is right for "Beethoven's Fifth",
  and "Symphony IV" for "Symphony II".
- **With full storage, "Add to the set" says "Added to your set."** beside the notice that changes
  couldn't be saved. The tune has left the set after a reload.

These limits in README.md, which the owner has already accepted, are as it says:

- A reload clears a single tune's time and wrong guesses.
- 35 of 46 single links with one wrong character still opened. No damaged set's link did.
- A stall of 0.6 seconds stretched one gap from 167 to 506 ms.
- Of 20 wrong guesses, sent in pairs from two windows in the same millisecond, 10 counted.
- The longest set's link had 3,307 characters.
- "Prelude in G", "Rock and Roll" and a mostly dotted rhythm come out as it describes.

## 2027-01-08, a second look, of commit 88d0fc1

The code is as it was above, so those two bugs stand. This time I gave the released page mouse, touch
and key events in headless Chromium, and looked mostly at the player's side. I tried:

- Writing tunes by touch or mouse at 13 screen sizes, editing while "Hear it" plays, and naming a tune
  with a Japanese input method.
- Dragging notes, a reveal's handles (onto each other, and with a second window open), and a set's rows
  with odd names. What a double tap lands on, at ten sizes. Light mode and forced colors.
- Writing in a tab that had been frozen or kept for Back while another changed the tune, clearing the
  site's data while it's open, Back during a question, and serving the page from a subfolder.
- Killing the browser while writing, while listening, three times in a row, and after "Start over" or
  "Remove", and then coming back by a set's link or in several windows at once. Nothing was lost.
- Each sound's time and side in five reveals of 48 notes, and its pitch in the three with a plain tone.
  They matched, on a CPU six times slower too. Twelve times slower, it stalled, and ran 1.9 seconds late in 17.
- Some 4,600 random presses, drags and keys, with 117 reloads. None panicked or lost a tune.

No proved rule failed. The phones were Chromium's emulation, and other fonts may wrap differently.

### Bugs

**1. On an upright phone, the piano jumps at the fourth note, so the next taps write wrong notes.**
- Input: on a touch screen of 390 by 844, go to "Write a tune", press "Start afresh", and scroll until
  the whole piano shows. Tap C4 C4 G4 G4 A4 A4 G4, each where its name was printed when you began.
- Right answer: those seven notes. The keys should stay under the finger, as composer.tests already
  asks of a phone that's turned sideways.
- What it did: it wrote C4 C4 G4 G4 **A♯5 A♯5 G♯5**. The piano moved up 28 pixels after the fourth
  note, which put the upper octave where the lower one's names had been.
- It happened with all three tunes that I tried, at all seven upright sizes from 360 to 430 pixels wide.
  At 390 wide, the opening of "Jingle Bells" (E4 seven times, then G4) moves it twice: 20 down, and then
  48 up. It stayed still at 320 wide, sideways and on a desktop.

**2. While "Hear it" is playing, a note that's written or changed makes almost no sound.** This one is
small.
- Input: on "Write a tune", borrow "Ode to Joy", press "Hear it", and then press the piano's C6.
- Right answer: C6 sounds, as it does when nothing is playing, and as a note that's only picked does
  while the tune plays. README.md says that the notes that you play while writing are sounded.
- What it did: C6 was written, but lasted 0 to 30 ms at Web Audio's output, against about 280 ms with
  "Hear it" off. "Lower" is cut off in the same way.

### For the owner to decide

- **A name with its artist refuses the tune's own name.** For "Yesterday - The Beatles", "Yesterday" is
  wrong and "The Beatles" is right. "Für Elise" is wrong for "Für Elise (Beethoven)". That follows the
  rule about half a name, but nothing tells the player who's naming the tune.
- **"Open" in the set discards the editor's decoys and reveal, without asking.** Undo brings back only
  the tune, as README.md says. New decoys, a bell and a changed reveal were gone, so its link differed.
- **Two fingers that overlap on the piano write neither note.** Of C4, D4, E4 and F4, with E4 down
  30 ms before D4 was lifted, only C4 and F4 were sounded and written.
- **A tap on a written note that slips three pixels retunes it**, from C5 to C♯5. Undo puts it back.
- **A change of tempo makes "Hear it" jump.** After 33 seconds of "Ode to Joy", one step slower went
  from the third note back to the first.
- **"Let them play here" keeps the page's scroll.** At 844 by 390, the friend's "Start" is above the
  top of the screen.

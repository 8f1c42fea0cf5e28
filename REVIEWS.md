# Reviews

## 2027-01-08, at 9f7d2e8

Two bugs were found. Times are in milliseconds, and the settings are the defaults.

### Bugs, worst first

**1. One late or early stroke makes Timing blame a hand, even one that played exactly.**

- Input: on a blank sheet, tap R L R L R L R L at 0, 250, 500, 750, **1080**, 1250, 1500 and 1750, holding each for 70. Only the third R is off, by 80. Its gaps are 330 and 170, so one is 1.94 times the other.
- Right answer: neither hand is named. Among the things that "aren't judged, and so blame neither hand", README.md lists a lone stroke that's so early or late that one of its gaps is at least 1.7 times the other.
- The page says "Your left hand rushes by 16 ms."
- It says the same if just the second L is off, at 670 in place of 750.
- It also happens over a full 32 strokes. Tap R L sixteen times, 750 apart, which is one tap to each click at 80 bpm, with just the 17th stroke 250 late. The page says "Your left hand rushes by 8 ms."

**2. A double click on a card's play button cancels the demonstration, and writes a stroke that the student didn't play.**

- Input: open the page in a 1366 by 768 window, follow the coach's "rudiments" link, and double click the Paradiddle's play button, with 150 between the clicks and the mouse still.
- Right answer: the paradiddle is demonstrated, and the sheet stays blank. README.md says that the button demonstrates its rudiment, and the student only aimed at that button.
- The page jumps to the top, and the second click strikes the drum. There's no demonstration, and the sheet has one L. From that place on the page, 6 of the 16 play buttons do this, with an L or an R.
- A double click on the Double paradiddle's "Drill right" starts the drill, but adds a stray L too. So did a double tap on a Drill button that was over a pad's place, on a 390 by 844 touch screen.

### For the owner to decide

Each of these follows a rule in README.md, but could mislead a student.

- **An exact Swiss army triplet drill is told that its leading hand is weak.** At 80 bpm it's clean, with "Your right hand lands weakly" (91% against 100%), and at 120 that's 79% against 94%. The rudiment has that hand play twice running, so its stick has less time to rise. Should Strength allow for that?
- **A clean single stroke four drill above 150 bpm is written as four single stroke rolls,** and its own card counts none. Its silent steps are then too short to be a rest.
- **One stray note can hide a whole run of triple paradiddles.** An L and then four of them, led by the right and 200 apart, are written as four single stroke rolls and an L, since the earlier match wins a tie.
- **Slowing down to one tap a click gets a barline,** though README.md says that such taps never do. At 80 bpm, play eight sixteenths and then R L R R L R L L on the clicks. A barline follows that first R, so the first paradiddle isn't named. The rule about rests asks for this barline, so one of the two rules has to give way.
- **Best tempos that can't be read all vanish without a word,** even if just the end of their saved text is cut off.

### What was tried

All of it was on the built page in Chromium. Nothing else went wrong.

- 300 random sheets, with presses, flams and rests at their limits, against a model written for this review. Each came back the same after Clear and Undo.
- 224 drills against that model: every rudiment from each lead, both exactly at 50, 120 and 200 bpm and with random slips and ties. The bulk runs used scripted key events and a scripted clock. Both bugs, and one clean drill, were also seen with the browser's own input in real time.
- Timing and Strength on limps, hesitations, lone slips and long last notes.
- Playing on after Clear, Undo, Stop and Keys, two fingers at once, three phone sizes, and turning the screen with a long sheet.
- Best tempos with two tabs, a reload, and storage that's full, blocked or damaged.
- The audio output, by measuring and not by ear: a drill's twenty clicks keep time, Stop silences them, and the metronome follows its slider.
- 8,500 notes with no rest. A stroke then took about 21 ms, against 9 at 500 notes, and Undo took 32 ms.

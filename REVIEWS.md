# Reviews

## 2027-01-08, at 9f7d2e8

Two bugs were found. Times are in milliseconds, and the settings are the defaults.

### Bugs, worst first

**1. One late or early stroke makes Timing blame a hand, even one that played exactly.**

- Input: on a blank sheet, tap R L R L R L R L at 0, 250, 500, 750, **1080**, 1250, 1500 and 1750, holding each for 70. Only the third R is off, by 80. Its gaps are 330 and 170, so one is 1.94 times the other.
- Right answer: neither hand is named. Among the things that "aren't judged, and so blame neither hand", README.md lists a lone stroke that's so early or late that one of its gaps is at least 1.7 times the other.
- The page says "Your left hand rushes by 16 ms."
- It says the same if just the second L is off, at 670 in place of 750.
- It also happens over a full 32 strokes. Tap R L sixteen times, 750 apart, which is one tap to each click at 80 bpm, with just the 17th stroke 250 late. The page says "Your left hand rushes by 8 ms."

**2. A double click on a card's play button cancels the demonstration, and writes a stroke that the student didn't play.**

- Input: open the page in a 1366 by 768 window, follow the coach's "rudiments" link, and double click the Paradiddle's play button, with 150 between the clicks and the mouse still.
- Right answer: the paradiddle is demonstrated, and the sheet stays blank. README.md says that the button demonstrates its rudiment, and the student only aimed at that button.
- The page jumps to the top, and the second click strikes the drum. There's no demonstration, and the sheet has one L. From that place on the page, 6 of the 16 play buttons do this, with an L or an R.
- A double click on the Double paradiddle's "Drill right" starts the drill, but adds a stray L too. So did a double tap on a Drill button that was over a pad's place, on a 390 by 844 touch screen.

### For the owner to decide

Each of these follows a rule in README.md, but could mislead a student.

- **An exact Swiss army triplet drill is told that its leading hand is weak.** At 80 bpm it's clean, with "Your right hand lands weakly" (91% against 100%), and at 120 that's 79% against 94%. The rudiment has that hand play twice running, so its stick has less time to rise. Should Strength allow for that?
- **A clean single stroke four drill above 150 bpm is written as four single stroke rolls,** and its own card counts none. Its silent steps are then too short to be a rest.
- **One stray note can hide a whole run of triple paradiddles.** An L and then four of them, led by the right and 200 apart, are written as four single stroke rolls and an L, since the earlier match wins a tie.
- **Slowing down to one tap a click gets a barline,** though README.md says that such taps never do. At 80 bpm, play eight sixteenths and then R L R R L R L L on the clicks. A barline follows that first R, so the first paradiddle isn't named. The rule about rests asks for this barline, so one of the two rules has to give way.
- **Best tempos that can't be read all vanish without a word,** even if just the end of their saved text is cut off.

### What was tried

All of it was on the built page in Chromium. Nothing else went wrong.

- 300 random sheets, with presses, flams and rests at their limits, against a model written for this review. Each came back the same after Clear and Undo.
- 224 drills against that model: every rudiment from each lead, both exactly at 50, 120 and 200 bpm and with random slips and ties. The bulk runs used scripted key events and a scripted clock. Both bugs, and one clean drill, were also seen with the browser's own input in real time.
- Timing and Strength on limps, hesitations, lone slips and long last notes.
- Playing on after Clear, Undo, Stop and Keys, two fingers at once, three phone sizes, and turning the screen with a long sheet.
- Best tempos with two tabs, a reload, and storage that's full, blocked or damaged.
- The audio output, by measuring and not by ear: a drill's twenty clicks keep time, Stop silences them, and the metronome follows its slider.
- 8,500 notes with no rest. A stroke then took about 21 ms, against 9 at 500 notes, and Undo took 32 ms.

## 2027-01-08, second review, at d1b8591

One more bug was found. The code hasn't changed since the review above, so its two are still open. Times are in milliseconds, and the settings are the defaults.

### Bug

**3. A flam on the keys can be written as two taps, and a tap as a double or a buzz.** It happens when no control has the focus, as on a page that has just opened, or after Clear or Undo.

- Input: open the page, click nothing, and play a flam as the first thing: F at 0 and J at 25, each held for 70.
- Right answer: "[Flam: l R]". README.md says that both keys within 45 ms make a flam.
- The page writes "L R" and names nothing. It did so on 6 loads of 6, at full speed.
- Input: open the page, and tap R L R R, 250 apart, holding each for 70.
- Right answer: "[Paradiddle: R L R R]". A press under 160 ms is a single, and SPEC.md says that every stroke appears once.
- With two browsers starting at once on four cores, the page wrote five notes, "R [Paradiddle: R L R R]", on 9 loads of 10. With the processor slowed four times in Chromium's tools, 2 loads of 6 gave that, and the other 4 gave "Rz L R R". At full speed on a quiet machine, all 6 were right.
- On a slow machine it isn't just the first stroke. Slowed four times, tap once, click Clear, and play twenty flams, 500 apart, each with its grace note 30 ahead. Only 3 were named. At full speed all 20 were.
- The same keys were written correctly every time that a control had the focus, even when slowed: after one press of Tab for the first two inputs, and after clicking Metronome on and off for the third. So was a first flam on the pads.
- To see it, use the built page in real time, and send the keys through the browser without waiting for the page. The browser's own times for the keys were checked, and were right to within 4 ms.

### For the owner to decide

- **A drill's result and the coach can point at opposite hands.** In the paradiddle drill at 120 bpm, play the right exactly and every left 60 late. The result says that the right is "on the click" and the left is late, while the coach says "Your right hand rushes by 60 ms." README.md allows this, but a student could correct the wrong hand.
- **A drill's drum is out of sight in a window that's both narrow and low.** At 540 by 360, only the pads and the line show. At 568 by 320 and 320 by 568 it all fits.
- **On a small phone, or one on its side, a demonstration's notes are below the screen.** That was so at 568 by 320, 667 by 331 and 844 by 340, and at 320 by 568 only the top of the line shows.

### What was tried

All of it was on the built page in Chromium, mostly with the browser's own input in real time, since the first review's bulk runs were scripted. Nothing else was found.

- The first stroke after a load, with and without the focus, a busy machine and a slowed processor.
- Eight minutes of singles, 125 apart, three times. The sound kept up and the page's memory stayed small. Two runs were written exactly. The other, played a minute at a time with the audio inspector on, had a few breaks in its rolls, whose cause wasn't found.
- All sixteen demonstrations, with Bounce at 100, 160 and 260. Each was named four times, and gave the student's sheet back.
- 2,660 sudden changes of speed in eleven stickings, tapped and bounced, with scripted keys. A hand was blamed only when the change fell inside a bounced double, which makes it one of the milder changes that README.md allows. A left hand that was steadily early or late got the right verdict in each, apart from a bounced Swiss army triplet, which can't be compared. Strength was tried with uneven holds.
- Pressing Enter repeatedly on Clear, Undo and both Stops. Choosing swapped keys, a number pad key and an accented one, and leaving that dialog by its backdrop. Going back after the "rudiments" link.
- Scrolling a long sheet back and then playing, clearing, undoing, hearing a demonstration or resizing, at four sizes.
- A drill, its result and a demonstration at thirteen window sizes, a whole drill by touch, and the pointer in each zone and past the rim. On a phone on its side, the drum or a pad can take the place of Stop or Close, so whoever fixes bug 2 should try those too.

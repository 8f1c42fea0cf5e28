# Two Sticks and a Snare

This web page is a snare drum for a student with no practice pad. You play it with two keys. It writes down your *sticking*, which is the order of your hands, and names any of sixteen standard patterns, called *rudiments*. It also shows which hand rushes or lands weakly, and drills you against a click. All of its sound is synthesized.

## Starting it

You need Stet, the language that it's written in, and node 22.15 or later. Run this in the project's folder, and then open http://127.0.0.1:8080 in a browser:

    stet run --watch

Stet's pages are experimental, and this one has only been tried in Chromium.

## How to play

F is your left hand, and J is your right. A quick tap is a single stroke, a slightly longer press lets the stick bounce into a double, and holding the key presses it into a buzz. Try this on a page that you've just opened:

1. Tap J F J J F J F F, evenly, at about four taps a second.
2. Wait two seconds. Then tap F and J almost together, with F first.
3. Wait two seconds more. Then hold J down for a second, and let go.
4. Click Copy.

The notes appear on the sheet as you play, and the text that's copied is this:

    [Paradiddle: R L R R] [Paradiddle: L R L L]
    [Flam: l R]
    Rz

Each wait began a new line, and each rudiment is in brackets. The small l is a grace note, and the z is a buzz. The coach, beside the drum, compares your hands. Further down, each rudiment has a card with buttons to hear it and to drill it.

## What's proved, in short

It's proved that every stroke is written once under the hand that played it, that a rudiment is named from either hand and the longest match wins, and that a stick's bounces always get lower. There are also proofs of where the rests fall, of the sums behind the coach's verdicts, and of a drill's marks. Others show that a best tempo never falls, and that Undo gives back the strokes that Clear took.

Hearing the keys and the pointer, drawing, sound and the browser's storage are only tested. So are the sixteen stickings themselves, and most of how Timing picks out a slip or a hesitation. [What's proved and what's tested](#whats-proved-and-whats-tested) has the whole account, after the exact rules.

## The exact rules

### Playing

- F and J play until you choose other keys with **Keys**. Those two go by their places on a QWERTY keyboard, and are labeled F and J on any layout. You can also click or touch the pads, or either half of the drum.
- A press becomes a **double** at 160 ms, and a **buzz** at about 300 ms. The Bounce slider sets the first of those times, and the second is 1.9 times that. A stroke goes by when its key really went down and came up, however busy the machine is. The keys don't play while you're choosing them.
- Both keys within 45 ms make a **flam**, even if the first is already up, and the earlier is the grace note. If that stick is held until it bounces, the sheet writes what was heard, such as L R L, and names no flam.
- **Point** at the drum to move the sticks from the center to the rim. They go back to the center when the mouse leaves. The slider under the drum moves them too.
- The **metronome** runs from 50 to 200 bpm in steps of 2, and starts at 80.
- Each rudiment's button demonstrates it from both hands. Your own sheet comes back afterward, or as soon as you play.
- A click or a tap is the second half of a **double click** if it begins within half a second and 32 pixels of a click on a button or a link, with no press elsewhere in between. If that button has moved the page, gone away or been covered, the second half does nothing, whatever has come under it. Keys always play, and so does any other tap on the drum or a pad.

The keys, the bounce and the metronome's tempo are remembered. A remembered tempo from 40 to 49 opens as 50, and saved settings that make no sense are ignored.

### The sheet

- A double is two notes joined by a slur, which passes under any that the other hand plays between them. A buzz is one note with a z, and a flam opens with a small note. A cross is on the rim, and a fainter note was weaker. The sheet shows the order of the notes, but not their rhythm.
- A barline is a rest, and no rudiment reaches across one. That's a gap of over 1.5 seconds, or one of at least 0.4 seconds that's 2.5 times as long as each of the three before it. Either way, any buzz has to have been over for 0.4 seconds. If a line breaks at a rest, the barline opens the new line.
- A rudiment that's tapped with gaps of over 1.5 seconds is too slow to be named.
- Rudiments are known by their sticking alone, and a double may be bounced or tapped twice. Of two overlapping matches that are equally long, the earlier wins, except that a single stroke four gives way. And a single stroke roll gives way to a triple paradiddle that starts on its second note, if the roll's first note has the same hand as the note before it in that phrase. Five stroke rolls need a rest between them, since otherwise they spell a longer paradiddle-diddle.
- Copy gives the sheet as text, and Clear empties it. A reload starts a blank sheet.

### Undoing a Clear

After Clear, the sheet offers **Undo**. It silently puts back the sticking that Clear took, as it was written, and the coach, Copy and the cards' counts see it again.

- It's offered until you use it or reload, but is out of sight during a demonstration. Only the latest Clear can be undone, and only once.
- Whatever you've played since Clear stays, after what comes back. The two make one sheet, so a rest between them is a barline, and without one a rudiment can reach across.
- A press that Clear cut short comes back as it stood then. A key that's down when you use Undo goes on with its stroke.
- It doesn't bring back a drill that Clear stopped, or stop one that you've started since.
- Undo has a place of its own, and Copy and Clear don't move when it comes or goes. So a double click on Clear doesn't undo it, and one on Undo doesn't clear again.

### Timing and Strength

A *turn* is the strokes that one hand plays in a row. **Timing** compares the gap before each turn with the gap after it, from press to press, and doesn't judge the gaps inside a turn. A hand **rushes** if the gaps before its turns are the shorter. So it's compared with the other hand, and not with the click, as Timing says beside its verdict, and a hand that a drill finds on the click can rush if the other is late.

A short-then-long limp that repeats turn after turn is judged however lopsided it is. The page can't tell such a limp from a deliberate shuffle, so it calls both rushing.

Timing looks at your last 32 strokes. It leaves out each flam's grace note, so the gaps run to and from the main note. Then it takes four steps, and a gap that's dropped at any of them blames neither hand.

1. It **excuses** three kinds of gap.
   - A *rest* is any gap with a barline in it.
   - A *long last note* is excused after a triple stroke roll or a Swiss army triplet. Those give each hand just one turn, so repeating one with a long last note also goes short and long. The rudiment's own gaps have to be even to within a fifth, and its last note at least 1.7 times as long. Otherwise it's a limp.
   - A *slip* is a lone stroke that's so early or late that one of its gaps is at least 1.7 times the other, after allowing for any limp in the turns around it. Neither gap counts, so Timing may ask for more strokes. A stroke is lone if the three turns on each side, not counting hesitations, keep a pace that's nearer to the average of its two gaps than to either. A milder slip goes into the average, and so does one that comes back every few strokes.
2. It **measures** the turns. It skips one that has an excused gap beside it or inside it, so a gap before a rest is never compared with one after it. It also skips one whose two gaps follow different kinds of stroke, such as a tap and a bounced double.
3. It **judges** the turns that were measured, but sets aside a hesitation, the long last note of a rudiment or a sudden change of speed, if that makes a gap at least 1.7 times its neighbor, again after allowing for any limp. A milder one goes into the average, like any other wobble. So does a last note that's only a little long, even after a seven stroke roll, since the page can't tell it from a late stroke.
4. It gives its **verdict**, which is the average over the judged turns. Anything under 8 ms is even.

A key can't tell how hard it's hit, so **Strength** is the height that the stick fell from, or a fifth of full height if that's more. A hand that's hurried, or lets go late, hasn't raised its stick as far. Each hand's strength is its average over the same strokes, and a hand **lands weakly** if it's at least 8 points below the other. Timing and Strength both leave out a grace note even if it's held until it's written as a double or a buzz.

A verdict takes four judged turns for Timing, and four strokes from each hand for Strength. Until then the page asks for a few more strokes. But once the last 32 include eight from each hand, counting grace notes, it says that it can't compare the hands in this rhythm, and suggests single strokes.

### Drills

Each rudiment's card has a drill for each leading hand, at the slider's tempo. Starting one ends any demonstration and turns the metronome off. After half a second four clicks count you in, and then you play four bars of four clicks. All that you play, count-in included, goes on the sheet and to the coach as usual.

The count and the line appear under the drum, with a box round your place, or beside the drum on a phone that's on its side. On a small screen the pads' gauges make way for them.

**The line** repeats the rudiment, one note to a step, and each repeat is led by the hand that didn't play the note before. A flam is one note, with its main stroke's hand and time. A click has:

- One step for the flam and the buzz roll.
- Three for the single stroke four, double paradiddle, paradiddle-diddle, triple stroke roll, flam accent and Swiss army triplet.
- Two for the others.

A single stroke four takes two clicks, and a five or seven stroke roll takes four, ending in silent steps.

**Marks.** Your notes are judged as the sheet writes them, so a bounced double is two taps. A grace note that runs into another, as the first does in l r L, is a tap of its own, since the sheet leaves it out of the flam. Each note belongs to the nearest step, and isn't judged if that would be outside the four bars. A step keeps its nearest note, and the earlier wins either kind of tie. Its other notes, and any on a silent step, are extra. Each note of the line gets the first mark that fits:

1. Missed.
2. Wrong hand.
3. Wrong stroke: a tap, a flam and a buzz all differ. A grace note into a buzz is one note, and the wrong stroke for both a flam and a buzz.
4. Early or late, by more than a tenth of a beat.
5. Good.

Each mark has its own sign, which appears under its note as you play, and extras are counted above their step. In the buzz roll, a press isn't marked until it has become a buzz or been let go.

**The result** comes a second after the last bar, and stays until you close it or start a drill or a demonstration. It counts the marks and the extras, and says how early or late each hand was, averaged over its good, early and late notes. Under 8 ms is "on the click". An average is rounded first, with a half going away from the click, so 7.5 ms is 8 and isn't on it. A drill is **clean** if every note is good and nothing is extra. Again repeats the drill at the slider's tempo. After a clean drill below 200 bpm, Faster repeats it 4 above that drill's tempo, or at 200 if that's less, and moves the slider there.

**Best tempos.** Each card shows your fastest clean tempo for each lead. These survive Clear and a reload. They're saved apart from the settings, so if either can't be read, the other is kept.

**Stopping.** A drill ends with no result if you use Stop, Clear, Keys or Metronome, move Tempo or Bounce, start a demonstration or another drill, or leave the window.

### Limits

- An exact Swiss army triplet can have a hand that lands weakly, since one hand plays twice running and its stick has less time to rise.
- Above 150 bpm, a drill of single stroke fours is written as rolls, since its silent steps are too short to be a rest.
- Slowing down suddenly to one tap a click can get a barline, since the first slow gap after quicker playing can count as a rest.
- In an irregular rhythm with rests, a stroke can be taken for a slip, which costs Timing a turn or two.
- Best tempos that can't be read start again, with no message.
- If the browser can't save, a new best lasts only until a reload.
- A small screen may need scrolling to show a demonstration's notes or a drill's drum.

## What's proved and what's tested

Each rule in bold must always hold. The proofs start from a press and its time, and end at the notes, names, heights and verdicts that are to be drawn. For every rule below, three jobs are only tested: turning keys, clicks and touches into presses, passing each result to the next step, and drawing. A proof says nothing about a call that panics, as one would if a time overflowed. Indexes and sums that aren't proved safe are checked at run time.

A *phrase* is the notes between two rests. A *figure* is one named rudiment, or one note that's in none.

**Every stroke appears once in the written sticking, with the correct hand.**

- Proved: each chosen key belongs to its own hand (keys.stet). A press adds exactly one stroke of its hand. No press, hold or release removes a stroke or changes its hand, and a hold or a release changes only the kind of the stroke under that key (session.stet).
- Proved: each stroke becomes one note with that hand's letter, or two for a double, in order of time (notes.stet). Dividing the notes into phrases, rudiments and lines loses, repeats and reorders none, and only a lone figure can be wider than its line (notes.stet, score.stet).
- Only tested: that a figure is drawn within its width, and that the longest fits the narrowest paper. After each event of a page test, the sheet is also compared with the strokes (transcript.stet).

**A quick press is a single, a longer one a double, and a hold a buzz.**

- Proved: a press becomes a double and a buzz at just the times given above, however strong it is (stroke.stet, session.stet). A press and the other hand's last stroke make a flam as described above, and nothing else does (session.stet). The earlier is written as a grace note only if it stays a single. Doubles and buzzes get their own symbols (notes.stet).
- Only tested: spelling and drawing those symbols, and that a slur joins the two notes of its own double.

**The same presses at the same times give the same sheet,** whichever control has the focus, or none.

- Only tested: on the built page in real time, with the processor slowed or the page kept busy (test/real_keys.py).

**Using a button never writes a stroke on your sheet,** even with a double click.

- Only tested: with a mouse and a finger, on each kind of button that moves the page or goes away, and with each control under the second click (second_click.tests, and the two double click scripts in test).

**A pattern is recognized from either leading hand, and the longest complete match wins.**

- Proved: a note fits its place in a rudiment just if it has the right hand and kind of stroke, with a bounce counting as a tap (rudiments.stet). Every complete match in a phrase is found, and no note gets two names. A match only loses to an overlapping one that's at least as long, and ties go as described above, given which rolls give way (naming.stet).
- Proved: swapping the hands in a phrase gives the same names over the same notes, with the other lead. No two rudiments have the same sticking, from either hand (naming.stet).
- Proved: each name stands over just the notes that spell it, and every match that won is written. To save time the page reuses earlier names, and that gives the same sheet as naming it all afresh. The coach's pattern is the last one named, with the length of its run (score.stet).
- Only tested: that the sixteen stickings are the standard ones, and are read correctly from their table. So are which rolls give way and to what, in every sticking of up to 13 taps, and that any run of single, double and triple paradiddles from hand to hand is named as it was played.

**Phrases end just at the rests, and at any width the sheet has one barline for each,** with none before the first note.

- Proved: every phrase but the first follows a rest, as described above, and none has a rest inside it (notes.stet). A buzz lasts until its stick's last landing (stroke.stet). No figure reaches outside its phrase, and just the first of each is said to open it (score.stet).
- Only tested: drawing a barline before each of those figures but the first.

**One tap to each click never gets a barline,** at any tempo that the metronome offers, if each tap is within a tenth of a beat of its click. The limit on slowing down is an exception.

- Proved: on a sheet with nothing else, any number of such taps, from either hand, are written as one phrase (tempo.stet).
- Only tested: that the slider offers just those tempos, and that the clicks keep to the one that's shown.

**An undriven stick's bounces always get lower.**

- Proved: each bounce peaks below the height that it fell from, and below every earlier bounce (bounce.stet). The height that a held stick is drawn at follows those bounces, is never again as high as it fell from, and ends on the head. Once you let go, the hand lifts it from where it was (stick.stet, session.stet).
- Only tested: turning that height into an angle, wherever the stick is moved, and that rounding to whole milliseconds never makes two of the tiniest hops equally high.

**The hand that's named for rushing is the early one.**

- Proved: every rest is excused, and only a triple stroke roll or a Swiss army triplet gets the excuse of a long last note (excuses.stet). Given what's excused, Timing measures just the turns described above, and each gap goes to the hand that ends it (turns.stet, balance.stet).
- Proved: given the turns that are judged, Timing names a hand, finds them even, asks for more strokes or says that it can't compare, just as described above (balance.stet).
- Only tested: which last notes are long enough to excuse, and that hesitations and changes of speed are set aside. So is that the last 64 strokes, where Timing looks for rests and slips, show the same ones as the whole sheet.

**In otherwise even singles, one slip between two strokes never gets a hand named for rushing.**

- Proved: compared with the turns of a steady roll, with any limp or none, a stroke is a slip just if it's far enough out of place to make one of its gaps 1.7 times the other. So a stroke that's in its place never is (slips.stet).
- Only tested: choosing the turns to compare it with, excusing just its two gaps, and so the rule as a whole. The tests include slips that make a flam or a rest.

**A hand that's named for rushing in a steady roll stays named as it gets earlier,** until its strokes become flams or rests. A steady roll is one that would be even but for that hand.

- Proved: every measured turn of an exactly repeating limp is judged. Bringing a hand earlier doesn't change which of the measured turns are judged, and makes it that much earlier in each (judging.stet). Nor does it change whether a stroke is a slip, compared with the same turns (slips.stet). Given four judged turns, a hand that's equally early at every turn, by 8 ms or more, is named with just that amount (balance.stet).
- Only tested: that such a roll never gets the excuse of a long last note or a slip.

**Swapping the hands only swaps which is named.**

- Proved: of the measured turns the same ones are judged, and in each the other hand is early by the same amount (judging.stet). The rules above for measuring and naming are the same for both hands.
- Only tested: that the same last notes and slips are excused, and so the rule as a whole.

**The hand that's named for landing weakly is the weak one.**

- Proved: each hand's strength and the verdict are just as described above. So a hand that never landed softer than the other is never named (balance.stet). The height that a stroke falls from is as described too (session.stet).
- Only tested: how fast a stick rises between being caught and reaching the top.

**The keys and the bounce that were saved are there when you come back.**

- Proved: any settings that the page can save are read back from their text unchanged (preferences.stet).
- Only tested: that the controls save them, that the browser gives them back, and that settings from an earlier version of the page still open. `stet check` also refuses a change to their types that would make those unreadable.

**In a finished drill, each note of the line has exactly one mark, and each of your notes that belongs to a step is counted exactly once,** as kept or as extra.

- Proved: the notes that are judged are the sheet's, with each flam as one. Each belongs to just one step, which is the nearest. A step's kept note and its extras are just the notes that belong to it, and ties go as described above (drill.stet, marks.stet).
- Proved: each note of the line has the first mark that fits, and a silent step has none. The counts of the marks add up to the line's notes. A drill is clean just if they're all good and nothing is extra, and only then has a faster tempo, as described above. Each hand's average is right to the nearest millisecond (marks.stet).
- Only tested: the sixteen lines and their steps to a click, which way a half is rounded, the words "on the click", and which marks are shown before the result. So is what the speaker is asked to click. That those clicks are heard on the page's clock has no test, and was checked by hand in Chromium.

**A best tempo never falls, and only rises by finishing a clean drill of that rudiment, with that lead, at that tempo.**

- Proved: nothing that changes the best tempos lowers one. Recording a clean drill raises its own best to its tempo, if that's faster, and changes no other. Recording any other drill changes none (bests.stet). Stopping a drill saves nothing (activity.stet).
- Only tested: that just a finished drill is recorded, and that the best tempos are saved and come back.

**Swapping your hands and the lead gives the same marks.**

- Proved: a sheet with its hands swapped gets the same marks and extras from the other lead, step for step (marks.stet).
- Only tested: that swapping the keys gives such a sheet.

**Clear followed at once by Undo leaves the sheet, the coach and the cards' counts as they were.**

- Proved: Clear and then Undo gives exactly the strokes that there were, even if each is used twice in a row. Undo puts what the latest Clear took ahead of any strokes played since, changes none of either, and then has nothing more to put back. Playing doesn't change what it will put back (session.stet).
- Only tested: that the sheet, the coach, Copy and the cards follow those strokes, and that Clear lets go of a held key first. So are when the button shows, that it outlasts a demonstration, and where it's drawn.

**Undo never changes a setting, a best tempo or a finished drill's result.**

- Proved: undoing saves nothing, and asks nothing of the speaker (player.stet).
- Only tested: that the settings, the best tempos and the result that are shown stay the same, and that a drill that's under way goes on.

Everything else is only tested: the pointer, the copied text, the book's counts, the demonstrations and what the settings do. Tests check the synthesized samples and what the page asks the speaker to play, but none listens to the browser's output.

## The code

    stet prove          # proves the claims
    stet test           # runs the tests, which need Chromium
    stet test --scripts # also plays the built page in real time, which needs Python
    stet release        # writes the site to site/dist

It's all in site/src, but for the real-time scripts in test. Start at app.stet, which draws the page and starts listening for the keys. A press goes from keyboard through activity to player, whose session adds a stroke. Then transcript turns the strokes into notes and names, which sheet draws. Whatever ends a drill or a demonstration is in one table, in activity.

| Part | Files |
|-|-|
| Rules for the sticks and the sound | bounce, stick, stroke, session, aim, keys, timbre |
| Rules for the sheet | notes, rudiments, naming, score |
| Timing's four steps, and Strength | excuses (with slips), turns, judging, balance |
| Rules for drills and demonstrations | tempo, drill, marks, bests, lesson |
| State | activity, player, aiming, frames, transcript, demonstration, practice, metronome, preferences |
| The browser | keyboard, second_click, event_time, speaker |
| Views | app, controls, stage, drum, snare, sheet, staff, coach, book, stand |

The first four rows have no vars or views. The tests share the helpers in helpers.tests. The longer proofs are in site/src/proofs, and `stet prove` keeps its slowest searches in proofs/found.

It uses Stet's look, icons, dialog and toasts. It leaves out widgets/shortcuts, which runs a command when a key goes down, because a stick also needs to know when its key comes up. It leaves out extra/data_table, since the rudiments are a fixed set of cards and a drill's result is one list of counts, with nothing to sort or filter. Undo isn't in a toast, since it stays beside Copy and Clear until it's used, and a toast would cover the page all that time. A drill's result isn't a dialog, since the drum and the Tempo slider have to work while it's shown. Its counts name the marks' signs, so those need no tooltips.

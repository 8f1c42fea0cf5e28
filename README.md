# Two Sticks and a Snare

A snare drum for a student with no practice pad. You play it with two keys, and the page writes down your sticking, names sixteen rudiments, and shows which hand rushes or lands weakly. All of its sound is synthesized.

It's written in Stet, whose pages are experimental. It has only been tried in Chromium.

    stet run --watch    # serves the page
    stet prove          # proves the claims
    stet test           # runs the tests, which need Chromium
    stet release        # writes the site to site/dist

## Playing

- **F** is the left hand and **J** is the right, until you choose others with Keys. You can also click or touch the pads, or either half of the drum.
- **Tap** for a single stroke, **press** for 160 ms for a double, and **hold** past about 300 ms for a buzz. The Bounce slider changes those times. Both keys within 45 ms make a flam.
- **Point** at the drum to move the sticks from the center to the rim. They go back to the center when the mouse leaves. The slider under the drum moves them too.
- Each rudiment's button demonstrates it from both hands. Your own sheet comes back afterward, or as soon as you play.

The keys, the bounce and the metronome's tempo are remembered. The sheet lasts until you clear it or reload, and Copy gives it as text.

## Reading the page

- A double is two notes joined by a slur, a buzz is one note with a z, and a flam opens with a small note. A cross is on the rim, and a fainter note was weaker. The sheet shows the order of the notes, but not their rhythm.
- A barline is a rest, and no rudiment reaches across one. That's a gap of over 1.5 seconds, or one of at least 0.4 seconds that's 2.5 times as long as each of the three before it. If a line breaks at a rest, the barline opens the new line.
- Rudiments are known by their sticking alone, and a double may be bounced or tapped twice. Of two overlapping matches that are equally long, the earlier wins, except that a single stroke four gives way. Five stroke rolls need a rest between them, since otherwise they spell a longer paradiddle-diddle.
- A hand **rushes** if the gaps before its turns are shorter than the gaps after them. It's compared with the other hand, and not with the metronome. Timing averages over your last 32 strokes, and calls anything under 8 ms even.
- A key can't tell how hard it's hit, so **strength** is the height that the stick fell from. A hand that's hurried, or lets go late, hasn't raised its stick as far.

## Which gaps are judged

A *turn* is the strokes that one hand plays in a row. Timing compares the gap before each turn with the gap after it, from press to press. The gaps inside a turn aren't judged.

A short-then-long limp that repeats turn after turn is judged however lopsided it is. The page can't tell such a limp from a deliberate shuffle, so it calls both rushing.

These aren't judged, and so blame neither hand:

- A rest, which is any gap with a barline in it. Nor is a gap before a rest compared with one after it.
- A flam's grace note. The gaps run to and from the main note.
- A hesitation, the long last note of a rudiment or a sudden change of speed, if it makes a gap at least 1.7 times its neighbor, after allowing for any limp in the turns around it. A milder one goes into the average, like any other wobble.
- A lone stroke that's so early or late that its gaps are as unequal as that.
- Two gaps that follow different kinds of stroke, such as a tap and a bounced double.

A triple stroke roll or a Swiss army triplet gives each hand just one turn, so repeating one with a long last note also goes short and long. That blames neither hand if the rudiment's own gaps are even to within a fifth, and its last note is at least 1.7 times as long. Otherwise it's a limp.

A verdict takes four judged turns. Until then Timing asks for a few more strokes. But once the last 32 include eight from each hand, counting grace notes, it says that it can't compare the hands in this rhythm, and suggests single strokes.

## The rules that it keeps

**Every stroke appears once in the written sticking, with the correct hand.** It's proved that a press adds exactly one stroke of its hand, and that no press, hold or release removes a stroke or changes its hand (session.stet). It's proved that each stroke becomes one note of that hand, or two for a double (notes.stet), and that dividing the notes into phrases, rudiments and lines loses, repeats and reorders none (notes.stet, score.stet). Turning keys and touches into presses, joining those steps, and drawing the letters are only tested.

**A pattern is recognized from either leading hand, and the longest complete match wins.** It's proved that every complete match in a phrase is found, that swapping the hands only swaps the lead, that no note gets two names, and that a match only loses to an overlapping one that's at least as long (naming.stet). Which note satisfies a step of a pattern, how ties are broken, where phrases end, and putting each name over its notes are only tested.

**An undriven stick's bounces always get lower.** It's proved that each bounce peaks below the height that it fell from and below every earlier bounce, and never goes above its peak (bounce.stet). That the drawn stick follows those bounces is only tested. Once you let go of the key, the hand is lifting the stick again.

**A hand that's named for rushing in a steady roll stays named as it gets earlier,** until its strokes become flams or rests. A steady roll is one that would be even but for that hand. It's proved that every turn of an exactly repeating limp is judged, and that bringing a hand earlier doesn't change which turns are taken for hesitations or stumbles, and leans each one further its way (turns.stet). Measuring the turns, leaving out rests and the long last notes of those two rudiments, and averaging are only tested.

**Swapping the hands only swaps which is named.** It's proved that the same turns are judged, and that each leans the other way (turns.stet). Measuring and averaging them are only tested.

**At any width, the sheet has one barline for each rest,** and none before the first note. That's only tested.

Everything else is only tested: the times that divide singles, doubles and buzzes, the rest of the verdicts on the hands, the pointer, the demonstrations and the settings. Tests check the synthesized samples and what the page asks the speaker to play, but none listens to the browser's output.

## The code

It's all in site/src.

| | |
|-|-|
| Rules, with no vars or views | bounce, stick, stroke, session, notes, rudiments, naming, score, turns, balance, aim, keys, lesson, timbre |
| State and the browser | player, keyboard, preferences, metronome, speaker |
| Views | app, controls, stage, drum, snare, sheet, staff, coach, book |

It uses Stet's look, icons, dialog and toasts. It leaves out widgets/shortcuts, which runs a command when a key goes down, because a stick also needs to know when its key comes up. It leaves out extra/data_table, since the rudiments are a fixed set of cards and not a table.

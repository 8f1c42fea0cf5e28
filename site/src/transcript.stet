// What's written on the sheet, which follows the strokes that have been played.
import ./demonstration
import ./notes
import ./player
import ./score

// A live value is only worked out again if what it reads has changed. These steps keep a frame from
// rewriting the sheet, and a stroke from renaming all that came before the last pause.
pub live strokes = player.played.strokes
pub live written = notes.write(@strokes)
live before_pause: List<notes.Note> = @written[..notes.last_pause(@written)]
live settled = score.Settled(@before_pause)
pub live figures = @settled.figures_for(@written)

// The sheet is never behind the strokes.
tested claim @figures == score.figures(notes.write(player.played.strokes))

// These stay the student's, while a demonstration has the sheet.
pub live own_strokes = if demonstration.running is some(shown) {
  shown.set_aside.strokes
} else {
  @strokes
}

pub live own_figures = if demonstration.running is none {
  @figures
} else {
  score.figures(notes.write(@own_strokes))
}

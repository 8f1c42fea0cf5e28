// The paper on which the sticking is written.
import icons { Icon }
import widgets/toasts
import ./activity
import ./demonstration
import ./keyboard
import ./player
import ./score
import ./staff { Staff }
import ./transcript

// A staff is scaled to fit the paper, and is about as many units wide as that is pixels. The
// narrowest still has room for the longest rudiment.
const narrowest_staff = 350
const widest_staff = 1150
const page_margins = 90

var window_width = Window.size().0
live staff_width = (@window_width - page_margins).clamp(narrowest_staff, widest_staff)
live lines = score.lines(transcript.figures, @staff_width - staff.clef_width)
live is_blank = transcript.written.is_empty()

task follow_window {
  loop {
    await Window.wait_for(["resize"])
    @window_width = Window.size().0
  }
}

action copy_sticking() {
  skip if running

  if await Clipboard.write(score.as_text(transcript.figures)) {
    toasts.show("The sticking was copied.", kind: :success)
  } else {
    toasts.show("This browser wouldn't copy it.", kind: :error)
  }
}

pub view Sheet() {
  <section class="paper light" aria-label="Sticking">
    <header>
      if demonstration.running is some(shown) {
        // A demonstration may end just before Stop is clicked, so that's kept away from Clear.
        <button class="ghost small" on.click={activity.interrupt(:stop)}>
          <Icon name={icons.square}/>"Stop"
        </button>
        <h2>"Hear it: {shown.rudiment.title}"</h2>
      } else {
        <Toolbar/>
      }
    </header>
    <div
      class="lines"
      tabindex="0"
      role="group"
      aria-label="Written notes"
      follow={transcript.written.size + @lines.size}
    >
      for i, line in @lines key i row_height 102 {
        <div><Staff figures={line} width={@staff_width} is_first_line={i == 0}/></div>
      }
      if @is_blank and demonstration.running is none { <Invitation/> }
    </div>
  </section>
}

view Toolbar() {
  <hgroup>
    <h2>"Your sticking"</h2>
    <p class="count">{transcript.written.size.with_noun("note", "notes")}</p>
  </hgroup>

  // The buttons line up from the right, so the others stay where they are when this comes or goes.
  if player.played.can_undo() {
    <button class="ghost small" on.click={player.undo_clear()}>
      <Icon name={icons.undo_2}/>"Undo"
    </button>
  }
  <button class="ghost small" disabled={@is_blank} on.click={copy_sticking()}>
    <Icon name={icons.clipboard_copy}/>"Copy"
  </button>
  <button
    class="ghost small"
    disabled={@is_blank}
    on.click={
      activity.interrupt(:clear)
      player.clear()
    }
  >
    <Icon name={icons.eraser}/>"Clear"
  </button>
}

view Invitation() {
  <div class="invitation">
    <p>
      "Tap " <kbd>{keyboard.label(:left)}</kbd> " or " <kbd>{keyboard.label(:right)}</kbd>
      " for a single stroke. Press a little longer for a double, or hold for a buzz."
    </p>
    <p>
      "Point at the drum to move the sticks from its center to its rim. You can also tap the pads."
    </p>
  </div>
}

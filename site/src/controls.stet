// The settings along the top of the page.
import icons { Icon }
import widgets/dialog
import ./activity
import ./bounce { quickest_rebound, slowest_rebound }
import ./keys { Key, Keys }
import ./metronome
import ./preferences
import ./tempo { clicks_in_bar, fastest_tempo, slowest_tempo }

pub view Controls() {
  var is_choosing_keys = false

  <div class="controls">
    <Metronome/>
    <label class="setting">
      <span>"Bounce"</span>
      <input
        type="range"
        aria-label="Bounce"
        min={quickest_rebound}
        max={slowest_rebound}
        step="5"
        value={preferences.rebound}
        on.input={
          activity.interrupt(:bounce)
          preferences.set_rebound(value)
        }
      />
      <span class="amount">"{preferences.rebound} ms"</span>
    </label>
    <button
      class="small"
      on.click={
        activity.interrupt(:keys)
        @is_choosing_keys = true
      }
    >
      <Icon name={icons.keyboard}/>"Keys"
    </button>
    if @is_choosing_keys { <KeyChooser on.close={@is_choosing_keys = false}/> }
  </div>
}

view Metronome() {
  <div class="setting">
    <button
      class="small"
      aria-pressed={metronome.is_on}
      on.click={
        activity.interrupt(:metronome)
        metronome.toggle()
      }
    >
      "Metronome"
      <span class="beats">
        for beat in 0..clicks_in_bar { <span class.lit={metronome.beat == beat}></span> }
      </span>
    </button>
    <input
      type="range"
      aria-label="Tempo"
      min={slowest_tempo}
      max={fastest_tempo}
      step="2"
      value={preferences.tempo}
      on.input={
        activity.interrupt(:tempo)
        preferences.set_tempo(value)
      }
    />
    <span class="amount">"{preferences.tempo} bpm"</span>
  </div>
}

// Asks for the left hand's key and then the right's, and changes nothing until it has both.
view KeyChooser(on.close) {
  var left: Key? = none
  var advice = "A letter, a digit or a punctuation mark will do."

  fn choose(event: KeyEvent) {
    if event.repeat or event.ctrl or event.meta or event.alt { return }
    key = Key.pressed(event.code, event.key) else return
    event.prevent_default()
    match @left {
      none => {
        @left = key
        @advice = "Your left hand has {key.label}."
      }
      some(first) if first.code == key.code =>
        @advice = "Your left hand has {key.label}, so choose another key."
      some(first) => {
        preferences.set_keys(Keys { left: first, right: key })
        on.close()
      }
    }
  }

  <dialog.Dialog aria-label="Choose your keys" on.close={on.close()} on.keydown={choose(event)}>
    <div class="stack" role="status">
      <h2>
        "Press a key for your " if @left is none { "left" } else { "right" } " hand"
      </h2>
      <p>{@advice}</p>
    </div>
    <footer><button on.click={on.close()}>"Cancel"</button></footer>
  </dialog.Dialog>
}

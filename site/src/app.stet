// A snare drum that's played with two keys, and writes down what it hears.
import widgets/toasts
import ./book { Book }
import ./coach { Coach }
import ./controls { Controls }
import ./keyboard
import ./second_click
import ./sheet { Sheet }
import ./speaker { Speaker, WebAudio }
import ./stage { Stage }
import ./stand { Stand }

with Speaker = WebAudio {}

// No view has a handler for the keys that play, or for the second half of a double click. Both are
// heard on the window, for as long as the page is open.
task listen {
  keyboard.listen()
  second_click.guard_the_page()
}

view Page() {
  <main id="top">
    <header>
      <h1>"Two Sticks " <em>"and a"</em> " Snare"</h1>
      <Controls/>
    </header>
    <Stage/>
    <Stand/>
    <Sheet/>
    <Coach/>
    <Book/>
    <toasts.ToastList/>
  </main>
}

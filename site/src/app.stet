// A snare drum that's played with two keys, and writes down what it hears.
import widgets/toasts
import ./book { Book }
import ./coach { Coach }
import ./controls { Controls }
import ./second_click
import ./sheet { Sheet }
import ./speaker { Speaker, WebAudio }
import ./stage { Stage }
import ./stand { Stand }

with Speaker = WebAudio {}

view Page() {
  <main id="top">
    <header>
      <h1>"Two Sticks " <em>"and a"</em> " Snare"</h1>
      <Controls/>
    </header>
    <Stage/>
    <Stand/>
    <Sheet/>
    <Coach/>
    <Book/>
    <toasts.ToastList/>
  </main>
}

// Names what was just played, and says how the two hands compare.
import ./balance { Balance, Verdict, noticeable_earliness, strokes_judged }
import ./demonstration
import ./keyboard
import ./rudiments { Rudiment }
import ./score
import ./stroke { Hand }
import ./transcript

// The timing scale reaches this many milliseconds each way, and has this many units for each.
const widest_earliness = 50
const units_per_ms = 3

live hands = Balance(transcript.own_strokes)

pub view Coach() {
  <aside class="coach panel" aria-label="Coach">
    <Latest/>
    <Timing/>
    <Strength/>
  </aside>
}

view Latest() {
  <section class="latest">
    <h2>"Pattern"</h2>
    if score.latest_run(transcript.figures) is some((name, times)) {
      <p class="title">{name.rudiment.title}</p>
      <p class="advice">
        "{name.lead.title} hand leading" if times > 1 { ", {times} in a row" }
      </p>
    } else {
      <p class="title waiting">"None yet"</p>
      <p class="advice">
        "Play one of the " <a href="#rudiments">"rudiments"</a> ", and its name appears here."
      </p>
    }
    <Suggestion/>
  </section>
}

// Spells a rudiment in the keys that play it.
view Suggestion() {
  live suggested = demonstration.latest else Rudiment.paradiddle

  <p class="suggestion">
    <span>"Try the {@suggested.title}: "</span>
    <span>
      for i, note in @suggested.pattern().notes key i {
        if note.symbol == :buzz { "hold " }
        <kbd class="hand-{note.hand.name}">{keyboard.label(note.hand)}</kbd>
        if note.symbol == :grace { "+" } else { " " }
      }
    </span>
  </p>
}

view Timing() {
  <section class="timing">
    <h2>"Timing"</h2>
    <Finding
      verdict={@hands.rushing()}
      fault="rushes by {(@hands.average_earliness() else 0).abs()} ms"
      praise="Your hands are evenly spaced."
    />
    <p class="advice">"Compares hands with each other, not with the click."</p>
    <svg viewBox="-156 0 312 46" aria-hidden="true">
      <rect
        class="even"
        x={-noticeable_earliness * units_per_ms}
        y="2"
        width={2 * noticeable_earliness * units_per_ms}
        height="26"
        rx="5"
      />
      <path class="axis" d="M -150 15 H 150"/>
      for i, early in @hands.left_earliness key i {
        <circle
          class.hand-left={early >= noticeable_earliness}
          class.hand-right={early <= -noticeable_earliness}
          cx={scale_x(early)}
          cy={9 + i % 4 * 4}
          r="3"
        />
      }
      if @hands.average_earliness() is some(average) {
        <path class="needle" d="M {scale_x(average)} 0 v 30"/>
      }
      <text x="-150" y="44">"left early"</text>
      <text y="44" text-anchor="middle">"even"</text>
      <text x="150" y="44" text-anchor="end">"right early"</text>
    </svg>
  </section>
}

fn scale_x(left_early: Int) -> Int {
  -left_early.clamp(-widest_earliness, widest_earliness) * units_per_ms
}

view Strength() {
  <section class="strength">
    <h2>"Strength"</h2>
    <Finding
      verdict={@hands.weakness()}
      fault="lands weakly"
      praise="Your hands are evenly matched."
    />
    for hand in Hand.all {
      percent = @hands.strength(hand)
      <div class="level hand-{hand.name}">
        <span>{hand.title}</span>
        <div class="track"><div style.width="{percent else 0}%"></div></div>
        <span class="percent">
          if percent is some(known) { "{known}%" } else { "–" }
        </span>
      </div>
    }
    <p class="advice">
      "A stick hits harder from higher up, so let go of its key early and give it time to rise. Your last {strokes_judged} strokes count."
    </p>
  </section>
}

view Finding(verdict: Verdict, fault: Str, praise: Str) {
  match verdict {
    :unknown => <p class="finding waiting">"Play a few strokes with each hand."</p>
    :incomparable => <p class="finding waiting">
      "The page can't compare your hands in this rhythm. Try steady single strokes."
    </p>
    :even => <p class="finding">{praise}</p>
    :blames(hand) => <p class="finding hand-{hand.name}">"Your {hand.name} hand {fault}."</p>
  }
}

// The music stand, which holds a drill's line under the drum.
import icons { Icon }
import ./activity
import ./drill { Drill, LineNote, bars }
import ./marks { Mark, Marked }
import ./practice
import ./preferences
import ./stroke { Hand }
import ./tempo { clicks_in_bar }

// A hand whose average is nearer to the click than this many milliseconds is on it.
const noticeable_lateness = 8

// The sheet takes the stand's place when that goes, so its buttons are kept away from Clear.
pub view Stand() {
  // Coming from the top, the page scrolls no further than it has to, which keeps the drum in sight.
  task stay_in_sight {
    restart on practice.running

    if practice.running is not none {
      Window.focus("stand")
      Window.scroll_to("top")
      Window.scroll_into_view("stand")
    } else if practice.finished is not none {
      Window.scroll_into_view("result")
    }
  }

  if practice.running is none and practice.finished is none { return }

  <section id="stand" class="stand panel" tabindex="-1" aria-label="Drill">
    if practice.marked_so_far is some(marked) { <Playing marked={marked}/> }
    if practice.finished is some(marked) { <Result marked={marked}/> }
  </section>
}

view Playing(marked: Marked) {
  pace = marked.drill.pace()
  place = pace.step_reached(practice.elapsed)

  <header>
    <button class="small" on.click={activity.interrupt(:stop)}>
      <Icon name={icons.square}/>"Stop"
    </button>
    <Title drill={marked.drill}/>
    <Count click={place.floor_div(pace.steps_per_click)}/>
  </header>
  <Line marked={marked} place={place} first_open_step={practice.first_open_step}/>
}

view Result(marked: Marked) {
  Drill { rudiment, lead, .. } = marked.drill

  <header>
    <Title drill={marked.drill}/>
    <p class="outcome" class.clean={marked.is_clean()}>
      if marked.is_clean() { "Clean" } else { "Not clean yet" }
    </p>
  </header>
  <Line marked={marked} place={none} first_open_step={marked.steps.size}/>
  <div id="result" class="result">
    <ul class="totals">
      for mark in Mark.all {
        <li><Sign mark={mark} aria-hidden="true"/>"{marked.count(mark)} {mark.title}"</li>
      }
      <li><Icon class="extra" name={icons.plus}/>"{marked.extras()} extra"</li>
    </ul>
    <ul class="averages">
      for hand in Hand.all {
        <li class="hand-{hand.name}">"{hand.title} hand: {describe(marked.lateness(hand))}"</li>
      }
    </ul>
    <footer>
      <button class="small" on.click={activity.start_drill(rudiment, lead)}>"Again"</button>
      if marked.faster_tempo() is some(faster) {
        <button
          class="small primary"
          on.click={
            preferences.set_tempo(faster)
            activity.start_drill(rudiment, lead)
          }
        >
          "Faster"
        </button>
      }
      <button class="small ghost" on.click={activity.interrupt(:close)}>"Close"</button>
    </footer>
  </div>
}

fn describe(lateness: Int?) -> Text {
  late_by = lateness else return "no average"
  if late_by.abs() < noticeable_lateness { return "on the click" }
  "{late_by.abs()} ms {if late_by < 0 { "early" } else { "late" }}"
}

view Title(drill: Drill) {
  <hgroup>
    <h2>{drill.rudiment.title}</h2>
    <p>"{drill.lead.title} lead, {drill.tempo} bpm"</p>
  </hgroup>
}

// The clicks are numbered from the one after the count-in.
view Count(click: Int) {
  <p class="counter" role="timer">
    if click < -clicks_in_bar {
      "Ready"
    } else if click < bars * clicks_in_bar {
      if click < 0 { "Count-in " } else { "Bar {click / clicks_in_bar + 1} " }
      <strong>"{click.floor_mod(clicks_in_bar) + 1}"</strong>
    } else {
      "Done"
    }
  </p>
}

view Line(marked: Marked, place: Int?, first_open_step: Int) {
  per_click = marked.drill.pace().steps_per_click
  per_bar = clicks_in_bar * per_click

  <div class="line">
    for bar in 0..bars {
      <ol class="bar" aria-label="Bar {bar + 1}">
        for i in bar * per_bar..(bar + 1) * per_bar {
          step = marked.steps[i]
          <li
            class="step"
            class.on-click={i % per_click == 0}
            aria-current={if place == i { "step" } else { none }}
          >
            <Asked note={step.asked} lead={marked.drill.lead}/>
            if step.mark is some(mark) and (mark != :missed or i < first_open_step) {
              <Sign mark={mark}/>
            }
            if not step.extras.is_empty() {
              <span class="extra" role="img" aria-label="{step.extras.size} extra">
                "+{step.extras.size}"
              </span>
            }
          </li>
        }
      </ol>
    }
  </div>
}

view Asked(note: LineNote?, lead: Hand) {
  if note is some(asked) {
    <span class="asked hand-{asked.hand_for(lead).name}" class.flam={asked.sound == :flam}>
      {asked.sticking(lead)}
    </span>
  } else {
    <span class="asked">"-"</span>
  }
}

table icon_for(mark: Mark) -> icons.Drawing {
  :good         => icons.check
  :early        => icons.arrow_left
  :late         => icons.arrow_right
  :missed       => icons.circle_dashed
  :wrong_hand   => icons.hand
  :wrong_stroke => icons.x
}

view Sign(mark: Mark, ...span) {
  <span class="sign mark-{mark.name}" role="img" aria-label={mark.title} ...>
    <Icon name={icon_for(mark)}/>
  </span>
}

// Lists the rudiments, with how often each has been played and buttons to hear it and drill it.
import icons { Icon }
import ./activity
import ./practice
import ./rudiments { Rudiment }
import ./score { Name }
import ./stroke { Hand }
import ./transcript

live names = transcript.own_figures.filter_map(figure => figure.name)

pub view Book() {
  live found = Set.of(@names.map(name => name.rudiment)).size

  <section id="rudiments" class="book" aria-label="Rudiments">
    <header>
      <h2>"Rudiments"</h2>
      <p>"{@found} of {Rudiment.all.size} on your sheet. Either hand may lead."</p>
      <p class="legend">
        "A small letter makes a flam, with both keys almost together. A z is a buzz."
      </p>
    </header>
    <ul>
      for rudiment in Rudiment.all { <Entry rudiment={rudiment}/> }
    </ul>
  </section>
}

view Entry(rudiment: Rudiment) {
  <li class="panel" class.played={@names.any(name => name.rudiment == rudiment)}>
    <h3>{rudiment.title}</h3>
    <button
      class="icon"
      aria-label="Hear the {rudiment.title}"
      on.click={
        Window.scroll_to("top")
        activity.start_demonstration(rudiment)
      }
    >
      <Icon name={icons.play}/>
    </button>
    <p class="spelling">
      for i, note in rudiment.pattern().notes key i {
        <span class="hand-{note.hand.name}" class.grace={note.symbol == :grace}>
          {note.sticking()}
        </span> " "
      }
    </p>
    <p class="tallies">
      for lead in [Hand.right, Hand.left] {
        times = @names.count(name => name == Name { rudiment, lead })
        <span class="tally hand-{lead.name}" class.earned={times > 0}>
          "{lead.title} lead × {times}"
        </span>
      }
    </p>
    <div class="drills">
      for lead in [Hand.right, Hand.left] { <DrillOffer rudiment={rudiment} lead={lead}/> }
    </div>
  </li>
}

view DrillOffer(rudiment: Rudiment, lead: Hand) {
  <div class="offer hand-{lead.name}">
    <button
      class="small"
      aria-label="Drill {lead.name} lead: {rudiment.title}"
      on.click={activity.start_drill(rudiment, lead)}
    >
      "Drill {lead.name}"
    </button>
    if practice.best_tempos.tempo_for(rudiment, lead) is some(best) {
      <span class="best">"Best {best} bpm"</span>
    } else {
      <span>"No best yet"</span>
    }
  </div>
}

// The drum, and a pad for each hand that shows what its key is doing.
import ./activity
import ./aim { Aim }
import ./aiming
import ./bounce { Bounce, bounces, full_height }
import ./drum { Drum }
import ./frames
import ./keyboard
import ./player
import ./preferences
import ./stroke { Hand, zone_of }

const gauge_width = 220.0
const gauge_floor = 32.0

pub view Stage() {
  <section
    class="stage panel"
    aria-label="Drum"
    on.pointerup={player.release(:pointer(event.id), event.time_stamp)}
    on.pointercancel={player.release(:pointer(event.id), event.time_stamp)}
    on.contextmenu={event.prevent_default()}
  >
    <Drum/>
    <div class="pads">
      <Pad hand={:left}/>
      <Placement/>
      <Pad hand={:right}/>
    </div>
  </section>
}

view Placement() {
  spot = aiming.target.spot()

  <label class="placement">
    <span>{zone_of(spot).title}</span>
    <input
      type="range"
      min="0"
      max="100"
      aria-label="From center to rim"
      value={spot}
      on.input={aiming.aim_at(Aim.at(value))}
    />
  </label>
}

// The empty on.pointermove makes a pad keep its pointer, so a release anywhere is still heard.
view Pad(hand: Hand) {
  <div
    class="pad hand-{hand.name}"
    class.down={player.played.is_held(hand)}
    on.pointerdown={activity.press_by_pointer(hand, event)}
    on.pointermove={}
  >
    <div class="cap"><kbd>{keyboard.label(hand)}</kbd>{hand.title}</div>
    <Gauge hand={hand}/>
  </div>
}

// The bounces of a stroke that's held, which light up as the stick makes them.
view Gauge(hand: Hand) {
  live path = bounces(full_height, preferences.rebound)
  live scale = gauge_width / F64(@path.sum(it => it.flight))
  live landed = player.played.stick(hand).landings(frames.now).size

  <svg
    viewBox="0 0 {gauge_width} 50"
    role="img"
    aria-label="Tap for a single, press for a double, hold for a buzz"
  >
    for i, hop in @path key i {
      <path class="hop" class.lit={i < @landed} d={arc(hop, @scale)}/>
    }
    for i, word in ["single", "double", "buzz"] key i {
      end = if i < 2 { F64(@path[i].end()) * @scale } else { gauge_width }
      <text class.lit={min(@landed, 3) == i + 1} x={(F64(@path[i].at) * @scale + end) / 2.0} y="46">
        {word}
      </text>
    }
  </svg>
}

fn arc(hop: Bounce, scale: F64) -> Text {
  span = F64(hop.flight) * scale
  rise = 108.0 * F64(hop.peak) / F64(full_height)
  "M {F64(hop.at) * scale} {gauge_floor} q {span / 2.0} {-rise} {span} 0"
}

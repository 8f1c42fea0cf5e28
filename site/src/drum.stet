// The drum with its two sticks, as they are at this moment.
import ./activity
import ./aim { Aim }
import ./aiming
import ./bounce { full_height }
import ./frames
import ./player
import ./snare { Snare, center_x, center_y, radius_x, radius_y }
import ./stroke { Hand }

const width = 800.0
const height = 336.0
const stick_length = 310.0

// A stick's angle on the screen when it touches the head, and how far it swings up, in degrees.
const resting_angle = 14.0
const swing = 17.0

const ripple_time = 420

data Point { x: F64, y: F64 }

fn landing_point(hand: Hand, place: Aim) -> Point {
  tip = place.tip(hand)
  Point { x: center_x + radius_x * tip.x, y: center_y + radius_y * tip.y }
}

fn follow_pointer(event: PointerEvent) {
  scale = width / event.width
  (x, y) = (event.x * scale - center_x, event.y * scale - center_y)
  aiming.aim_at(Aim.toward(x / radius_x, y / radius_y))
}

// Each half of the drum is played by the hand on that side.
fn strike(event: PointerEvent) {
  follow_pointer(event)
  activity.press_by_pointer(if event.x < event.width / 2.0 { :left } else { :right }, event)
}

fn outward(hand: Hand) -> F64 {
  if hand == :left { -1.0 } else { 1.0 }
}

fn raised(hand: Hand) -> F64 {
  F64(player.played.stick(hand).height_at(frames.now)) / F64(full_height)
}

// A mouse has to cross the rim to reach any button, so the sticks go back when it leaves.
pub view Drum() {
  <svg
    class="drum"
    viewBox="0 0 {width} {height}"
    role="img"
    aria-label="A snare drum and two sticks"
    on.pointerdown={strike(event)}
    on.pointermove={follow_pointer(event)}
    on.pointerleave={if not event.touch { aiming.aim_at(Aim {}) }}
  >
    <Snare/>
    <g clip-path="url(#head)">
      for hand in Hand.all {
        <Ripples hand={hand} point={landing_point(hand, aiming.target)}/>
        <Shadow hand={hand} point={landing_point(hand, aiming.target)}/>
      }
    </g>
    for hand in Hand.all {
      <Drumstick hand={hand} point={landing_point(hand, aiming.target)}/>
    }
  </svg>
}

// A stick at the far side of the drum is drawn with a smaller swing, which keeps it in the picture.
// It keeps the swing that it was thrown with, or moving it could make a later bounce the higher.
fn swing_of(hand: Hand) -> F64 {
  point = landing_point(hand, player.thrown_toward.get(hand) else aiming.target)
  swing * min(1.0, point.y / 115.0)
}

// The stick is drawn from its tip to its butt, and then turned about the butt to raise it.
view Drumstick(hand: Hand, point: Point) {
  <g
    class="hand-{hand.name}"
    transform="translate({point.x} {point.y - 4.0}) scale({outward(hand)} 1) rotate({resting_angle})"
  >
    <g
      class="stick"
      transform="rotate({(swing_of(hand) * raised(hand)).to_fixed(2)} {stick_length} 0)"
      fill="url(#hickory)"
    >
      <path d="M 6 -2.6 Q 50 -6 100 -6.5 L 330 -8.5 Q 339 0 330 8.5 L 100 6.5 Q 50 6 6 2.6 Z"/>
      <ellipse class="tip" rx="9" ry="5.4"/>
      <path class="tape" d="M 226 -8.2 L 312 -9 V 9 L 226 8.2 Z M 214 -8 h 5 v 16 h -5 Z"/>
      <path d="M 226 3 H 312 V 9 L 226 8.2 Z" fill="black" opacity="0.22"/>
    </g>
  </g>
}

view Shadow(hand: Hand, point: Point) {
  lift = raised(hand)

  <line
    class="shadow"
    x1={point.x + outward(hand) * 34.0 * lift}
    y1={point.y + 10.0 * lift}
    x2={point.x + outward(hand) * stick_length}
    y2={point.y + 104.0}
    stroke-width={7.0 + 6.0 * lift}
    opacity={0.3 - 0.18 * lift}
  />
}

view Ripples(hand: Hand, point: Point) {
  for landing in player.played.stick(hand).landings(frames.now) key landing.at {
    age = F64(frames.now - landing.at) / F64(ripple_time)
    if age >= 1.0 { continue }
    force = F64(landing.fell_from) / F64(full_height)
    reach = 10.0 + (50.0 + 110.0 * force) * age.sqrt()
    <ellipse
      class="ripple hand-{hand.name}"
      cx={point.x}
      cy={point.y}
      rx={reach}
      ry={reach * radius_y / radius_x}
      stroke-width={1.0 + 4.0 * force}
      opacity={1.0 - age}
    />
  }
}

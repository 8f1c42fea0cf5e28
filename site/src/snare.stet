// The picture of the drum itself, which never changes.
import math { pi }

pub const center_x = 400.0
pub const center_y = 146.0

// The head is seen at a slant, so its hoop is an ellipse.
pub const radius_x = 232.0
pub const radius_y = 96.0

const depth = 74.0
const lugs_in_view = 5

// The front of the drum, between two distances below its top.
view Band(from: F64, to: F64, ...path) {
  (left, right) = (center_x - radius_x, center_x + radius_x)
  arc = "A {radius_x} {radius_y} 0 0"
  <path
    d="M {left} {center_y + from} {arc} 0 {right} {center_y + from} V {center_y + to} {arc} 1 {left} {center_y + to} Z"
    ...
  />
}

view Lug(number: Int) {
  angle = pi * (F64(number) + 0.5) / F64(lugs_in_view)
  (x, y) = (center_x + radius_x * angle.cos(), center_y + radius_y * angle.sin())

  <g transform="translate({x} {y})" fill="url(#lug)">
    <rect x="-2" y="4" width="4" height={depth - 6.0}/>
    <rect x="-5" y="5" width="10" height="7" rx="2"/>
    <rect x="-7" y="25" width="14" height="29" rx="6"/>
  </g>
}

// A circle on the head, where a size of 1 reaches the hoop.
pub view Ring(size: F64, ...ellipse) {
  <ellipse cx={center_x} cy={center_y} rx={radius_x * size} ry={radius_y * size} .../>
}

pub view Snare() {
  <Finishes/>
  <ellipse cx={center_x} cy={center_y + depth + 22.0} rx="310" ry="104" fill="url(#floor)"/>
  <Band from={0.0} to={depth} fill="url(#shell)"/>
  <Band from={0.0} to={14.0} fill="url(#chrome)" stroke="url(#chrome)" stroke-width="6"/>
  <Band from={depth - 5.0} to={depth} fill="url(#chrome)" stroke="url(#chrome)" stroke-width="6"/>
  for number in 0..lugs_in_view { <Lug number={number}/> }
  <Ring size={1.0} fill="url(#skin)"/>
  <g fill="none">
    <Ring size={0.335} stroke="#8a7a5c" stroke-opacity="0.35" stroke-dasharray="2 6"/>
    <Ring size={0.665} stroke="#8a7a5c" stroke-opacity="0.35" stroke-dasharray="2 6"/>
    <Ring size={0.968} stroke="#4b4132" stroke-opacity="0.3" stroke-width="7"/>
    <Ring size={1.0} stroke="url(#chrome)" stroke-width="8"/>
    <Ring size={1.0} stroke="white" stroke-opacity="0.6" stroke-width="1.5"/>
  </g>
}

view Finishes() {
  <defs>
    <linearGradient id="chrome">
      <Stops
        colors={[
          "#55565c", "#d9dbe0", "#8b8d94", "#fafbfd", "#a3a5ac", "#6a6c73", "#d0d2d8", "#4b4c52",
        ]}
      />
    </linearGradient>
    <linearGradient id="shell">
      <Stops colors={["#26080a", "#6b1519", "#b5352c", "#8c1e1f", "#5c1215", "#1f0608"]}/>
    </linearGradient>
    <linearGradient id="lug"><Stops colors={["#6a6c73", "#fafbfd", "#55565c"]}/></linearGradient>
    <linearGradient id="hickory" x2="0" y2="1">
      <Stops colors={["#f3d7a4", "#d5a766", "#8f622d"]}/>
    </linearGradient>
    <radialGradient id="skin">
      <Stops colors={["#e6dcc6", "#faf4e6", "#f3ebd8", "#d8cdb4"]}/>
    </radialGradient>
    <radialGradient id="floor">
      <Stops colors={["#000000cc", "#000000aa", "#00000000"]}/>
    </radialGradient>
    <clipPath id="head"><Ring size={1.0}/></clipPath>
  </defs>
}

view Stops(colors: [Literal]) {
  for i, color in colors key i {
    <stop offset={F64(i) / F64(colors.size - 1)} stop-color={color}/>
  }
}

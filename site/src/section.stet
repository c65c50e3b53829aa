// The river in cross-section, under its tape.
import ./numbers
import ./profile { DrawnStrip, Pin, Profile, surface }
import ./session
import ./wording

const tape_top = surface - 20.0
const tape_height = 16.0

pub view CrossSection() {
  live drawing = profile.of(session.reviewed, session.annotated)

  if @drawing is some(drawing) {
    <section class="panel section" aria-labelledby="section-title">
      <header>
        <h2 id="section-title">"Cross-section"</h2>
        <span class="caption">"deepest {wording.length(drawing.deepest, session.units)}"</span>
      </header>
      <River drawing={drawing}/>
      <ul class="legend">
        <li class="fast">"Brighter is faster"</li>
        <li class="upstream">"Upstream"</li>
        <li class="pin">"Measure here"</li>
      </ul>
    </section>
  }
}

view River(drawing: Profile) {
  <svg
    viewBox="0 0 {profile.width} {profile.height}"
    role="img"
    aria-label="The bed and the strips of river along the tape"
  >
    <path class="backwater" d="M0 {surface} H{profile.width} V{profile.height} H0 Z"/>
    for strip in drawing.strips { <Water strip={strip}/> }
    <path class="ground" d={drawing.ground()}/>
    for strip in drawing.strips {
      <g class="rod" data-level={strip.level?.name}>
        <line x1={strip.x} x2={strip.x} y1={surface} y2={strip.bed}/>
        <circle cx={strip.x} cy={strip.bed} r={if strip.level is none { 1.5 } else { 3.5 }}/>
      </g>
    }
    for pin in drawing.pins { <Marker pin={pin}/> }
    <rect class="tape" y={tape_top} width={profile.width} height={tape_height}/>
    for tick in drawing.ticks {
      <g class="tick">
        <line x1={tick.x} x2={tick.x} y1={tape_top + tape_height} y2={surface}/>
        <text x={tick.x} y={tape_top + 12.0}>{tick.label}</text>
      </g>
    }
  </svg>
}

view Water(strip: DrawnStrip) {
  <rect
    class="water"
    role="presentation"
    class.pointed={session.pointed == strip.line}
    class.upstream={strip.is_upstream}
    x={strip.left}
    y={surface}
    width={strip.right - strip.left}
    height={strip.bed - surface}
    fill-opacity={0.16 + 0.64 * strip.pace}
    on.pointerenter={session.point_at(strip.line)}
    on.pointerleave={session.point_at(none)}
    on.click={session.go_to(strip.line)}
  />
}

view Marker(pin: Pin) {
  <g class="pin">
    <line x1={pin.x} x2={pin.x} y1={tape_top} y2={profile.height}/>
    <path d="M{pin.x} {tape_top} l-4.5 -8 h9 Z"/>
    if pin.tier is some(tier) {
      <text x={pin.x} y={tape_top - 11.0 - 13.0 * F64(tier)}>{numbers.show(pin.distance)}</text>
    }
  </g>
}

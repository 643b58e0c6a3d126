// A score drawn as a satellite's pass from one horizon to the other. The arc has a segment for each
// question on the exam, and the satellite has got as far as the lowest score.
import icons { Icon }
import ../../src/scoring { Score }

const radius = 150.0
const half_turn = 3.141592653589793

data Point { x: F64, y: F64 }

// The point that's `score` segments along an arc of `size`.
fn point_at(score: F64, size: Int, distance: F64 = radius) -> Point {
  angle = half_turn * score / F64(max(1, size))
  Point { x: -distance * angle.cos(), y: -distance * angle.sin() }
}

// Says whether an exam's point at this position is certain, depends on the draw, or is out of
// reach.
pub fn segment_class(score: Score, position: Int) -> Literal {
  if position < score.lowest { "sure" } else if position < score.highest { "lucky" } else { "open" }
}

pub view ScoreArc(score: Score) {
  live satellite = point_at(F64(score.lowest), score.size)

  <svg
    class="arc"
    viewBox="-215 -200 430 222"
    role="img"
    aria-label="Lowest score {score.lowest} of {score.size}, highest {score.highest}, and {score.needed} to pass"
  >
    <line class="horizon" x1="-205" y1="0" x2="205" y2="0"/>
    for position in 0..score.size key position { <Segment score={score} position={position}/> }
    <PassMark score={score}/>
    <g class="satellite" transform="translate({@satellite.x} {@satellite.y})">
      <circle r="17"/>
      <g transform="translate(-11 -11)"><Icon name={icons.satellite} width="22" height="22"/></g>
    </g>
    <text class="figure" y="-42">"{score.lowest}"<tspan>" / {score.size}"</tspan></text>
    <text class="caption" y="-16">"on the unluckiest draw"</text>
  </svg>
}

view Segment(score: Score, position: Int) {
  live gap = min(0.15, F64(score.size) * 0.004)
  live from = point_at(F64(position) + @gap, score.size)
  live to = point_at(F64(position + 1) - @gap, score.size)

  <path
    class="segment {segment_class(score, position)}"
    d="M {@from.x} {@from.y} A {radius} {radius} 0 0 1 {@to.x} {@to.y}"
  />
}

view PassMark(score: Score) {
  live inner = point_at(F64(score.needed), score.size, radius - 18.0)
  live outer = point_at(F64(score.needed), score.size, radius + 24.0)
  live label = point_at(F64(score.needed), score.size, radius + 40.0)

  <g class="pass-mark">
    <line x1={@inner.x} y1={@inner.y} x2={@outer.x} y2={@outer.y}/>
    <text x={@label.x} y={min(-6.0, @label.y + 4.0)}>"Pass"</text>
  </g>
}

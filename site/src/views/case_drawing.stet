// A case, drawn from its tail at the origin.
import ../rules/evidence { Content }
import ../state/office
import ../state/open_tag
import ./materials { Fragment, Patch }

// A larva grows as it builds, so each ring is a little wider than the last.
fn girth(ring: Int, rings: Int) -> F64 { 0.76 + 0.24 * F64(ring + 1) / F64(rings) }

pub view Unrolled(case: Int) {
  live rings = office.evidence.cases[case].rings
  live width = office.sheet.night_width

  for ring in 0..@rings {
    <g transform="translate({(F64(ring) + 0.5) * @width} 0)">
      <g class="ring" style.animation-delay="{ring * 45}ms">
        <Ring
          content={office.evidence.content_at(case, ring)}
          width={@width}
          height={office.sheet.case_height * girth(ring, @rings)}
          seed={case * 100 + ring}
        />
      </g>
    </g>
  }
  <Larva left={F64(@rings) * @width}/>
}

view Ring(content: Content?, width: F64, height: F64, seed: Int) {
  <rect class="wall" x={-width / 2.0} y={-height / 2.0} width={width} height={height} rx="4"/>
  <Patch content={content} width={width - 4.0} height={height - 4.0} seed={seed}/>
  if content is some(:fragment(piece)) {
    <g transform="scale({min(width, height) / 30.0})">
      <circle class="setting" class.selected={piece == open_tag.find} r="13.5"/>
      <Fragment piece={piece}/>
    </g>
  }
}

const rolled_ring = 24.0

// The jewels show on the outside, but the bands can't be read until the case is unrolled.
pub view Rolled(case: Int) {
  live rings = office.evidence.cases[case].rings

  for ring in 0..@rings {
    height = office.sheet.case_height * (1.4 * girth(ring, @rings) - 0.64)
    content = office.evidence.content_at(case, ring)
    jewel = if content is some(:fragment(_)) { content } else { none }
    <g transform="translate({(F64(ring) + 0.5) * rolled_ring} 0)">
      <Ring content={jewel} width={rolled_ring} height={height} seed={case * 100 + ring}/>
    </g>
  }
  <Larva left={F64(@rings) * rolled_ring}/>
  <text class="invitation" x={F64(@rings) * rolled_ring + 42.0} y="5">"Unroll"</text>
}

view Larva(left: F64) {
  <g class="larva" transform="translate({left} 0)">
    <path
      class="legs"
      d="M4-5l2-8l7-3M9-5l4-7l8-1M13-4l6-5l7 1M4 5l2 8l7 3M9 5l4 7l8 1M13 4l6 5l7-1"
    />
    <path d="M0-7Q7-7 7 0T0 7ZM7-5Q14-6 14 0T7 5M14 0a5 4.5 0 1 0 10 0a5 4.5 0 1 0-10 0M20-2h1M20 2h1"/>
  </g>
}

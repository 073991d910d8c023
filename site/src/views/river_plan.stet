// The plan of the river, down the left of the blueprint.
import ../drawing/paths { Point, line, polygon }
import ../drawing/sheet { calendar_left, calendar_width, midstream, spillway_height }
import ../rules/river { Bridge, Build }
import ../state/office
import ../words/names { bridge_details, date_name }

pub view RiverPlan() {
  live banks = polygon(office.sheet.current(-1.0) + office.sheet.current(1.0).reversed())

  <path class="water" d={@banks}/>
  for index, side in [-0.5, 0.05, 0.5] key index {
    <path
      class="current"
      stroke-dasharray="{9 + index * 4} {31 - index * 4}"
      d={line(office.sheet.current(side))}
    />
  }
  for index, bridge in office.evidence.river.bridges key index {
    <DrawnBridge bridge={bridge} place={midstream(office.sheet.bridges[index])}/>
  }
  <Mill place={midstream(office.sheet.mill)}/>
}

table elevation(build: Build) -> Str {
  :stone  => "M-32-4Q0-12 32-4V9H26A7 8 0 0 0 12 9H9A9 11 0 0 0-9 9H-12A7 8 0 0 0-26 9H-32Z"
  :timber => "M-32 0H32V3H-32ZM-30-7H30M-28-7V11M-14-7V11M0-7V11M14-7V11M28-7V11"
  :iron   => "M-32 7L-22-7H22L32 7ZM-22-7L-11 7L0-7L11 7L22-7"
}

view DrawnBridge(bridge: Bridge, place: Point) {
  <g class="bridge">
    <path class="level" d="M{calendar_left - 14.0} {place.y}h{calendar_width + 14.0}"/>
    <g transform="translate({place.text()})">
      <path class="structure" d={elevation(bridge.build)}/>
      if bridge.has_lamp {
        <circle class="glow" cy="-17" r="7"/>
        <path class="lamp" d="M0-8V-14L-3-20H3L0-14"/>
      }
    </g>
    <text class="name" x="98" y={place.y + 1.0}>{bridge.name}</text>
    <text class="details" x="98" y={place.y + 15.0}>{bridge_details(bridge)}</text>
  </g>
}

view Mill(place: Point) {
  <g transform="translate({place.text()})">
    <path class="structure" d="M30 8V-6L40-15L50-6V8Z"/>
    <g transform="translate(22 0)">
      <path
        class="structure wheel"
        d="M-8 0a8 8 0 1 0 16 0a8 8 0 1 0-16 0M-11 0H11M0-11V11M-8-8L8 8M8-8L-8 8"
      />
    </g>
  </g>
  <rect class="pond" x={calendar_left} y={place.y - 9.0} width={calendar_width} height="20"/>
  <text class="details" x={calendar_left + 10.0} y={place.y + 5.0}>
    if office.evidence.weather.is_spate {
      "The mill pond. Jewelry gets past only when it overflows, on the two nights after each storm."
    } else {
      "The mill pond. Grit washes through it, but no jewelry gets past."
    }
  </text>
  if office.evidence.weather.is_spate { <Spillway top={place.y + 11.0}/> }
}

view Spillway(top: F64) {
  live weather = office.evidence.weather

  <rect class="spillway" x={calendar_left} y={top} width={calendar_width} height={spillway_height}/>
  for night in 0..office.evidence.evenings if @weather.overflows_on(night) {
    <g class="overflow" role="img" aria-label="The pond overflows on {date_name(night)}">
      <rect
        x={office.sheet.left_of(night) + 1.0}
        y={top}
        width={office.sheet.night_width - 2.0}
        height={spillway_height}
      />
      <path d="M{office.sheet.middle_of(night)} {top + 3.0}v12m-5-5l5 5l5-5"/>
    </g>
  }
}

// What the page calls things.
import ../rules/calendar { weekday_of }
import ../rules/evidence { Content, Evidence }
import ../rules/river { Bridge }

pub fn date_name(evening: Int) -> Text { "{weekday_of(evening).title} {evening + 1} July" }

pub fn case_name(case: Int) -> Text { "{Char(u8('A' + case))}" }

pub fn bridge_details(bridge: Bridge) -> Text {
  "{bridge.build.name}, {if bridge.has_lamp { "lamplit" } else { "unlit" }}"
}

fn content_name(content: Content) -> Text {
  match content {
    :band(band) => band.stuff
    :lint => "lint"
    :fragment(piece) => piece.fragments
  }
}

pub fn bridge_name(evidence: Evidence, bridge: Int) -> Text {
  "{evidence.river.bridges[bridge].name} Bridge"
}

// What a case's drawing shows, for someone who can't see it.
pub fn rings_described(evidence: Evidence, case: Int) -> Text {
  found = evidence.cases[case]
  side = if evidence.river.is_above_mill(found.reach) { "above" } else { "below" }
  marks = evidence.marks
    .filter(mark => mark.case == case)
    .map(mark => "{content_name(mark.content)} in ring {mark.ring + 1}")
  "From just below {bridge_name(evidence, found.reach)}, {side} the mill. It has {found.rings} rings, with {marks.join(", ")}."
}

expect date_name(9) == "Wednesday 10 July" and case_name(2) == "C"

// What the page calls things.
import ../rules/calendar { weekday_of }
import ../rules/evidence { Content }
import ../rules/river { Bridge }

pub fn date_name(evening: Int) -> Text { "{weekday_of(evening).title} {evening + 1} July" }

pub fn case_name(case: Int) -> Text { "{Char(u8('A' + case))}" }

pub fn bridge_details(bridge: Bridge) -> Text {
  "{bridge.build.name}, {if bridge.has_lamp { "lamplit" } else { "unlit" }}"
}

pub fn content_name(content: Content) -> Text {
  match content {
    :band(band) => band.stuff
    :lint => "lint"
    :fragment(piece) => piece.fragments
  }
}

expect date_name(9) == "Wednesday 10 July" and case_name(2) == "C"

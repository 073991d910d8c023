// What the page calls things.
import ../rules/calendar { weekday_of }
import ../rules/evidence { Content, Evidence, Question }
import ../rules/mystery { Mystery }
import ../rules/pieces { Piece }
import ../rules/river { Bridge }
import ../rules/weather { Weather }
import ./voices { voice_of }

pub fn capitalized(words: Str) -> Text { words[..1].upper_ascii() + words[1..] }

pub fn listed(items: [Text], joiner: Str) -> Text {
  if items.size < 2 { return items.join("") }
  "{items[..items.size - 1].join(", ")} {joiner} {items[items.size - 1]}"
}

pub fn date_name(evening: Int) -> Text { "{weekday_of(evening).title} {evening + 1} July" }

pub fn dates_name(evenings: [Int]) -> Text { listed(evenings.map(date_name), "and") }

pub fn storm_name(weather: Weather, night: Int) -> Text {
  if not weather.is_spate { return "the storm" }
  if night == weather.storm { "the first storm" } else { "the second storm" }
}

pub fn case_name(case: Int) -> Text { "{Char(u8('A' + case))}" }

pub fn bridge_details(bridge: Bridge) -> Text {
  "{bridge.build.name}, {if bridge.has_lamp { "lamplit" } else { "unlit" }}"
}

fn content_name(content: Content) -> Text {
  match content {
    :band(band) => band.stuff
    :lint => "lint"
    :fragment(piece) => piece.fragments
  }
}

pub fn bridge_name(evidence: Evidence, bridge: Int) -> Text {
  "{evidence.river.bridges[bridge].name} Bridge"
}

pub fn owner_name(evidence: Evidence, owner: Int) -> Text {
  voice_of(evidence.letters[owner].writer).name
}

pub fn row_name(row: Question) -> Str {
  match row {
    :owner(_) => "Owner"
    :bridge(_) => "Bridge"
    :evening(_) => "Evening"
    :start(_) | :night(_) | :liar => panic("this question isn't on a tag")
  }
}

pub fn answer_name(evidence: Evidence, question: Question, answer: Int) -> Text {
  match question {
    :start(_) | :night(_) | :evening(_) => date_name(answer)
    :owner(_) | :liar => owner_name(evidence, answer)
    :bridge(_) => bridge_name(evidence, answer)
  }
}

pub fn loss_described(mystery: Mystery, piece: Piece) -> Text {
  owner = owner_name(mystery.evidence, mystery.truth.answer(:owner(piece)))
  bridge = bridge_name(mystery.evidence, mystery.truth.answer(:bridge(piece)))
  evening = date_name(mystery.truth.answer(:evening(piece)))
  "It belongs to {owner}, and went into the river from {bridge} on {evening}."
}

// What a case's drawing shows, for someone who can't see it.
pub fn rings_described(evidence: Evidence, case: Int) -> Text {
  found = evidence.cases[case]
  side = if evidence.river.is_above_mill(found.reach) { "above" } else { "below" }
  deposits = evidence.deposits
    .filter(deposit => deposit.case == case)
    .map(deposit => "{content_name(deposit.content)} in ring {deposit.ring + 1}")
  "From just below {bridge_name(evidence, found.reach)}, {side} the mill. "
    + "It has {found.rings} rings, with {deposits.join(", ")}."
}

expect listed(["a"], "or") == "a" and listed(["a", "b", "c"], "or") == "a, b or c"
expect date_name(9) == "Wednesday 10 July" and case_name(2) == "C"

// A second opinion on every mystery. It shares none of the rules' code: it goes by the words of the
// letters and the field guide, and finds the solutions by trying every answer.
import ../rules/evidence { Evidence, Question }
import ../rules/memories { Band }
import ../rules/pieces { Piece }
import ../rules/sample_spate { spate_evidence, spate_truth }
import ../words/names { bridge_details, date_name }
import ../words/phrases { day_phrase, look_phrase, place_phrase }
import ./generator { mystery_at }
import ./waters { Site, Water, last_number }

test "someone who tries everything finds just the solution that each site accepts" {
  set_time_limit(10m)
  water = each(Water.all)
  for number in 1..=last_number {
    mystery = mystery_at(Site { water, number })
    expect solutions(mystery.evidence, []) == [mystery.truth.answers]
  }
}

test "and finds more than one when a clue is taken away" {
  var evidence = copy mystery_at(Site {}).evidence
  evidence.letters[0].day = :by_calendar(:either(:monday))
  expect solutions(evidence, []).size > 1
}

test "the sample spate has one solution, and more once a case's only fragment is taken away" {
  var evidence = spate_evidence()
  expect solutions(evidence, []) == [spate_truth().answers]
  evidence.deposits.retain(deposit => deposit.case != 2 or deposit.content is not :fragment(_))
  expect solutions(evidence, []).size > 1
}

pub fn storm_nights(evidence: Evidence) -> List<Int> {
  first = evidence.weather.storm
  if evidence.weather.is_spate { [first, first + 7] } else { [first] }
}

pub fn is_overflow(evidence: Evidence, night: Int) -> Bool {
  evidence.weather.is_spate and storm_nights(evidence).any(storm => night - storm is 1 | 2)
}

type Answers = Map<Question, Size>

// `starts` has the first nights of the cases that have been laid down so far.
fn solutions(evidence: Evidence, starts: List<Int>) -> List<Answers> {
  nights = band_nights(evidence, starts) else return []
  var found = List<Answers>()
  if evidence.cases.get(starts.size) is some(case) {
    for start in 0..=evidence.evenings - case.rings {
      found.append(solutions(evidence, starts + [start]))
    }
  } else {
    for liar in 0..evidence.letters.size {
      found.append(hand_out(evidence, Guess { starts, nights, liar }, []))
    }
  }

  found
}

data Guess { starts: List<Int>, nights: Map<Band, Int>, liar: Int }

fn Guess.answers(self) -> Answers {
  var answers = Map<Question, Size>()
  for case, start in @starts { answers[:start(case)] = start }
  for band, night in @nights { answers[:night(band)] = night }

  answers[:liar] = @liar
  answers
}

fn band_nights(evidence: Evidence, starts: [Int]) -> Map<Band, Int>? {
  var nights = Map<Band, Int>()
  nights[:grit] = evidence.weather.storm
  for deposit in evidence.deposits {
    night = deposit.ring + (starts.get(deposit.case) else continue)
    if deposit.content == :lint and night % 7 != 0 { return none }
    if deposit.content == :band(:grit) and storm_nights(evidence).has(night) { continue }
    if deposit.content is :band(band) and nights.get_or_insert(band, night) != night { return none }
  }

  nights
}

// `owners` has the owners of the finds that have been handed out so far.
fn hand_out(evidence: Evidence, guess: Guess, owners: List<Int>) -> List<Answers> {
  piece = evidence.finds.get(owners.size) else return [guess.answers()]
  var found = List<Answers>()
  for owner, letter in evidence.letters {
    if owners.has(owner) or not is_look(look_phrase(letter.look), piece) { continue }
    for (bridge, evening) in falls(evidence, guess, piece, owner) {
      var rest = hand_out(evidence, guess, owners + [owner])
      for edit answers in rest {
        answers[:owner(piece)] = owner
        answers[:bridge(piece)] = bridge
        answers[:evening(piece)] = evening
      }

      found.append(rest)
    }
  }

  found
}

// Each bridge and evening from which this owner could have dropped this piece.
fn falls(evidence: Evidence, guess: Guess, piece: Piece, owner: Int) -> List<(Int, Int)> {
  letter = evidence.letters[owner]
  deposits = evidence.deposits.filter(deposit => deposit.content == :fragment(piece))
  used = deposits.map(
    deposit => (evidence.cases[deposit.case].reach, guess.starts[deposit.case] + deposit.ring)
  )
  var bridges = List<Int>(), evenings = List<Int>()
  for bridge in 0..evidence.river.bridges.size {
    is_cut_off = used.any(
      ((reach, night)) => reach < bridge
        or (bridge < evidence.river.mill <= reach and not is_overflow(evidence, night))
    )
    if is_cut_off { continue }
    if is_place(evidence, place_phrase(letter.place), bridge) { bridges.push(bridge) }
  }

  for evening in 0..evidence.evenings {
    if not used.all(((_, night)) => night - evening is 0 | 1 | 2) { continue }
    if is_day(guess.nights, day_phrase(evidence.weather, letter.day), evening)
        != (owner == guess.liar) {
      evenings.push(evening)
    }
  }

  bridges.flat_map(bridge => evenings.map(evening => (bridge, evening)))
}

pub fn is_look(words: Str, piece: Piece) -> Bool {
  words.ends_with(piece.color.name) or words.ends_with(piece.form.name)
}

pub fn is_place(evidence: Evidence, words: Str, bridge: Int) -> Bool {
  side = if bridge < evidence.river.mill { "above" } else { "below" }
  details = bridge_details(evidence.river.bridges[bridge])
  words.contains(side) or details.split_text(", ").list().any(detail => words.contains(detail))
}

pub fn is_day(nights: Map<Band, Int>, words: Str, evening: Int) -> Bool {
  for band, night in nights {
    if words.ends_with(band.event) { return is_timed(words, evening, night) }
    if band == :grit and words.ends_with("one of the storms") {
      return is_timed(words, evening, night) or is_timed(words, evening, night + 7)
    }
  }

  if words.words().list().filter_map(word => word.to_int()) is [from, to] {
    return from <= evening + 1 <= to
  }

  words.contains(date_name(evening).cut(' ').0)
}

fn is_timed(words: Str, evening: Int, event: Int) -> Bool {
  if words.starts_with("on the day of") { return evening == event }
  days = if words.contains("before") { event - evening } else { evening - event }
  days >= 1 and (days <= 2 or words.contains("some day"))
}

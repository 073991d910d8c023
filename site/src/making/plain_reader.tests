// A second opinion on every mystery. It shares none of the rules' code: it goes by the words of the
// letters and the field guide, and counts the solutions by trying them all.
import ../rules/evidence { Evidence }
import ../rules/memories { Band }
import ../rules/pieces { Piece }
import ../words/names { bridge_details, date_name }
import ../words/phrases { day_phrase, look_phrase, place_phrase }
import ./generator { mystery_at }
import ./waters { Site, Water, last_number }

test "someone who tries everything finds exactly one solution at every site" {
  set_time_limit(10m)
  water = each(Water.all)
  for number in 1..=last_number {
    expect count_solutions(mystery_at(Site { water, number }).evidence, []) == 1
  }
}

test "and finds more than one when a clue is taken away" {
  var evidence = copy mystery_at(Site {}).evidence
  evidence.letters[0].day = :by_calendar(:either(:monday))
  expect count_solutions(evidence, []) > 1
}

// `starts` has the first nights of the cases that have been laid down so far.
fn count_solutions(evidence: Evidence, starts: List<Int>) -> Int {
  nights = band_nights(evidence, starts) else return 0
  var total = 0
  if evidence.cases.get(starts.size) is some(case) {
    for start in 0..=evidence.evenings - case.rings {
      total += count_solutions(evidence, starts + [start])
    }
  } else {
    for liar in 0..evidence.letters.size {
      total += count_owners(evidence, Guess { starts, nights, liar }, [])
    }
  }

  total
}

data Guess { starts: List<Int>, nights: Map<Band, Int>, liar: Int }

fn band_nights(evidence: Evidence, starts: [Int]) -> Map<Band, Int>? {
  var nights = Map<Band, Int>()
  nights[:grit] = evidence.storm
  for mark in evidence.marks {
    night = mark.ring + (starts.get(mark.case) else continue)
    if mark.content == :lint and night % 7 != 0 { return none }
    if mark.content is :band(band) and nights.get_or_insert(band, night) != night { return none }
  }

  nights
}

// `owners` has the owners of the finds that have been handed out so far.
fn count_owners(evidence: Evidence, guess: Guess, owners: List<Int>) -> Int {
  piece = evidence.finds.get(owners.size) else return 1
  var total = 0
  for owner, letter in evidence.letters {
    look = look_phrase(letter.look)
    if owners.has(owner)
        or not (look.ends_with(piece.color.name) or look.ends_with(piece.form.name)) {
      continue
    }

    falls = count_falls(evidence, guess, piece, owner)
    if falls > 0 {
      total += falls * count_owners(evidence, guess, owners + [owner])
    }
  }

  total
}

fn count_falls(evidence: Evidence, guess: Guess, piece: Piece, owner: Int) -> Int {
  letter = evidence.letters[owner]
  marks = evidence.marks.filter(mark => mark.content == :fragment(piece))
  reaches = marks.map(mark => evidence.cases[mark.case].reach)
  nights = marks.map(mark => guess.starts[mark.case] + mark.ring)
  var bridges = 0, evenings = 0
  for bridge in 0..evidence.river.bridges.size {
    if reaches.any(reach => reach < bridge or bridge < evidence.river.mill <= reach) { continue }
    if is_place(evidence, place_phrase(letter.place), bridge) { bridges += 1 }
  }

  for evening in 0..evidence.evenings {
    if not nights.all(night => night - evening is 0 | 1 | 2) { continue }
    if is_day(guess, day_phrase(letter.day), evening) != (owner == guess.liar) { evenings += 1 }
  }

  bridges * evenings
}

fn is_place(evidence: Evidence, words: Str, bridge: Int) -> Bool {
  side = if bridge < evidence.river.mill { "above" } else { "below" }
  details = bridge_details(evidence.river.bridges[bridge])
  words.contains(side) or details.split_text(", ").list().any(detail => words.contains(detail))
}

fn is_day(guess: Guess, words: Str, evening: Int) -> Bool {
  for band, night in guess.nights {
    if not words.ends_with(band.event) { continue }
    if words.starts_with("on the day of") { return evening == night }
    days = if words.contains("before") { night - evening } else { evening - night }
    return days >= 1 and (days <= 2 or words.contains("some day"))
  }

  if words.words().list().filter_map(word => word.to_int()) is [from, to] {
    return from <= evening + 1 <= to
  }

  words.contains(date_name(evening).cut(' ').0)
}

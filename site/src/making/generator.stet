// Proposes summers at random, until one of them is certified.
import random { Rng }
import ../rules/evidence { Case, Evidence, Mark }
import ../rules/memories { Band, Writer }
import ../rules/mystery { Mystery, certify }
import ../rules/pieces { Piece }
import ../rules/solver { solve }
import ../rules/story { Story }
import ./landscape { Landscape, lay_out }
import ./losses { Loss, drift_marks, drop_piece }
import ./recollections { write_letter }
import ./waters { Site, Water }

pub fn mystery_at(site: Site) -> Mystery {
  var rng = random.stream(site.number, Int(site.water))
  loop {
    if propose(edit rng, site.water) is some(mystery) { return mystery }
  }
}

fn propose(edit rng: Rng, water: Water) -> Mystery? {
  land = try lay_out(edit rng, water)
  liar = rng.below(water.finds)
  var marks = drift_marks(land), losses = List<Loss>()
  for owner, piece in rng.sample(Piece.all, water.finds) {
    // The liar's letter is no help with the evening. Others are exact too, so that it isn't a tell.
    is_exact = owner == liar or rng.chance(0.3)
    losses.push(try drop_piece(edit rng, land, edit marks, piece, water.evenings, is_exact))
  }

  above_mill = losses.count(loss => land.river.is_above_mill(loss.bridge))
  if above_mill == 0 or above_mill == losses.size { return none }

  truth = story_of(land, losses, liar)
  var evidence = gather(land, water, marks, losses)
  known = solve(evidence).known
  if evidence.questions().any(asked => asked is :start(_) and known.settled(asked) is none) {
    return none
  }

  for owner, writer in rng.sample(Writer.all, water.finds) {
    letter = try write_letter(edit rng, evidence, truth, known, losses[owner].piece, writer)
    evidence.letters.push(letter)
  }

  attempt = solve(evidence)
  is_solved = evidence.questions().all(asked => attempt.known.settled(asked) is not none)

  // A mystery is dull unless a date helps to decide who owns something.
  if not is_solved or not attempt.reasons.any(reason => reason is :days(_)) { return none }
  certify(evidence, truth, attempt.reasons)
}

// `losses` are in the order of their owners' letters.
fn story_of(land: Landscape, losses: [Loss], liar: Int) -> Story {
  var story = Story {}
  for case, larva in land.larvae { story.answers[:start(case)] = larva.start }
  for night, band in land.bands { story.answers[:night(band)] = night }

  story.answers[:night(:grit)] = land.weather.storm
  for owner, loss in losses {
    story.answers[:owner(loss.piece)] = owner
    story.answers[:bridge(loss.piece)] = loss.bridge
    story.answers[:evening(loss.piece)] = loss.evening
  }

  story.answers[:liar] = liar
  story
}

// The evidence before any letter has come. Its lists are in a fixed order, which gives nothing
// away.
fn gather(land: Landscape, water: Water, marks: [Mark], losses: [Loss]) -> Evidence {
  Evidence {
    evenings: water.evenings,
    river: land.river,
    weather: land.weather,
    bands: Band.all.filter(band => land.bands.any((_, other) => other == band)),
    cases: land.larvae.map(larva => Case { reach: larva.reach, rings: larva.nights }),
    marks: marks.sorted_by(mark => (mark.case, mark.ring)),
    finds: Piece.all.filter(piece => losses.any(loss => loss.piece == piece)),
    letters: [],
  }
}

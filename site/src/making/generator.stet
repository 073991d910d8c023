// Proposes summers at random, until one of them is certified.
import random { Rng }
import ../rules/evidence { Case, Deposit, Evidence }
import ../rules/memories { Band, Writer }
import ../rules/mystery { Mystery, certify }
import ../rules/pieces { Piece }
import ../rules/solver { solve }
import ../rules/story { Story }
import ./landscape { Landscape }
import ./losses { Loss, Summer }
import ./one_storm
import ./recollections { write_letter }
import ./spates
import ./waters { Site, Water }

pub fn mystery_at(site: Site) -> Mystery {
  water = site.water
  var rng = random.stream(site.number, Int(water))
  if water == :spate {
    // This is tossed just once, since a summer with a decoy is less likely to pass.
    has_decoy = rng.chance(0.5)
    first_to_pass(edit rng, water, dice => spates.propose(edit dice, water, has_decoy))
  } else {
    first_to_pass(edit rng, water, dice => one_storm.propose(edit dice, water))
  }
}

fn first_to_pass(edit rng: Rng, water: Water, propose: fn(edit Rng) -> Summer?) -> Mystery {
  loop {
    summer = propose(edit rng) else continue
    if mystery_of(edit rng, water, summer) is some(mystery) { return mystery }
  }
}

// Writes the letters, and returns none unless they make a fair mystery of this summer.
fn mystery_of(edit rng: Rng, water: Water, summer: Summer) -> Mystery? {
  (land, losses) = (summer.land, summer.losses)
  above_mill = losses.count(loss => land.river.is_above_mill(loss.bridge))
  if above_mill == 0 or above_mill == losses.size { return none }

  truth = story_of(land, losses, summer.liar)
  var evidence = gather(land, water, summer.deposits, losses)
  known = solve(evidence).known
  if evidence.questions().any(asked => asked is :start(_) and known.settled(asked) is none) {
    return none
  }

  for owner, writer in rng.sample(Writer.all, water.finds) {
    letter = try write_letter(edit rng, evidence, truth, known, losses[owner].piece, writer)
    evidence.letters.push(letter)
  }

  attempt = solve(evidence)
  is_solved = evidence.questions().all(asked => attempt.known.settled(asked) is not none)

  // A mystery is dull unless a date helps to decide who owns something.
  if not is_solved or not attempt.reasons.any(reason => reason is :days(_)) { return none }
  certify(evidence, truth, attempt.reasons)
}

// `losses` are in the order of their owners' letters.
fn story_of(land: Landscape, losses: [Loss], liar: Int) -> Story {
  var story = Story {}
  for case, larva in land.larvae { story.answers[:start(case)] = larva.start }
  for night, band in land.bands { story.answers[:night(band)] = night }

  story.answers[:night(:grit)] = land.weather.storm
  for owner, loss in losses {
    story.answers[:owner(loss.piece)] = owner
    story.answers[:bridge(loss.piece)] = loss.bridge
    story.answers[:evening(loss.piece)] = loss.evening
  }

  story.answers[:liar] = liar
  story
}

// The evidence before any letter has come. Its lists are in a fixed order, which gives nothing
// away.
fn gather(land: Landscape, water: Water, deposits: [Deposit], losses: [Loss]) -> Evidence {
  Evidence {
    evenings: water.evenings,
    river: land.river,
    weather: land.weather,
    bands: Band.all.filter(band => land.bands.any((_, other) => other == band)),
    cases: land.larvae.map(larva => Case { reach: larva.reach, rings: larva.nights }),
    deposits: deposits.sorted_by(deposit => (deposit.case, deposit.ring)),
    finds: Piece.all.filter(piece => losses.any(loss => loss.piece == piece)),
    letters: [],
  }
}

import random
import ../making/generator { mystery_at }
import ../making/waters { Site, Water, last_number }
import ./asking { carry_out, hint_for }
import ./crossdating { crossdate }
import ./sample { sample_game }

test "the first hint matches the flood grit, and comes back if the case is moved" {
  var game = sample_game()
  first = next_hint(game) else panic("there's always a hint")
  expect game.mystery.steps[first].reason == :shared_band(0, :grit)
  mark_step(edit game, first)
  expect game.desk.pin_on(:start(0)) == 2 and next_hint(game) != first
  game.pin(:start(0), 3)
  expect next_hint(game) == first
}

test "hints lead to the solution from any muddle" (marks: List<(u8, u8, Bool)>) {
  var game = sample_game()
  questions = game.mystery.evidence.questions()
  for (which, answer, is_pin) in marks {
    question = questions[which % questions.size]
    if is_pin {
      game.pin(question, answer % 10)
    } else {
      game.toggle_crossed_out(question, answer % 10)
    }
  }

  // Each row of each tag can have a slip.
  var asker = copy game
  for _ in 0..3 * game.mystery.evidence.finds.size + game.mystery.steps.size {
    carry_out(edit asker, hint_for(asker))
  }

  expect hint_for(asker) is :needless(_)
  expect questions.all(question => question is :night(_) or asker.is_right(question))

  // The steps alone get there too, each later than the last.
  var last = -1
  while next_hint(game) is some(position) {
    expect position > last
    last = position
    mark_step(edit game, position)
  }

  expect game.check(game.mystery.evidence.verdicts())
}

// No hint is given for a band's night, so the claims leave this out.
test "at every site, the key has each band's date before a hint relies on it" {
  set_time_limit(5m)
  water = each(Water.all)
  for number in 1..=last_number {
    var game = Game(Frozen.of(mystery_at(Site { water, number })), Desk {})
    follow_hints(edit game)
    expect crossdate(game.mystery.evidence, game.desk).cases.size == water.cases - water.strays
  }
}

test "and so it has from any muddle of the cases and tags" (site: Site, seed: Int) {
  var game = Game(Frozen.of(mystery_at(site)), Desk {}), rng = random.new(seed)
  evidence = copy game.mystery.evidence
  for question in evidence.questions() {
    if question is :night(_) { continue }
    right = game.mystery.truth.answer(question)
    game.pin(
      question,
      if rng.chance(0.5) { right } else { rng.below(evidence.answer_count(question)) },
    )
  }

  follow_hints(edit game)
  expect game.check(evidence.verdicts())
}

fn follow_hints(edit game: Game) {
  evidence = copy game.mystery.evidence
  while next_hint(game) is some(position) {
    key = crossdate(evidence, game.desk).nights
    for band in evidence.bands {
      nights = game.mystery.steps[position].before.answers(:night(band))
      expect nights.size == evidence.evenings or (nights is [night] and key.get(band) == night)
    }

    mark_step(edit game, position)
  }
}

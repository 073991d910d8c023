import ./sample { sample_game }

test "the first hint matches the flood grit, and comes back if the case is moved" {
  var game = sample_game()
  first = next_hint(game) else panic("there's always a hint")
  step = copy game.mystery.steps[first]
  expect step.reason == :shared_band(0, :grit)
  pencil_in(edit game, step)
  expect game.desk.pin_on(:start(0)) == 2 and next_hint(game) != first
  game.pin(:start(0), 3)
  expect next_hint(game) == first
}

test "hints lead to the solution from any muddle" (marks: List<(u8, u8, Bool)>) {
  var game = sample_game()
  questions = game.mystery.evidence.questions()
  for (which, answer, is_pin) in marks {
    question = questions[which % questions.size]
    if is_pin { game.pin(question, answer % 10) } else { game.toggle_strike(question, answer % 10) }
  }

  var last = -1
  while next_hint(game) is some(position) {
    expect position > last
    last = position
    step = copy game.mystery.steps[position]
    pencil_in(edit game, step)
  }

  expect game.check(game.mystery.evidence.verdicts())
}

// A hint is the first step of the certified reasoning that the desk doesn't show yet. It rests on
// the steps before it and never on the player's own marks, so a mistake can't mislead it.
import ./game { Game }
import ./mystery { Step }

// Returns the step's position.
pub fn next_hint(game: Game) -> Int? {
  spec evidence = game.mystery.evidence
  spec steps = game.mystery.steps

  // There's a hint for as long as any case or pin is missing or wrong.
  claim every question in evidence.questions() {
    question is :night(_) or game.is_right(question) or result is not none
  }

  // It's sound, and is about something that the player hasn't got yet.
  claim if result is some(position) {
    0 <= position < steps.size
      and steps[position].is_safe(evidence)
      and not game.is_right(steps[position].reason.question())
  }

  game.mystery.steps.find_where(step => not is_on_desk(step, game))
}

fn is_on_desk(step: Step, game: Game) -> Bool {
  question = step.reason.question()

  // A band's night can be read off the case that it came from, which an earlier step dated.
  if question is :night(_) or game.is_right(question) { return true }
  step.left.size > 1 and step.ruled_out().all(answer => game.desk.is_struck(question, answer))
}

// Makes the marks that a step calls for.
pub fn pencil_in(edit game: Game, step: Step) {
  question = step.reason.question()
  if step.left is [answer] { return game.pin(question, answer) }
  for answer in step.ruled_out() {
    if not game.desk.is_struck(question, answer) { game.toggle_strike(question, answer) }
  }
}

// A hint is the first step of the certified reasoning that the desk doesn't show yet. It rests on
// the steps before it and never on the player's own marks, so a mistake can't mislead it.
import ./desk { Desk }
import ./evidence { Question }
import ./game { Game }
import ./mystery { Step }
import ./options { Options }

// Returns the step's position.
pub fn next_hint(game: Game) -> Int? {
  spec evidence = game.mystery.evidence
  spec steps = game.mystery.steps

  // There's a hint for as long as any case or pin is missing or wrong.
  claim every question in evidence.questions() {
    question is :night(_) or game.is_right(question) or result is not none
  }

  // It's sound, and is about something that the player hasn't got yet.
  claim if result is some(position) {
    0 <= position < steps.size
      and steps[position].is_safe(evidence)
      and not game.is_right(steps[position].reason.question())
  }

  // It's the next step: the player has taken all those before it, and hasn't taken this one.
  claim if result is some(position) {
    not is_taken(steps[position], game)
      and every earlier in 0..position { is_taken(steps[earlier], game) }
  } else {
    every step in steps { is_taken(step, game) }
  }

  // So it never leaps ahead, to reason from something that the player hasn't marked.
  claim if result is some(position) { shows_all(steps[position].before, game) }

  game.mystery.steps.find_where(step => not is_on_desk(step, game))
}

pub fn is_on_desk(step: Step, game: Game) -> Bool {
  claim result == is_taken(step, game)

  question = step.reason.question()

  // A band's night can be read off the case that it came from, which an earlier step dated.
  if question is :night(_) or game.is_right(question) { return true }
  step.left.size > 1 and step.ruled_out().all(answer => game.desk.is_crossed_out(question, answer))
}

// Makes the marks that the step at this position calls for.
pub fn mark_step(edit game: Game, position: Int) {
  require 0 <= position < game.mystery.steps.size

  spec steps = old game.mystery.steps
  claim identical(game.mystery, old game.mystery)
  claim is_no_worse(old game, game, steps[position].reason.question())

  // It takes this step, and undoes no other.
  claim is_taken(steps[position], game)
  claim every step in steps {
    if is_taken(step, old game) { is_taken(step, game) }
  }

  // So each hint leads to a later one, and following them has to finish the mystery.
  claim if next_hint(old game) == position and next_hint(game) is some(next) { next > position }

  step = copy game.mystery.steps[position]
  question = step.reason.question()
  if step.left is [answer] { return game.pin(question, answer) }
  wrong = step.ruled_out()
  for at, answer in wrong {
    invariant is_no_worse(old game, game, question)
    invariant game.is_right(question)
      or every done in wrong[..at] { game.desk.is_crossed_out(question, done) }

    if not game.desk.is_crossed_out(question, answer) { game.toggle_crossed_out(question, answer) }
  }
}

// Whether the player has pinned the right answer to this step's question. If the step leaves a
// choice, crossing out what it rules out will do. A band's night isn't for the player to mark.
pub spec fn is_taken(step: Step, game: Game) -> Bool {
  question = step.reason.question()
  question is :night(_)
    or game.desk.pin_on(question) == game.mystery.truth.answer(question)
    or (step.left.size > 1 and every answer: Int {
      if step.rules_out(question, answer) { game.desk.is_crossed_out(question, answer) }
    })
}

// Whether each answer that's been ruled out is crossed out on the desk, or has given way to the
// right pin.
pub spec fn shows_all(known: Options, game: Game) -> Bool {
  every question, answers in known.left {
    question is :night(_)
      or game.desk.pin_on(question) == game.mystery.truth.answer(question)
      or every answer in 0..game.mystery.evidence.answer_count(question) {
        answers.has(answer) or game.desk.is_crossed_out(question, answer)
      }
  }
}

// Whether only this question's marks have changed, and with no mistake: the right answer hasn't
// been crossed out or lost its pin, and no wrong one has gained a pin.
pub spec fn is_no_worse(before: Game, after: Game, question: Question) -> Bool {
  right = before.mystery.truth.answer(question)
  (was, now) = (before.desk, after.desk)
  now.keeps_other_marks(was, question)
    and identical(now, Desk { ..was, pins: now.pins, crossed_out: now.crossed_out })
    and (was.is_crossed_out(question, right) or not now.is_crossed_out(question, right))
    and (was.pin_on(question) != right or now.pin_on(question) == right)
    and if now.pin_on(question) is some(pinned) {
      pinned == right or was.pin_on(question) == pinned
    }
}

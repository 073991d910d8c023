// A slip is a right answer that's crossed out on a tag.
import ./desk { Choice, Desk }
import ./evidence { Question, tag_questions }
import ./game { Game }
import ./hints { next_hint }
import ./mystery { Step }

pub fn has_slip(game: Game, row: Question) -> Bool {
  spec is_on_tag = any piece in game.mystery.evidence.finds { tag_questions(piece).has(row) }
  spec right = Choice { question: row, answer: game.mystery.truth.answer(row) }
  claim result == (is_on_tag and game.desk.crossed_out.has(right))

  row.find() is not none
    and game.mystery.evidence.asks(row)
    and game.desk.is_crossed_out(row, game.mystery.truth.answer(row))
}

// Returns its row.
pub fn first_slip(game: Game) -> Question? {
  claim if result is some(row) {
    has_slip(game, row)
  } else {
    every row: Question { not has_slip(game, row) }
  }

  game.mystery.evidence.finds.flat_map(tag_questions).first_where(row => has_slip(game, row))
}

// Rubs out every crossing-out in the row that isn't justified, so as not to single out the right
// one.
pub fn mend_slip(edit game: Game, row: Question) {
  claim identical(game.mystery, old game.mystery)
  claim identical(game.desk, Desk { ..old game.desk, crossed_out: game.desk.crossed_out })
  claim every choice: Choice {
    goes = has_slip(old game, row) and choice.question == row and not is_justified(choice, old game)
    game.desk.crossed_out.has(choice) == ((old game.desk).crossed_out.has(choice) and not goes)
  }

  // The slip goes, and the same step is next, so following hints still has to finish the mystery.
  claim not has_slip(game, row)
  claim next_hint(game) == next_hint(old game)

  // Another tab may have mended it already.
  if not has_slip(game, row) { return }
  steps = game.mystery.steps
  justified = ruled_out_by(steps[..(next_hint(game) else steps.size)], row)
  game.rub_out(row, justified)
}

fn ruled_out_by(steps: [Step], row: Question) -> List<Int> {
  claim every answer: Int {
    result.has(answer) == any step in steps { step.rules_out(row, answer) }
  }

  var answers = List<Int>()
  for step in steps {
    if step.reason.question() == row { answers.append(step.ruled_out()) }
  }

  answers
}

// Whether a step before the next one rules this answer out.
spec fn is_justified(crossed: Choice, game: Game) -> Bool {
  steps = game.mystery.steps
  any step in steps[..(next_hint(game) else steps.size)] {
    step.rules_out(crossed.question, crossed.answer)
  }
}

// What a player gets by asking for a hint, and for how long it's shown.
import ./desk { Choice, Desk }
import ./evidence { Question }
import ./game { Game, only_crosses_out }
import ./hints { is_on_desk, mark_step, next_hint }
import ./mystery { Mystery }
import ./pieces { Piece }
import ./slips { first_slip, has_slip, mend_slip }

// `needless` is for a desk on which no step is left to take.
pub type Hint = slip(row: Question) | step(position: Int) | needless(Desk)

pub fn hint_for(game: Game) -> Hint {
  claim if result.stands(game) returns is_shown { is_shown }

  // It's about a slip just when there is one, and is otherwise the next step.
  claim (result is :slip(_)) == any row: Question { has_slip(game, row) }
  claim match result {
    :slip(row) => has_slip(game, row)
    :step(position) => next_hint(game) == position
    :needless(_) => next_hint(game) is none
  }

  if first_slip(game) is some(row) { return :slip(row) }
  if next_hint(game) is some(position) { :step(position) } else { :needless(game.desk) }
}

// Adds the hint that's due to the tally.
pub fn count_hint(edit game: Game) {
  claim game.desk.pins == old game.desk.pins and game.desk.crossed_out == old game.desk.crossed_out

  match hint_for(game) {
    :slip(row) => game.note_slip(row)
    :step(position) => game.note_hint(position)
    :needless(_) => {}
  }
}

pub fn carry_out(edit game: Game, hint: Hint) {
  // No hint makes a slip, and one that's about a slip mends it.
  claim every row: Question {
    if has_slip(game, row) { has_slip(old game, row) and hint != :slip(row) }
  }

  // It marks just one question, so one Undo takes it all back.
  claim any question: Question { game.desk.keeps_other_marks(old game.desk, question) }

  match hint {
    :slip(row) => mend_slip(edit game, row)
    :step(position) => mark_step(edit game, position)
    :needless(_) => {}
  }
}

// The find whose tag it's about.
pub fn Hint.find(self, mystery: Mystery) -> Piece? {
  match self {
    :slip(row) => row.find()
    :step(position) => mystery.steps[position].reason.question().find()
    :needless(_) => none
  }
}

// The case that it places.
pub fn Hint.case(self, mystery: Mystery) -> Int? {
  :step(position) = self else return none
  if mystery.steps[position].reason.question() is :start(case) { case } else { none }
}

// Whether a hint that was given earlier should still be shown. This can't go by which hint is next,
// since that depends on whether the marks on the tags are right.
pub fn Hint.stands(self, game: Game) -> Bool {
  steps = game.mystery.steps
  match self {
    :slip(row) => has_slip(game, row)
    :step(position) => not is_on_desk(steps[position], game)
      and steps[..position].all(
        earlier => earlier.reason.question().find() is not none or is_on_desk(earlier, game)
      )
    :needless(desk) => game.desk.pins == desk.pins and game.desk.crossed_out == desk.crossed_out
  }
}

// Crossing out an answer on a tag, be it right or wrong, puts a hint away only by carrying it out.
// It always puts away the word that no hint is needed.
pub proof fn crossing_out_tells_nothing(hint: Hint, before: Game, after: Game, crossed: Choice) {
  require if hint is :step(position) { 0 <= position < before.mystery.steps.size }
  require hint.stands(before)
  require crossed.question.find() is not none and only_crosses_out(before, after, crossed)

  claim if hint.stands(after) returns stays {
    match hint {
      :slip(_) => stays
      :step(position) =>
        stays or before.mystery.steps[position].rules_out(crossed.question, crossed.answer)
      :needless(_) => not stays
    }
  }
}

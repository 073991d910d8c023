// What a player gets by asking for a hint, and for how long it's shown.
import ./desk { Choice, Desk }
import ./game { Game, is_crossing }
import ./hints { is_on_desk, next_hint }

// `needless` is for a desk on which no step is left to take.
pub type Hint = step(position: Int) | needless(Desk)

pub fn hint_for(game: Game) -> Hint {
  claim if result.stands(game) returns is_shown { is_shown }

  if next_hint(game) is some(position) { :step(position) } else { :needless(game.desk) }
}

// Whether a hint that was given earlier should still be shown. This can't go by which hint is next,
// since that depends on whether the marks on the tags are right.
pub fn Hint.stands(self, game: Game) -> Bool {
  steps = game.mystery.steps
  match self {
    :step(position) => not is_on_desk(steps[position], game)
      and steps[..position].all(
        earlier => earlier.reason.question().find() is not none or is_on_desk(earlier, game)
      )
    :needless(desk) => game.desk.pins == desk.pins and game.desk.struck == desk.struck
  }
}

// Crossing out an answer on a tag, be it right or wrong, puts a hint away only by carrying it out.
// It always puts away the word that no hint is needed.
pub proof fn crossing_out_tells_nothing(hint: Hint, before: Game, after: Game, crossed: Choice) {
  require if hint is :step(position) { 0 <= position < before.mystery.steps.size }
  require hint.stands(before)
  require crossed.question.find() is not none and is_crossing(before, after, crossed)

  claim if hint.stands(after) returns stays {
    match hint {
      :step(position) =>
        stays or before.mystery.steps[position].rules_out(crossed.question, crossed.answer)
      :needless(_) => not stays
    }
  }
}

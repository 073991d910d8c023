// The keeper says what to do next, and gives a hint in two stages when asked.
import icons { Icon }
import ../office
import ../rules/asking { Hint, hint_for }
import ../rules/hints { pencil_in }
import ../words/advice { explanation, nudge }
import ../words/guidance { guidance }

table Stage | button: Str {
  unasked   | "Give me a hint"
  nudged    | "Spell it out"
  explained | "Mark it for me"
}

pub view Keeper() {
  var given: Hint? = none
  var is_explained = false
  live showing = if @given is some(hint) and hint.stands(office.game) { @given } else { none }
  live stage = match @showing {
    none | some(:needless(_)) => Stage.unasked
    else => if @is_explained { Stage.explained } else { Stage.nudged }
  }

  // A hint that came back would tell the player that they had just undone a right answer.
  task forget {
    run while @given is not none and @showing is none

    @given = none
  }

  fn advance() {
    hint = if @stage != :unasked and @showing is some(shown) {
      shown
    } else {
      hint_for(office.game)
    }

    :step(position) = hint else {
      @given = hint
      return
    }

    question = office.game.mystery.steps[position].reason.question()
    if question.find() is some(piece) { office.select(piece) }

    match @stage {
      :unasked => {
        @given = hint
        @is_explained = false
        office.play(game => game.note_hint(position))
      }
      :nudged => @is_explained = true
      :explained => office.play(game => pencil_in(edit game, position))
    }
  }

  <section class="keeper" aria-label="The keeper's advice">
    <p aria-live="polite" class.hint={@showing is not none}>
      steps = office.game.mystery.steps
      match @showing {
        some(:step(position)) if @is_explained => "{explanation(office.evidence, steps[position])}"
        some(:step(position)) => "{nudge(steps[position].reason)}"
        some(:needless(_)) => "You need no hint. Every case and pin is where it belongs."
        none => "{guidance(office.evidence, office.desk)}"
      }
    </p>
    // One button goes through the stages, so that it keeps the focus. It stays when no step is
    // left, since its going would tell the player that their last pin is right.
    <button class="small" on.click={advance()}>
      <Icon name={icons.lightbulb}/>{@stage.button}
    </button>
  </section>
}

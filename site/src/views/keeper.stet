// The keeper says what to do next, and gives a hint in two stages when asked.
import icons { Icon }
import ../rules/asking { Hint, carry_out, count_hint, hint_for }
import ../state/moves
import ../state/office
import ../state/open_tag
import ../words/advice { explanation, nudge, slip_explanation, slip_nudge }
import ../words/guidance { guidance }
import ./lane { keep_in_sight }

table Stage | button: Str {
  unasked   | "Give me a hint"
  nudged    | "Spell it out"
  explained | "Mark it for me"
}

pub view Keeper() {
  var given: Hint? = none
  var is_explained = false
  live showing = if @given is some(hint) and hint.stands(office.game) { @given } else { none }
  live stage = match @showing {
    none | some(:needless(_)) => Stage.unasked
    else => if @is_explained { Stage.explained } else { Stage.nudged }
  }

  // A hint that came back would tell the player that they had just undone a right answer.
  task forget {
    run while @given is not none and @showing is none

    @given = none
  }

  fn advance() {
    if @stage == :unasked { return ask() }
    hint = @showing else return
    show_tag(hint)
    if @is_explained {
      moves.play(game => carry_out(edit game, hint))
      if hint.case(office.game.mystery) is some(case) { keep_in_sight(case) }
    } else {
      @is_explained = true
    }
  }

  fn ask() {
    // This comes first, since it brings a tab that has slept up to date.
    moves.play(game => count_hint(edit game))
    hint = hint_for(office.game)
    show_tag(hint)
    @given = hint
    @is_explained = false
  }

  fn show_tag(hint: Hint) {
    if hint.find(office.game.mystery) is some(piece) { open_tag.choose(piece) }
  }

  <section class="keeper" aria-label="The keeper's advice">
    <p aria-live="polite" class.hint={@showing is not none}>
      steps = office.game.mystery.steps
      match @showing {
        some(:slip(row)) if @is_explained => "{slip_explanation(row)}"
        some(:slip(row)) => "{slip_nudge(row)}"
        some(:step(position)) if @is_explained => "{explanation(office.evidence, steps[position])}"
        some(:step(position)) => "{nudge(office.evidence.weather, steps[position].reason)}"
        some(:needless(_)) => "You need no hint. Every case and pin is where it belongs."
        none => "{guidance(office.evidence, office.desk)}"
      }
    </p>
    // One button goes through the stages, so that it keeps the focus. It stays when no step is
    // left, since its going would tell the player that their last pin is right.
    <button class="small" on.click={advance()}>
      <Icon name={icons.lightbulb}/>{@stage.button}
    </button>
  </section>
}

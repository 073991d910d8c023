// The keeper says what to do next, and gives a hint in two stages when asked.
import icons { Icon }
import ../office
import ../rules/hints { next_hint, pencil_in }
import ../words/advice { explanation, nudge }
import ../words/guidance { guidance }

table Stage | button: Str {
  unasked   | "Give me a hint"
  nudged    | "Spell it out"
  explained | "Mark it for me"
  needless  | "Give me a hint"
}

// `position` is none if the player asked when no step was left.
data Hint { position: Int?, stage: Stage }

pub view Keeper() {
  var latest: Hint? = none
  live next = next_hint(office.game)

  // A hint goes away by itself once the player has acted on it, since another step is then next.
  live stage = if @latest is some(hint) and hint.position == @next {
    hint.stage
  } else {
    Stage.unasked
  }

  fn advance() {
    position = @next else {
      @latest = Hint { position: none, stage: :needless }
      return
    }

    question = office.game.mystery.steps[position].reason.question()
    if question is :owner(piece) | :bridge(piece) | :evening(piece) { office.select(piece) }

    match @stage {
      :unasked | :needless => {
        @latest = Hint { position, stage: :nudged }
        office.play(game => game.note_hint(position))
      }
      :nudged => @latest = Hint { position, stage: :explained }
      :explained => office.play(game => pencil_in(edit game, position))
    }
  }

  <section class="keeper" aria-label="The keeper's advice">
    <p aria-live="polite" class.hint={@stage != :unasked}>
      steps = office.game.mystery.steps
      match (@stage, @next) {
        (:nudged, some(position)) => "{nudge(steps[position].reason)}"
        (:explained, some(position)) => "{explanation(office.evidence, steps[position])}"
        (:needless, _) => "You need no hint. Every case and pin is where it belongs."
        else => "{guidance(office.evidence, office.desk)}"
      }
    </p>
    // One button goes through the stages, so that it keeps the focus. It stays when no step is
    // left, since its going would tell the player that their last pin is right.
    <button class="small" on.click={advance()}>
      <Icon name={icons.lightbulb}/>{@stage.button}
    </button>
  </section>
}

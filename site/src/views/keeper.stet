// The keeper says what to do next, and gives a hint in two stages when asked.
import icons { Icon }
import ../office
import ../rules/hints { next_hint, pencil_in }
import ../words/advice { explanation, nudge }

table Stage | button: Str {
  unasked   | "Give me a hint"
  nudged    | "Spell it out"
  explained | "Mark it for me"
}

data Hint { position: Int, stage: Stage }

pub view Keeper() {
  var latest: Hint? = none
  live next = next_hint(office.game)

  // A hint goes away by itself once the player has acted on it, since another step is then next.
  live stage = if @latest is some(hint) and hint.position == @next {
    hint.stage
  } else {
    Stage.unasked
  }

  fn advance(position: Int) {
    question = office.game.mystery.steps[position].reason.question()
    if question is :owner(piece) | :bridge(piece) | :evening(piece) { office.select(piece) }

    match @stage {
      :unasked => {
        @latest = Hint { position, stage: :nudged }
        office.play(game => game.note_hint(position))
      }
      :nudged => @latest = Hint { position, stage: :explained }
      :explained => office.play(game => pencil_in(edit game, position))
    }
  }

  <section class="keeper" aria-label="The keeper's advice">
    <p aria-live="polite" class.hint={@stage != :unasked}>
      steps = office.game.mystery.steps
      match (@stage, @next) {
        (:nudged, some(position)) => "{nudge(steps[position].reason)}"
        (:explained, some(position)) => "{explanation(office.evidence, steps[position])}"
        else => "{guidance(@next is none)}"
      }
    </p>
    // One button goes through the stages, so that it keeps the focus.
    if @next is some(position) {
      <button class="small" on.click={advance(position)}>
        <Icon name={icons.lightbulb}/>{@stage.button}
      </button>
    }
  </section>
}

fn guidance(is_all_pinned: Bool) -> Text {
  dated = office.dating.cases
  if office.is_liar_caught {
    "Every find has an owner, and you know which one was thrown."
  } else if office.is_all_traced {
    "Every find has an owner. Compare the evening on each tag with the day in that owner's letter."
  } else if is_all_pinned {
    "Everything has a pin. Check each tag."
  } else if dated.size == 0 {
    "Caddis larvae have built this summer's lost jewelry into their cases, one ring a night. "
      + "To learn who lost what, unroll them. Then slide each band of white flood grit "
      + "under the storm's."
  } else if office.evidence.marks.any(
    mark => mark.content is :band(_) and not dated.has(mark.case)
  ) {
    "A matched case lights up. The same band in two cases is the same night, so line up the rest."
  } else if dated.size < office.evidence.cases.size {
    "One case has no band, and won't light up. Place it by its Monday lint and its fragments, "
      + "which are used on the night that they fall or the next two. Then trace each find."
  } else {
    "Now trace each find. It fell upstream of all its fragments, and they were used that night "
      + "or in the next two. The letters have the rest."
  }
}

// The end of a mystery: naming who threw their piece, and deciding whether it goes back.
import widgets/dialog
import ../rules/desk { Fate }
import ../rules/pieces { Piece }
import ../state/moves
import ../state/office
import ../state/this_tab
import ../words/endings { Ending, ending_of }
import ../words/names { owner_name }
import ./jewel { Miniature }

// plates.stet leads the player here.
pub const last_question_id = "last-question"

pub view Finale() {
  var is_reading = false
  var cleared: Int? = none

  fn accuse(owner: Int) {
    moves.play(game => game.accuse(owner))
    if office.is_liar_caught { @is_reading = true } else { @cleared = owner }
  }

  <section id={last_question_id} class="finale" aria-label="The last question" tabindex="-1">
    if office.is_liar_caught {
      <p>"The {thrown_piece().whole} was thrown on purpose, and its owner has written again."</p>
      <button class="primary" on.click={@is_reading = true}>"Read the last letter"</button>
    } else {
      <p>"One of these things was thrown on purpose. " <b>"Whose letter gets the day wrong?"</b></p>
      for owner in office.evidence.answers(:liar) {
        name = owner_name(office.evidence, owner)
        <button aria-label="Accuse {name}" on.click={if @cleared != owner { accuse(owner) }}>
          {name}
        </button>
      }
      <p role="status">
        if @cleared is some(owner) {
          "No, {owner_name(office.evidence, owner)} has the day right."
        }
      </p>
    }
  </section>
  if @is_reading and office.is_liar_caught { <LastLetter on.close={@is_reading = false}/> }
}

fn owner_of(piece: Piece) -> Int { office.game.mystery.truth.answer(:owner(piece)) }

fn thrown_piece() -> Piece {
  liar = office.game.mystery.truth.answer(:liar)
  office.evidence.finds.first_where(piece => owner_of(piece) == liar)
    else panic("everyone owns a find")
}

fn ending_for(piece: Piece) -> Ending {
  ending_of(office.evidence.letters[owner_of(piece)].writer, piece.whole)
}

view LastLetter(on.close) {
  piece = thrown_piece()

  <dialog.Dialog class="last-letter" aria-label="The last letter" on.close={on.close()}>
    // The heading takes the focus, so that a stray key can't make the decision.
    <h2 tabindex="-1" autofocus>
      "A second letter from {owner_name(office.evidence, owner_of(piece))}"
    </h2>
    <div class="confession">
      <Miniature piece={piece}/>
      <p>{ending_for(piece).confession}</p>
    </div>
    if office.desk.fate is some(fate) {
      <Afterward fate={fate} on.close={on.close()}/>
    } else {
      <h3>"Should it go back?"</h3>
      <footer>
        <button class="ghost" on.click={on.close()}>"Let me think"</button>
        <button class="primary" on.click={moves.play(game => game.decide(:sunk))}>
          "Leave it to the river"
        </button>
        <button class="primary" on.click={moves.play(game => game.decide(:posted))}>
          "Post it back"
        </button>
      </footer>
    }
  </dialog.Dialog>
}

view Afterward(fate: Fate, on.close) {
  ending = ending_for(thrown_piece())

  <h3 tabindex="-1" autofocus>
    if fate == :posted { "You post it back" } else { "You leave it to the river" }
  </h3>
  <p class="outcome">
    {if fate == :posted { ending.if_posted } else { ending.if_sunk }}
  </p>
  <h3>"By the next post"</h3>
  <ul class="thanks">
    for piece in office.evidence.finds if piece != thrown_piece() {
      <li>
        <Miniature piece={piece}/>
        <p>
          <i>"“{ending_for(piece).thanks}” "</i>
          <b>{owner_name(office.evidence, owner_of(piece))}</b>
        </p>
      </li>
    }
  </ul>
  <footer>
    <p class="tally">
      "Closed with {office.desk.hint_count().with_noun("hint", "hints")} and "
      "{office.desk.misses.with_noun("wrong answer", "wrong answers")}."
    </p>
    <button on.click={on.close()}>"Back to the river"</button>
    <button class="primary" on.click={moves.visit(this_tab.site.next())}>
      "On to {this_tab.site.next().title()}"
    </button>
  </footer>
}

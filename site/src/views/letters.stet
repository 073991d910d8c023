import ../rules/memories { Letter }
import ../rules/pieces { Piece }
import ../state/moves
import ../state/office
import ../words/names { capitalized, date_name }
import ../words/phrases { day_phrase, look_phrase, place_phrase }
import ../words/voices { voice_of }
import ./materials { Swatch }

// Scrolls just as far as it takes to show a letter's heading, where a doubt is marked.
pub fn show_letter(owner: Int) { Window.scroll_into_view("letter-{owner}") }

pub view Letters() {
  <section class="letters" aria-label="Letters">
    <h2>"The letters " <small>"One of them gets the day wrong."</small></h2>
    for owner, letter in office.evidence.letters key owner {
      <Folded letter={letter} owner={owner} is_open={owner == 0}/>
    }
  </section>
}

view Folded(letter: Letter, owner: Int, is_open: Bool) {
  live is_doubted = office.desk.pin_on(:liar) == owner

  voice = voice_of(letter.writer)
  (look, place, day) = (
    look_phrase(letter.look),
    place_phrase(letter.place),
    day_phrase(office.evidence.weather, letter.day),
  )

  <details class="letter" class.doubted={@is_doubted} open={is_open}>
    <summary id="letter-{owner}">
      <span>
        <b>{voice.name}</b>
        <span class="gist">"{look} · {place} · " <span class="day">{day}</span></span>
        for piece in office.evidence.finds if office.desk.pin_on(:owner(piece)) == owner {
          <Attached piece={piece}/>
        }
      </span>
    </summary>
    <p>
      "{voice.to_look} " <mark>{look}</mark>
      " {voice.to_place} " <mark>{place}</mark>
      " {voice.to_day} " <mark class="day">{day}</mark>
      ". {voice.closing}"
    </p>
    <footer>
      <i>{voice.signature}</i>
      <button
        class="small"
        aria-label="Doubt the day that {voice.name} gives"
        aria-pressed={@is_doubted}
        disabled={office.is_liar_caught}
        on.click={moves.play(game => game.toggle_pin(:liar, owner))}
      >
        "Doubt the day"
      </button>
    </footer>
  </details>
}

// A find that's pinned to this letter's writer, with its evening to compare with theirs.
view Attached(piece: Piece) {
  evening = office.desk.pin_on(:evening(piece)).map(pinned => ", {date_name(pinned)}") else ""

  <span class="attached">
    <Swatch content={:fragment(piece)}/>"{capitalized(piece.fragments)}{evening}"
  </span>
}

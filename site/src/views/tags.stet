// Each find has a tag, on which it's pinned to an owner, a bridge and an evening.
import icons { Icon }
import widgets/tabs
import ../rules/calendar { weekday_of }
import ../rules/evidence { Question, tag_questions }
import ../rules/pieces { Piece }
import ../state/moves
import ../state/office
import ../state/open_tag
import ../words/names { answer_name, capitalized, loss_described, row_name }
import ./jewel { Miniature }
import ./materials { Swatch }
import ./plates { OpenPlate, show_again, show_newly_traced }

type Tool = pin | cross_out

var tool = Tool.pin

// Opens this row's tag, and scrolls just as far as it takes to show the row.
pub fn show_row(question: Question) {
  open_tag.choose(question.find() else panic("a row is on a tag"))
  Window.scroll_into_view("row-{row_name(question)}")
}

pub view Tags() {
  <section class="tags" aria-label="Finds">
    <tabs.Tabs
      id="finds"
      aria-label="Finds"
      items={office.evidence.finds}
      selected={open_tag.find}
      on.select={open_tag.choose(value)}
    >
      view label(piece) {
        <Swatch content={:fragment(piece)}/>
        <span class="title">{capitalized(piece.fragments)}</span>
        if office.is_traced(piece) {
          <span role="img" aria-label="traced"><Icon name={icons.check}/></span>
        }
      }
    </tabs.Tabs>
    <tabs.Panel id="finds" class="tag">
      if office.is_traced(open_tag.find) {
        <Traced piece={open_tag.find}/>
      } else {
        <Form key={open_tag.find} piece={open_tag.find}/>
      }
    </tabs.Panel>
  </section>
  <OpenPlate/>
}

view Form(piece: Piece) {
  live is_complete = tag_questions(piece).all(question => office.desk.pins.has(question))
  live is_refused = office.desk.has_refused(tag_questions(piece))

  fn check() {
    questions = tag_questions(piece)
    moves.play(game => _ = game.check(questions))
    if office.is_traced(piece) { show_newly_traced(piece) }
  }

  for question in tag_questions(piece) key question { <Choices question={question}/> }
  <footer>
    <div class="segmented" role="group" aria-label="What a click does">
      <button aria-pressed={@tool == :pin} on.click={@tool = :pin}>
        <Icon name={icons.pin}/>"Pin"
      </button>
      <button aria-pressed={@tool == :cross_out} on.click={@tool = :cross_out}>
        <Icon name={icons.pencil}/>"Cross out"
      </button>
    </div>
    <p role="status" class.refused={@is_refused}>
      if @is_refused {
        "That doesn't fit. At least one pin is wrong."
      } else {
        "These fragments are {piece.color.name} {piece.form.name}. Pin one answer in each row."
      }
    </p>
    <button class="primary" disabled={not @is_complete or @is_refused} on.click={check()}>
      "Check this tag"
    </button>
  </footer>
}

view Choices(question: Question) {
  label = row_name(question)

  <div id="row-{label}" class="choices" role="group" aria-label={label}>
    <span class="label">{label}</span>
    <div class="answers" class.calendar={question is :evening(_)}>
      for answer in office.evidence.answers(question) {
        <Choice question={question} answer={answer}/>
      }
    </div>
  </div>
}

view Choice(question: Question, answer: Int) {
  live name = answer_name(office.evidence, question, answer)
  live is_crossed_out = office.desk.is_crossed_out(question, answer)

  fn mark(using: Tool) {
    (asked, chosen) = (question, answer)
    moves.play(game => match using {
      :pin => game.toggle_pin(asked, chosen)
      :cross_out => game.toggle_crossed_out(asked, chosen)
    })
  }

  <button
    class="plain choice"
    class.crossed-out={@is_crossed_out}
    aria-label={@name}
    aria-description={if @is_crossed_out { "crossed out" } else { "" }}
    aria-pressed={office.desk.pin_on(question) == answer}
    on.click={mark(@tool)}
    on.contextmenu.prevent={mark(:cross_out)}
  >
    if question is :evening(_) {
      <small>{weekday_of(answer).title[..2]}</small>
      "{answer + 1}"
    } else {
      {@name}
    }
  </button>
}

view Traced(piece: Piece) {
  <div class="traced">
    <Miniature piece={piece}/>
    <div>
      <h3>"The {piece.whole}"</h3>
      <p>{loss_described(office.game.mystery, piece)}</p>
      <button on.click={show_again(piece)}>"See the exploded view"</button>
    </div>
  </div>
}

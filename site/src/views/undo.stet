import icons { Icon }
import ../office

pub fn undo() {
  question = office.undo() else return
  if question.find() is some(piece) { office.select(piece) }
}

pub view UndoButton() {
  <button class="undo" disabled={not office.can_undo} on.click={undo()}>
    <Icon name={icons.undo_2}/>"Undo"
  </button>
}

import icons { Icon }
import ../state/moves
import ../state/office
import ./lane { show_case }
import ./letters { show_letter }
import ./tags { show_row }

pub fn undo() {
  // The keys get here even while the button is grayed out, and shouldn't write to the save then.
  if not moves.can_undo { return }
  doubted = office.desk.pin_on(:liar)
  question = moves.undo() else return
  match question {
    :start(case) => show_case(case)
    :owner(_) | :bridge(_) | :evening(_) => show_row(question)
    :liar => if (office.desk.pin_on(:liar) else doubted) is some(owner) { show_letter(owner) }
    :night(_) => panic("a band's night isn't for the player to mark")
  }
}

pub view UndoButton() {
  <button class="undo" disabled={not moves.can_undo} on.click={undo()}>
    <Icon name={icons.undo_2}/>"Undo"
  </button>
}

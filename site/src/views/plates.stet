// Which find's plate is open, and the way from the last plate to the last question. A plate is the
// dialog with a find's exploded view.
import ../drawing/paths { Point }
import ../rules/pieces { Piece }
import ../state/office
import ./finale { last_question_id }
import ./jewel { Plate }
import ./pinch { point_on_screen }
import ./second_tap { ignore_second_tap }

// Only the plate of the tag that has just completed the set leads on to the last question.
data Showing { piece: Piece, leads_on: Bool }

var showing: Showing? = none

pub fn show_newly_traced(piece: Piece) {
  @showing = Showing { piece, leads_on: office.is_all_traced }
}

pub fn show_again(piece: Piece) { @showing = Showing { piece, leads_on: false } }

pub view OpenPlate() {
  if @showing is some(showing) and office.is_traced(showing.piece) {
    if showing.leads_on {
      <LastPlate piece={showing.piece}/>
    } else {
      <Plate piece={showing.piece} on.close={@showing = none}/>
    }
  }
}

view LastPlate(piece: Piece) {
  var pressed_at: Point? = none

  fn lead_on() {
    @showing = none

    // The focus goes to the question and not to a name, so that a stray key accuses nobody.
    Window.focus(last_question_id)
    Window.scroll_to(last_question_id)

    // The scrolling may have put a name under the finger.
    if @pressed_at is some(point) { ignore_second_tap(point) }
  }

  <Plate
    piece={piece}
    on.pointerdown={@pressed_at = point_on_screen(event.client_x, event.client_y)}
    on.close={lead_on()}
  />
}

// One case's row of the blueprint, where it's unrolled and slid along.
import ../drawing/paths { Point }
import ../drawing/sheet { calendar_left, midstream }
import ../rules/evidence { Question }
import ../state/moves
import ../state/office
import ../words/names { case_name, date_name, rings_described }
import ./case_drawing { Rolled, Unrolled }
import ./pinch { is_pinched, point_on_screen }

const letter_room = 28.0
const rolled_width = 340.0

// Scrolls just as far as it takes to show a case.
pub fn show_case(case: Int) { Window.scroll_into_view("berth-{case}") }

// A wider window has the whole sheet beside the keeper, as app.css lays it out, and is left where
// the player put it.
pub fn keep_in_sight(case: Int) {
  if Window.matches_media("(max-width: 1130px)") { show_case(case) }
}

// `left_edge` is how far the sheet has scrolled. The case's letter stops there, on top of the case.
pub view Lane(case: Int, left_edge: F64) {
  var was_unrolled_here = false
  var drag: Drag? = none
  live middle = office.sheet.cases[case]
  live home = midstream(@middle - 4.0)
  live label = Point(max(@home.x, left_edge + letter_room / 2.0), @home.y)
  live height = office.sheet.case_height
  live is_dragged_away = @drag is some(drag) and office.desk.pin_on(:start(case)) != drag.night()
  live is_lit = office.dating.cases.has(case) and not @is_dragged_away

  // Undo can move the case, or roll it up, even while it's held.
  task follow_desk {
    restart on office.desk.pin_on(:start(case))

    @drag = none
    if office.desk.pin_on(:start(case)) is none { @was_unrolled_here = false }
  }

  fn unroll() {
    @was_unrolled_here = true
    question = Question.start(case)

    // Another tab may have placed it already.
    moves.play(game => if game.desk.pin_on(question) is none { game.pin(question, 0) })
    keep_in_sight(case)
  }

  <g class="lane" class.dated={@is_lit} data-case={case_name(case)}>
    <g transform="translate({calendar_left} {@middle})">
      if office.desk.pin_on(:start(case)) is some(start) {
        <Slider case={case} start={start} drag={edit @drag} takes_focus={@was_unrolled_here}/>
      } else {
        <Berth case={case} left={0.0} width={rolled_width}/>
        <Rolled case={case}/>
        <rect
          class="handle rolled"
          y={-@height / 2.0}
          width={rolled_width}
          height={@height}
          rx="6"
          role="button"
          tabindex="0"
          aria-label="Unroll case {case_name(case)}"
          on.click={unroll()}
          on.keydown.enter={unroll()}
          on.keydown.space.prevent={unroll()}
        />
      }
    </g>
    <g class="label" transform="translate({@label.text()})" aria-hidden="true">
      <circle r="11"/>
      <text y="5">{case_name(case)}</text>
    </g>
  </g>
}

// A case takes a moment to glide to its place, so the sheet scrolls to this instead.
view Berth(case: Int, left: F64, width: F64) {
  <rect
    id="berth-{case}"
    class="berth"
    x={left - letter_room}
    y={-office.sheet.case_height / 2.0 - 4.0}
    width={letter_room + width + 4.0}
    height={office.sheet.case_height + 8.0}
  />
}

// `position` is where the case's tail is being held, in nights. It's only saved once it's let go.
data Drag { pointer: Int, from: F64, position: F64 }

fn Drag.night(self) -> Int {
  @position.round().to_int() else panic("a case stays on the sheet")
}

fn across(event: PointerEvent) -> F64 { point_on_screen(event.client_x, event.client_y).x }

view Slider(case: Int, start: Int, edit drag: Drag?, takes_focus: Bool) {
  live latest = office.evidence.answer_count(:start(case)) - 1
  live rings = office.evidence.cases[case].rings
  live match_note = if office.dating.cases.has(case) { ", matched" } else { "" }
  live position = @drag?.position else F64(start)

  fn slide_to(night: Int) {
    @drag = none
    question = Question.start(case)
    moves.play(game => game.pin(question, night))
    keep_in_sight(case)
  }

  fn grab(event: PointerEvent) {
    if event.button == 0 {
      @drag = Drag { pointer: event.id, from: across(event), position: F64(start) }
    }
  }

  fn follow(event: PointerEvent) {
    night_width = event.width / F64(@rings)
    if @drag is some(drag) and drag.pointer == event.id {
      nights = (across(event) - drag.from) / night_width
      @drag = Drag { ..drag, position: (F64(start) + nights).clamp(0.0, F64(@latest)) }

      // A pinched page would pan away from the finger, so that waits until it's lifted.
      if not is_pinched() { keep_in_sight(case) }
    }
  }

  fn let_go(event: PointerEvent) {
    if @drag is some(drag) and drag.pointer == event.id { slide_to(drag.night()) }
  }

  fn nudge(event: KeyEvent) {
    if event.alt or event.ctrl or event.meta { return }
    match event.key {
      "ArrowLeft" => slide_to(start - 1)
      "ArrowRight" => slide_to(start + 1)
      "Home" => slide_to(0)
      "End" => slide_to(@latest)
      "Escape" => @drag = none
      else => return
    }

    event.prevent_default()
  }

  <Berth
    case={case}
    left={@position * office.sheet.night_width}
    width={F64(@rings) * office.sheet.night_width}
  />
  <g
    class="slider"
    class.held={@drag is not none}
    style.translate="{@position * office.sheet.night_width}px"
  >
    <Unrolled case={case}/>
    // Browsers ignore `touch-action` inside an SVG, so `on.touchmove` has to stop the scrolling.
    <rect
      class="handle"
      y={-office.sheet.case_height / 2.0 - 3.0}
      width={F64(@rings) * office.sheet.night_width}
      height={office.sheet.case_height + 6.0}
      rx="6"
      role="slider"
      tabindex="0"
      autofocus={takes_focus}
      aria-label="Case {case_name(case)}"
      aria-description={rings_described(office.evidence, case)}
      aria-valuemin="0"
      aria-valuemax={@latest}
      aria-valuenow={start}
      aria-valuetext="Begins on {date_name(start)}{@match_note}"
      on.pointerdown={grab(event)}
      on.pointermove={follow(event)}
      on.pointerup={let_go(event)}
      on.touchmove={event.prevent_default()}
      on.pointercancel={@drag = none}
      on.keydown={nudge(event)}
    />
  </g>
}

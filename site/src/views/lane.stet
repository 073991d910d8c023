// One case's row of the blueprint, where it's unrolled and slid along.
import ../drawing/sheet { calendar_left, midstream }
import ../office
import ../rules/evidence { Question }
import ../words/names { case_name, date_name, rings_described }
import ./case_drawing { Rolled, Unrolled }

pub view Lane(case: Int) {
  var was_unrolled_here = false
  live middle = office.sheet.cases[case]
  live height = office.sheet.case_height

  fn unroll() {
    @was_unrolled_here = true
    question = Question.start(case)

    // Another tab may have placed it already.
    office.play(game => if game.desk.pin_on(question) is none { game.pin(question, 0) })
  }

  <g class="lane" class.dated={office.dating.cases.has(case)} data-case={case_name(case)}>
    <g class="label" transform="translate({midstream(@middle - 4.0).text()})" aria-hidden="true">
      <circle r="11"/>
      <text y="5">{case_name(case)}</text>
    </g>
    <g transform="translate({calendar_left} {@middle})">
      if office.desk.pin_on(:start(case)) is some(start) {
        <Slider case={case} start={start} takes_focus={@was_unrolled_here}/>
      } else {
        <Rolled case={case}/>
        <rect
          class="handle rolled"
          y={-@height / 2.0}
          width="340"
          height={@height}
          rx="6"
          role="button"
          tabindex="0"
          aria-label="Unroll case {case_name(case)}"
          on.click={unroll()}
          on.keydown.enter={unroll()}
          on.keydown.space.prevent={unroll()}
        />
      }
    </g>
  </g>
}

// `nights` is how far the case has been dragged, which only counts once it's let go.
data Drag { pointer: Int, from: F64, nights: F64 = 0.0 }

view Slider(case: Int, start: Int, takes_focus: Bool) {
  var drag: Drag? = none
  live latest = office.evidence.answer_count(:start(case)) - 1
  live rings = office.evidence.cases[case].rings
  live match_note = if office.dating.cases.has(case) { ", matched" } else { "" }
  live position = (F64(start) + (@drag?.nights else 0.0)).clamp(0.0, F64(@latest))

  fn slide_to(night: Int) {
    @drag = none
    question = Question.start(case)
    office.play(game => game.pin(question, night))
  }

  fn grab(event: PointerEvent) {
    if event.button == 0 { @drag = Drag { pointer: event.id, from: event.client_x } }
  }

  fn follow(event: PointerEvent) {
    night_width = event.width / F64(@rings)
    if edit @drag is some(drag) and drag.pointer == event.id {
      drag.nights = (event.client_x - drag.from) / night_width
    }
  }

  fn let_go(event: PointerEvent) {
    if @drag?.pointer == event.id { slide_to(@position.round().to_int_clamped(0, @latest)) }
  }

  fn nudge(event: KeyEvent) {
    match event.key {
      "ArrowLeft" => slide_to(start - 1)
      "ArrowRight" => slide_to(start + 1)
      "Home" => slide_to(0)
      "End" => slide_to(@latest)
      "Escape" => @drag = none
      else => return
    }

    event.prevent_default()
  }

  <g
    class="slider"
    class.held={@drag is not none}
    style.translate="{@position * office.sheet.night_width}px"
  >
    <Unrolled case={case}/>
    // Browsers ignore `touch-action` inside an SVG, so `on.touchmove` has to stop the scrolling.
    <rect
      class="handle"
      y={-office.sheet.case_height / 2.0 - 3.0}
      width={F64(@rings) * office.sheet.night_width}
      height={office.sheet.case_height + 6.0}
      rx="6"
      role="slider"
      tabindex="0"
      autofocus={takes_focus}
      aria-label="Case {case_name(case)}"
      aria-description={rings_described(office.evidence, case)}
      aria-valuemin="0"
      aria-valuemax={@latest}
      aria-valuenow={start}
      aria-valuetext="Begins on {date_name(start)}{@match_note}"
      on.pointerdown={grab(event)}
      on.pointermove={follow(event)}
      on.pointerup={let_go(event)}
      on.touchmove={event.prevent_default()}
      on.pointercancel={@drag = none}
      on.keydown={nudge(event)}
    />
  </g>
}

// The tags' pins, as they appear on the blueprint.
import ../office
import ../rules/pieces { Piece }
import ../rules/river { lies_loose }
import ./materials { Fragment }

// Shades the rings that the selected find could have got into, if it fell where it's pinned.
pub view Wake() {
  bridge = office.desk.pin_on(:bridge(office.selected)) else return
  evening = office.desk.pin_on(:evening(office.selected)) else return
  nights =
    office.evidence.answers(:evening(office.selected)).count(night => lies_loose(evening, night))
  last_case = office.evidence.cases.find_last_where(
    case => office.evidence.river.carries(bridge, case.reach)
  ) else return
  top = office.sheet.bridges[bridge]
  bottom = office.sheet.cases[last_case] + office.sheet.case_height / 2.0 + 4.0

  <rect
    class="wake"
    x={office.sheet.left_of(evening)}
    y={top}
    width={F64(nights) * office.sheet.night_width}
    height={bottom - top}
    rx="5"
  />
}

// Marks where a bridge's line crosses an evening's column.
pub view Pin(piece: Piece) {
  bridge = office.desk.pin_on(:bridge(piece)) else return
  evening = office.desk.pin_on(:evening(piece)) else return

  <g
    class="pin {piece.name}"
    class.selected={piece == office.selected}
    transform="translate({office.sheet.middle_of(evening)} {office.sheet.bridges[bridge]}) scale(0.85)"
  >
    <circle r="14"/>
    <Fragment piece={piece}/>
  </g>
}

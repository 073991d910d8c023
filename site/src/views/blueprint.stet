import page
import ../drawing/sheet { calendar_left, calendar_width, ruler_height, sheet_width }
import ../rules/calendar { week_of, weekday_of }
import ../rules/memories { Band }
import ../state/office
import ../words/names { capitalized, dates_name, storm_name }
import ./lane { Lane }
import ./materials { Patch, Swatch }
import ./pins { Pins, Wake }
import ./river_plan { RiverPlan }

// The part of the sheet that's scrolled into view, in the sheet's own units.
data Sight { left: F64 = 0.0, right: F64 = sheet_width }

pub view Blueprint() {
  var sight = Sight {}

  fn measure() {
    // From this width, blueprint.css has room for the whole sheet.
    if Window.matches_media("(min-width: 804px)") {
      @sight = Sight {}
      return
    }

    frame = page.rect(".scroller") else return
    paper = page.rect(".sheet") else return
    if paper.width == 0.0 { return }
    scale = sheet_width / paper.width
    left = (frame.x - paper.x) * scale
    @sight = Sight { left, right: left + frame.width * scale }
  }

  task follow_window {
    loop {
      await next_draw()
      measure()
      await Window.wait_for(["resize"])
    }
  }

  <section class="blueprint" aria-label="Blueprint of the cases">
    <UnseenStorms sight={@sight}/>
    // The cases take the arrow keys, so scrolling by them needs a Tab stop of its own.
    <div class="scroller" role="group" aria-label="The sheet" tabindex="0" on.scroll={measure()}>
      <svg class="sheet" viewBox="0 0 {sheet_width} {office.sheet.height}">
        <Calendar/>
        <RiverPlan/>
        for case in 0..office.evidence.cases.size {
          <Lane case={case} left_edge={@sight.left}/>
        }
        <Wake/>
        <Pins/>
      </svg>
    </div>
    <p class="scroll-note">"Swipe an empty part of the sheet to see the rest →"</p>
    <Key/>
  </section>
}

view UnseenStorms(sight: Sight) {
  live storms = office.evidence.weather.storms()
  live behind = @storms.filter(storm => office.sheet.middle_of(storm) < sight.left)
  live ahead = @storms.filter(storm => office.sheet.middle_of(storm) > sight.right)

  <p class="unseen">
    if not @behind.is_empty() { <span>"← {storms_name(@behind)}"</span> }
    if not @ahead.is_empty() { <span class="ahead">"{storms_name(@ahead)} →"</span> }
  </p>
}

fn storms_name(storms: [Int]) -> Text {
  [storm] = storms else return "Both storms"
  capitalized(storm_name(office.evidence.weather, storm))
}

view Calendar() {
  live sheet = office.sheet
  live weather = office.evidence.weather

  <g aria-hidden="true">
    <text class="month" x={calendar_left - 14.0} y="60">"July 1907"</text>
    <text class="note" x="18" y="28">"↓ The river runs this way"</text>
    <path class="rule week" d="M{calendar_left} {ruler_height - 4.0}h{calendar_width}"/>
    for night in 0..=office.evidence.evenings {
      <path
        class="rule"
        class.week={weekday_of(night) == :monday}
        d="M{@sheet.left_of(night)} 36V{@sheet.height}"
      />
    }
    for band, first in office.dating.nights {
      for night in @weather.nights_of(band, first) { <DatedNight band={band} night={night}/> }
    }
    // Later there may be no room for this, and the key has every band's name.
    if office.dating.nights.size == 1 {
      for storm in @weather.storms() { <StormNote storm={storm}/> }
    }
    for night in 0..office.evidence.evenings {
      <text class="weekday" x={@sheet.middle_of(night)} y="48">{weekday_of(night).title[..2]}</text>
      <text class="day" x={@sheet.middle_of(night)} y="65">"{night + 1}"</text>
    }
  </g>
}

view StormNote(storm: Int) {
  weather = office.evidence.weather
  name = storms_name([storm])

  // A second storm in the last week may have no room on its right.
  if weather.is_spate and week_of(weather.storm) >= 2 {
    <text class="note before" x={office.sheet.left_of(storm) - 8.0} y="24">"{name} →"</text>
  } else {
    <text class="note" x={office.sheet.left_of(storm + 1) + 8.0} y="24">"← {name}"</text>
  }
}

view DatedNight(band: Band, night: Int) {
  live sheet = office.sheet

  <rect
    class="dated-night {band.name}"
    x={@sheet.left_of(night)}
    y="4"
    width={@sheet.night_width}
    height={@sheet.height - 4.0}
    rx="4"
  />
  <g transform="translate({@sheet.middle_of(night)} 20)">
    <Patch content={some(:band(band))} width={@sheet.night_width - 6.0} height={24.0}/>
  </g>
}

view Key() {
  live weather = office.evidence.weather

  <ul class="key" aria-label="Key to the bands">
    for band in office.evidence.bands {
      <li>
        <Swatch content={:band(band)}/>
        <span>
          "{band.stuff}, from {if @weather.repeats(band) { "the two storms" } else { band.event }} "
          if office.dating.nights.get(band) is some(first) {
            <b>{dates_name(@weather.nights_of(band, first))}</b>
          } else {
            <i>"not dated yet"</i>
          }
        </span>
      </li>
    }
    <li><Swatch content={:lint}/><span>"lint, from the wash " <b>"every Monday"</b></span></li>
  </ul>
}

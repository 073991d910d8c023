// Memories in words. Letters and hints both use these, so they always agree.
import ../rules/memories { Day, Look, Place, Timing }
import ../rules/weather { Weather }

pub fn look_phrase(look: Look) -> Text {
  match look {
    :color(color) => "something {color.name}"
    :form(:beads) => "something with beads"
    :form(:stones) => "something with cut stones"
    :form(:metal) => "something all of metal"
  }
}

pub table place_phrase(place: Place) -> Str {
  :built_of(:stone)  => "a stone bridge"
  :built_of(:timber) => "a timber bridge"
  :built_of(:iron)   => "an iron bridge"
  :lamp(true)        => "a lamplit bridge"
  :lamp(false)       => "an unlit bridge"
  :above_mill(true)  => "a bridge above the mill"
  :above_mill(false) => "a bridge below the mill"
}

pub fn day_phrase(weather: Weather, day: Day) -> Text {
  match day {
    :by_calendar(:weekday(weekday)) => "on a {weekday.title}"
    :by_calendar(:either(weekday)) => "on a {weekday.title} or a {weekday.next().title}"
    :by_calendar(:week(week)) => "in the week of {week * 7 + 1} to {week * 7 + 7} July"
    :by_event(timing, :grit) if weather.is_spate => "{timing_phrase(timing)} one of the storms"
    :by_event(timing, band) => "{timing_phrase(timing)} {band.event}"
  }
}

table timing_phrase(timing: Timing) -> Str {
  :before       => "on some day before"
  :just_before  => "a day or two before"
  :same_evening => "on the day of"
  :just_after   => "a day or two after"
  :after        => "on some day after"
}

expect day_phrase(Weather { storm: 4 }, :by_calendar(:week(1))) == "in the week of 8 to 14 July"
expect day_phrase(Weather { storm: 4 }, :by_calendar(:either(:sunday))) == "on a Sunday or a Monday"

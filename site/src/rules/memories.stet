// What the owners half remember.
import json { Json }
import ./calendar { Weekday, week_of, weekday_of }
import ./pieces { Color, Form, Piece }
import ./river { Build, River }

// Each of these came down the river on just one night of the summer, apart from grit in a spate.
pub table Band | stuff: Str    | event: Str {
  grit         | "flood grit"  | "the storm"
  charcoal     | "charcoal"    | "the rick fire"
  weed         | "cut weed"    | "the weed-cutting"
  shell        | "snail shell" | "the dredging"
  brick        | "brick"       | "the barge wreck"
  confetti     | "confetti"    | "the wedding"
  barley       | "barley"      | "the cart spill"
}

pub Band is Json

pub type Look = color(Color) | form(Form)

pub fn Look.describes(self, piece: Piece) -> Bool {
  match self {
    :color(color) => piece.color == color
    :form(form) => piece.form == form
  }
}

pub type Place = built_of(Build) | lamp(Bool) | above_mill(Bool)

pub fn Place.describes(self, river: River, bridge: Int) -> Bool {
  found = river.bridges.get(bridge) else return false
  match self {
    :built_of(build) => found.build == build
    :lamp(has_lamp) => found.has_lamp == has_lamp
    :above_mill(is_above) => river.is_above_mill(bridge) == is_above
  }
}

pub type Timing = before | just_before | same_evening | just_after | after

pub fn Timing.describes(self, evening: Int, event: Int) -> Bool {
  match self {
    :before => evening < event
    :just_before => event - 2 <= evening < event
    :same_evening => evening == event
    :just_after => event < evening <= event + 2
    :after => event < evening
  }
}

// `either` is that weekday or the one after it.
pub type Date = weekday(Weekday) | either(Weekday) | week(Int)

pub fn Date.describes(self, evening: Int) -> Bool {
  match self {
    :weekday(day) => weekday_of(evening) == day
    :either(day) => weekday_of(evening) == day or weekday_of(evening) == day.next()
    :week(week) => week_of(evening) == week
  }
}

pub type Day = by_calendar(Date) | by_event(Timing, Band)

pub type Writer = widow | curate | colonel | teacher | maid | doctor | actress | carter

pub data Letter { writer: Writer, look: Look, place: Place, day: Day }

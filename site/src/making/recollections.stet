// Decides what each owner remembers: enough to finish what the cases begin.
import random { Rng }
import ../rules/calendar { Weekday, week_of }
import ../rules/evidence { Evidence, numbers_below }
import ../rules/memories { Day, Letter, Look, Place, Timing, Writer }
import ../rules/options { Options }
import ../rules/pieces { Piece }
import ../rules/story { Story }

// `known` is all that the cases show by themselves.
pub fn write_letter(
  edit rng: Rng,
  evidence: Evidence,
  truth: Story,
  known: Options,
  piece: Piece,
  writer: Writer,
) -> Letter? {
  (bridge, evening) = (truth.answer(:bridge(piece)), truth.answer(:evening(piece)))
  days = if truth.answer(:owner(piece)) == truth.answer(:liar) {
    false_days(evidence, truth, evening)
  } else {
    all_days(evidence).filter(
      day => known.answers(:evening(piece))
        .all(other => truth.bears_out(evidence.weather, day, other) == (other == evening))
    )
  }

  places = true_places(evidence, bridge).filter(
    place => known.answers(:bridge(piece)).count(other => place.describes(evidence.river, other))
      == 1
  )

  Letter {
    writer,
    look: try rng.choice(vague_looks(evidence, piece)),
    place: try rng.choice(places),
    day: try choose_day(edit rng, days),
  }
}

// Prefers a description that suits another find as well.
fn vague_looks(evidence: Evidence, piece: Piece) -> List<Look> {
  looks: List<Look> = [:color(piece.color), :form(piece.form)]
  shared = looks.filter(look => evidence.finds.count(other => look.describes(other)) > 1)
  if shared.is_empty() { looks } else { shared }
}

fn true_places(evidence: Evidence, bridge: Int) -> List<Place> {
  found = evidence.river.bridges[bridge]
  [:built_of(found.build), :lamp(found.has_lamp), :above_mill(evidence.river.is_above_mill(bridge))]
}

fn all_days(evidence: Evidence) -> List<Day> {
  Weekday.all.map(day => Day.by_calendar(:weekday(day)))
    + Weekday.all.map(day => Day.by_calendar(:either(day)))
    + numbers_below(week_of(evidence.evenings)).map(week => Day.by_calendar(:week(week)))
    + evidence.bands.flat_map(band => Timing.all.map(timing => Day.by_event(timing, band)))
}

// A lie has to be true of some other evening, or it would give itself away.
fn false_days(evidence: Evidence, truth: Story, evening: Int) -> List<Day> {
  evenings = numbers_below(evidence.evenings)
  all_days(evidence).filter(
    day => not truth.bears_out(evidence.weather, day, evening)
      and evenings.any(other => truth.bears_out(evidence.weather, day, other))
  )
}

// Tosses for the kind of memory first, so that the liar's is as likely to name an event as
// anyone's.
fn choose_day(edit rng: Rng, days: [Day]) -> Day? {
  wants_event = rng.chance(0.65)
  rng.choice(days.filter(day => (day is :by_event(_, _)) == wants_event)) else rng.choice(days)
}

// Lays out a river and its larvae, before anything has been dropped in it.
import random { Rng }
import ../rules/calendar { weekday_of }
import ../rules/evidence { Content, numbers_below }
import ../rules/memories { Band }
import ../rules/river { Bridge, Build, River }
import ../rules/weather { Weather, week }
import ./waters { Water }

const bridge_names: List<Text> = [
  "Abbot's", "Drovers'", "Toll", "Kissing", "Packhorse", "Tanners'", "Swan", "Chapel", "Eel",
  "Market",
]

pub data Larva { reach: Int, start: Int, nights: Int }

pub fn Larva.builds_on(self, night: Int) -> Bool { @start <= night < @start + @nights }

pub data Landscape { river: River, weather: Weather, larvae: List<Larva>, bands: Map<Int, Band> }

// What every larva that's building on this night puts in its ring, if anything.
pub fn Landscape.drift_on(self, night: Int) -> Content? {
  if is_wash_day(night) { return :lint }
  :band(try @bands.get(night))
}

fn is_wash_day(night: Int) -> Bool { weekday_of(night) == :monday }

pub fn lay_out(edit rng: Rng, water: Water) -> Landscape? {
  if water == :spate { return lay_out_spate(edit rng, water) }
  var larvae = hatch(edit rng, water)
  nights = try linking_nights(edit rng, larvae, is_wash_day)
  for _ in 0..water.strays { larvae.push(try stray(edit rng, water, nights)) }

  // The storm gets the night that's in the most cases.
  ranked = nights.sorted_by(night => -larvae.count(larva => larva.builds_on(night)))
  assemble(edit rng, water, Weather { storm: ranked[0] }, larvae, ranked[1..])
}

fn lay_out_spate(edit rng: Rng, water: Water) -> Landscape? {
  larvae = hatch(edit rng, water)
  storm = try rng.choice(
    numbers_below(water.evenings - week).filter(
      night => not is_wash_day(night)
        and not larvae.any(larva => larva.builds_on(night) and larva.builds_on(night + week))
    )
  )

  // The stray could lie at either storm. No other band comes down in either place, since its
  // absence from the stray would give the storm away.
  nights = rng.between(5, 6)
  early = Larva { reach: rng.below(water.bridges), start: storm - rng.below(nights), nights }
  late = Larva { ..early, start: early.start + week }
  if early.start < 0 or late.start + nights > water.evenings { return none }
  links = try linking_nights(
    edit rng,
    larvae,
    night => is_wash_day(night) or early.builds_on(night) or late.builds_on(night),
  )

  // The sheet has to show all four nights of the overflow.
  weather = Weather { storm, is_spate: true }
  if weather.overflows_on(water.evenings) { return none }
  assemble(edit rng, water, weather, larvae + [if rng.chance(0.5) { early } else { late }], links)
}

// `nights` are for the bands other than grit.
fn assemble(
  edit rng: Rng,
  water: Water,
  weather: Weather,
  take larvae: List<Larva>,
  nights: [Int],
) -> Landscape {
  rng.shuffle(edit larvae)
  larvae.sort_by(larva => larva.reach)
  bands = name_bands(edit rng, weather, nights)
  Landscape { river: build_river(edit rng, water), weather, larvae, bands }
}

fn build_river(edit rng: Rng, water: Water) -> River {
  names = rng.sample(bridge_names, water.bridges)
  var bridges = List.filled_by(water.bridges, index => Bridge {
    name: names[index],
    build: Build.all[rng.below(3)],
    has_lamp: index % 2 == 0,
  })

  rng.shuffle(edit bridges)
  River { bridges, mill: rng.between(water.bridges / 2, water.bridges.ceil_div(2)) }
}

// Spreads the larvae, other than the strays, over the summer and along the river.
fn hatch(edit rng: Rng, water: Water) -> List<Larva> {
  count = water.cases - water.strays
  var reaches = List.filled_by(count, index => water.bridges - 1 - index % water.bridges)
  rng.shuffle(edit reaches)
  List.filled_by(count, index => {
    nights = water.shortest_case + rng.below(3)
    latest = water.evenings - nights
    start = index * latest / (count - 1) + rng.between(-1, 1)
    Larva { reach: reaches[index], start: start.clamp(0, latest), nights }
  })
}

// Chooses nights for the bands, so that each case shares one with the case before it.
fn linking_nights(edit rng: Rng, larvae: [Larva], is_barred: fn(Int) -> Bool) -> List<Int>? {
  var nights = List<Int>()
  for index in 1..larvae.size {
    (earlier, later) = (larvae[index - 1], larvae[index])
    shared = numbers_below(later.start + later.nights)
      .filter(night => earlier.builds_on(night) and later.builds_on(night) and not is_barred(night))
    if not shared.any(night => nights.has(night)) {
      // An early night is in few of the later cases, which makes the chain longer.
      nights.push(try rng.choice(shared[..min(shared.size, 3)]))
    }
  }

  nights
}

fn stray(edit rng: Rng, water: Water, band_nights: [Int]) -> Larva? {
  (reach, nights) = (rng.below(water.bridges), 6)
  choices = numbers_below(water.evenings - nights + 1).map(start => Larva { reach, start, nights })
  rng.choice(choices.filter(larva => not band_nights.any(night => larva.builds_on(night))))
}

fn name_bands(edit rng: Rng, weather: Weather, nights: [Int]) -> Map<Int, Band> {
  var others = Band.all.filter(band => band != :grit), bands = Map<Int, Band>()
  rng.shuffle(edit others)
  for night in weather.storms() { bands[night] = :grit }
  for index, night in nights { bands[night] = others[index] }

  bands
}

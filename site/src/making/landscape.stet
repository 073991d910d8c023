// A river and its larvae before anything has been dropped in it, and the steps of laying them out
// that every water shares.
import random { Rng }
import ../rules/calendar { weekday_of }
import ../rules/evidence { Content, numbers_below }
import ../rules/memories { Band }
import ../rules/river { Bridge, Build, River }
import ../rules/weather { Weather }
import ./waters { Water }

const bridge_names: List<Text> = [
  "Abbot's", "Drovers'", "Toll", "Kissing", "Packhorse", "Tanners'", "Swan", "Chapel", "Eel",
  "Market",
]

pub data Larva { reach: Int, start: Int, nights: Int }

pub fn Larva.builds_on(self, night: Int) -> Bool { @start <= night < @start + @nights }

pub data Landscape { river: River, weather: Weather, larvae: List<Larva>, bands: Map<Int, Band> }

// What every larva that's building on this night puts in its ring, if anything.
pub fn Landscape.drift_on(self, night: Int) -> Content? {
  if is_wash_day(night) { return :lint }
  :band(try @bands.get(night))
}

pub fn is_wash_day(night: Int) -> Bool { weekday_of(night) == :monday }

// `nights` are for the bands other than grit.
pub fn assemble(
  edit rng: Rng,
  water: Water,
  weather: Weather,
  take larvae: List<Larva>,
  nights: [Int],
) -> Landscape {
  rng.shuffle(edit larvae)
  larvae.sort_by(larva => larva.reach)
  bands = name_bands(edit rng, weather, nights)
  Landscape { river: build_river(edit rng, water), weather, larvae, bands }
}

fn build_river(edit rng: Rng, water: Water) -> River {
  names = rng.sample(bridge_names, water.bridges)
  var bridges = List.filled_by(water.bridges, index => Bridge {
    name: names[index],
    build: Build.all[rng.below(3)],
    has_lamp: index % 2 == 0,
  })

  rng.shuffle(edit bridges)
  River { bridges, mill: rng.between(water.bridges / 2, water.bridges.ceil_div(2)) }
}

// Spreads the larvae, other than the strays, over the summer and along the river.
pub fn hatch(edit rng: Rng, water: Water) -> List<Larva> {
  count = water.cases - water.strays
  var reaches = List.filled_by(count, index => water.bridges - 1 - index % water.bridges)
  rng.shuffle(edit reaches)
  List.filled_by(count, index => {
    nights = water.shortest_case + rng.below(3)
    latest = water.evenings - nights
    start = index * latest / (count - 1) + rng.between(-1, 1)
    Larva { reach: reaches[index], start: start.clamp(0, latest), nights }
  })
}

// Chooses nights for the bands, so that each case shares one with the case before it.
pub fn linking_nights(edit rng: Rng, larvae: [Larva], is_barred: fn(Int) -> Bool) -> List<Int>? {
  var nights = List<Int>()
  for index in 1..larvae.size {
    (earlier, later) = (larvae[index - 1], larvae[index])
    shared = numbers_below(later.start + later.nights)
      .filter(night => earlier.builds_on(night) and later.builds_on(night) and not is_barred(night))
    if not shared.any(night => nights.has(night)) {
      // An early night is in few of the later cases, which makes the chain longer.
      nights.push(try rng.choice(shared[..min(shared.size, 3)]))
    }
  }

  nights
}

fn name_bands(edit rng: Rng, weather: Weather, nights: [Int]) -> Map<Int, Band> {
  var others = Band.all.filter(band => band != :grit), bands = Map<Int, Band>()
  rng.shuffle(edit others)
  for night in weather.storms() { bands[night] = :grit }
  for index, night in nights { bands[night] = others[index] }

  bands
}

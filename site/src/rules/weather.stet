// The summer's storms, whose nights are the only dates that are given.
import ./memories { Band, Timing }

pub const week = 7

// A spate has a second storm a week after the first, and each makes the mill pond overflow.
pub data Weather { storm: Int, is_spate: Bool = false }

pub fn Weather.storms(self) -> List<Int> { @nights_of(:grit, @storm) }

pub fn Weather.is_storm(self, night: Int) -> Bool { @brings(:grit, @storm, night) }

// Whether this band came down twice.
pub fn Weather.repeats(self, band: Band) -> Bool { @is_spate and band == :grit }

// The nights of a band that first came down on this one.
pub fn Weather.nights_of(self, band: Band, first: Int) -> List<Int> {
  claim every night: Int { result.has(night) == @brings(band, first, night) }

  if @repeats(band) { [first, first + week] } else { [first] }
}

pub fn Weather.brings(self, band: Band, first: Int, night: Int) -> Bool {
  night == first or (@repeats(band) and night == first + week)
}

// A memory of an event that happened twice is right if it's true of either time.
pub fn Weather.bears_out(self, timing: Timing, band: Band, first: Int, evening: Int) -> Bool {
  timing.describes(evening, first) or (@repeats(band) and timing.describes(evening, first + week))
}

pub fn Weather.overflows_on(self, night: Int) -> Bool {
  claim result == (@is_spate and night - @storm is 1 | 2 | 8 | 9)

  @is_spate and (@is_storm(night - 1) or @is_storm(night - 2))
}

// The preference for links between similar positions. A token's place is the fraction of the way
// along its sequence that its middle lies at, and a link's weight is e^(-preference * distance),
// where distance is the gap between two places.

import ./options { Options, PositionPreference }

// A place, kept as e^(preference * place), so that weighing a link takes no exponential.
pub type Place { raised: F64 }

// Returns the place of each token in a sequence.
pub fn places(size: Size, preference: PositionPreference) -> List<Place> {
  List.filled_by(size, at => Place { raised: (preference * (F64(at) + 0.5) / F64(size)).exp() })
}

// This is above 0 and at most 1. With no preference it's exactly 1.
pub fn Place.weight(self, other: Place) -> F64 {
  if @raised < other.raised { @raised / other.raised } else { other.raised / @raised }
}

// Where a token comes from, going by positions alone. The probability that it's from a given token
// is `linked` times that link's weight, and the probability that it's from none is `unlinked`.
pub data Prior { linked: F64, unlinked: F64 }

pub fn Place.prior(self, across: [Place], options: Options) -> Prior {
  if across.is_empty() { return Prior { linked: 0.0, unlinked: 1.0 } }
  total = across.sum(other => @weight(other))
  Prior { linked: (1.0 - options.unlinked_chance) / total, unlinked: options.unlinked_chance }
}

// The distance between two places, times twice the two sizes, which makes it a whole number.
pub fn gap(at: Int, size: Size, other_at: Int, other_size: Size) -> Int {
  ((2 * at + 1) * other_size - (2 * other_at + 1) * size).abs()
}

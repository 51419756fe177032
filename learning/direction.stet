// What's learned in one direction. Each token on the "to" side is taken to come from one token on
// the "from" side, or from none.

import ./options { Options }
import ./positions { Place }
import ./probability { Probability }
import ./side { TokenId }

// The tokens that were seen across from one token, in ascending order, the probability that it
// gives each, and how many pairs it shared with each. No other token has any probability.
pub data Row { tokens: List<TokenId>, chances: List<Probability>, shared_pairs: List<u32> }

pub fn Row.position(self, token: TokenId) -> Int? {
  at = @tokens.partition_point(other => other < token)
  if @tokens.get(at) == token { at } else { none }
}

pub data Direction {
  // A row for each "from" token.
  rows: List<Row>,
  // For each "to" token, the probability that it's the one to appear when one comes from nothing.
  unlinked: List<Probability>,
}

// The "from" token's row has the "to" token.
pub spec fn Direction.lists(self, from: Int, to: Int) -> Bool {
  0 <= from < @rows.size and any token in @rows[from].tokens { token == to }
}

// Each row can be searched by halving.
pub spec fn Direction.is_sorted(self) -> Bool {
  every row in @rows { row.tokens.is_sorted() }
}

// Both tokens are known, and the first one's row has the second.
pub spec fn Direction.lists_both(self, from: TokenId?, to: TokenId?) -> Bool {
  from is some(from_id) and to is some(to_id) and @lists(from_id, to_id)
}

// Returns none if the two were never seen together.
pub fn Direction.chance(self, from: TokenId, to: TokenId) -> Probability? {
  claim if result is not none { @lists(from, to) }
  claim if @is_sorted() and @lists(from, to) { result is not none }

  row = @rows[from]
  row.chances[try row.position(to)]
}

// One side of a pair, with the places that both directions need.
pub data PlacedSide { ids: [TokenId?], places: List<Place> }

pub fn PlacedSide.new(ids: [TokenId?], options: Options) -> PlacedSide {
  PlacedSide { ids, places: positions.places(ids.size, options.position_preference) }
}

// Returns, for each "to" token of a pair, the position of the "from" token that it most likely came
// from, or none unless that's likelier than being unlinked. Of equally likely tokens, it takes the
// one at the more similar position, and then the earlier one. In a long pair, being unlinked counts
// for less against a likely partner, as `unlinked_scale` explains.
//
// A token that's given as none keeps its position, but neither chooses nor is chosen. Unknown
// tokens, matched ones and fillers all come that way.
pub fn Direction.choose(self, from: PlacedSide, to: PlacedSide, options: Options) -> List<Int?> {
  claim result.size == to.ids.size
  claim every to_at, choice in result {
    if choice is some(at) {
      0 <= at < from.ids.size and @lists_both(from.ids[at], to.ids[to_at])
    }
  }

  List.filled_by(to.ids.size, to_at => {
    to_id = try to.ids[to_at]
    prior = to.places[to_at].prior(from.places, options)
    var best: Candidate? = none
    for at, from_id in from.ids {
      invariant if best is some(one) {
        0 <= one.at < from.ids.size and @lists_both(from.ids[one.at], to_id)
      }

      chance = @chance(from_id else continue, to_id) else continue
      candidate = Candidate {
        at,
        chance,
        likelihood: prior.linked * to.places[to_at].weight(from.places[at]) * chance,
        gap: positions.gap(at, from.ids.size, to_at, to.ids.size),
      }

      if best is some(rival) and not candidate.beats(rival) { continue }
      best = candidate
    }

    winner = try best
    unlinked = prior.unlinked * @unlinked[to_id] * unlinked_scale(winner.chance, from.ids.size)
    if is_likelier(winner.likelihood, unlinked) { winner.at } else { none }
  })
}

const short_side_size = 10

// A partner's likelihood shrinks as its side grows, and that of staying unlinked doesn't. So for a
// partner whose probability is above a half, a long side counts as no longer than a short one.
fn unlinked_scale(chance: Probability, from_size: Size) -> F64 {
  is_helped = from_size > short_side_size and is_likelier(chance, 0.5)
  if is_helped { F64(short_side_size) / F64(from_size) } else { 1.0 }
}

data Candidate { at: Int, chance: Probability, likelihood: F64, gap: Int }

// Without the second test, every copy of a repeated word would choose the first copy of its
// translation, unless there was a preference for similar positions.
fn Candidate.beats(self, rival: Candidate) -> Bool {
  is_likelier(@likelihood, rival.likelihood)
    or (not is_likelier(rival.likelihood, @likelihood) and @gap < rival.gap)
}

// Equal likelihoods can differ in their last digits, if they were added up in different ways. So
// two that are within this fraction of each other count as a tie.
const rounding_margin = 1e-10

fn is_likelier(likelihood: F64, other: F64) -> Bool { likelihood > other * (1.0 + rounding_margin) }

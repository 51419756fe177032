// What's learned in one direction. Each token on the "to" side is taken to come from one token on
// the "from" side, or from none.

import ./side { TokenId }

// The tokens that were seen across from one token, in ascending order, and the probability that it
// gives each. No other token has any.
pub data Row { tokens: List<TokenId>, chances: List<F64> }

pub data Direction {
  // A row for each "from" token.
  rows: List<Row>,
  // For each "to" token, the probability that it's the one to appear when one comes from nothing.
  unlinked: List<F64>,
}

// Returns none if the two were never seen together.
pub fn Direction.chance(self, from: TokenId, to: TokenId) -> F64? {
  row = @rows[from]
  at = row.tokens.partition_point(token => token < to)
  if row.tokens.get(at) == to { row.chances[at] } else { none }
}

// Trains one direction by expectation maximization, as in IBM Model 1, or with a preference for
// similar positions, much as in fast_align.
//
// The textbook goes pair by pair, and looks up every two tokens in a large table. This goes through
// the table a row at a time instead, and visits the pairs where that row's token occurs. The row is
// spread out in a list that's indexed by token, so nothing has to be searched for.

part evidence, uniform_start

import math
import ../links/alignment { Span }
import ../links/matching { Match }
import ./direction { Direction, Row }
import ./options { Options }
import ./positions { Place, Prior }
import ./probability { Probability }
import ./side { Side, TokenId }
import ./sum { Sum }

// There's a list of matches for each pair, and their sources are on the "from" side.
pub fn train(from: Side, to: Side, matches: [List<Match>], options: Options) -> Direction {
  require from.bounds.size == to.bounds.size, matches.size == from.bounds.size

  claim result.is_sorted()
  claim every a: TokenId {
    every b: TokenId { result.lists(a, b) == share_a_pair(from, a, to, b) }
  }

  var direction = uniform_start(from, to)
  evidence = Evidence.gather(from, to, matches, options)

  // The rounds share this list, which is faster than making a new one in each.
  var scales = List<F64>()
  for _ in 0..options.rounds { evidence.reestimate(edit direction, edit scales) }
  direction
}

// One round. Each "to" token is shared among the tokens that it may have come from, by how likely
// each is to have given it. Then each row's shares are scaled to be its new probabilities.
fn Evidence.reestimate(self, edit direction: Direction, edit scales: List<F64>) {
  claim have_same_tokens(direction.rows, old direction.rows)

  summed = @summed_chances(direction.rows)
  var unlinked_shares = List.filled(@to_vocabulary_size, Sum.new())

  // A link's share of a token is the link's probability, times its weight, times that token's
  // scale.
  scales.grow_to(@tokens.size, 0.0)
  for at, token in @tokens {
    unlinked = @priors[at].unlinked * direction.unlinked[token]
    likelihood = @priors[at].linked * summed[at] + unlinked
    unlinked_shares[token].add(unlinked / likelihood)
    scales[at] = @priors[at].linked / likelihood
  }

  direction.unlinked = normalized(unlinked_shares.map(sum => sum.value()))
  @rescale(edit direction.rows, scales)
}

// For each token in the "to" side's sequences, adds up its weighted probabilities from the tokens
// across from it. Those are only one pair's, so plain sums will do.
fn Evidence.summed_chances(self, rows: [Row]) -> List<F64> {
  var sums = List.filled(@tokens.size, 0.0), chances = List.filled(@to_vocabulary_size, 0.0)
  for id, row in rows {
    // What's left from other rows is never read, as this row has every token that's visited.
    for at, token in row.tokens { chances[token] = row.chances[at] }
    for occurrence in @occurrences[id] {
      for at in occurrence.start..occurrence.end {
        sums[at] += chances[@tokens[at]] * occurrence.place.weight(@places[at])
      }
    }
  }

  sums
}

// Replaces each link's probability with its part of all the shares that its row was given.
fn Evidence.rescale(self, edit rows: [Row], scales: [F64]) {
  claim have_same_tokens(rows, old rows)

  var sums = List.filled(@to_vocabulary_size, Sum.new())
  for id, edit row in rows {
    for occurrence in @occurrences[id] {
      for at in occurrence.start..occurrence.end {
        sums[@tokens[at]].add(scales[at] * occurrence.place.weight(@places[at]))
      }
    }

    var shares = List.filled(row.tokens.size, 0.0)
    for at, token in row.tokens {
      shares[at] = row.chances[at] * replace(edit sums[token], Sum.new()).value()
    }

    row.chances = normalized(shares)
  }
}

// The total is 0 if no token can be unlinked, or if matches leave a row's token nothing to give,
// and then the shares stay 0. It isn't proved that the shares are finite and not negative, so each
// result is checked here, where a NaN would first be stored. Later it would only leave tokens
// unlinked, and nobody would notice.
fn normalized(shares: [F64]) -> List<Probability> {
  total = math.exact_sum(shares)
  shares.map(share => Probability(if total == 0.0 { share } else { share / total }))
}

// The claims are written in terms of these definitions.

pub spec fn share_a_pair(from: Side, from_id: Int, to: Side, to_id: Int) -> Bool {
  any pair in 0..from.bounds.size { from.has_id(pair, from_id) and to.has_id(pair, to_id) }
}

spec fn have_same_tokens(rows: [Row], others: [Row]) -> Bool {
  rows.size == others.size and every id, row in rows { row.tokens == others[id].tokens }
}

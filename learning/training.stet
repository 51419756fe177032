// Trains one direction by expectation maximization, as in IBM Model 1, or with a preference for
// similar positions, much as in fast_align.
//
// The textbook goes pair by pair, and looks up every two tokens in a large table. This goes through
// the table a row at a time instead, and visits the pairs where that row's token occurs. The row is
// spread out in a list that's indexed by token, so nothing has to be searched for.

part uniform_start

import math
import ../links/alignment { Span }
import ../links/matching { Match }
import ./direction { Direction, Row }
import ./options { Options }
import ./positions { Place, Prior }
import ./probability { Probability }
import ./side { Side, TokenId }
import ./sum { Sum }

// One appearance of a "from" token. The "to" tokens across from it are those in start..end. Once
// the evidence has been confined, they're just those that can come from it.
data Occurrence { place: Place, start: Size, end: Size }

// What stays the same in every round.
type Evidence {
  // For each token in the "from" vocabulary.
  occurrences: List<List<Occurrence>>,
  // For each token in the "to" side's sequences.
  tokens: List<TokenId>,
  places: List<Place>,
  priors: List<Prior>,
  to_vocabulary_size: Size,
}

// There's a list of matches for each pair, and their sources are on the "from" side.
pub fn train(from: Side, to: Side, matches: [List<Match>], options: Options) -> Direction {
  require from.bounds.size == to.bounds.size

  claim result.is_sorted()
  claim every a: TokenId {
    every b: TokenId { result.lists(a, b) == share_a_pair(from, a, to, b) }
  }

  var direction = uniform_start(from, to)
  var evidence = Evidence.gather(from, to, options)
  if matches.any(found => not found.is_empty()) { evidence.confine(from, to, matches, options) }
  for _ in 0..options.rounds { evidence.reestimate(edit direction) }
  direction
}

fn Evidence.gather(from: Side, to: Side, options: Options) -> Evidence {
  proved require from.bounds.size == to.bounds.size

  var occurrences = List.filled(from.vocabulary.size, List<Occurrence>())
  var places = List<Place>(), priors = List<Prior>()
  for pair, (from_start, from_end) in from.bounds {
    (start, end) = to.bounds[pair]
    from_places = positions.places(from_end - from_start, options.position_preference)
    for at, place in from_places {
      occurrences[from.ids[from_start + at]].push(Occurrence { place, start, end })
    }

    for place in positions.places(end - start, options.position_preference) {
      places.push(place)
      priors.push(place.prior(from_places, options))
    }
  }

  Evidence { occurrences, tokens: to.ids, places, priors, to_vocabulary_size: to.vocabulary.size }
}

// Leaves each "from" token across from only the other side of its match, or if it has none, from
// only the unmatched tokens. So a round needn't know about matches.
fn Evidence.confine(edit self, from: Side, to: Side, matches: [List<Match>], options: Options) {
  // A token's occurrences are in the order of the corpus, and this many of them are done.
  var done = List.filled(@occurrences.size, 0)
  for pair, (from_start, from_end) in from.bounds {
    (start, end) = to.bounds[pair]
    reaches = @regroup(Span { start, end }, from_end - from_start, matches[pair], options)
    for at, id in from.ids[from_start..from_end] {
      edit occurrence = @occurrences[id][done[id]]
      occurrence.start = reaches[at].start
      occurrence.end = reaches[at].end
      done[id] += 1
    }
  }
}

// A "to" token of a pair, and what positions alone say about it.
data Slot { token: TokenId, place: Place, prior: Prior }

// Reorders one pair's "to" tokens so that each match's are together, and the unmatched ones come
// last. Each keeps its place in the whole pair. Returns the group that's across from each "from"
// token.
fn Evidence.regroup(
  edit self,
  bounds: Span,
  from_size: Size,
  matches: [Match],
  options: Options,
) -> List<Span> {
  from_places = positions.places(from_size, options.position_preference)
  matched_places = matches.flat_map(one => copy from_places[one.source.start..one.source.end])
  var unmatched = List<Slot?>()
  for at in bounds.start..bounds.end {
    unmatched.push(Slot { token: @tokens[at], place: @places[at], prior: @priors[at] })
  }

  matched_size = matches.sum(one => one.target.end - one.target.start)
  var reaches = List.filled(from_size, Span { start: bounds.start + matched_size, end: bounds.end })
  var next = bounds.start
  for one in matches {
    start = next
    for at in one.target.start..one.target.end {
      slot = unmatched[at].take() else panic("no two matches share a token")
      @put(next, Slot { ..slot, prior: Prior { ..slot.prior, unlinked: 0.0 } })
      next += 1
    }

    reaches[one.source.start..one.source.end].fill(Span { start, end: next })
  }

  for left in unmatched {
    slot = left else continue

    // If the matched tokens' chance went to the other tokens, stray articles would cling to nouns.
    forgone = slot.prior.linked * matched_places.sum(place => slot.place.weight(place))
    @put(next, Slot {
      ..slot,
      prior: Prior { ..slot.prior, unlinked: slot.prior.unlinked + forgone },
    })

    next += 1
  }

  reaches
}

fn Evidence.put(edit self, at: Int, slot: Slot) {
  @tokens[at] = slot.token
  @places[at] = slot.place
  @priors[at] = slot.prior
}

// One round. Each "to" token is shared among the tokens that it may have come from, by how likely
// each is to have given it. Then each row's shares are scaled to be its new probabilities.
fn Evidence.reestimate(self, edit direction: Direction) {
  claim have_same_tokens(direction.rows, old direction.rows)

  // A link's share of a token is the link's probability, times its weight, times that token's
  // scale.
  var scales = @summed_chances(direction.rows)
  var unlinked_shares = List.filled(@to_vocabulary_size, Sum.new())
  for at, token in @tokens {
    unlinked = @priors[at].unlinked * direction.unlinked[token]
    likelihood = @priors[at].linked * scales[at] + unlinked
    unlinked_shares[token].add(unlinked / likelihood)
    scales[at] = @priors[at].linked / likelihood
  }

  direction.unlinked = normalized(unlinked_shares.map(sum => sum.value()))
  @rescale(edit direction.rows, scales)
}

// For each token in the "to" side's sequences, adds up its weighted probabilities from the tokens
// across from it. Those are only one pair's, so plain sums will do.
fn Evidence.summed_chances(self, rows: [Row]) -> List<F64> {
  var sums = List.filled(@tokens.size, 0.0), chances = List.filled(@to_vocabulary_size, 0.0)
  for id, row in rows {
    // What's left from other rows is never read, as this row has every token that's visited.
    for at, token in row.tokens { chances[token] = row.chances[at] }
    for occurrence in @occurrences[id] {
      for at in occurrence.start..occurrence.end {
        sums[at] += chances[@tokens[at]] * occurrence.place.weight(@places[at])
      }
    }
  }

  sums
}

// Replaces each link's probability with its part of all the shares that its row was given.
fn Evidence.rescale(self, edit rows: [Row], scales: [F64]) {
  claim have_same_tokens(rows, old rows)

  var sums = List.filled(@to_vocabulary_size, Sum.new())
  for id, edit row in rows {
    for occurrence in @occurrences[id] {
      for at in occurrence.start..occurrence.end {
        sums[@tokens[at]].add(scales[at] * occurrence.place.weight(@places[at]))
      }
    }

    var shares = List.filled(row.tokens.size, 0.0)
    for at, token in row.tokens {
      shares[at] = row.chances[at] * replace(edit sums[token], Sum.new()).value()
    }

    row.chances = normalized(shares)
  }
}

// The total is 0 if no token can be unlinked, or if matches leave a row's token nothing to give,
// and then the shares stay 0. It isn't proved that the shares are finite and not negative, so each
// result is checked here, where a NaN would first be stored. Later it would only leave tokens
// unlinked, and nobody would notice.
fn normalized(shares: [F64]) -> List<Probability> {
  total = math.exact_sum(shares)
  shares.map(share => Probability(if total == 0.0 { share } else { share / total }))
}

// The claims are written in terms of these definitions.

pub spec fn share_a_pair(from: Side, from_id: Int, to: Side, to_id: Int) -> Bool {
  any pair in 0..from.bounds.size { from.has_id(pair, from_id) and to.has_id(pair, to_id) }
}

spec fn have_same_tokens(rows: [Row], others: [Row]) -> Bool {
  rows.size == others.size and every id, row in rows { row.tokens == others[id].tokens }
}

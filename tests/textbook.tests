// One direction, trained the slow and obvious way. It shares no code with the package.

import wordalign { Fillers, Link, Match, Options, Pair }

// The probability of a target token given a source token, or given none.
pub type Table = Map<(Text?, Text), F64>

// Which match a token is in, if any.
fn source_match(matches: [Match], at: Int) -> Int? {
  matches.find_where(one => one.source.start <= at < one.source.end)
}

fn target_match(matches: [Match], at: Int) -> Int? {
  matches.find_where(one => one.target.start <= at < one.target.end)
}

pub fn train(pairs: [Pair], matches: [List<Match>], options: Options) -> Table {
  target_count = Set.of(pairs.flat_map(pair => pair.target)).size
  var table = Table()
  for pair in pairs {
    for target in pair.target {
      for origin in origins(pair) { table[(origin, target)] = 1.0 / F64(target_count) }
    }
  }

  for _ in 0..options.rounds {
    var counts = Table(), totals = Map<Text?, F64>()
    for number, pair in pairs {
      for at, target in pair.target {
        priors = confined(origin_priors(pair, at, options), at, matches[number])
        weights = origin_weights(table, pair, at, priors)
        for i, origin in origins(pair) {
          counts.get_or_insert((origin, target), 0.0) += weights[i] / weights.sum()
          totals.get_or_insert(origin, 0.0) += weights[i] / weights.sum()
        }
      }
    }

    for key, count in counts {
      table[key] = if count == 0.0 { 0.0 } else { count / totals[key.0] }
    }
  }

  table
}

// Where a target token may come from: each source token, and last, none of them.
fn origins(pair: Pair) -> List<Text?> {
  var all = List<Text?>()
  for token in pair.source { all.push(token) }
  all.push(none)
  all
}

fn distance(pair: Pair, source: Int, target: Int) -> F64 {
  ((F64(source) + 0.5) / F64(pair.source.size) - (F64(target) + 0.5) / F64(pair.target.size)).abs()
}

// How likely each origin is, going by positions alone.
fn origin_priors(pair: Pair, at: Int, options: Options) -> List<F64> {
  unlinked = if pair.source.is_empty() { 1.0 } else { F64(options.unlinked_chance) }
  nearness = List.filled_by(
    pair.source.size,
    i => (-options.position_preference * distance(pair, i, at)).exp(),
  )
  nearness.map(near => (1.0 - unlinked) * near / nearness.sum()) + [unlinked]
}

// A matched token comes only from its match. Any other comes from an unmatched token or from none,
// and none also gets the matched tokens' chances.
fn confined(take priors: List<F64>, at: Int, matches: [Match]) -> List<F64> {
  own = target_match(matches, at)
  last = priors.size - 1
  for source in 0..last {
    if source_match(matches, source) != own {
      priors[last] += priors[source]
      priors[source] = 0.0
    }
  }

  if own is not none { priors[last] = 0.0 }
  priors
}

// How likely each origin is to have given the target token at a position.
fn origin_weights(table: Table, pair: Pair, at: Int, priors: [F64]) -> List<F64> {
  var weights = List<F64>()
  for i, origin in origins(pair) {
    weights.push(priors[i] * (table.get((origin, pair.target[at])) else 0.0))
  }

  weights
}

// Links each matched target token to all of its match's source, and each other one to its likeliest
// unmatched origin. A tie goes to staying unlinked, then to the nearest token, and then to the
// first. Outside a match, a filler chooses no origin, and is no token's origin. With over 10 source
// tokens, staying unlinked counts for less against an origin whose probability is above a half.
pub fn choose(
  table: Table,
  pair: Pair,
  options: Options,
  matches: [Match],
  fillers: Fillers,
) -> List<Link> {
  var links = List<Link>()
  for target in 0..pair.target.size {
    if target_match(matches, target) is some(own) {
      for source in 0..pair.source.size {
        if source_match(matches, source) == own { links.push(Link { source, target }) }
      }

      continue
    }

    if fillers.target.has(pair.target[target]) { continue }

    var weights = origin_weights(table, pair, target, origin_priors(pair, target, options))
    for source in 0..pair.source.size {
      if source_match(matches, source) is not none { weights[source] = 0.0 }
      if fillers.source.has(pair.source[source]) { weights[source] = 0.0 }
    }

    var unlinked = weights.pop() else panic("none is always an origin")
    best = weights.max() else continue
    tied = List.filled_by(weights.size, i => i).filter(i => best - weights[i] <= best * 1e-10)

    // Distances are whole numbers of these steps, so rounding takes out the floats' error.
    steps = F64(2 * pair.source.size * pair.target.size)
    source = tied.min_by(i => ((distance(pair, i, target) * steps).round(), i))
      else panic("the best is tied with itself")
    chance = table.get((pair.source[source], pair.target[target])) else 0.0
    if pair.source.size > 10 and chance - 0.5 > chance * 1e-10 {
      unlinked *= 10.0 / F64(pair.source.size)
    }

    if best - unlinked > best * 1e-10 { links.push(Link { source, target }) }
  }

  links.sorted()
}

// Lays the pairs out for training, so that a round needn't know about matches.
//
// A pair's "to" tokens are stored in groups: one for each match, and then one for the unmatched
// tokens. A "from" token can have given only the tokens of one group, which are its *reach*.

part of training

// One appearance of a "from" token. Its reach is the "to" tokens in start..end.
data Occurrence { place: Place, start: Size, end: Size }

// What stays the same in every round.
type Evidence {
  // For each token in the "from" vocabulary.
  occurrences: List<List<Occurrence>>,
  // For each appearance of a "to" token. They're separate lists because a round's inner loops read
  // only the first two. A token's place is in its whole pair, wherever its group is stored.
  tokens: List<TokenId> = [],
  places: List<Place> = [],
  priors: List<Prior> = [],
  to_vocabulary_size: Size,
}

// One side of a pair.
data Sequence { ids: [TokenId], places: [Place] }

fn Evidence.gather(from: Side, to: Side, matches: [List<Match>], options: Options) -> Evidence {
  var evidence = Evidence {
    occurrences: List.filled(from.vocabulary.size, List<Occurrence>()),
    to_vocabulary_size: to.vocabulary.size,
  }

  evidence.tokens.reserve(to.ids.size)
  evidence.places.reserve(to.ids.size)
  evidence.priors.reserve(to.ids.size)
  (from_places, to_places) = (places_by_size(from, options), places_by_size(to, options))
  for pair, found in matches {
    (from_ids, to_ids) = (from.sequence(pair), to.sequence(pair))
    from_sequence = Sequence { ids: from_ids, places: from_places[from_ids.size] }
    to_sequence = Sequence { ids: to_ids, places: to_places[to_ids.size] }
    if found.is_empty() {
      evidence.add_plain_pair(from_sequence, to_sequence, options)
    } else {
      evidence.add_matched_pair(from_sequence, to_sequence, found, options)
    }
  }

  evidence
}

// Places depend only on a sequence's size, so they're worked out once for each size that occurs.
fn places_by_size(side: Side, options: Options) -> List<List<Place>> {
  var places = List<List<Place>>()
  for (start, end) in side.bounds {
    size = end - start
    places.grow_to(size + 1, [])
    if places[size].is_empty() {
      places[size] = positions.places(size, options.position_preference)
    }
  }

  places
}

// A pair with no matches is one group. `add_matched_pair` would do the same, but more slowly.
fn Evidence.add_plain_pair(edit self, from: Sequence, to: Sequence, options: Options) {
  whole = Span { start: @tokens.size, end: @tokens.size + to.ids.size }
  for at, id in from.ids { @add_from(id, from.places[at], whole) }
  for at, place in to.places {
    @add_to(to.ids[at], place, place.prior(from.places, options))
  }
}

fn Evidence.add_matched_pair(
  edit self,
  from: Sequence,
  to: Sequence,
  matches: [Match],
  options: Options,
) {
  whole = Span { start: @tokens.size, end: @tokens.size + to.ids.size }
  for at, reach in reaches(from.ids.size, whole, matches) {
    @add_from(from.ids[at], from.places[at], reach)
  }

  // Each match's group comes first, in the order that `reaches` expects.
  var is_matched = List.filled(to.ids.size, false)
  for one in matches {
    for at in one.target.start..one.target.end {
      is_matched[at] = true
      @add_to(to.ids[at], to.places[at], matched_prior(to.places[at], from.places, options))
    }
  }

  matched_places = matches.flat_map(one => copy from.places[one.source.start..one.source.end])
  for at, place in to.places {
    if is_matched[at] { continue }
    @add_to(to.ids[at], place, unmatched_prior(place, from.places, matched_places, options))
  }
}

fn Evidence.add_from(edit self, token: TokenId, place: Place, reach: Span) {
  @occurrences[token].push(Occurrence { place, start: reach.start, end: reach.end })
}

fn Evidence.add_to(edit self, token: TokenId, place: Place, prior: Prior) {
  @tokens.push(token)
  @places.push(place)
  @priors.push(prior)
}

// Returns the reach of each "from" token of a pair, given where the whole pair is stored.
fn reaches(from_size: Size, whole: Span, matches: [Match]) -> List<Span> {
  matched_size = matches.sum(one => one.target.end - one.target.start)
  var found = List.filled(from_size, Span { start: whole.start + matched_size, end: whole.end })
  var start = whole.start
  for one in matches {
    end = start + one.target.end - one.target.start
    found[one.source.start..one.source.end].fill(Span { start, end })
    start = end
  }

  found
}

// A matched token is never unlinked.
fn matched_prior(place: Place, across: [Place], options: Options) -> Prior {
  Prior { ..place.prior(across, options), unlinked: 0.0 }
}

// The chance that positions would have given to the matched tokens goes to being unlinked. If it
// went to the other tokens, stray articles would cling to nouns.
fn unmatched_prior(place: Place, across: [Place], matched: [Place], options: Options) -> Prior {
  prior = place.prior(across, options)
  forgone = prior.linked * matched.sum(other => place.weight(other))
  Prior { ..prior, unlinked: prior.unlinked + forgone }
}

// What a model was told at training, from which it finds the matches of any pair.

part of wordalign

// Whether a token that's on both sides of a pair is matched with itself, as placeholders and
// numbers should be.
pub type Copies = off | on | all_but(List<Text>)

type Knowledge {
  glossary: Glossary,
  // The tokens that the user said not to copy, or none if copies are off.
  copy_exceptions: Set<Text>?,
}

fn Knowledge.new(take glossary: Glossary, copies: Copies) -> Knowledge {
  copy_exceptions: Set<Text>? = match copies {
    :off => none
    :on => Set<Text>()
    :all_but(exceptions) => Set.of(exceptions)
  }

  Knowledge { glossary, copy_exceptions }
}

fn Knowledge.is_empty(self) -> Bool { @glossary.is_empty() and @copy_exceptions is none }

// Returns the hand matches and those that can be added to them, in source order.
fn Knowledge.matches(self, pair: Pair, hand: [Match], fillers: FillerSets) -> List<Match> {
  proved require are_matches_of(pair, hand)

  claim are_matches_of(pair, result) and extends(result, hand)
  claim if @is_empty() { result == hand }
  claim every one in result {
    hand.has(one)
      or one.origin is :glossary
      or (@copy_exceptions is some(exceptions) and may_copy(pair, one, exceptions, fillers))
  }

  if @is_empty() { return hand }

  var found = Matching.new(pair.source.size, pair.target.size)
  for at, one in hand {
    invariant found.matches == hand[..at] and found.is_for(pair.source.size, pair.target.size)

    found.add(one)
  }

  @glossary.match_terms(pair, edit found)
  if @copy_exceptions is some(exceptions) { match_copies(pair, exceptions, fillers, edit found) }
  found.in_source_order()
}

// Each token acts as a glossary entry for itself. No two of them compete, so any order will do.
fn match_copies(pair: Pair, exceptions: Set<Text>, fillers: FillerSets, edit found: Matching) {
  proved require found.is_for(pair.source.size, pair.target.size)

  claim found.is_for(pair.source.size, pair.target.size)
    and extends(found.matches, old found.matches)
  claim every one in found.matches {
    (old found.matches).has(one) or may_copy(pair, one, exceptions, fillers)
  }

  targets = spans_by_token(pair.target)
  for token, sources in spans_by_token(pair.source) {
    twins = targets.get(token) else continue
    if exceptions.has(token) or fillers.stops_copy(token) { continue }
    found.add_in_order(sources, twins, :copy)
  }
}

fn spans_by_token(tokens: [Text]) -> Map<Str, List<Span>> {
  claim every token, spans in result {
    every span in spans {
      0 <= span.start < tokens.size and span.end == span.start + 1 and tokens[span.start] == token
    }
  }

  var spans = Map<Str, List<Span>>()
  spans.reserve(tokens.size)
  for at, token in tokens {
    spans.get_or_insert(token, []).push(Span { start: at, end: at + 1 })
  }

  spans
}

// Returns the spans of a pair that are known to correspond, in source order.
pub fn Model.matches(self, pair: Pair) -> List<Match> {
  claim are_matches_of(pair, result) and every one in result { one.origin is not :hand }
  claim @finds_matches() or result.is_empty()
  claim @copies_no_filler(pair, result)

  @knowledge.matches(pair, [], @fillers)
}

// It was given a glossary with an entry, or copies are on.
pub spec fn Model.finds_matches(self) -> Bool { not @knowledge.is_empty() }

// They're within the pair and in source order, none has an empty span, and no two share a token.
pub spec fn are_matches_of(pair: Pair, matches: [Match]) -> Bool {
  matching.are_valid(matches, pair.source.size, pair.target.size)
    and matching.is_in_source_order(matches)
}

spec fn may_copy(pair: Pair, one: Match, exceptions: Set<Text>, fillers: FillerSets) -> Bool {
  avoids(pair, one, exceptions) and fillers.are_outside(pair, one)
}

// Neither of the match's spans has any of the tokens.
spec fn avoids(pair: Pair, one: Match, tokens: Set<Text>) -> Bool {
  has_none_of(pair.source, one.source, tokens) and has_none_of(pair.target, one.target, tokens)
}

spec fn has_none_of(side: [Text], span: Span, tokens: Set<Text>) -> Bool {
  every at, token in side { not (alignment.lies_in(at, span) and tokens.has(token)) }
}

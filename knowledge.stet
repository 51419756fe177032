// What a model was told at training, from which it finds the matches of any pair.

part of wordalign

// Whether a token that's on both sides of a pair is matched with itself, as placeholders and
// numbers should be.
pub type Copies = off | on | all_but(List<Text>)

type Knowledge {
  glossary: Glossary,
  // The tokens that aren't copied, or none if copies are off. After training, fillers join them.
  uncopied: Set<Text>?,
}

fn Knowledge.new(take glossary: Glossary, copies: Copies) -> Knowledge {
  uncopied: Set<Text>? = match copies {
    :off => none
    :on => Set<Text>()
    :all_but(exceptions) => Set.of(exceptions)
  }

  Knowledge { glossary, uncopied }
}

fn Knowledge.is_empty(self) -> Bool { @glossary.is_empty() and @uncopied is none }

// Returns the hand matches and those that can be added to them, in source order.
fn Knowledge.matches(self, pair: Pair, hand: [Match]) -> List<Match> {
  proved require are_matches_of(pair, hand)

  claim are_matches_of(pair, result) and extends(result, hand)
  claim if @is_empty() { result == hand }
  claim every one in result {
    hand.has(one)
      or one.origin is :glossary
      or (@uncopied is some(uncopied) and avoids(pair, one, uncopied))
  }

  if @is_empty() { return hand }

  var found = Matching.new(pair.source.size, pair.target.size)
  for at, one in hand {
    invariant found.matches == hand[..at] and found.is_for(pair.source.size, pair.target.size)

    found.add(one)
  }

  @glossary.match_terms(pair, edit found)
  if @uncopied is some(uncopied) { match_copies(pair, uncopied, edit found) }
  found.in_source_order()
}

// Each token acts as a glossary entry for itself. No two of them compete, so any order will do.
fn match_copies(pair: Pair, uncopied: Set<Text>, edit found: Matching) {
  proved require found.is_for(pair.source.size, pair.target.size)

  claim found.is_for(pair.source.size, pair.target.size)
    and extends(found.matches, old found.matches)
  claim every one in found.matches { (old found.matches).has(one) or avoids(pair, one, uncopied) }

  targets = spans_by_token(pair.target)
  for token, sources in spans_by_token(pair.source) {
    if targets.get(token) is some(twins) and not uncopied.has(token) {
      found.add_in_order(sources, twins, :copy)
    }
  }
}

fn spans_by_token(tokens: [Text]) -> Map<Str, List<Span>> {
  claim every token, spans in result {
    every span in spans {
      0 <= span.start < tokens.size and span.end == span.start + 1 and tokens[span.start] == token
    }
  }

  var spans = Map<Str, List<Span>>()
  for at, token in tokens {
    spans.get_or_insert(token, []).push(Span { start: at, end: at + 1 })
  }

  spans
}

// Returns the spans of a pair that are known to correspond, in source order.
pub fn Model.matches(self, pair: Pair) -> List<Match> {
  claim are_matches_of(pair, result) and every one in result { one.origin is not :hand }
  claim @finds_matches() or result.is_empty()
  claim @copies_no_filler(pair, result)

  @knowledge.matches(pair, [])
}

// It was given a glossary with an entry, or copies are on.
pub spec fn Model.finds_matches(self) -> Bool { not @knowledge.is_empty() }

// They're within the pair and in source order, none has an empty span, and no two share a token.
pub spec fn are_matches_of(pair: Pair, matches: [Match]) -> Bool {
  matching.are_valid(matches, pair.source.size, pair.target.size)
    and matching.is_in_source_order(matches)
}

spec fn copies_none_of(pair: Pair, matches: [Match], tokens: Set<Text>) -> Bool {
  every one in matches { one.origin is not :copy or avoids(pair, one, tokens) }
}

// Neither of the match's spans has any of the tokens.
spec fn avoids(pair: Pair, one: Match, tokens: Set<Text>) -> Bool {
  has_none_of(pair.source, one.source, tokens) and has_none_of(pair.target, one.target, tokens)
}

spec fn has_none_of(side: [Text], span: Span, tokens: Set<Text>) -> Bool {
  every at, token in side { not (alignment.lies_in(at, span) and tokens.has(token)) }
}

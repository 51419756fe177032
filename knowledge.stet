// What a model was told at training, from which it finds the matches of any pair.

part of wordalign

// Whether a token that's on both sides of a pair is matched with itself, as placeholders and
// numbers should be.
pub type Copies = off | on | all_but(List<Text>)

type Knowledge {
  glossary: Glossary,
  // The tokens that aren't copied, or none if copies are off.
  uncopied: Set<Text>?,
}

fn Knowledge.new(take glossary: Glossary, copies: Copies) -> Knowledge {
  uncopied: Set<Text>? = match copies {
    :off => none
    :on => Set<Text>()
    :all_but(exceptions) => Set.of(exceptions)
  }

  Knowledge { glossary, uncopied }
}

// Returns the hand matches and those that can be added to them, in source order.
fn Knowledge.matches(self, pair: Pair, hand: [Match]) -> List<Match> {
  if @glossary.is_empty() and @uncopied is none { return hand }

  var found = Matching.new(pair.source.size, pair.target.size)
  for one in hand { found.add(one) }
  @glossary.match_terms(pair, edit found)
  if @uncopied is some(uncopied) { match_copies(pair, uncopied, edit found) }
  found.in_source_order()
}

// Each token acts as a glossary entry for itself. No two of them compete, so any order will do.
fn match_copies(pair: Pair, uncopied: Set<Text>, edit found: Matching) {
  targets = spans_by_token(pair.target)
  for token, sources in spans_by_token(pair.source) {
    if targets.get(token) is some(twins) and not uncopied.has(token) {
      found.add_in_order(sources, twins, :copy)
    }
  }
}

fn spans_by_token(tokens: [Text]) -> Map<Str, List<Span>> {
  var spans = Map<Str, List<Span>>()
  for at, token in tokens {
    spans.get_or_insert(token, []).push(Span { start: at, end: at + 1 })
  }

  spans
}

// Returns the spans of a pair that are known to correspond, in source order.
pub fn Model.matches(self, pair: Pair) -> List<Match> { @knowledge.matches(pair, []) }

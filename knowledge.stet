// What a model was told at training, from which it finds the matches of any pair.

part of wordalign

type Knowledge { glossary: Glossary }

// Returns the hand matches and those that can be added to them, in source order.
fn Knowledge.matches(self, pair: Pair, hand: [Match]) -> List<Match> {
  if @glossary.is_empty() { return hand }

  var found = Matching.new(pair.source.size, pair.target.size)
  for one in hand { found.add(one) }
  @glossary.match_terms(pair, edit found)
  found.in_source_order()
}

// Returns the spans of a pair that are known to correspond, in source order.
pub fn Model.matches(self, pair: Pair) -> List<Match> { @knowledge.matches(pair, []) }

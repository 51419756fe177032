// Pairs that bring their own matches.

part of wordalign

// A pair and its hand matches, in source order. It's a type of its own, which can't be changed, so
// that the matches are checked once, and no call that takes it can fail.
pub type AnnotatedPair { pub readonly pair: Pair, pub readonly matches: List<Match> }
  claim are_matches_of(@pair, @matches) and every one in @matches { one.origin is :hand }

// Adds matches, in any order. None may be empty, point outside the pair or share a token with
// another.
pub fn Pair.annotated(take self, given: [HandMatch]) -> AnnotatedPair fails InvalidMatch {
  claim succeeds == matching.can_be_matches(given, old @source.size, old @target.size)
  claim if succeeds {
    result.pair == old self
      and is_permutation(result.matches, given.map(one => matching.by_hand(one)))
  }

  matches = matching.from_hand(given, @source.size, @target.size)
  AnnotatedPair { pair: self, matches }
}

// The same as `train`, with each pair's hand matches.
pub fn train_annotated(
  pairs: [AnnotatedPair],
  options: Options = Options {},
  glossary: Glossary = Glossary {},
  copies: Copies = :off,
  fillers: Fillers = Fillers {},
) -> Model {
  claim result.is_trained_on(pairs.map(one => one.pair), glossary, copies, fillers)

  hand = pairs.map(one => one.matches)
  train_with_hand_matches(pairs.map(one => one.pair), hand, options, glossary, copies, fillers)
}

// The same as `matches`, with the pair's hand matches, which are found first.
pub fn Model.matches_annotated(self, annotated: AnnotatedPair) -> List<Match> {
  claim are_matches_of(annotated.pair, result) and extends(result, annotated.matches)
  claim @finds_matches() or result == annotated.matches
  claim @copies_no_filler(annotated.pair, result)

  @knowledge.matches(annotated.pair, annotated.matches, @fillers)
}

// The same as `choices`, with the pair's hand matches.
pub fn Model.choices_annotated(self, annotated: AnnotatedPair) -> Choices {
  claim @may_choose(annotated.pair, @matches_annotated(annotated), result)

  @choices_with_matches(annotated.pair, @matches_annotated(annotated))
}

// The same as `align`, with the pair's hand matches.
pub fn Model.align_annotated(self, annotated: AnnotatedPair) -> Alignment {
  spec matches = @matches_annotated(annotated)

  claim @may_align(annotated.pair, matches, @choices_annotated(annotated), result)

  @align_with_matches(annotated.pair, @matches_annotated(annotated))
}

// The same as `align_all`, with each pair's hand matches.
pub fn Model.align_all_annotated(self, pairs: [AnnotatedPair]) -> List<Alignment> {
  claim result.size == pairs.size
  claim every at, annotated in pairs { result[at] == @align_annotated(annotated) }

  parallel.map(pairs, annotated => @align_annotated(annotated))
}

// The same as `phrase_table`, with each pair's hand matches.
pub fn Model.phrase_table_annotated(
  self,
  pairs: [AnnotatedPair],
  min_count: Int = 1,
  options: PhraseOptions = PhraseOptions {},
) -> List<Phrase> {
  spec all = extractions(pairs.map(one => one.pair), @align_all_annotated(pairs), options)

  claim is_table_of(result, all, min_count)

  plain = pairs.map(one => one.pair)
  alignments = @align_all_annotated(pairs)
  prove extractions(plain, alignments, options) == all
  table_of(plain, alignments, min_count, options)
}

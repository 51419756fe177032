// Pairs that bring their own matches.

part of wordalign

// A pair and its hand matches, in source order. It's a type of its own, which can't be changed, so
// that the matches are checked once, and no call that takes it can fail.
pub type AnnotatedPair { pub readonly pair: Pair, pub readonly matches: List<Match> }

// Adds matches, in any order. None may be empty, point outside the pair or share a token with
// another.
pub fn Pair.annotated(take self, given: [HandMatch]) -> AnnotatedPair fails InvalidMatch {
  matches = matching.from_hand(given, @source.size, @target.size)
  AnnotatedPair { pair: self, matches }
}

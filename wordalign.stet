// Learns which tokens correspond from paired sequences alone, such as sentences and their
// translations, or item descriptions and their billing codes.
//
// This file has the types that the package exports from its modules, and its parts have the calls.
// To follow a pair through them, read model, knowledge, choosing and then aligning.

pub module

part aligning
part annotated
part choosing
part fillers
part glossary
part knowledge
part lexicon
part model
part phrase_table
part phrase_tally

import parallel
import ./learning/direction { Direction, PlacedSide }
import ./learning/options as training_options
import ./learning/probability
import ./learning/side { Side, TokenId, Vocabulary, id_of }
import ./learning/training
import ./links/alignment { Skipped, grow_past, has_source, has_target, is_grown_from }
import ./links/matching {
  Matching, extends, is_matched, keeps_matches_whole, links_matches_exactly,
}
import ./terms { TermId, Terms }

pub type Options = training_options.Options
pub type UnlinkedChance = training_options.UnlinkedChance
pub type PositionPreference = training_options.PositionPreference
pub type Probability = probability.Probability

pub type Link = alignment.Link
pub type Alignment = alignment.Alignment
pub type LinkOutOfRange = alignment.LinkOutOfRange
pub type Span = alignment.Span
pub type Placement = alignment.Placement
pub type SpanOutOfRange = alignment.SpanOutOfRange
pub type PhrasePair = alignment.PhrasePair
pub type PhraseOptions = alignment.PhraseOptions

pub type Match = matching.Match
pub type Origin = matching.Origin
pub type HandMatch = matching.HandMatch
pub type InvalidMatch = matching.InvalidMatch
pub type MatchProblem = matching.MatchProblem

// Two sequences that say the same thing. Tokens are compared exactly, and either side may be empty.
pub data Pair { source: List<Text>, target: List<Text> }

// Splits each side at ASCII whitespace. Case and punctuation are left as they are.
pub fn Pair.of_words(source: Str, target: Str) -> Pair {
  Pair {
    source: source.words().map(word => copy word),
    target: target.words().map(word => copy word),
  }
}

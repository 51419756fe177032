// Tokens that the user lists so that they stay unlinked. A filler does three things to a pair:
// - It isn't matched with its copy (`stops_copy`).
// - Unless it's matched, it neither chooses a partner nor is chosen (`MaskedSide.ids`).
// - Unless it's matched, growing passes over it (`MaskedSide.skipped`).
// It does none of them in training.

part of wordalign

// Tokens that are never linked, except by a hand match or a glossary match. Each list applies only
// to its own side, but a token that's in either is never matched with its copy.
pub data Fillers { source: List<Text> = [], target: List<Text> = [] }

// The same lists, for looking tokens up.
type FillerSets { source: Set<Text> = Set(), target: Set<Text> = Set() }

fn FillerSets.new(fillers: Fillers) -> FillerSets {
  FillerSets { source: Set.of(fillers.source), target: Set.of(fillers.target) }
}

// A copy would link the token on both sides, so being in either list stops it.
fn FillerSets.stops_copy(self, token: Str) -> Bool { @source.has(token) or @target.has(token) }

// One side of a pair, as choosing and growing see it. Every token keeps its position.
data MaskedSide {
  // A token has no id if it's unknown, matched or a filler, and so neither chooses nor is chosen.
  ids: List<TokenId?>,
  // Which tokens are unmatched fillers.
  skipped: List<Bool>,
}

data MaskedPair { source: MaskedSide, target: MaskedSide }

fn MaskedPair.skipped(take self) -> Skipped {
  Skipped { sources: take @source.skipped, targets: take @target.skipped }
}

fn Model.masked(self, pair: Pair, matches: [Match]) -> MaskedPair {
  claim if @has_fillers(Fillers {}) { result.skipped() == Skipped {} }

  MaskedPair {
    source: masked_side(pair.source, matches.map(one => one.source), @sources, @fillers.source),
    target: masked_side(pair.target, matches.map(one => one.target), @targets, @fillers.target),
  }
}

fn masked_side(
  tokens: [Text],
  matched: [Span],
  vocabulary: Vocabulary,
  fillers: Set<Text>,
) -> MaskedSide {
  claim result.ids.size == tokens.size
  claim every at, id in result.ids {
    id is none
      or (id == id_of(vocabulary, tokens[at])
        and not fillers.has(tokens[at])
        and every span in matched { not alignment.lies_in(at, span) })
  }

  // No other token loses its id.
  claim every at, id in result.ids {
    id == id_of(vocabulary, tokens[at])
      or fillers.has(tokens[at])
      or any span in matched { alignment.lies_in(at, span) }
  }

  claim every at: Int {
    alignment.is_skipped(at, result.skipped) == is_unmatched_filler(at, tokens, fillers, matched)
  }

  skipped = unmatched_fillers(tokens, fillers, matched)
  var ids = List.filled_by(tokens.size, at => {
    if skipped.get(at) == true { none } else { id_of(vocabulary, tokens[at]) }
  })

  for span in matched { ids[span.start..span.end].fill(none) }
  MaskedSide { ids, skipped }
}

fn unmatched_fillers(tokens: [Text], fillers: Set<Text>, matched: [Span]) -> List<Bool> {
  claim every at: Int {
    alignment.is_skipped(at, result) == is_unmatched_filler(at, tokens, fillers, matched)
  }

  // An empty list marks no token, and saves a lookup for each one.
  if fillers.is_empty() { return [] }

  var found = tokens.map(token => fillers.has(token))
  for span in matched { found[span.start..span.end].fill(false) }
  found
}

// The claims are written in terms of these definitions.

// The model's fillers are just these, each on its own side.
pub spec fn Model.has_fillers(self, fillers: Fillers) -> Bool {
  every token: Text {
    @fillers.source.has(token) == fillers.source.has(token)
      and @fillers.target.has(token) == fillers.target.has(token)
  }
}

// Each link is in a hand match or a glossary match, or has a filler at neither end.
pub spec fn Model.skips_fillers(self, pair: Pair, matches: [Match], found: Alignment) -> Bool {
  found.source_size == pair.source.size
    and found.target_size == pair.target.size
    and every link in found.links {
      (any one in matches { one.origin is not :copy and matching.joins(link, one) })
        or not (@fillers.source.has(pair.source[link.source])
          or @fillers.target.has(pair.target[link.target]))
    }
}

// No token of a copy, on either side, is in either list of fillers.
pub spec fn Model.copies_no_filler(self, pair: Pair, matches: [Match]) -> Bool {
  every one in matches { one.origin is not :copy or @fillers.are_outside(pair, one) }
}

spec fn FillerSets.are_outside(self, pair: Pair, one: Match) -> Bool {
  avoids(pair, one, @source) and avoids(pair, one, @target)
}

// No token is cut off by fillers. If a chosen link has nothing but unmatched fillers between it and
// a link that both directions chose, then both of its tokens end up linked.
pub spec fn Model.grows_past_fillers(
  self,
  pair: Pair,
  matches: [Match],
  chosen: Choices,
  found: Alignment,
) -> Bool {
  sources = matches.map(one => one.source)
  targets = matches.map(one => one.target)
  every link in chosen.forward.links + chosen.backward.links {
    if any agreed in chosen.forward.links {
      chosen.backward.links.has(agreed)
        and only_fillers_between(agreed.source, link.source, pair.source, @fillers.source, sources)
        and only_fillers_between(agreed.target, link.target, pair.target, @fillers.target, targets)
    } {
      has_source(found.links, link) and has_target(found.links, link)
    }
  }
}

spec fn only_fillers_between(
  a: Int,
  b: Int,
  tokens: [Text],
  fillers: Set<Text>,
  matched: [Span],
) -> Bool {
  every at in min(a, b) + 1..max(a, b) { is_unmatched_filler(at, tokens, fillers, matched) }
}

spec fn is_unmatched_filler(at: Int, tokens: [Text], fillers: Set<Text>, matched: [Span]) -> Bool {
  0 <= at < tokens.size
    and fillers.has(tokens[at])
    and every span in matched { not alignment.lies_in(at, span) }
}

// No chosen link ends at a skipped token, so one that has only unmatched fillers between it and
// another is that one's neighbor.
proof fn Model.skipping_grows_past_fillers(
  self,
  pair: Pair,
  matches: [Match],
  chosen: Choices,
  skipped: Skipped,
  grown: Alignment,
) {
  require @skips_fillers(pair, matches, chosen.forward)
  require @skips_fillers(pair, matches, chosen.backward)
  require skipped == @masked(pair, matches).skipped()
  require grown == grow_past(chosen.forward, chosen.backward, skipped)

  claim @grows_past_fillers(pair, matches, chosen, grown)

  sources = matches.map(one => one.source)
  targets = matches.map(one => one.target)
  prove every link in chosen.forward.links + chosen.backward.links {
    not alignment.is_skipped(link.source, skipped.sources)
      and not alignment.is_skipped(link.target, skipped.targets)
  }

  prove every link in chosen.forward.links + chosen.backward.links {
    every agreed in chosen.forward.links {
      if only_fillers_between(agreed.source, link.source, pair.source, @fillers.source, sources)
          and only_fillers_between(
            agreed.target, link.target, pair.target, @fillers.target, targets,
          ) {
        agreed == link or alignment.are_neighbors(agreed, link, skipped)
      }
    }
  }
}

// A model has the same lexicon with fillers as without, to the last digit.
pub proof fn fillers_keep_lexicon(
  pairs: [Pair],
  annotated: [AnnotatedPair],
  options: Options,
  glossary: Glossary,
  copies: Copies,
  fillers: Fillers,
  min_score: Score,
) {
  claim if train(pairs, options, glossary, copies, fillers) returns model {
    if train(pairs, options, glossary, copies) returns plain {
      identical(model.lexicon(min_score), plain.lexicon(min_score))
    }
  }

  claim if train_annotated(annotated, options, glossary, copies, fillers) returns model {
    if train_annotated(annotated, options, glossary, copies) returns plain {
      identical(model.lexicon(min_score), plain.lexicon(min_score))
    }
  }
}

// Learns which tokens correspond from paired sequences alone, such as sentences and their
// translations, or item descriptions and their billing codes.

pub module

part annotated, fillers, glossary, knowledge, lexicon, phrase_table, phrase_tally

import parallel
import ./learning/direction { Direction }
import ./learning/options as training_options
import ./learning/probability
import ./learning/side { Side, TokenId, Vocabulary, id_of }
import ./learning/training
import ./links/alignment { Skipped, grow_past, has_source, has_target }
import ./links/matching { Matching, extends, is_matched, keeps, keeps_whole }
import ./terms { TermId, Terms }

pub type Options = training_options.Options
pub type UnlinkedChance = training_options.UnlinkedChance
pub type PositionPreference = training_options.PositionPreference
pub type Probability = probability.Probability

pub type Link = alignment.Link
pub type Alignment = alignment.Alignment
pub type LinkOutOfRange = alignment.LinkOutOfRange
pub type Span = alignment.Span
pub type Placement = alignment.Placement
pub type SpanOutOfRange = alignment.SpanOutOfRange
pub type PhrasePair = alignment.PhrasePair
pub type PhraseOptions = alignment.PhraseOptions

pub type Match = matching.Match
pub type Origin = matching.Origin
pub type HandMatch = matching.HandMatch
pub type InvalidMatch = matching.InvalidMatch
pub type MatchProblem = matching.MatchProblem

// Two sequences that say the same thing. Tokens are compared exactly, and either side may be empty.
pub data Pair { source: List<Text>, target: List<Text> }

// Splits each side at ASCII whitespace. Case and punctuation are left as they are.
pub fn Pair.of_words(source: Str, target: Str) -> Pair {
  Pair {
    source: source.words().map(word => copy word),
    target: target.words().map(word => copy word),
  }
}

// What was learned from some pairs. It doesn't keep the pairs themselves.
pub type Model {
  sources: Vocabulary,
  targets: Vocabulary,
  // From source tokens to target tokens, and the reverse.
  forward: Direction,
  backward: Direction,
  options: Options,
  knowledge: Knowledge,
  fillers: FillerSets = FillerSets {},
}
  claim @forward.is_sorted() and @backward.is_sorted()
  claim every a: TokenId {
    every b: TokenId { @forward.lists(a, b) == @backward.lists(b, a) }
  }

// Either direction has a probability for the two tokens.
pub spec fn Model.saw_together(self, source: Str, target: Str) -> Bool {
  @sources.position(source) is some(source_id)
    and @targets.position(target) is some(target_id)
    and (@forward.lists(source_id, target_id) or @backward.lists(target_id, source_id))
}

// Each link is in one of the pair's matches, or joins two of its tokens that were seen together.
pub spec fn Model.supports(self, pair: Pair, found: Alignment) -> Bool {
  @supports_given(pair, @matches(pair), found)
}

pub spec fn Model.supports_given(self, pair: Pair, matches: [Match], found: Alignment) -> Bool {
  found.source_size == pair.source.size
    and found.target_size == pair.target.size
    and every link in found.links {
      is_matched(link, matches) or @saw_together(pair.source[link.source], pair.target[link.target])
    }
}

// Trains the two directions separately, each on its own core if there are two. The model keeps the
// glossary, the choice of copies and the fillers, for later pairs. Fillers don't change what's
// learned.
pub fn train(
  pairs: [Pair],
  options: Options = Options {},
  glossary: Glossary = Glossary {},
  copies: Copies = :off,
  fillers: Fillers = Fillers {},
) -> Model {
  claim every a: Text {
    every b: Text {
      result.saw_together(a, b) == any pair in pairs { pair.source.has(a) and pair.target.has(b) }
    }
  }

  claim result.finds_matches() == (not glossary.is_empty() or copies is not :off)
  claim result.has_fillers(fillers)

  knowledge = Knowledge.new(glossary, copies)
  matches = parallel.map(pairs, pair => knowledge.matches(pair, [], FillerSets {}))
  train_given(pairs, matches, options, knowledge).with_fillers(fillers)
}

// There's a list of matches for each pair.
fn train_given(
  pairs: [Pair],
  matches: [List<Match>],
  options: Options,
  take knowledge: Knowledge,
) -> Model {
  claim every a: Text {
    every b: Text {
      result.saw_together(a, b) == any pair in pairs { pair.source.has(a) and pair.target.has(b) }
    }
  }

  claim identical(result.knowledge, old knowledge)

  var source = Side.new(), target = Side.new()
  for at, pair in pairs {
    invariant source.bounds.size == at and target.bounds.size == at
    invariant every done in 0..at {
      every token: Text {
        source.has_token(done, token) == pairs[done].source.has(token)
      }
    }

    invariant every done in 0..at {
      every token: Text {
        target.has_token(done, token) == pairs[done].target.has(token)
      }
    }

    source.add(pair.source)
    target.add(pair.target)
  }

  (forward, backward) = parallel.both_complete(
    () => training.train(source, target, matches, options),
    () => training.train(target, source, matches.map(matching.flipped), options),
  )

  Model {
    sources: source.vocabulary,
    targets: target.vocabulary,
    forward,
    backward,
    options,
    knowledge,
  }
}

// The links that each direction chose. In both, a link's source is a position in the pair's source.
pub data Choices {
  // Each unmatched target token chose at most one source token.
  forward: Alignment,
  // Each unmatched source token chose at most one target token.
  backward: Alignment,
}

// Both directions have all of each match's links, and no other link touches a matched token. Any
// other token chooses at most one partner, only one that it was seen with, and only if neither is a
// filler.
pub spec fn Model.may_choose(self, pair: Pair, matches: [Match], chosen: Choices) -> Bool {
  keeps(chosen.forward, matches)
    and keeps(chosen.backward, matches)
    and @supports_given(pair, matches, chosen.forward)
    and @supports_given(pair, matches, chosen.backward)
    and @skips_fillers(pair, matches, chosen.forward)
    and @skips_fillers(pair, matches, chosen.backward)
    and (every a in chosen.forward.links {
      every b in chosen.forward.links { a.target != b.target or a == b or is_matched(a, matches) }
    })
    and every a in chosen.backward.links {
      every b in chosen.backward.links { a.source != b.source or a == b or is_matched(a, matches) }
    }
}

// Returns the two directions' links, before they're combined.
pub fn Model.choices(self, pair: Pair) -> Choices {
  claim @may_choose(pair, @matches(pair), result)
  claim @supports(pair, result.forward) and @supports(pair, result.backward)

  @choices_given(pair, @matches(pair))
}

fn Model.choices_given(self, pair: Pair, matches: [Match]) -> Choices {
  proved require are_matches_of(pair, matches) and @copies_no_filler(pair, matches)

  claim @may_choose(pair, matches, result)

  @choices_in(@masked(pair, matches), matches)
}

fn Model.choices_in(self, masked: MaskedPair, matches: [Match]) -> Choices {
  forward = chosen_links(@forward, masked.source.ids, masked.target.ids, @options)
  backward = chosen_links(@backward, masked.target.ids, masked.source.ids, @options).flipped()
  Choices {
    forward: matching.linked(forward, matches),
    backward: matching.linked(backward, matches),
  }
}

fn chosen_links(
  direction: Direction,
  from: [TokenId?],
  to: [TokenId?],
  options: Options,
) -> Alignment {
  claim result.source_size == from.size and result.target_size == to.size
  claim every a in result.links {
    every b in result.links { a.target != b.target or a == b }
  }

  claim every link in result.links { direction.lists_both(from[link.source], to[link.target]) }

  choices = direction.choose(from, to, options)
  var links = List<Link>()
  for target, choice in choices {
    // Each link is its target's one choice.
    invariant every link in links {
      0 <= link.target < target and choices[link.target] == link.source
    }

    if choice is some(source) { links.push(Link { source, target }) }
  }

  Alignment.new(from.size, to.size, links) catch _ { panic("a direction chooses within its pair") }
}

// Links the tokens of a pair, which needn't be one that the model was trained on.
pub fn Model.align(self, pair: Pair) -> Alignment {
  spec chosen = @choices(pair)

  claim result.source_size == pair.source.size and result.target_size == pair.target.size
  claim every link in chosen.forward.links {
    if chosen.backward.links.has(link) { result.links.has(link) }
  }

  claim every link in result.links {
    chosen.forward.links.has(link) or chosen.backward.links.has(link)
  }

  claim @supports(pair, result)
  claim @skips_fillers(pair, @matches(pair), result)
  claim @grows_past_fillers(pair, @matches(pair), chosen, result)
  claim keeps(result, @matches(pair)) and keeps_whole(result, @matches(pair))

  // So all that's claimed of growing holds here, and the forward direction goes first.
  claim result
    == grow_past(chosen.forward, chosen.backward, @masked(pair, @matches(pair)).skipped())
  claim if @has_fillers(Fillers {}) { result == Alignment.grow(chosen.forward, chosen.backward) }

  @align_given(pair, @matches(pair))
}

fn Model.align_given(self, pair: Pair, matches: [Match]) -> Alignment {
  proved require are_matches_of(pair, matches) and @copies_no_filler(pair, matches)

  claim @grows_past_fillers(pair, matches, @choices_given(pair, matches), result)

  masked = @masked(pair, matches)
  choices = @choices_in(masked, matches)
  skipped = masked.skipped()
  grown = grow_past(choices.forward, choices.backward, skipped)
  proof @skipping_grows_past_fillers(pair, matches, choices, skipped, grown)
  proof matching.kept_matches_are_whole(grown, matches)
  grown
}

// Aligns each pair, on all of the cores.
pub fn Model.align_all(self, pairs: [Pair]) -> List<Alignment> {
  claim result.size == pairs.size
  claim every at, pair in pairs { result[at] == @align(pair) }
  claim every at, pair in pairs { @supports(pair, result[at]) }
  claim every at, pair in pairs { @skips_fillers(pair, @matches(pair), result[at]) }

  parallel.map(pairs, pair => @align(pair))
}

// Which phrases go together, over many pairs.

part of wordalign

pub data Phrase {
  source: List<Text>,
  target: List<Text>,
  // How many times the two were extracted together.
  count: Int,
  // That count's share of all the times that the source was extracted, and the target.
  forward: Probability,
  backward: Probability,
}

// Aligns the pairs, and returns the phrase pairs that were extracted at least min_count times. The
// commonest come first, then the most consistent, by the exact product of their two shares, and
// ties are sorted by their tokens.
pub fn Model.phrase_table(
  self,
  pairs: [Pair],
  min_count: Int = 1,
  options: PhraseOptions = PhraseOptions {},
) -> List<Phrase> {
  spec all = extractions(pairs, @align_all(pairs), options)

  claim every phrase in result {
    phrase.count >= max(min_count, 1) and is_counted_in(phrase, all)
  }

  claim every one in all {
    if times_together(all, one.source, one.target) >= min_count {
      any phrase in result { phrase.source == one.source and phrase.target == one.target }
    }
  }

  claim every at in 1..result.size { ranks_above(result[at - 1], result[at], all) }

  tally = Tally.of(pairs, @align_all(pairs), options)
  counted = ranked_phrases(tally.counted(min_count))
  prove every one in counted { one.is_from(all) }
  counted.map(one => one.phrase())
}

fn ranked_phrases(take counted: List<Counted>) -> List<Counted> {
  proved require are_distinct(counted)

  claim is_permutation(result, old counted)
  claim every at in 1..result.size { result[at - 1].is_before(result[at]) }

  counted.sort_by(one => (-one.count, one.spread(), one.source, one.target))
  prove are_distinct(counted)
  counted
}

fn Tally.of(pairs: [Pair], alignments: [Alignment], options: PhraseOptions) -> Tally {
  from pairs

  proved require pairs.size == alignments.size

  claim result.seen == extractions(pairs, alignments, options)

  var tally = Tally {}
  for at, links in alignments {
    invariant tally.seen == extractions(pairs, alignments[..at], options)

    spec before = tally.seen
    phrases = links.phrases(options)
    for done, found in phrases {
      invariant tally.seen == before + phrases[..done].map(one => extraction(pairs[at], one))

      tally.add(
        pairs[at].source[found.source.start..found.source.end],
        pairs[at].target[found.target.start..found.target.end],
      )
    }
  }

  tally
}

// A phrase pair's count, and how many times each of its sides was extracted with anything.
data Counted { source: [Text], target: [Text], count: Int, source_total: Int, target_total: Int }

// Consistency is count² / spread, so of two with the same count, the less spread one has more. The
// shares can't be compared instead, since equal products may round differently.
fn Counted.spread(self) -> i128 { i128(@source_total) * i128(@target_total) }

fn Counted.phrase(self) -> Phrase {
  proved require 0 < @count <= min(@source_total, @target_total)

  Phrase {
    source: @source,
    target: @target,
    count: @count,
    forward: probability.share(@count, @source_total),
    backward: probability.share(@count, @target_total),
  }
}

// Counts phrases without copying their tokens. A key of `together` is a position in each of the
// other two maps.
type Tally {
  sources: Map<[Text], Int> = Map(),
  targets: Map<[Text], Int> = Map(),
  together: Map<(Int, Int), Int> = Map(),
  seen: ProofOnly<List<Extraction>> = proof_only([]),
}
  claim every source, total in @sources { total == times_source(@seen, source) }
  claim every target, total in @targets { total == times_target(@seen, target) }
  claim every key, count in @together {
    0 <= key.0 < @sources.size
      and 0 <= key.1 < @targets.size
      and count >= 1
      and count == times_together(@seen, @sources.key_at(key.0), @targets.key_at(key.1))
  }
  claim every one in @seen {
    any key, _ in @together {
      @sources.key_at(key.0) == one.source and @targets.key_at(key.1) == one.target
    }
  }

fn Tally.add(edit self, source: [Text], target: [Text]) {
  from source, target

  claim @seen == old @seen + [Extraction { source, target }]

  prove @sources.has(source) or times_source(@seen, source) == 0
  prove @targets.has(target) or times_target(@seen, target) == 0
  source_at = @sources.position_or_insert(source, 0)
  target_at = @targets.position_or_insert(target, 0)
  @sources.value_at(source_at) += 1
  @targets.value_at(target_at) += 1
  prove @together.has((source_at, target_at)) or times_together(@seen, source, target) == 0
  @together.increment((source_at, target_at))
  @seen = proof_only(@seen + [Extraction { source, target }])
}

fn Tally.counted(self, min_count: Int) -> List<Counted> {
  claim every one in result { one.count >= max(min_count, 1) and one.is_from(@seen) }
  claim every one in @seen {
    if times_together(@seen, one.source, one.target) >= min_count {
      any found in result { found.source == one.source and found.target == one.target }
    }
  }

  claim are_distinct(result)

  @together.filter_map(((source_at, target_at), count) => {
    if count < min_count { return none }
    Counted {
      source: @sources.key_at(source_at),
      target: @targets.key_at(target_at),
      count,
      source_total: @sources.value_at(source_at),
      target_total: @targets.value_at(target_at),
    }
  })
}

// The claims are written in terms of these definitions.

// The tokens of a phrase pair, from one place where it was extracted.
pub spec data Extraction { source: [Text], target: [Text] }

// Every phrase pair of every pair's alignment, with repeats.
pub spec fn extractions(
  pairs: [Pair],
  alignments: [Alignment],
  options: PhraseOptions,
) -> [Extraction] {
  last = alignments.size - 1
  if not 0 <= last < pairs.size { return [] }
  extractions(pairs, alignments[..last], options)
    + alignments[last].phrases(options).map(found => extraction(pairs[last], found))
}

spec fn extraction(pair: Pair, found: PhrasePair) -> Extraction {
  Extraction {
    source: tokens_in(pair.source, found.source),
    target: tokens_in(pair.target, found.target),
  }
}

spec fn tokens_in(tokens: [Text], span: Span) -> [Text] {
  if 0 <= span.start <= span.end <= tokens.size { tokens[span.start..span.end] } else { [] }
}

spec fn times_source(all: [Extraction], source: [Text]) -> Int {
  all.count(one => one.source == source)
}

spec fn times_target(all: [Extraction], target: [Text]) -> Int {
  all.count(one => one.target == target)
}

spec fn times_together(all: [Extraction], source: [Text], target: [Text]) -> Int {
  all.count(one => one.source == source and one.target == target)
}

spec fn is_counted_in(phrase: Phrase, all: [Extraction]) -> Bool {
  phrase.count == times_together(all, phrase.source, phrase.target)
    and phrase.forward == F64(phrase.count) / F64(times_source(all, phrase.source))
    and phrase.backward == F64(phrase.count) / F64(times_target(all, phrase.target))
}

spec fn ranks_above(a: Phrase, b: Phrase, all: [Extraction]) -> Bool {
  a_spread = times_source(all, a.source) * times_target(all, a.target)
  b_spread = times_source(all, b.source) * times_target(all, b.target)
  (-a.count, a_spread, a.source, a.target) < (-b.count, b_spread, b.source, b.target)
}

spec fn Counted.is_from(self, all: [Extraction]) -> Bool {
  @count == times_together(all, @source, @target)
    and @source_total == times_source(all, @source)
    and @target_total == times_target(all, @target)
}

spec fn Counted.is_before(self, other: Counted) -> Bool {
  (-@count, @source_total * @target_total, @source, @target)
    < (-other.count, other.source_total * other.target_total, other.source, other.target)
}

spec fn are_distinct(counted: [Counted]) -> Bool {
  every j, b in counted {
    every a in counted[..j] { a.source != b.source or a.target != b.target }
  }
}

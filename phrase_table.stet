// Which phrases go together, over many pairs.

part of wordalign

pub data Phrase {
  source: List<Text>,
  target: List<Text>,
  // How many times the two were extracted together.
  count: Int,
  // That count's share of all the times that the source was extracted, and the target.
  forward: Probability,
  backward: Probability,
}

// Aligns the pairs, and returns the phrase pairs that were extracted at least min_count times. The
// commonest come first, then the most consistent, by the exact product of their two shares, and
// ties are sorted by their tokens.
pub fn Model.phrase_table(
  self,
  pairs: [Pair],
  min_count: Int = 1,
  options: PhraseOptions = PhraseOptions {},
) -> List<Phrase> {
  spec all = extractions(pairs, @align_all(pairs), options)

  claim is_table_of(result, all, min_count)

  alignments = @align_all(pairs)
  prove extractions(pairs, alignments, options) == all
  table_of(pairs, alignments, min_count, options)
}

fn table_of(
  pairs: [Pair],
  alignments: [Alignment],
  min_count: Int,
  options: PhraseOptions,
) -> List<Phrase> {
  proved require pairs.size == alignments.size

  spec all = extractions(pairs, alignments, options)

  claim is_table_of(result, all, min_count)

  tally = Tally.of(pairs, alignments, options)
  counted = ranked_phrases(tally.counted(min_count))
  prove every one in counted { one.is_from(all) }
  counted.map(one => one.phrase())
}

// The claims are written in terms of these definitions.

// Each phrase is common enough and rightly counted, and none is missed. The order is strict, so
// none is repeated.
pub spec fn is_table_of(phrases: [Phrase], all: [Extraction], min_count: Int) -> Bool {
  (every phrase in phrases {
    phrase.count >= max(min_count, 1) and is_counted_in(phrase, all)
  })
    and (every one in all {
      if times_together(all, one.source, one.target) >= min_count {
        any phrase in phrases { phrase.source == one.source and phrase.target == one.target }
      }
    })
    and every at in 1..phrases.size { ranks_above(phrases[at - 1], phrases[at], all) }
}

// The tokens of a phrase pair, from one place where it was extracted.
pub spec data Extraction { source: [Text], target: [Text] }

// Every phrase pair of every pair's alignment, with repeats.
pub spec fn extractions(
  pairs: [Pair],
  alignments: [Alignment],
  options: PhraseOptions,
) -> [Extraction] {
  last = alignments.size - 1
  if not 0 <= last < pairs.size { return [] }
  extractions(pairs, alignments[..last], options)
    + alignments[last].phrases(options).map(found => extraction(pairs[last], found))
}

spec fn extraction(pair: Pair, found: PhrasePair) -> Extraction {
  Extraction {
    source: tokens_in(pair.source, found.source),
    target: tokens_in(pair.target, found.target),
  }
}

spec fn tokens_in(tokens: [Text], span: Span) -> [Text] {
  if 0 <= span.start <= span.end <= tokens.size { tokens[span.start..span.end] } else { [] }
}

spec fn times_source(all: [Extraction], source: [Text]) -> Int {
  all.count(one => one.source == source)
}

spec fn times_target(all: [Extraction], target: [Text]) -> Int {
  all.count(one => one.target == target)
}

spec fn times_together(all: [Extraction], source: [Text], target: [Text]) -> Int {
  all.count(one => one.source == source and one.target == target)
}

spec fn is_counted_in(phrase: Phrase, all: [Extraction]) -> Bool {
  phrase.count == times_together(all, phrase.source, phrase.target)
    and phrase.forward == F64(phrase.count) / F64(times_source(all, phrase.source))
    and phrase.backward == F64(phrase.count) / F64(times_target(all, phrase.target))
}

spec fn ranks_above(a: Phrase, b: Phrase, all: [Extraction]) -> Bool {
  a_spread = times_source(all, a.source) * times_target(all, a.target)
  b_spread = times_source(all, b.source) * times_target(all, b.target)
  (-a.count, a_spread, a.source, a.target) < (-b.count, b_spread, b.source, b.target)
}

// Counts and ranks the phrase pairs for a phrase table.

part of wordalign

// Counts phrases without copying their tokens. A key of `together` is a position in each of the
// other two maps.
type Tally {
  sources: Map<[Text], Int> = Map(),
  targets: Map<[Text], Int> = Map(),
  together: Map<(Int, Int), Int> = Map(),
  // All that was added, which only the proofs keep.
  seen: ProofOnly<List<Extraction>> = proof_only([]),
}
  claim every source, total in @sources { total == times_source(@seen, source) }
  claim every target, total in @targets { total == times_target(@seen, target) }
  claim every key, count in @together {
    0 <= key.0 < @sources.size
      and 0 <= key.1 < @targets.size
      and count >= 1
      and count == times_together(@seen, @sources.key_at(key.0), @targets.key_at(key.1))
  }
  claim every one in @seen {
    any key, _ in @together {
      @sources.key_at(key.0) == one.source and @targets.key_at(key.1) == one.target
    }
  }

fn Tally.of(pairs: [Pair], alignments: [Alignment], options: PhraseOptions) -> Tally {
  from pairs

  proved require pairs.size == alignments.size

  claim result.seen == extractions(pairs, alignments, options)

  var tally = Tally {}
  for at, links in alignments {
    invariant tally.seen == extractions(pairs, alignments[..at], options)

    spec before = tally.seen
    phrases = links.phrases(options)
    for done, found in phrases {
      invariant tally.seen == before + phrases[..done].map(one => extraction(pairs[at], one))

      tally.add(
        pairs[at].source[found.source.start..found.source.end],
        pairs[at].target[found.target.start..found.target.end],
      )
    }
  }

  tally
}

fn Tally.add(edit self, source: [Text], target: [Text]) {
  from source, target

  claim @seen == old @seen + [Extraction { source, target }]

  // What's new to a map hasn't been seen, so its count rightly starts at 0.
  prove @sources.has(source) or times_source(@seen, source) == 0
  prove @targets.has(target) or times_target(@seen, target) == 0
  source_at = @sources.position_or_insert(source, 0)
  target_at = @targets.position_or_insert(target, 0)
  @sources.value_at(source_at) += 1
  @targets.value_at(target_at) += 1
  prove @together.has((source_at, target_at)) or times_together(@seen, source, target) == 0
  @together.increment((source_at, target_at))
  @seen = proof_only(@seen + [Extraction { source, target }])
}

fn Tally.counted(self, min_count: Int) -> List<Counted> {
  claim every one in result { one.count >= max(min_count, 1) and one.is_from(@seen) }
  claim every one in @seen {
    if times_together(@seen, one.source, one.target) >= min_count {
      any found in result { found.source == one.source and found.target == one.target }
    }
  }

  claim are_distinct(result)

  @together.filter_map(((source_at, target_at), count) => {
    if count < min_count { return none }
    Counted {
      source: @sources.key_at(source_at),
      target: @targets.key_at(target_at),
      count,
      source_total: @sources.value_at(source_at),
      target_total: @targets.value_at(target_at),
    }
  })
}

// A phrase pair's count, and how many times each of its sides was extracted with anything.
data Counted { source: [Text], target: [Text], count: Int, source_total: Int, target_total: Int }

// Consistency is count² / spread, so of two with the same count, the less spread one has more. The
// shares can't be compared instead, since equal products may round differently.
fn Counted.spread(self) -> i128 { i128(@source_total) * i128(@target_total) }

fn Counted.phrase(self) -> Phrase {
  proved require 0 < @count <= min(@source_total, @target_total)

  Phrase {
    source: @source,
    target: @target,
    count: @count,
    forward: probability.share(@count, @source_total),
    backward: probability.share(@count, @target_total),
  }
}

fn ranked_phrases(take counted: List<Counted>) -> List<Counted> {
  proved require are_distinct(counted)

  claim is_permutation(result, old counted)
  claim every at in 1..result.size { result[at - 1].is_before(result[at]) }

  counted.sort_by(one => (-one.count, one.spread(), one.source, one.target))
  prove are_distinct(counted)
  counted
}

// These definitions carry the counts and the order from one step to the next.

spec fn Counted.is_from(self, all: [Extraction]) -> Bool {
  @count == times_together(all, @source, @target)
    and @source_total == times_source(all, @source)
    and @target_total == times_target(all, @target)
}

spec fn Counted.is_before(self, other: Counted) -> Bool {
  (-@count, @source_total * @target_total, @source, @target)
    < (-other.count, other.source_total * other.target_total, other.source, other.target)
}

spec fn are_distinct(counted: [Counted]) -> Bool {
  every j, b in counted {
    every a in counted[..j] { a.source != b.source or a.target != b.target }
  }
}

// Which phrases go together, over many pairs.

part of wordalign

pub data Phrase {
  source: List<Text>,
  target: List<Text>,
  // How many times the two were extracted together.
  count: Int,
  // That count's share of all the times that the source was extracted, and the target.
  forward: Probability,
  backward: Probability,
}

// Aligns the pairs, and returns the phrase pairs that were extracted at least min_count times. The
// commonest come first, then the most consistent, by the exact product of their two shares, and
// ties are sorted by their tokens.
pub fn Model.phrase_table(
  self,
  pairs: [Pair],
  min_count: Int = 1,
  options: PhraseOptions = PhraseOptions {},
) -> List<Phrase> {
  var tally = Tally {}
  for at, links in @align_all(pairs) {
    for found in links.phrases(options) {
      tally.add(
        pairs[at].source[found.source.start..found.source.end],
        pairs[at].target[found.target.start..found.target.end],
      )
    }
  }

  var counted = tally.counted(min_count)
  counted.sort_by(one => (-one.count, one.spread(), one.source, one.target))
  counted.map(one => one.phrase())
}

// A phrase pair's count, and how many times each of its sides was extracted with anything.
data Counted { source: [Text], target: [Text], count: Int, source_total: Int, target_total: Int }

// Consistency is count² / spread, so of two with the same count, the less spread one has more. The
// shares can't be compared instead, since equal products may round differently.
fn Counted.spread(self) -> i128 { i128(@source_total) * i128(@target_total) }

fn Counted.phrase(self) -> Phrase {
  Phrase {
    source: @source,
    target: @target,
    count: @count,
    forward: F64(@count) / F64(@source_total),
    backward: F64(@count) / F64(@target_total),
  }
}

// Counts phrases without copying their tokens. A key of `together` is a position in each of the
// other two maps.
type Tally {
  sources: Map<[Text], Int> = Map(),
  targets: Map<[Text], Int> = Map(),
  together: Map<(Int, Int), Int> = Map(),
}

fn Tally.add(edit self, source: [Text], target: [Text]) {
  from source, target

  source_at = @sources.position_or_insert(source, 0)
  target_at = @targets.position_or_insert(target, 0)
  @sources.value_at(source_at) += 1
  @targets.value_at(target_at) += 1
  @together.increment((source_at, target_at))
}

fn Tally.counted(self, min_count: Int) -> List<Counted> {
  @together.filter_map(((source_at, target_at), count) => {
    if count < min_count { return none }
    Counted {
      source: @sources.key_at(source_at),
      target: @targets.key_at(target_at),
      count,
      source_total: @sources.value_at(source_at),
      target_total: @targets.value_at(target_at),
    }
  })
}

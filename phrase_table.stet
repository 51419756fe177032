// Which phrases go together, over many pairs.

part of wordalign

pub data Phrase {
  source: List<Text>,
  target: List<Text>,
  // How many times the two were extracted together.
  count: Int,
  // That count's share of all the times that the source was extracted, and the target.
  forward: F64,
  backward: F64,
}

// Aligns the pairs, and returns the phrase pairs that were extracted at least min_count times. The
// commonest come first, then the most consistent, and ties are sorted by their tokens.
pub fn Model.phrase_table(
  self,
  pairs: [Pair],
  min_count: Int = 1,
  options: PhraseOptions = PhraseOptions {},
) -> List<Phrase> {
  var tally = Tally {}
  for at, links in @align_all(pairs) {
    for found in links.phrases(options) {
      tally.add(
        pairs[at].source[found.source.start..found.source.end],
        pairs[at].target[found.target.start..found.target.end],
      )
    }
  }

  var phrases = tally.phrases(min_count)
  phrases.sort_by(
    phrase => (
      -phrase.count,
      -phrase.forward * phrase.backward,
      phrase.source[..],
      phrase.target[..],
    )
  )
  phrases
}

// Counts phrases without copying their tokens. A key of `together` is a position in each of the
// other two maps.
type Tally {
  sources: Map<[Text], Int> = Map(),
  targets: Map<[Text], Int> = Map(),
  together: Map<(Int, Int), Int> = Map(),
}

fn Tally.add(edit self, source: [Text], target: [Text]) {
  from source, target

  source_at = @sources.position_or_insert(source, 0)
  target_at = @targets.position_or_insert(target, 0)
  @sources.value_at(source_at) += 1
  @targets.value_at(target_at) += 1
  @together.increment((source_at, target_at))
}

fn Tally.phrases(self, min_count: Int) -> List<Phrase> {
  @together.filter_map(((source_at, target_at), count) => {
    if count < min_count { return none }
    Phrase {
      source: @sources.key_at(source_at),
      target: @targets.key_at(target_at),
      count,
      forward: F64(count) / F64(@sources.value_at(source_at)),
      backward: F64(count) / F64(@targets.value_at(target_at)),
    }
  })
}

import random
import wordalign { AnnotatedPair, Copies, Glossary, Options, Pair, train, train_annotated }
import ./corpora { hand }
import ./plain_matching

// There are only three words, so that terms often occur, overlap and compete.
fn words(edit rng: random.Rng, size: Int) -> List<Text> {
  List.filled_by(size, _ => "w{rng.below(3)}")
}

fn drawn_entries(edit rng: random.Rng) -> List<Pair> {
  List.filled_by(rng.below(30), _ => Pair {
    source: words(edit rng, 1 + rng.below(3)),
    target: words(edit rng, 1 + rng.below(3)),
  })
}

fn drawn_pair(edit rng: random.Rng) -> AnnotatedPair {
  pair = Pair { source: words(edit rng, rng.below(12)), target: words(edit rng, rng.below(12)) }
  (source, target) = (rng.below(12), rng.below(12))
  given = hand(source, source + 1 + rng.below(2), target, target + 1 + rng.below(2))
  pair.annotated([given]) catch _ { pair.annotated([]) }
}

test "matches are found as the plain version finds them" (seed: u32) {
  var rng = random.new(seed)
  entries = drawn_entries(edit rng)
  copies = each(Copies.off, Copies.on, Copies.all_but(["w0"]))
  model = train([], glossary: Glossary.new(entries), copies: copies)
  for _ in 0..20 {
    annotated = drawn_pair(edit rng)
    expect model.matches_annotated(annotated) == plain_matching.matches(annotated, entries, copies)
    expect model.matches(annotated.pair)
      == plain_matching.matches(annotated.pair.annotated([]), entries, copies)
  }
}

test "a match that's found teaches and links just as it would by hand" (seed: u32) {
  var rng = random.new(seed)
  entries = drawn_entries(edit rng)
  pairs = List.filled_by(6, _ => drawn_pair(edit rng))
  by_hand = pairs.map(
    annotated => annotated.pair.annotated(
      plain_matching.matches(annotated, entries, :on).map(one => {
        hand(one.source.start, one.source.end, one.target.start, one.target.end)
      })
    )
  )

  options = Options { position_preference: each(0.0, 4.0) }
  told = train_annotated(pairs, options, Glossary.new(entries), :on)
  shown = train_annotated(by_hand, options)
  expect told.lexicon() == shown.lexicon()
  expect told.align_all_annotated(pairs) == shown.align_all_annotated(by_hand)
  expect told.phrase_table_annotated(pairs) == shown.phrase_table_annotated(by_hand)
}

import random
import wordalign { AnnotatedPair, Copies, Glossary, Options, Pair, train, train_annotated }
import ./corpora { drawn_pair, drawn_words, hand, with_drawn_match }
import ./plain_matching

// There are only three words, so that terms often occur, overlap and compete.
const vocabulary_size = 3

fn drawn_entries(edit rng: random.Rng) -> List<Pair> {
  List.filled_by(rng.below(30), _ => Pair {
    source: drawn_words(edit rng, vocabulary_size, 1 + rng.below(3)),
    target: drawn_words(edit rng, vocabulary_size, 1 + rng.below(3)),
  })
}

fn drawn_annotated(edit rng: random.Rng) -> AnnotatedPair {
  pair = drawn_pair(edit rng, vocabulary_size)
  with_drawn_match(edit rng, pair, 1 + rng.below(2), 1 + rng.below(2))
}

test "matches are found as the plain version finds them" (seed: u32) {
  var rng = random.new(seed)
  entries = drawn_entries(edit rng)
  copies = each(Copies.off, Copies.on, Copies.all_but(["w0"]))
  model = train([], glossary: Glossary.new(entries), copies: copies)
  for _ in 0..20 {
    annotated = drawn_annotated(edit rng)
    expect model.matches_annotated(annotated) == plain_matching.matches(annotated, entries, copies)
    expect model.matches(annotated.pair)
      == plain_matching.matches(annotated.pair.annotated([]), entries, copies)
  }
}

test "a match that's found teaches and links just as it would by hand" (seed: u32) {
  var rng = random.new(seed)
  entries = drawn_entries(edit rng)
  pairs = List.filled_by(6, _ => drawn_annotated(edit rng))
  by_hand = pairs.map(
    annotated => annotated.pair.annotated(
      plain_matching.matches(annotated, entries, :on).map(one => {
        hand(one.source.start, one.source.end, one.target.start, one.target.end)
      })
    )
  )

  options = Options { position_preference: each(0.0, 4.0) }
  told = train_annotated(pairs, options, Glossary.new(entries), :on)
  shown = train_annotated(by_hand, options)
  expect told.lexicon() == shown.lexicon()
  expect told.align_all_annotated(pairs) == shown.align_all_annotated(by_hand)
  expect told.phrase_table_annotated(pairs) == shown.phrase_table_annotated(by_hand)
}

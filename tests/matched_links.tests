import wordalign { Options, Pair, PhraseOptions, Span, train }
import ./corpora { Annotation, Sketches, books, hand, overlap, pairs_of }
import ./textbook_checks { Reference }

test "a hand match corrects a link, and nothing else is linked to its tokens" {
  corrected = Pair.of_words("the book", "das buch").annotated([hand(0, 1, 1, 2)])
  expect "{train(books()).align_annotated(corrected)}" == "0-1"
}

test "both directions choose all of a match's links, even for unknown tokens" {
  annotated = Pair.of_words("the hard disk", "das feste platte").annotated([hand(1, 3, 1, 3)])
  choices = train(books()).choices_annotated(annotated)
  expect "{choices.forward}" == "0-0 1-1 1-2 2-1 2-2" and choices.backward == choices.forward
}

test "a phrase table counts a hand match as a whole" {
  pairs = [
    Pair.of_words("the hard disk", "das feste platte").annotated([hand(1, 3, 1, 3)]),
    Pair.of_words("hard disk", "feste platte").annotated([hand(0, 2, 0, 2)]),
  ]

  model = train(books())
  expect model.phrase_table_annotated(pairs).map(one => "{one.source.join(" ")} {one.count}")
    == ["hard disk 2", "the 1", "the hard disk 1"]
  expect model.phrase_table_annotated(pairs, min_count: 2).size == 1
  expect model.phrase_table_annotated(pairs, options: PhraseOptions { max_size: 1 }).size == 1
}

test "around matches, each direction chooses what the textbook does" (
  sketches: Sketches,
  annotation: Annotation,
) {
  pairs = pairs_of(sketches)
  options = Options { unlinked_chance: each(0.0, 0.3), position_preference: each(0.0, 4.0) }
  annotated = annotation.annotated()
  choices = train(pairs, options).choices_annotated(annotated)
  Reference(pairs, options).expect_choices(annotated, choices)
}

fn holds(outer: Span, inner: Span) -> Bool { outer.start <= inner.start and inner.end <= outer.end }

test "a match is carried to its counterpart, and no phrase splits it" (
  sketches: Sketches,
  annotation: Annotation,
) {
  annotated = annotation.annotated()
  alignment = train(pairs_of(sketches)).align_annotated(annotated)
  for one in annotated.matches {
    expect alignment.carry(one.source) == :placed(one.target)
    expect alignment.flipped().carry(one.target) == :placed(one.source)
    for phrase in alignment.phrases(PhraseOptions { allows_unlinked_edges: true }) {
      if overlap(phrase.source, one.source) or overlap(phrase.target, one.target) {
        expect holds(phrase.source, one.source) and holds(phrase.target, one.target)
      }
    }
  }
}

test "a pair with no hand matches is aligned as a plain one is" (sketches: Sketches) {
  pairs = pairs_of(sketches)
  annotated = pairs.map(pair => pair.annotated([]))
  model = train(pairs)
  expect model.align_all_annotated(annotated) == model.align_all(pairs)
  expect model.phrase_table_annotated(annotated) == model.phrase_table(pairs)
}

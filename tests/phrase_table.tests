import wordalign { Options, Pair, Phrase, PhraseOptions, train }
import ./corpora { Sketches, books, pairs_of }

fn shown(phrases: [Phrase]) -> List<Text> {
  phrases.map(phrase => "{phrase.source.join(" ")}={phrase.target.join(" ")} {phrase.count}")
}

test "the commonest phrases come first, and rare ones can be left out" {
  model = train(books())
  expect shown(model.phrase_table(books())).join(", ")
    == "book=buch 2, the=das 2, a=ein 1, a book=ein buch 1, house=haus 1, the book=das buch 1, the house=das haus 1"
  expect shown(model.phrase_table(books(), min_count: 2)) == ["book=buch 2", "the=das 2"]
  expect model.phrase_table([]).is_empty()
}

test "a phrase with two translations ranks below one that's as common and has one" {
  pairs = [
    Pair.of_words("bank", "ufer"),
    Pair.of_words("bank", "kasse"),
    Pair.of_words("river", "fluss"),
  ]
  phrases = train(pairs).phrase_table(pairs)
  expect shown(phrases) == ["river=fluss 1", "bank=kasse 1", "bank=ufer 1"]
  expect phrases[1].forward == 0.5 and phrases[1].backward == 1.0
}

test "a token with a space in it isn't mistaken for two" {
  pairs = [Pair { source: ["new york"], target: ["NYC"] }, Pair.of_words("new york", "NYC")]
  expect train(pairs).phrase_table(pairs).map(phrase => phrase.source.size) == [2, 1]
}

test "the table counts each pair's phrases" (sketches: Sketches) {
  pairs = pairs_of(sketches)
  model = train(pairs, Options { position_preference: 4.0 })
  options = PhraseOptions { max_size: 3, allows_unlinked_edges: each(false, true) }
  extracted = pairs.flat_map(pair => model.align(pair).phrases(options).map(found => Pair {
    source: pair.source[found.source.start..found.source.end],
    target: pair.target[found.target.start..found.target.end],
  }))

  phrases = model.phrase_table(pairs, options: options)
  expect phrases.size == Set.of(extracted).size
    and phrases.sum(phrase => phrase.count) == extracted.size
  expect phrases.is_sorted_by(phrase => -phrase.count)
  expect model.phrase_table(pairs, 2, options) == phrases.filter(phrase => phrase.count >= 2)
  for phrase in phrases {
    count = extracted.count(one => one.source == phrase.source and one.target == phrase.target)
    expect phrase.count == count
    expect phrase.forward == F64(count) / F64(extracted.count(one => one.source == phrase.source))
    expect phrase.backward == F64(count) / F64(extracted.count(one => one.target == phrase.target))
  }
}

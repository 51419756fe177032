import wordalign { Options, Pair, Phrase, PhraseOptions, train }
import ./corpora { Sketches, books, pairs_of }

fn shown(phrases: [Phrase]) -> List<Text> {
  phrases.map(phrase => "{phrase.source.join(" ")}={phrase.target.join(" ")} {phrase.count}")
}

test "the commonest phrases come first, and rare ones can be left out" {
  model = train(books())
  expect shown(model.phrase_table(books())).join(", ")
    == "book=buch 2, the=das 2, a=ein 1, a book=ein buch 1, house=haus 1, the book=das buch 1, the house=das haus 1"
  expect shown(model.phrase_table(books(), min_count: 2)) == ["book=buch 2", "the=das 2"]
  expect model.phrase_table([]).is_empty()
}

test "a phrase with two translations ranks below one that's as common and has one" {
  pairs = [
    Pair.of_words("bank", "ufer"),
    Pair.of_words("bank", "kasse"),
    Pair.of_words("river", "fluss"),
  ]
  phrases = train(pairs).phrase_table(pairs)
  expect shown(phrases) == ["river=fluss 1", "bank=kasse 1", "bank=ufer 1"]
  expect phrases[1].forward == 0.5 and phrases[1].backward == 1.0
}

// As floats, 1/5 * 1/5 is a little more than 1/25 * 1.
test "phrases that are equally consistent are sorted by their tokens, however their shares round" {
  pairs = [Pair.of_words("a", "x"), Pair.of_words("b", "y")]
    + List.filled(24, Pair.of_words("a", "x2"))
    + List.filled(4, Pair.of_words("b", "y2"))
    + List.filled(4, Pair.of_words("b2", "y"))
  phrases = train(pairs, Options { unlinked_chance: 0.0 }).phrase_table(pairs)
  expect shown(phrases) == ["a=x2 24", "b=y2 4", "b2=y 4", "a=x 1", "b=y 1"]
}

test "a token with a space in it isn't mistaken for two" {
  pairs = [Pair { source: ["new york"], target: ["NYC"] }, Pair.of_words("new york", "NYC")]
  expect train(pairs).phrase_table(pairs).map(phrase => phrase.source.size) == [2, 1]
}

test "the table counts each pair's phrases" (sketches: Sketches) {
  pairs = pairs_of(sketches)
  model = train(pairs, Options { position_preference: 4.0 })
  options = PhraseOptions { max_size: 3, allows_unlinked_edges: each(false, true) }
  extracted = pairs.flat_map(pair => model.align(pair).phrases(options).map(found => Pair {
    source: pair.source[found.source.start..found.source.end],
    target: pair.target[found.target.start..found.target.end],
  }))

  phrases = model.phrase_table(pairs, options: options)
  expect phrases.size == Set.of(extracted).size
    and phrases.sum(phrase => phrase.count) == extracted.size
  expect is_ranked(phrases, extracted)
  expect model.phrase_table(pairs, 2, options) == phrases.filter(phrase => phrase.count >= 2)
  for phrase in phrases {
    count = extracted.count(one => one.source == phrase.source and one.target == phrase.target)
    expect phrase.count == count
    expect phrase.forward == F64(count) / F64(extracted.count(one => one.source == phrase.source))
    expect phrase.backward == F64(count) / F64(extracted.count(one => one.target == phrase.target))
  }
}

// Drawn pairs are too few to give the totals at which rounding would break a tie.
test "phrases that were seen once are ranked rightly, whatever their totals" {
  var pairs = List<Pair>()
  for sources in 1..=15 {
    for targets in 1..=15 {
      name = "{sources}/{targets}"
      pairs.push(Pair.of_words(name, name))
      pairs += List.filled(sources - 1, Pair.of_words(name, "other-{name}"))
      pairs += List.filled(targets - 1, Pair.of_words("other-{name}", name))
    }
  }

  phrases = train(pairs, Options { unlinked_chance: 0.0 }).phrase_table(pairs)
  expect phrases.size == Set.of(pairs).size and is_ranked(phrases, pairs)
}

// Consistency is the product of a phrase's two shares, which this keeps as an exact fraction.
fn is_ranked(phrases: [Phrase], extracted: [Pair]) -> Bool {
  for at in 1..phrases.size {
    (a, b) = (phrases[at - 1], phrases[at])
    (a_above, a_below) = consistency(a, extracted)
    (b_above, b_below) = consistency(b, extracted)
    if (b.count, b_above * a_below, a.source, a.target)
        >= (a.count, a_above * b_below, b.source, b.target) {
      return false
    }
  }

  true
}

fn consistency(phrase: Phrase, extracted: [Pair]) -> (Int, Int) {
  sources = extracted.count(one => one.source == phrase.source)
  targets = extracted.count(one => one.target == phrase.target)
  (phrase.count * phrase.count, sources * targets)
}

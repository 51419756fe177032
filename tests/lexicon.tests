import wordalign { Entry, Options, Pair, train }
import ./corpora { Sketches, Word, books, is_close, pairs_of }

fn shown(entries: [Entry]) -> Text {
  entries.map(entry => "{entry.source}={entry.target}").join(" ")
}

fn shared_pairs(pairs: [Pair], entry: Entry) -> Int {
  pairs.count(pair => pair.source.has(entry.source) and pair.target.has(entry.target))
}

test "the right translations come first" {
  model = train(books())
  expect Set.of(model.lexicon(min_score: 0.3).map(entry => shown([entry])))
    == Set<Text>.of(["the=das", "book=buch", "house=haus", "a=ein"])
  expect shown(model.translations("the")) == "the=das the=haus the=buch"
  expect shown(model.translations("the", min_score: 0.3)) == "the=das"
}

test "one stray pair ranks below a translation that's usual but not certain" {
  pairs = [Pair.of_words("typo", "Z99"), Pair.of_words("xray", "X21")]
    + List.filled(8, Pair.of_words("xray", "X20"))
  expect shown(train(pairs).lexicon()) == "xray=X20 typo=Z99 xray=X21"
}

test "one stray pair scores no more than a half, however often its tokens were seen" {
  (stray, others) = each(
    // They're repeated within the pair.
    (Pair.of_words("ha ha ha ha ha ha", "ja ja ja ja ja ja"), List<Pair>()),
    // They're usually across from nothing.
    (
      Pair.of_words("note", "FEE"),
      List.filled(50, Pair.of_words("note", "")) + List.filled(50, Pair.of_words("", "FEE")),
    ),
    // One usually has no counterpart, beside words that account for their codes.
    (
      Pair.of_words("routine", "Z99"),
      List.filled_by(20, at => Pair.of_words("item{at}", "C{at}"))
        + List.filled_by(20, at => Pair.of_words("routine item{at}", "C{at}")),
    ),
  )

  entry = train(others + [stray]).entry(stray.source[0], stray.target[0])
  expect entry is some(found) and found.score <= 0.5
}

// The limit is 1/2 for one pair, 2/3 for two, and so on.
test "no entry scores more than the number of pairs behind it allows" (sketches: Sketches) {
  pairs = pairs_of(sketches)
  options = Options { rounds: each(0, 5, 50), position_preference: each(0.0, 4.0) }
  for entry in train(pairs, options).lexicon() {
    shared = shared_pairs(pairs, entry)
    expect entry.score <= F64(shared) / F64(shared + 1)
  }
}

test "an unknown token has no translations, and an empty model no lexicon" {
  expect train(books()).translations("das").is_empty()
  expect train([]).lexicon().is_empty()
}

test "ties are sorted by their tokens, and a score that equals the minimum is kept" {
  expect shown(train([Pair.of_words("b a", "y x")]).lexicon()) == "a=x a=y b=x b=y"
  expect shown(train([Pair.of_words("a", "x")]).lexicon(min_score: 0.5)) == "a=x"
}

test "the lexicon ranks all of the tokens that were seen together, once each" (sketches: Sketches) {
  pairs = pairs_of(sketches)
  model = train(pairs, Options { position_preference: each(0.0, 4.0) })
  lexicon = model.lexicon()
  expect lexicon.is_sorted_by(entry => -entry.score)
  for entry in lexicon {
    discount = 1.0 - 1.0 / F64(shared_pairs(pairs, entry) + 1)
    expect is_close(entry.score, (entry.forward * entry.backward).sqrt() * discount)
  }

  expect model.lexicon(min_score: 0.3) == lexicon.filter(entry => entry.score >= 0.3)
  for source in Word.all {
    translations = model.translations(source.name)
    expect translations == lexicon.filter(entry => entry.source == source.name)
    for target in Word.all {
      were_together =
        pairs.any(pair => pair.source.has(source.name) and pair.target.has(target.name))
      listed = translations.filter(entry => entry.target == target.name)
      expect listed.size == Int(were_together)
      expect listed.first() == model.entry(source.name, target.name)
    }
  }
}

import wordalign { Entry, Options, Pair, train }
import ./corpora { Sketches, Word, books, is_close, pairs_of }

fn shown(entries: [Entry]) -> Text {
  entries.map(entry => "{entry.source}={entry.target}").join(" ")
}

test "the right translations come first" {
  model = train(books())
  expect Set.of(model.lexicon(min_score: 0.5).map(entry => shown([entry])))
    == Set<Text>.of(["the=das", "book=buch", "house=haus", "a=ein"])
  expect shown(model.translations("the")) == "the=das the=haus the=buch"
  expect shown(model.translations("the", min_score: 0.5)) == "the=das"
}

test "an unknown token has no translations, and an empty model no lexicon" {
  expect train(books()).translations("das").is_empty()
  expect train([]).lexicon().is_empty()
}

test "ties are sorted by their tokens, and a score that equals the minimum is kept" {
  expect shown(train([Pair.of_words("b a", "y x")]).lexicon()) == "a=x a=y b=x b=y"
  expect shown(train([Pair.of_words("a", "x")]).lexicon(min_score: 1.0)) == "a=x"
}

test "the lexicon ranks all of the tokens that were seen together, once each" (sketches: Sketches) {
  pairs = pairs_of(sketches)
  model = train(pairs, Options { position_preference: each(0.0, 4.0) })
  lexicon = model.lexicon()
  expect lexicon.is_sorted_by(entry => -entry.score)
  expect lexicon.all(entry => is_close(entry.score * entry.score, entry.forward * entry.backward))
  expect model.lexicon(min_score: 0.3) == lexicon.filter(entry => entry.score >= 0.3)
  for source in Word.all {
    translations = model.translations(source.name)
    expect translations == lexicon.filter(entry => entry.source == source.name)
    for target in Word.all {
      were_together =
        pairs.any(pair => pair.source.has(source.name) and pair.target.has(target.name))
      listed = translations.filter(entry => entry.target == target.name)
      expect listed.size == Int(were_together)
      expect listed.first() == model.entry(source.name, target.name)
    }
  }
}

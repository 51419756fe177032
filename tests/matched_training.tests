import wordalign { Link, Model, Options, Pair, train, train_annotated }
import ./corpora { Annotations, Sketches, Word, glossary_of, hand, is_close, pairs_of }
import ./textbook_checks { Reference, Rounds }

fn numbers(model: Model) -> Text {
  model.lexicon()
    .map(entry => "{entry.source}={entry.target} {entry.forward} {entry.backward} {entry.score}")
    .join(", ")
}

test "one hand match teaches both its own tokens and the rest" {
  pair = Pair.of_words("a b", "x y")
  model = train_annotated([pair.annotated([hand(0, 1, 1, 2)])])
  expect numbers(model) == "a=y 1 1 0.5, b=x 1 1 0.5, a=x 0 0 0, b=y 0 0 0"
  expect "{model.align(pair)}" == "0-1 1-0"
  expect "{train([pair]).align(pair)}" == "0-0 1-1"
}

test "a token with only matched tokens across from it learns nothing, even if it must be linked" {
  annotated = Pair.of_words("the disk", "platte").annotated([hand(1, 2, 0, 1)])
  model = train_annotated([annotated], Options { unlinked_chance: each(0.0, 0.08) })
  expect numbers(model) == "disk=platte 1 1 0.5, the=platte 0 0 0"
  expect "{model.align(annotated.pair)}" == "1-0"
}

test "other pairs can outweigh a hand match, but not a glossary entry" {
  pair = Pair.of_words("a b", "x y")
  corrected = pair.annotated([hand(0, 1, 1, 2)])
  others = List.filled(10, Pair.of_words("a", "x")) + List.filled(10, Pair.of_words("b", "y"))
  model = train_annotated(others.map(other => other.annotated([])) + [corrected])
  expect model.align_annotated(corrected).links.has(Link { source: 0, target: 1 })
  expect "{model.align(pair)}" == "0-0 1-1"
  expect "{train(others, glossary: glossary_of("a = y")).align(pair)}" == "0-1"
}

test "with no rounds, matches leave all links equally likely" {
  pair = Pair.of_words("a b", "x y")
  options = Options { rounds: 0 }
  expect train_annotated([pair.annotated([hand(0, 1, 1, 2)])], options).lexicon()
    == train([pair], options).lexicon()
}

test "with matches, both directions train and choose as the textbook does" (
  annotations: Annotations,
  rounds: Rounds,
) {
  annotated = annotations.map(one => one.annotated())
  options = Options { rounds, unlinked_chance: each(0.0, 0.3), position_preference: each(0.0, 4.0) }
  model = train_annotated(annotated, options)
  reference = Reference.of_annotated(annotated, options)
  reference.expect_entries(model)
  for one in annotated { reference.expect_choices(one, model.choices_annotated(one)) }
}

test "with matches, extreme options still give probabilities" (annotations: Annotations) {
  options = Options {
    rounds: 300,
    unlinked_chance: each(0.0, 5e-324, 0.9999999999999999),
    position_preference: each(0.0, 100.0),
  }

  model = train_annotated(annotations.map(one => one.annotated()), options)
  for source in Word.all {
    total = model.translations(source.name).sum(entry => entry.forward)
    expect total == 0.0 or is_close(total, 1.0)
  }
}

// Each pair's matches cross it from end to end, or leave some tokens with nothing unmatched across
// from them, so the only ways left to share a token are the least likely ones.
test "with matches, extreme options give probabilities for long and lopsided pairs too" {
  long = List.filled_by(40, at => "w{at % 13}")
  both = Pair { source: long, target: long.reversed() }
  pairs = [
    both.annotated([hand(0, 1, 39, 40), hand(39, 40, 0, 1)]),
    both.annotated([hand(1, 40, 0, 39)]),
    both.annotated([hand(0, 1, 0, 40)]),
    Pair { source: ["w0"], target: long }.annotated([hand(0, 1, 39, 40)]),
    Pair { source: [], target: long }.annotated([]),
  ]

  options = Options {
    rounds: 300,
    unlinked_chance: each(0.0, 5e-324, 1e-200, 0.9999999999999999),
    position_preference: each(0.0, 100.0),
  }

  lexicon = train_annotated(pairs, options).lexicon()
  expect is_close(lexicon.sum(entry => entry.forward), 13.0)
  expect is_close(lexicon.sum(entry => entry.backward), 13.0)
}

test "pairs with no hand matches train as plain ones do, to the last digit" (sketches: Sketches) {
  pairs = pairs_of(sketches)
  options = Options { position_preference: each(0.0, 4.0) }
  expect train_annotated(pairs.map(pair => pair.annotated([])), options).lexicon()
    == train(pairs, options).lexicon()
}

import wordalign {
  Model, Options, Pair, PhraseOptions, PositionPreference, Probability, UnlinkedChance, train,
}
import ./corpora { Sketches, Word, books, is_close, pairs_of }
import ./textbook_checks { Reference, Rounds }

fn forward(model: Model, source: Str, target: Str) -> Text {
  entry = model.entry(source, target) else return "none"
  entry.forward.to_fixed(4)
}

// The figures are from the worked example in Koehn's Statistical Machine Translation.
test "all links start out equally likely, and each round sharpens them" {
  (rounds, expected) = each(
    (0, "0.2500 0.2500 0.2500 0.2500"),
    (1, "0.5000 0.2500 0.5000 0.5000"),
    (2, "0.6364 0.1818 0.5714 0.4286"),
    (3, "0.7479 0.1208 0.6534 0.3466"),
  )

  model = train(books(), Options { rounds, unlinked_chance: 0.0 })
  found = [("the", "das"), ("the", "buch"), ("house", "haus"), ("house", "das")]
  expect found.map(((source, target)) => forward(model, source, target)).join(" ") == expected
}

test "tokens that were never seen together have no entry" {
  model = train(books())
  expect model.entry("house", "buch") is none and model.entry("das", "the") is none
  expect train([]).entry("the", "das") is none
}

test "words are split at whitespace, and otherwise left alone" {
  expect Pair.of_words(" The\thouse. ", "") == Pair { source: ["The", "house."], target: [] }
}

test "only a preference for similar positions can part words that always come together" {
  pairs = [Pair.of_words("buenos dias", "good morning")]
  ignoring = train(pairs)
  expect forward(ignoring, "buenos", "good") == "0.5000"
  expect forward(ignoring, "buenos", "morning") == "0.5000"

  preferring = train(pairs, Options { position_preference: 4.0 })
  expect preferring.entry("buenos", "good") is some(entry) and entry.forward > 0.99
}

test "extreme options still give probabilities" (sketches: Sketches) {
  options = Options {
    rounds: 300,
    unlinked_chance: each(0.0, 5e-324, 0.9999999999999999),
    position_preference: each(0.0, 100.0),
  }

  model = train(pairs_of(sketches), options)
  for source in Word.all {
    entries = Word.all.filter_map(target => model.entry(source.name, target.name))
    expect entries.all(entry => 0.0 <= entry.forward <= 1.0 and 0.0 <= entry.backward <= 1.0)
    expect entries.is_empty() or is_close(entries.sum(entry => entry.forward), 1.0)
  }

  for target in Word.all {
    entries = Word.all.filter_map(source => model.entry(source.name, target.name))
    expect entries.is_empty() or is_close(entries.sum(entry => entry.backward), 1.0)
  }
}

// After many rounds, most of these probabilities are too small for a float. Dividing by a sum of
// them would give a NaN, and training would panic.
test "extreme options give probabilities for long and lopsided pairs too" {
  long = List.filled_by(40, at => "w{at % 13}")
  pairs = [
    Pair { source: long, target: long.reversed() },
    Pair { source: ["w0"], target: long },
    Pair { source: long, target: ["w1"] },
    Pair { source: [], target: long },
    Pair { source: ["alone"], target: [] },
  ]

  options = Options {
    rounds: 1000,
    unlinked_chance: each(0.0, 5e-324, 1e-200, 0.9999999999999999),
    position_preference: each(0.0, 100.0),
  }

  lexicon = train(pairs, options).lexicon()
  expect is_close(lexicon.sum(entry => entry.forward), 13.0)
  expect is_close(lexicon.sum(entry => entry.backward), 13.0)
}

test "a probability that's out of range or not a number is refused" {
  expect Probability.of(each(-0.1, 1.1, 0.0 / 0.0)) is none
}

test "the options' defaults are those that the README gives" {
  expect Options {} == Options { rounds: 5, unlinked_chance: 0.08, position_preference: 0.0 }
  expect PhraseOptions {} == PhraseOptions { max_size: 7, allows_unlinked_edges: false }
}

test "training again gives the same numbers, to the last digit" (sketches: Sketches) {
  pairs = pairs_of(sketches)
  options = Options { position_preference: each(0.0, 4.0) }
  (first, second) = (train(pairs, options), train(pairs, options))
  expect first.lexicon() == second.lexicon()
  expect first.phrase_table(pairs) == second.phrase_table(pairs)
}

// A thousandth of the width of a tie. An error that grew with the corpus would exceed this in a few
// thousand pairs, long before it changed a link.
fn is_all_but_exact(a: F64, b: F64) -> Bool { (a - b).abs() <= 1e-13 * max(a, b) }

test "repeating a corpus changes none of its probabilities or links" (sketches: Sketches) {
  set_time_limit(120s)
  pairs = pairs_of(sketches)
  options = Options { position_preference: each(0.0, 4.0) }
  once = train(pairs, options)
  repeated = train(pairs.flat_map(pair => List.filled(3000, pair)), options)
  for entry in once.lexicon() {
    other = repeated.entry(entry.source, entry.target) else panic("both saw the same tokens")
    expect is_all_but_exact(entry.forward, other.forward)
    expect is_all_but_exact(entry.backward, other.backward)
  }

  expect repeated.align_all(pairs) == once.align_all(pairs)
}

test "tokens that are equally likely stay so, however many there are" {
  count = 50_000
  model = train(List.filled_by(count, at => Pair.of_words("a a a b", "x{at}")))
  for entry in model.lexicon() { expect is_all_but_exact(entry.forward, 1.0 / F64(count)) }
}

test "an option that's out of range or not a number is refused" {
  expect UnlinkedChance.of(each(-0.1, 1.0, 0.0 / 0.0)) is none
  expect PositionPreference.of(each(-1.0, 100.5, 0.0 / 0.0)) is none
}

test "both directions agree with the textbook's way of training" (
  sketches: Sketches,
  rounds: Rounds,
) {
  pairs = pairs_of(sketches)
  options = Options { rounds, unlinked_chance: each(0.0, 0.3), position_preference: each(0.0, 4.0) }
  Reference(pairs, options).expect_entries(train(pairs, options))
}

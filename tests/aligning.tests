import wordalign { Options, Pair, train }
import ./corpora { Sentence, Sketches, books, linked, pair_of, pairs_of }
import ./textbook_checks { Reference }

fn linked_by_books(source: Str, target: Str) -> Text { linked(train(books()), source, target) }

test linked_by_books {
  "the house", "das haus"                   => "0-0 1-1"
  "a house", "haus ein"                     => "0-1 1-0"
  // Tokens that are new, or were never seen together, stay unlinked.
  "the old house", "das alte haus"          => "0-0 2-2"
  "house", "buch"                           => ""
  "the house", ""                           => ""
  "", "das haus"                            => ""
  // Each copy of a repeated word takes the nearest copy of its translation.
  "the house the book", "das haus das buch" => "0-0 1-1 2-2 3-3"
}

test "a tie goes to the earlier of two equally near tokens, or to staying unlinked" {
  pairs = [Pair.of_words("a", "x")]
  expect "{train(pairs).choices(Pair.of_words("a a", "x")).forward}" == "0-0"
  expect train(pairs, Options { unlinked_chance: 0.5 }).align(pairs[0]).links.is_empty()
}

// Tokens that only come together are equally likely, but a's probabilities are sums of three
// shares, and so round differently from b's.
test "a tie is settled by position, however its probabilities round" {
  pair = Pair.of_words("a a a b", "w x y z z")
  expect "{train([pair]).choices(pair).forward}" == "0-0 1-1 1-2 2-3 3-4"
}

// Rounding errors build up over the copies, and then over the rounds.
test "a tie is settled by position, however often its pair was seen" {
  set_time_limit(120s)
  pair = Pair.of_words("a a a b", "w x y z z")
  model = train(List.filled(300_000, pair), Options { rounds: 20 })
  expect "{model.choices(pair).forward}" == "0-0 1-1 1-2 2-3 3-4"
}

test "a token that's just as likely to be unlinked stays so, however its probabilities round" {
  size = each(1..20)
  pair = Pair { source: List.filled_by(size, at => "s{at}"), target: ["x", "y", "z"] }
  options = Options { unlinked_chance: 1.0 / F64(size + 1) }
  expect train([pair], options).choices(pair).forward.links.is_empty()
}

test "a partner that's only slightly likelier than staying unlinked is chosen" {
  pairs = [Pair.of_words("a", "x")]
  expect "{train(pairs, Options { unlinked_chance: 0.499999999 }).align(pairs[0])}" == "0-0"
}

test "a model that was trained on nothing links nothing" {
  expect train([]).align(Pair.of_words("the house", "das haus")).links.is_empty()
}

test "several words can share one code, and a higher unlinked chance leaves spare words none" {
  pairs = [
    Pair.of_words("routine blood panel", "B10"),
    Pair.of_words("routine xray", "X20"),
    Pair.of_words("routine", ""),
    Pair.of_words("xray routine", "X20"),
    Pair.of_words("blood panel xray", "X20 B10"),
  ]

  // A third of these words have no counterpart, which is far more than the default allows for.
  expect train(pairs).align_all(pairs).map(alignment => "{alignment}")
    == ["0-0 1-0 2-0", "0-0 1-0", "", "0-0 1-0", "0-1 1-1 2-0"]
  expect train(pairs, Options { unlinked_chance: 0.4 })
      .align_all(pairs)
      .map(alignment => "{alignment}")
    == ["1-0 2-0", "1-0", "", "0-0", "0-1 1-1 2-0"]
}

test "each direction chooses what the textbook finds most likely" (
  sketches: Sketches,
  source: Sentence,
  target: Sentence,
) {
  pairs = pairs_of(sketches)
  options = Options { unlinked_chance: each(0.0, 0.3), position_preference: each(0.0, 4.0) }
  model = train(pairs, options)
  reference = Reference(pairs, options)
  for pair in pairs + [pair_of(source, target)] {
    reference.expect_choices(pair.annotated([]), model.choices(pair))
  }
}

test "only tokens that were seen together are linked" (
  sketches: Sketches,
  source: Sentence,
  target: Sentence,
) {
  pairs = pairs_of(sketches)
  pair = pair_of(source, target)
  model = train(pairs, Options { rounds: each(0, 5), unlinked_chance: each(0.0, 0.08) })
  for link in model.align(pair).links {
    expect pairs.any(
      seen => seen.source.has(pair.source[link.source])
        and seen.target.has(pair.target[link.target])
    )
  }
}

test "training again gives the same links, one at a time or all at once" (sketches: Sketches) {
  pairs = pairs_of(sketches)
  model = train(pairs)
  expect train(pairs).align_all(pairs) == pairs.map(pair => model.align(pair))
}

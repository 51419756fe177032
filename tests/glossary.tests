import wordalign { EmptyTerm, Glossary, Pair, PhrasePair, train, train_annotated }
import ./corpora { books, glossary_of, hand, span, written }

fn matched(entries: Str, source: Str, target: Str) -> Text {
  written(train([], glossary: glossary_of(entries)).matches(Pair.of_words(source, target)))
}

test matched {
  // Occurrences are matched in order, and only if both sides have equally many.
  "a = x", "a b a", "x x y"                       => "0..1=0..1 glossary, 2..3=1..2 glossary"
  "a = x", "a b a", "x y"                         => ""
  "a = x", "x", "a"                               => ""
  // They're found from the left, without overlap.
  "ha ha = ja", "ha ha ha", "ja"                  => "0..2=0..1 glossary"
  // The longest entry goes first, counting both terms, and then the one that was given first.
  "a b = x, a = x y z", "a b", "x y z"            => "0..1=0..3 glossary"
  "a = y, a = x", "a", "x y"                      => "0..1=1..2 glossary"
  // A term can't reach across a matched token, and an occurrence that has one isn't counted.
  "a c = x, b = y y y", "a b c", "x y y y"        => "1..2=1..4 glossary"
  "a a = x, b a = y y", "b a a a", "x y y"        => "0..2=1..3 glossary, 2..4=0..1 glossary"
  // The repeat would match, if it were tried.
  "a b = x, b c = y, a b = x", "a b c a b", "y x" => "1..3=0..1 glossary"
}

test "the longer of two entries is matched, linked and carried as a whole" {
  model = train(books(), glossary: glossary_of("disk = platte, hard disk = feste platte"))
  pair = Pair.of_words("the hard disk", "das feste platte")
  expect written(model.matches(pair)) == "1..3=1..3 glossary"

  alignment = model.align(pair)
  expect "{alignment}" == "0-0 1-1 1-2 2-1 2-2"
  expect alignment.carry(span(1, 3)) == :placed(span(1, 3))
  expect alignment.carry(span(2, 3)) == :entangled(span(1, 3))
  expect alignment.phrases() == [span(0, 1), span(0, 3), span(1, 3)].list()
    .map(both => PhrasePair { source: both, target: both })

  expect written(model.matches(Pair.of_words("disk hard disk", "feste platte platte")))
    == "0..1=2..3 glossary, 1..3=0..2 glossary"
}

test "a glossary links a model that was trained on nothing, and adds nothing to its lexicon" {
  model = train([], glossary: glossary_of("ha ha = ja"))
  expect "{model.align(Pair.of_words("ha ha ha", "ja"))}" == "0-0 1-0"
  expect model.lexicon().is_empty() and model.entry("ha", "ja") is none
}

test "a hand match goes before the glossary" {
  glossary = glossary_of("book = buch")
  corrected = Pair.of_words("the book", "das buch").annotated([hand(1, 2, 0, 1)])
  model = train(books(), glossary: glossary)
  expect written(model.matches_annotated(corrected)) == "1..2=0..1 hand"
  expect "{model.align_annotated(corrected)}" == "1-0"

  trained = train_annotated([corrected], glossary: glossary)
  expect trained.entry("book", "buch") is some(entry) and entry.score == 0.0
  expect written(trained.matches(corrected.pair)) == "1..2=1..2 glossary"
}

test "a term of several tokens is a phrase only as a whole" {
  pairs = [
    Pair.of_words("the password", "le mot de passe"),
    Pair.of_words("new password", "nouveau mot de passe"),
  ]

  model = train(pairs, glossary: glossary_of("password = mot de passe"))
  for alignment in model.align_all(pairs) { expect "{alignment}" == "0-0 1-1 1-2 1-3" }
  [phrase] = model.phrase_table(pairs, min_count: 2) else panic("there should be just one")
  expect phrase.source == ["password"] and phrase.target == ["mot", "de", "passe"]
  expect phrase.count == 2 and phrase.forward == 1.0 and phrase.backward == 1.0
}

test "an entry with an empty term is refused" {
  entry = each(Pair.of_words("a", ""), Pair.of_words("", "x"), Pair.of_words("", ""))
  _ = Glossary.new([Pair.of_words("b", "y"), entry, Pair.of_words("c d e", "")]) catch error {
    expect error == EmptyTerm { index: 1, entry }
    return
  }

  panic("it was accepted")
}

test "a refusal says which entry is wrong" {
  expect "{EmptyTerm { index: 3, entry: Pair.of_words("a b", "") }}"
    == `glossary entry 3, "a b" = "", has an empty term`
}

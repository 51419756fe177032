import wordalign { Copies, Options, Pair, train }
import ./corpora { books, glossary_of, hand, is_close, linked, written }

test "placeholders and numbers are linked to their twins if copies are on" {
  (copies, links) = each(
    (Copies.off, "0-0 2-1"),
    (Copies.on, "0-0 1-2 2-1 3-3"),
    (Copies.all_but(["42"]), "0-0 1-2 2-1"),
  )

  model = train(books(), copies: copies)
  expect linked(model, "the %s book 42", "das buch %s 42") == links
  expect model.translations("%s").is_empty()
}

test "copies are off by default" {
  expect train(books()).matches(Pair.of_words("%s", "%s")).is_empty()
}

test "a repeated token is matched in order, and only if both sides have equally many" {
  model = train([], copies: :on)
  expect linked(model, "%s of %s", "%s von %s") == "0-0 2-2"
  expect written(model.matches(Pair.of_words("%s of %s", "%s von %s")))
    == "0..1=0..1 copy, 2..3=2..3 copy"
  expect model.matches(Pair.of_words("%s of %s", "%s")).is_empty()
  expect linked(model, "%s of %s", "%s") == ""
}

test "a hand match can leave equally many of a repeated token, which are then copied" {
  model = train([], copies: :on)
  pair = Pair.of_words("%s of %s", "de %s")
  expect model.matches(pair).is_empty() and model.align(pair).links.is_empty()

  annotated = pair.annotated([hand(0, 1, 0, 1)])
  expect written(model.matches_annotated(annotated)) == "0..1=0..1 hand, 2..3=1..2 copy"
  expect "{model.align_annotated(annotated)}" == "0-0 2-1"
}

test "the glossary goes before copies, and an exception doesn't apply to it" {
  copies = each(Copies.on, Copies.all_but(["file"]))
  model = train([], glossary: glossary_of("file = datei"), copies: copies)
  expect linked(model, "file", "file datei") == "0-1"
}

// x gives 0.4 of itself to a and 0.6 to being unlinked, and y gives 0.8 to a.
test "in training, a matched token's chance goes to being unlinked" {
  pairs = [Pair.of_words("a N", "x N"), Pair.of_words("a", "y")]
  model = train(pairs, Options { rounds: 1, unlinked_chance: 0.2 }, copies: :on)
  (source, target, expected) =
    each(("a", "x", 1.0 / 3.0), ("a", "y", 2.0 / 3.0), ("a", "N", 0.0), ("N", "N", 1.0))
  expect model.entry(source, target) is some(entry) and is_close(entry.forward, expected)
}

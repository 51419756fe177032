import wordalign { Copies, Fillers, Options, Pair, Phrase, PhraseOptions, train, train_annotated }
import ./corpora {
  Annotation, Annotations, Sketches, Word, books, glossary_of, hand, linked, pairs_of, span,
  written,
}
import ./textbook_checks { Reference }

fn files() -> List<Pair> {
  [
    Pair.of_words("open file", "ouvrir le fichier"),
    Pair.of_words("close file", "fermer le fichier"),
    Pair.of_words("open", "ouvrir"),
    Pair.of_words("close", "fermer"),
  ]
}

test "a mark on a noun isn't carried to its article, if that's a filler" {
  pair = Pair.of_words("open file", "ouvrir le fichier")
  plain = train(files()).align(pair)
  expect "{plain}" == "0-0 1-1 1-2"
  expect plain.carry(span(1, 2)) == :placed(span(1, 3))

  alignment = train(files(), fillers: Fillers { target: ["le"] }).align(pair)
  expect "{alignment}" == "0-0 1-2"
  expect alignment.carry(span(1, 2)) == :placed(span(2, 3))
  expect alignment.carry(span(0, 2)) == :placed(span(0, 3))
  expect alignment.flipped().carry(span(1, 2)) == :unplaced
}

test "a filler keeps its entries in the lexicon" {
  model = train(files(), fillers: Fillers { target: ["le"] })
  expect model.lexicon() == train(files()).lexicon()
  expect model.lexicon().any(entry => entry.source == "file" and entry.target == "le")
}

test "a filler can lie inside a phrase of the table, but not at its edge" {
  phrases = train(files(), fillers: Fillers { target: ["le"] }).phrase_table(files(), min_count: 1)
  expect phrases.map(one => "{one.source.join(" ")}={one.target.join(" ")} {one.count}") == [
    "close=fermer 2",
    "file=fichier 2",
    "open=ouvrir 2",
    "close file=fermer le fichier 1",
    "open file=ouvrir le fichier 1",
  ]
}

test "a filler can lie at a phrase's edge, if unlinked edges are allowed" {
  model = train(files(), fillers: Fillers { target: ["le"] })
  options = PhraseOptions { max_size: 2, allows_unlinked_edges: true }
  expect model.phrase_table(files(), 2, options) == [
    Phrase { source: ["close"], target: ["fermer"], count: 2, forward: 2.0 / 3.0, backward: 1.0 },
    Phrase { source: ["open"], target: ["ouvrir"], count: 2, forward: 2.0 / 3.0, backward: 1.0 },
    Phrase { source: ["file"], target: ["fichier"], count: 2, forward: 0.5, backward: 1.0 },
    Phrase { source: ["file"], target: ["le", "fichier"], count: 2, forward: 0.5, backward: 1.0 },
  ]
}

test "a minimum count below 1 acts as 1, and a maximum size of 0 gives no phrases" {
  model = train(files(), fillers: Fillers { target: ["le"] })
  phrases = model.phrase_table(files(), min_count: each(0, -1))
  expect phrases.size == 5 and phrases == model.phrase_table(files(), min_count: 1)
  expect model.phrase_table(files(), options: PhraseOptions { max_size: 0 }).is_empty()
}

test "a filler for the other side, in another case, repeated or unknown does nothing" {
  model = train(files(), fillers: Fillers { source: ["le"], target: ["Le", "zz", "zz"] })
  expect linked(model, "open file", "ouvrir le fichier") == "0-0 1-1 1-2"
}

test "a filler's translation takes its next best partner, unless it's a filler too" {
  one_side = train(books(), fillers: Fillers { source: ["the"] })
  expect linked(one_side, "the house", "das haus") == "1-0 1-1"
  expect linked(one_side, "the book", "das buch") == "1-1"

  both_sides = train(books(), fillers: Fillers { source: ["the"], target: ["das"] })
  expect linked(both_sides, "the house", "das haus") == "1-1"
  expect linked(both_sides, "the book", "das buch") == "1-1"
}

test "the fillers in an item's description get no billing code" {
  pairs = [
    Pair.of_words("box of gloves", "G1"),
    Pair.of_words("box of masks", "M2"),
    Pair.of_words("gloves", "G1"),
    Pair.of_words("masks", "M2"),
  ]

  plain = train(pairs).align(pairs[0])
  expect "{plain}" == "0-0 1-0 2-0"
  expect plain.carry(span(2, 3)) == :entangled(span(0, 1))

  model = train(pairs, fillers: Fillers { source: ["box", "of"] })
  expect linked(model, "box of gloves", "G1") == "2-0"
  expect model.align(pairs[0]).carry(span(2, 3)) == :placed(span(0, 1))
  expect linked(model, "box of", "G1") == ""
}

test "a filler keeps its place, so a tie goes by the positions of the whole pair" {
  model = train([Pair.of_words("a", "x f")], fillers: Fillers { target: ["f"] })
  choices = model.choices(Pair.of_words("a a", "f f f x"))
  expect "{choices.forward}" == "1-3"
  expect "{choices.backward}" == "0-3 1-3"
}

test "a filler is linked as part of a glossary's match, and nowhere else in the pair" {
  pairs = [Pair.of_words("list", "liste de"), Pair.of_words("database", "base de données")]
  glossary = glossary_of("database = base de données")
  model = train(pairs, glossary: glossary, fillers: Fillers { target: ["de"] })
  alignment = model.align(Pair.of_words("database list", "liste de base de données"))
  expect "{alignment}" == "0-2 0-3 0-4 1-0"
  expect alignment.carry(span(0, 1)) == :placed(span(2, 5))
}

test "a glossary's term isn't found across a filler" {
  glossary = glossary_of("password = mot passe")
  model = train([], glossary: glossary, fillers: Fillers { target: ["de"] })
  parted = Pair.of_words("password", "mot de passe")
  expect model.matches(parted).is_empty() and model.align(parted).links.is_empty()

  whole = Pair.of_words("password", "de mot passe")
  expect written(model.matches(whole)) == "0..1=1..3 glossary"
  expect "{model.align(whole)}" == "0-1 0-2"
}

test "a hand match links a filler, but what it teaches doesn't" {
  pair = Pair.of_words("the house", "das haus")
  corrected = pair.annotated([hand(0, 1, 0, 1)])
  model = train_annotated([corrected], fillers: Fillers { source: ["the"], target: ["das"] })
  expect "{model.align_annotated(corrected)}" == "0-0 1-1"
  expect "{model.align(pair)}" == "1-1"
}

test "a filler isn't matched with its copy, whether or not it's an exception too" {
  copies = each(Copies.on, Copies.all_but(["a"]))
  model = train([], copies: copies, fillers: Fillers { source: ["a"], target: ["a"] })
  expect linked(model, "a 1", "a 1") == "1-1"
  expect linked(model, "a file was deleted", "un fichier a été supprimé") == ""
}

test "a filler of either side isn't copied, but can be matched by hand or by the glossary" {
  (source, target): (List<Text>, List<Text>) = each((["a"], []), ([], ["a"]), (["a"], ["a"]))
  fillers = Fillers { source, target }
  pair = Pair.of_words("a %s", "%s a")
  model = train([], copies: :on, fillers: fillers)
  expect written(model.matches(pair)) == "1..2=0..1 copy" and "{model.align(pair)}" == "1-0"
  expect "{model.align_annotated(pair.annotated([hand(0, 1, 1, 2)]))}" == "0-1 1-0"

  told = train([], glossary: glossary_of("a = a"), copies: :on, fillers: fillers)
  expect "{told.align(pair)}" == "0-1 1-0"
}

test "a filler's twin on the other side isn't copied, but can be linked in the usual way" {
  pairs = [Pair.of_words("has", "a")]
  pair = Pair.of_words("has a", "a")
  plain = train(pairs, copies: :on)
  expect written(plain.matches(pair)) == "1..2=0..1 copy" and "{plain.align(pair)}" == "1-0"

  model = train(pairs, copies: :on, fillers: Fillers { source: ["a"] })
  expect model.matches(pair).is_empty() and "{model.align(pair)}" == "0-0"
}

test "training still counts a filler's copies, unless it's an exception too" {
  pair = Pair.of_words("a b", "y a")
  fillers = Fillers { source: ["a"], target: ["a"] }
  model = train([pair], copies: :on, fillers: fillers)
  expect model.lexicon() == train([pair], copies: :on).lexicon()
  expect model.lexicon(min_score: 0.1)
      .map(one => "{one.source}={one.target} {one.forward} {one.backward} {one.score}")
    == ["a=a 1 1 0.5", "b=y 1 1 0.5"]
  expect model.matches(pair).is_empty() and "{model.align(pair)}" == "1-0"
  expect train([pair], copies: :all_but(["a"]), fillers: fillers).lexicon()
    == train([pair]).lexicon()
}

// A longer list would leave few of the five words to link.
type Listed = List<Word> where it.size <= 2

fn fillers_of(source: Listed, target: Listed) -> Fillers {
  Fillers { source: source.map(word => copy word.name), target: target.map(word => copy word.name) }
}

test "around fillers and matches, each direction chooses what the textbook does" (
  sketches: Sketches,
  annotation: Annotation,
  source: Listed,
  target: Listed,
) {
  pairs = pairs_of(sketches)
  options = Options { unlinked_chance: each(0.0, 0.3), position_preference: each(0.0, 4.0) }
  fillers = fillers_of(source, target)
  model = train(pairs, options, fillers: fillers)
  reference = Reference(pairs, options, fillers)
  for one in pairs.map(pair => pair.annotated([])) + [annotation.annotated()] {
    reference.expect_choices(one, model.choices_annotated(one))
  }
}

test "fillers take away only their own copies, and leave the lexicon the same to the last digit" (
  annotations: Annotations,
  source: Listed,
  target: Listed,
) {
  annotated = annotations.map(one => one.annotated())
  pairs = annotated.map(one => one.pair)
  options = Options { position_preference: 4.0 }
  glossary = glossary_of("a = b, c d = e")
  copies = each(Copies.off, Copies.on, Copies.all_but(["b"]))
  fillers = fillers_of(source, target)
  expect train(pairs, options, glossary, copies, fillers).lexicon()
    == train(pairs, options, glossary, copies).lexicon()

  model = train_annotated(annotated, options, glossary, copies, fillers)
  plain = train_annotated(annotated, options, glossary, copies)
  expect model.lexicon() == plain.lexicon()
  listed = fillers.source + fillers.target
  for one in annotated {
    expect model.matches_annotated(one) == plain.matches_annotated(one).filter(
      found => found.origin is not :copy or not listed.has(one.pair.source[found.source.start])
    )
  }
}

test "no filler is linked in a plain pair, whatever hand matches taught about it" (
  annotations: Annotations,
  source: Listed,
  target: Listed,
) {
  annotated = annotations.map(one => one.annotated())
  pairs = annotated.map(one => one.pair)
  options = Options { rounds: each(0, 5), unlinked_chance: each(0.0, 0.08) }
  fillers = fillers_of(source, target)
  for at, alignment in train_annotated(annotated, options, fillers: fillers).align_all(pairs) {
    for link in alignment.links {
      expect not fillers.source.has(pairs[at].source[link.source])
      expect not fillers.target.has(pairs[at].target[link.target])
    }
  }
}

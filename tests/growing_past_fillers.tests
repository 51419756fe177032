import random
import wordalign { Alignment, Fillers, Link, Model, Options, Pair, Span, train }
import ./corpora { drawn_pair, glossary_of, hand, span, with_drawn_match }

fn password() -> Pair { Pair.of_words("password", "mot de passe") }

fn password_model() -> Model { train([password()], fillers: Fillers { target: ["de"] }) }

test "a mark is carried to the whole of a term that has a filler inside it" {
  model = password_model()
  choices = model.choices(password())
  expect "{choices.forward}" == "0-0 0-2" and "{choices.backward}" == "0-0"

  alignment = model.align(password())
  expect "{alignment}" == "0-0 0-2"
  expect alignment.carry(span(0, 1)) == :placed(span(0, 3))
  expect model.phrase_table([password()], min_count: 1)
      .map(one => "{one.source.join(" ")}={one.target.join(" ")}")
    == ["password=mot de passe"]
}

test "a source filler is passed over too" {
  pair = Pair.of_words("mot de passe", "password")
  expect "{train([pair], fillers: Fillers { source: ["de"] }).align(pair)}" == "0-0 2-0"
}

test "several fillers in a row are passed over" {
  pair = Pair.of_words("pin", "code de la carte")
  expect "{train([pair], fillers: Fillers { target: ["de", "la"] }).align(pair)}" == "0-0 0-3"
  expect "{train([pair], fillers: Fillers { target: ["de"] }).align(pair)}" == "0-0 0-2 0-3"
}

test "an unlinked token that isn't a filler isn't passed over" {
  expect "{password_model().align(Pair.of_words("password", "mot zz passe"))}" == "0-0"
}

test "a filler that's part of a match isn't passed over" {
  pair = Pair.of_words("password zz of", "mot de passe")
  expect "{password_model().align(pair)}" == "0-0 0-2"
  expect "{password_model().align_annotated(pair.annotated([hand(2, 3, 1, 2)]))}" == "0-0 2-1"
}

test "growing from two directions of your own passes over nothing" {
  (first, last) = (Link { source: 0, target: 0 }, Link { source: 0, target: 2 })
  grown = Alignment.grow(Alignment.new(1, 3, [first, last]), Alignment.new(1, 3, [first]))
  expect "{grown}" == "0-0"
}

// The positions that are left once the fillers outside matches have been taken out.
fn remaining(tokens: [Text], fillers: [Text], matched: [Span]) -> List<Int> {
  List
    .filled_by(tokens.size, at => at)
    .filter(at => not fillers.has(tokens[at]) or matched.any(one => one.start <= at < one.end))
}

fn renumbered(found: Alignment, sources: [Int], targets: [Int]) -> Alignment {
  Alignment.new(sources.size, targets.size, found.links.map(link => Link {
    source: sources.find(link.source) else panic("a source filler is linked"),
    target: targets.find(link.target) else panic("a target filler is linked"),
  }))
}

test "a model's links grow as they would with the unmatched fillers taken out" (seed: u32) {
  var rng = random.new(seed)
  pairs = List.filled_by(20, _ => drawn_pair(edit rng, vocabulary_size: 8))
  fillers = Fillers { source: each([], ["w0", "w1"]), target: each([], ["w1", "w2", "w3"]) }
  options = Options { position_preference: each(0.0, 4.0) }
  model = train(pairs, options, glossary_of("w0 = w2, w4 w1 = w5"), fillers: fillers)
  for pair in pairs {
    one = with_drawn_match(edit rng, pair, source_length: 1, target_length: 2)
    matches = model.matches_annotated(one)
    sources = remaining(pair.source, fillers.source, matches.map(found => found.source))
    targets = remaining(pair.target, fillers.target, matches.map(found => found.target))
    choices = model.choices_annotated(one)
    expect renumbered(model.align_annotated(one), sources, targets) == Alignment.grow(
      renumbered(choices.forward, sources, targets),
      renumbered(choices.backward, sources, targets),
    )

    expect model.align(pair) == model.align_annotated(pair.annotated([]))
  }
}

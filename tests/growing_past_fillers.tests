import wordalign { Alignment, Fillers, Link, Model, Pair, train }
import ./corpora { hand, span }

fn password() -> Pair { Pair.of_words("password", "mot de passe") }

fn password_model() -> Model { train([password()], fillers: Fillers { target: ["de"] }) }

test "a mark is carried to the whole of a term that has a filler inside it" {
  model = password_model()
  choices = model.choices(password())
  expect "{choices.forward}" == "0-0 0-2" and "{choices.backward}" == "0-0"

  alignment = model.align(password())
  expect "{alignment}" == "0-0 0-2"
  expect alignment.carry(span(0, 1)) == :placed(span(0, 3))
  expect model.phrase_table([password()], min_count: 1)
      .map(one => "{one.source.join(" ")}={one.target.join(" ")}")
    == ["password=mot de passe"]
}

test "a source filler is passed over too" {
  pair = Pair.of_words("mot de passe", "password")
  expect "{train([pair], fillers: Fillers { source: ["de"] }).align(pair)}" == "0-0 2-0"
}

test "several fillers in a row are passed over" {
  pair = Pair.of_words("pin", "code de la carte")
  expect "{train([pair], fillers: Fillers { target: ["de", "la"] }).align(pair)}" == "0-0 0-3"
  expect "{train([pair], fillers: Fillers { target: ["de"] }).align(pair)}" == "0-0 0-2 0-3"
}

test "an unlinked token that isn't a filler isn't passed over" {
  expect "{password_model().align(Pair.of_words("password", "mot zz passe"))}" == "0-0"
}

test "a filler that's part of a match isn't passed over" {
  pair = Pair.of_words("password zz of", "mot de passe")
  expect "{password_model().align(pair)}" == "0-0 0-2"
  expect "{password_model().align_annotated(pair.annotated([hand(2, 3, 1, 2)]))}" == "0-0 2-1"
}

test "growing from two directions of your own passes over nothing" {
  (first, last) = (Link { source: 0, target: 0 }, Link { source: 0, target: 2 })
  grown = Alignment.grow(Alignment.new(1, 3, [first, last]), Alignment.new(1, 3, [first]))
  expect "{grown}" == "0-0"
}

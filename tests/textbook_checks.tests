// Compares a model with the textbook's version of it, in both directions.

import wordalign { AnnotatedPair, Choices, Fillers, Match, Model, Options, Pair }
import ./corpora { Word, is_close }
import ./textbook { Table }

pub type Rounds = Int where 0 <= it <= 4

// What the textbook learns from some pairs.
pub type Reference {
  pairs: List<Pair>,
  options: Options,
  fillers: Fillers,
  forward: Table,
  backward: Table,
}

pub fn Reference.new(pairs: [Pair], options: Options, fillers: Fillers = Fillers {}) -> Reference {
  Reference.of_annotated(pairs.map(pair => pair.annotated([])), options, fillers)
}

pub fn Reference.of_annotated(
  annotated: [AnnotatedPair],
  options: Options,
  fillers: Fillers = Fillers {},
) -> Reference {
  (pairs, matches) = (annotated.map(one => one.pair), annotated.map(one => one.matches))
  forward = textbook.train(pairs, matches, options)
  backward = textbook.train(pairs.map(swapped), matches.map(swapped_matches), options)
  Reference { pairs, options, fillers, forward, backward }
}

// The choices are of a model that has no glossary and no copies.
pub fn Reference.expect_choices(self, annotated: AnnotatedPair, choices: Choices) {
  (pair, matches) = (annotated.pair, annotated.matches)
  expect choices.forward.links == textbook.choose(@forward, pair, @options, matches, @fillers)
  expect choices.backward.flipped().links
    == textbook.choose(@backward, swapped(pair), @options, swapped_matches(matches), Fillers {
      source: @fillers.target,
      target: @fillers.source,
    })
}

// Looks at the entry of every two drawn words.
pub fn Reference.expect_entries(self, model: Model) {
  for source in Word.all {
    for target in Word.all {
      found = model.entry(source.name, target.name)
      shared = @pairs.count(pair => pair.source.has(source.name) and pair.target.has(target.name))
      expect (found is not none) == (shared > 0)
      expect (found is not none) == @forward.has((source.name, target.name))
      entry = found else continue
      expect is_close(entry.forward, @forward[(entry.source, entry.target)])
      expect is_close(entry.backward, @backward[(entry.target, entry.source)])
      discount = F64(shared) / F64(shared + 1)
      expect is_close(entry.score, (entry.forward * entry.backward).sqrt() * discount)
    }
  }
}

fn swapped(pair: Pair) -> Pair { Pair { source: pair.target, target: pair.source } }

fn swapped_matches(matches: [Match]) -> List<Match> {
  matches.map(one => Match { ..one, source: one.target, target: one.source })
}

// Training pairs for tests, written out or generated.

import wordalign { Pair }

pub fn books() -> List<Pair> {
  [
    Pair.of_words("the house", "das haus"),
    Pair.of_words("the book", "das buch"),
    Pair.of_words("a book", "ein buch"),
  ]
}

// There are few words, so that they repeat. Both sides use the same ones, so that mixing up the two
// vocabularies is noticed.
pub type Word = a | b | c | d | e
pub type Sentence = List<Word> where it.size <= 5
pub type Sketches = List<(Sentence, Sentence)> where it.size <= 6

pub fn pair_of(source: Sentence, target: Sentence) -> Pair {
  Pair { source: source.map(word => copy word.name), target: target.map(word => copy word.name) }
}

pub fn pairs_of(sketches: Sketches) -> List<Pair> {
  sketches.map(((source, target)) => pair_of(source, target))
}

pub fn is_close(a: F64, b: F64) -> Bool { (a - b).abs() <= 1e-9 * max(a, b) }

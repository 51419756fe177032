// Pairs for tests, written out or generated, and shorthands for them and their answers.

import random
import wordalign { AnnotatedPair, Glossary, HandMatch, Match, Model, Pair, Span }

pub fn books() -> List<Pair> {
  [
    Pair.of_words("the house", "das haus"),
    Pair.of_words("the book", "das buch"),
    Pair.of_words("a book", "ein buch"),
  ]
}

// There are few words, so that they repeat. Both sides use the same ones, so that mixing up the two
// vocabularies is noticed.
pub type Word = a | b | c | d | e
pub type Sentence = List<Word> where it.size <= 5
pub type Sketches = List<(Sentence, Sentence)> where it.size <= 6

pub fn pair_of(source: Sentence, target: Sentence) -> Pair {
  Pair { source: source.map(word => copy word.name), target: target.map(word => copy word.name) }
}

pub fn pairs_of(sketches: Sketches) -> List<Pair> {
  sketches.map(((source, target)) => pair_of(source, target))
}

pub fn is_close(a: F64, b: F64) -> Bool { (a - b).abs() <= 1e-9 * max(a, b) }

pub fn span(start: Int, end: Int) -> Span { Span { start, end } }

pub fn hand(source_start: Int, source_end: Int, target_start: Int, target_end: Int) -> HandMatch {
  HandMatch { source: span(source_start, source_end), target: span(target_start, target_end) }
}

pub fn linked(model: Model, source: Str, target: Str) -> Text {
  "{model.align(Pair.of_words(source, target))}"
}

// Writes matches as in "0..1=2..3 hand, 1..3=0..2 glossary".
pub fn written(matches: [Match]) -> Text {
  matches
    .map(one => {
      Match { source, target, origin } = one
      "{source.start}..{source.end}={target.start}..{target.end} {origin.name}"
    })
    .join(", ")
}

pub type Start = Int where 0 <= it < 5
pub type MarkLength = Int where 1 <= it <= 3
pub type Marks = List<(Start, MarkLength, Start, MarkLength)> where it.size <= 4
pub data Annotation { source: Sentence, target: Sentence, marks: Marks }
pub type Annotations = List<Annotation> where it.size <= 6

// Few drawn marks would be valid as they are, so each is moved into the pair, and then left out if
// it shares a token with an earlier one.
pub fn Annotation.annotated(self) -> AnnotatedPair {
  pair = pair_of(@source, @target)
  if @source.is_empty() or @target.is_empty() { return pair.annotated([]) }

  var given = List<HandMatch>()
  for (source_start, source_length, target_start, target_length) in @marks {
    source = fitted(source_start, source_length, @source.size)
    target = fitted(target_start, target_length, @target.size)
    if given.any(other => overlap(other.source, source) or overlap(other.target, target)) {
      continue
    }

    given.push(HandMatch { source, target })
  }

  pair.annotated(given)
}

fn fitted(start: Int, length: Int, size: Int) -> Span {
  span(start % size, min(start % size + length, size))
}

pub fn overlap(a: Span, b: Span) -> Bool { a.start < b.end and b.start < a.end }

// The words are "w0", "w1" and so on.
pub fn drawn_words(edit rng: random.Rng, vocabulary_size: Int, size: Int) -> List<Text> {
  List.filled_by(size, _ => "w{rng.below(vocabulary_size)}")
}

const drawn_side_limit = 12

pub fn drawn_pair(edit rng: random.Rng, vocabulary_size: Int) -> Pair {
  Pair {
    source: drawn_words(edit rng, vocabulary_size, rng.below(drawn_side_limit)),
    target: drawn_words(edit rng, vocabulary_size, rng.below(drawn_side_limit)),
  }
}

// Draws where a hand match of these lengths starts, and leaves it out if it doesn't fit the pair.
pub fn with_drawn_match(
  edit rng: random.Rng,
  pair: Pair,
  source_length: Int,
  target_length: Int,
) -> AnnotatedPair {
  (source, target) = (rng.below(drawn_side_limit), rng.below(drawn_side_limit))
  given = hand(source, source + source_length, target, target + target_length)
  pair.annotated([given]) catch _ { pair.annotated([]) }
}

// Reads entries that are written as in "disk = platte, hard disk = feste platte".
pub fn glossary_of(entries: Str) -> Glossary {
  Glossary.new(entries.split(',').map(entry => {
    [source, target] = entry.split('=').list() else panic("not an entry")
    Pair.of_words(source, target)
  }))
}

// Trains on a large made-up corpus whose true links are known, checks how many of them are found,
// and prints how long each step takes. An argument sets the number of pairs.

import wordalign
import ./corpus { expect_share, options, timed, true_links_found }

fn main() {
  samples = corpus.samples()
  pairs = samples.map(sample => sample.pair)

  model = timed("training", () => wordalign.train(pairs, options))
  alignments = timed("aligning", () => model.align_all(pairs))
  right = true_links_found(samples, alignments)
  expect_share("true links found", right, samples.sum(one => one.links.size), 99)
  expect_share("found links that are true", right, alignments.sum(one => one.links.size), 99)

  lexicon = timed("the lexicon", () => model.lexicon(min_score: 0.3))
  correct = lexicon.count(entry => entry.source[1..] == entry.target[1..])
  expect_share("entries that are right", correct, lexicon.size, 99)

  phrases = timed("the phrase table", () => model.phrase_table(pairs, min_count: 20))
  faithful = phrases.count(phrase => numbers(phrase.source) == numbers(phrase.target))
  expect_share("phrases that are right", faithful, phrases.size, 99)
}

// The numbers of a phrase's words, in order of size and without the extra words.
fn numbers(tokens: [Text]) -> List<Int> { tokens.filter_map(token => token[1..].to_int()).sorted() }
